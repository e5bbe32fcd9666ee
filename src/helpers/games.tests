// A game that's played by keys on the real view, with no terminal and no file.
import extra/term_ui as ui
import extra/tui { Frame }
import ../app { App }
import ../autosave { Status }
import ../mountain { Mountain, Plot }
import ../spots { Spot }
import ../view { running_year }

pub data Game { app: App, session: ui.Session, status: Status = :saved }

// Starts a game, and leaves its opening page.
pub fn Game.new(size: (Int, Int) = (80, 24), seed: Int = 1) -> Game {
  var game = Game { app: App.new(seed), session: ui.Session.new(size) }
  _ = game.press("\r")
  game
}

// Starts on this mountain's slope, with nothing drawn yet.
pub fn Game.on(take mountain: Mountain, size: (Int, Int) = (80, 24)) -> Game {
  var app = App.at(mountain)
  app.return_to_slope()
  Game { app, session: ui.Session.new(size) }
}

pub fn Game.frame(edit self) -> Frame {
  @session.render((edit provider) => with ui.View = edit provider { view.show(edit @app, @status) })
}

// Returns the text on the screen after these keys are typed.
pub fn Game.press(edit self, keys: Str) -> Text {
  @session.send_keys(keys)
  @frame().text()
}

// Lets this much time go by, with a frame for each year that could pass in it.
pub fn Game.wait(edit self, time: Duration) -> Text {
  for _ in 0..time.ms() / running_year.ms() {
    @session.advance(running_year)
    _ = @frame()
  }

  @press("")
}

// This is much quicker than walking, which draws the screen for each key.
pub fn Game.go_to(edit self, spot: Spot) {
  @app.move_cursor(spot.step - @app.cursor.step, spot.lane - @app.cursor.lane)
}

// Returns the highest spot whose plot passes the test.
pub fn Game.highest(self, is_wanted: fn(Plot) -> Bool) -> Spot {
  Spot.at(@app.mountain.plots.find_last_where(is_wanted) else panic("there's no such plot"))
}

pub fn Game.saved(self) -> List<u8> { @app.snapshot().encode() }

// What a generated game may type next.
pub table Input | keys: Str {
  ask           | "x"
  fell          | "xy"
  yes           | "y"
  no            | "n"
  escape        | "\x1b"
  rock          | "m"
  plant         | "p"
  rings         | "\r"
  uphill        | "l"
  downhill      | "h"
  across        | "j"
  year          | " "
}
