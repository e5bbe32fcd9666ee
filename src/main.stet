// treeline [--seed N] [--game FILE] [--new]
//
// A game in which you coax a forest up a windy mountain.
import cli
import io
import screen_io { ScreenIo }
import settings
import system
import tasks
import terminal
import extra/term_ui as ui
import ./app { App }
import ./autosave { Autosave }
import ./game_file { GameFile, Trouble }
import ./snapshot { Snapshot }
import ./view

// Coax a forest up a windy mountain. The game is saved as you play, and continues when you return.
data Options {
  seed: Int?,       // choose the mountain and its weather, which are otherwise random
  game: cli.File?,  // keep the game in FILE, and not in ~/.local/state/treeline
  new: Bool,        // begin again, after asking whether to give up the kept game
}

Options is cli.Cli { seed as "--seed N", game as "--game FILE" }

// A sitting's game is the first in its file, the one that's kept there, or one to take its place.
type Beginning = first | continued | replacement(kept_year: Size)

// `declined` is any end to the question of `--new` but a yes.
type Outcome =
  | refused(Trouble)
  | declined(ui.Ending)
  | saved(ui.Ending)
  | unsaved(ui.Ending, Trouble)

// This is how a shell reports Ctrl-C.
const interrupted_code = 130

// How long the program has to finish after a signal such as SIGTERM.
const time_to_stop = 5s

// A start that can't take over the terminal saves nothing.
claim before GameFile.save(_, _) inside terminal.full_screen { true }
claim never uses files except [GameFile.open, GameFile.save]

fn file_for(options: Options) -> GameFile {
  if options.game is some(given) { return GameFile.new(given.path()) }
  folder = settings.path("XDG_STATE_HOME/treeline")
    else settings.path("HOME/.local/state/treeline")
    else fail settings.invalid("HOME", "it isn't set, so name the game's file with --game")
  name: Text = if options.seed is some(seed) { "seed-{seed}" } else { "game" }
  GameFile.new("{folder}/{name}", folder_to_make: folder)
}

fn choose_game(options: Options, take kept: Snapshot?) -> (App, Beginning) {
  snapshot = kept else return (new_game(options), :first)
  if options.new {
    return (new_game(options), :replacement(snapshot.mountain.year))
  }

  (App.resume(snapshot), :continued)
}

fn new_game(options: Options) -> App { App.new(options.seed else Random.below(1_000_000)) }

fn play(edit app: App, edit file: GameFile) -> ui.Ending {
  options = ui.Options { redraw_on: autosave.status_changed }
  palette = ScreenIo.palette()
  with Autosave = autosave.Inbox.new(), ScreenIo = autosave.SaveBeforeSuspending {} {
    tasks.cancel_when_with(
      edit file,
      () => ui.run(edit app, options, (edit draft, edit provider) => with ui.View = edit provider {
        // The view runs again after any change that it makes, so each is offered before it's shown.
        Autosave.offer(draft)
        view.show(edit draft, Autosave.status(), palette)
      }),
      autosave.run,
    )
  }
}

// Asks whether to give up the forest that's kept in this year.
fn ask_to_give_up(year: Size) -> (ui.Ending, Bool) {
  var is_yes = false
  options = ui.Options { leaves_type_ahead: true }
  ending = ui.run(
    edit is_yes,
    options,
    (edit answer, edit provider) => with ui.View = edit provider {
      view.give_up_dialog(edit answer, year)
    },
  )

  (ending, is_yes)
}

fn hold_sitting(edit app: App, edit file: GameFile, beginning: Beginning) -> Outcome {
  // Nothing is saved over a kept game without a yes.
  claim before GameFile.save(_, _) {
    beginning is not :replacement(_) or ask_to_give_up returned (_, true)
  }

  match beginning {
    :first => {
      // Only a file can be locked, so it's made before anything is drawn. If the disk won't have
      // it, play goes on.
      if save(app, edit file) is some(trouble) and trouble is not :disk(_) {
        return :refused(trouble)
      }
    }
    :continued => {}
    :replacement(kept_year) => {
      if ask_to_give_up(kept_year) is (ending, false) { return :declined(ending) }
    }
  }

  ending = play(edit app, edit file)
  if save(app, edit file) is some(trouble) { :unsaved(ending, trouble) } else { :saved(ending) }
}

fn save(app: App, edit file: GameFile) -> Trouble? {
  autosave.save(edit file, app.snapshot().encode())
}

// Takes over the terminal for a sitting, and puts it back. The last save comes before that, while a
// signal can't cut it short.
fn run_on_screen(edit app: App, edit file: GameFile, beginning: Beginning) -> Outcome {
  (outcome, received) = terminal.full_screen(time_to_stop, screen => {
    with ScreenIo = screen.io() { hold_sitting(edit app, edit file, beginning) }
  })

  // If a signal stopped the program, it exits by that signal once main has returned.
  if received is some(signal) { Signals.exit_with_signal(signal) }
  outcome
}

// Tells the player how the sitting ended, and returns the exit code.
fn report(outcome: Outcome, file: GameFile, year: Size) -> u8 {
  name = file.path.display()
  match outcome {
    :refused(trouble) => refuse(file, trouble.reason())
    :declined(:quit) => 0
    :saved(:quit) => {
      Console.print("Saved the year {year} in {name}.")
      0
    }
    :declined(:interrupted) | :saved(:interrupted) => interrupted_code
    :unsaved(ending, trouble) => {
      complain("the forest isn't saved in {name}: {trouble.reason()}")
      if ending is :interrupted { interrupted_code } else { 1 }
    }
  }
}

fn complain(message: Str) { Log.line("treeline: {system.unquoted_line(message)}") }

fn refuse(file: GameFile, reason: Str) -> u8 {
  complain("{file.path.display()}: {reason}")
  1
}

fn main() -> u8 {
  options = cli.read<Options>("treeline") catch e { return cli.report(e) }
  var file = file_for(options) catch e { return io.report(1, "treeline: {e}") }
  kept = file.open() catch trouble { return refuse(file, trouble.reason()) }
  var (app, beginning) = choose_game(options, kept)
  if options.seed is some(seed) and seed != app.mountain.seed {
    return refuse(file, "the kept game has seed {app.mountain.seed}")
  }

  outcome = run_on_screen(edit app, edit file, beginning) catch e {
    return io.report(1, "treeline: can't use the terminal: {e}")
  }

  report(outcome, file, app.mountain.year)
}
