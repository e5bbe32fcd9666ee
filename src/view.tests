// The screen as a whole. src/play has what each key does.
import system
import ./helpers/games { Game }
import ./helpers/screens { at }

test "the screen opens on the old forest" {
  var game = Game.new()
  screen = game.press("")
  expect screen.contains("Year 2000   Tree line 3,0") and screen.contains("Seeds ●●●   Moves ●●")
  expect screen.count("▲") > 10
}

test "a screen of any size can be drawn, at either end of the mountain" (columns: u8, rows: u8) {
  var game = Game.new((Int(columns), Int(rows) / 3))
  for keys in ["HHHH", "sLLLLLLLL"] { _ = game.press(keys) }
}

test "the line of keys fits the smallest screen, even while the years run" {
  var game = Game.new((80, least_rows))
  expect game.press("r").lines()[least_rows - 1]
    == "←↑↓→ go  p plant  m rock  x cut  space year  r stop  enter rings  ? help  q quit"
}

test "q asks first, and says that the forest is saved only if it is" {
  var game = Game.new()
  game.status = :saving
  expect game.press("qq").contains("Saving the forest…") and not game.press("").contains("saved")
  game.status = :failed(:disk(:full))
  expect game.press("").count("The forest isn't saved: ") == 2
  game.status = :saved
  expect game.press("").contains("The forest is saved.")
  expect not game.press("n").contains("saved") and not game.session.has_quit()
  _ = game.press("qy")
  expect game.session.has_quit()
}

test "every screen has room to say why the forest isn't saved" {
  set_time_limit(120s)
  var game = Game.new((80, least_rows))
  game.go_to(at(1, 3020))
  (keys, last_words) = each(("", "q quit"), ("x", "q quit"), ("\r", "esc back"), ("?", "mountain."))
  _ = game.press(keys)
  for trouble in system.FsError.all.map(reason => Trouble.disk(reason)) + [:in_use, :replaced] {
    game.status = :failed(trouble)
    screen = game.press("")
    expect screen.lines()[0].trim_end() == "The forest isn't saved: {trouble.reason()}."
    expect screen.lines()[least_rows - 1].trim_end().ends_with(last_words)
    expect not screen.contains("…")
  }
}

test "a terminal that's too small says so, and the game waits for it to grow" {
  var game = Game.new()
  game.session.resize(each((79, 24), (80, 21)))
  expect game.press("").contains("needs a terminal of 80 by 22")
  _ = game.press("d")
  game.session.resize((80, 24))
  expect game.press("").contains("Year 2000")
}

test "no keys break the screen, lose a rock or take a ring from a living tree" (choices: List<u8>) {
  var game = Game.new()
  for choice in choices.first_items(40) {
    events = game.session.active_events()
    game.session.send_event(events[choice % events.size])
    _ = game.wait(running_year)
    if game.session.has_quit() { break }
  }

  now = game.app.mountain
  expect now.plots.count(plot => plot.cover is :rock) == mountain.rock_count
  for plot in now.plots {
    if plot.cover is :tree(tree) and tree.is_alive() {
      expect tree.rings.size == now.year - tree.first_year
    }
  }
}
