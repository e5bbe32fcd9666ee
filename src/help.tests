import ./app { App }
import ./helpers/games { Game }
import ./view { least_rows }

test "the game opens on its help, which fits the smallest screen" {
  var game = Game { app: App.new(1), session: ui.Session.new((80, least_rows)) }
  opening = game.press("")
  expect opening.contains("Raising the Tree Line") and opening.contains("Press Enter")
  expect opening.contains("x              fell a living tree") and not opening.contains("…")
  expect opening.contains("u              take back this year's latest")
  expect game.press("\r").contains("q quit")
  expect game.press("?") == opening
}

test "the help gives the mountain's seed, however long it is" {
  seed = each(0, 1101, Int.min_value())
  var game = Game.new((80, least_rows), seed)
  help = game.press("d?")
  expect help.contains("is seed {seed}.") and help.contains("The game is saved as you play.")
}

test "q on the help asks whether to leave, and a no shows the mountain" {
  var game = Game.new()
  slope = game.press("")
  expect game.press("?q").contains("Leave the mountain?")
  expect game.press("n") == slope
}
