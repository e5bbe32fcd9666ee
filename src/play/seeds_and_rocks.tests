// Planting a seed with p, and moving a rock with m.
import ../helpers/games { Game }
import ../helpers/screens { advice_line, at }

test "p plants a seed, or says why it can't" {
  var game = Game.new()
  expect game.press("LLp").contains("no soil here")
  game.go_to(game.highest(plot => plot.can_take_seed()))
  screen = game.press("p")
  expect screen.contains("Seedling, 0.08 m, 0 rings") and screen.contains("Seeds ●●○")
  expect game.press("p").contains("living tree in the way")
}

test "a lifted rock shows its drift as it goes, and costs a move only when it's set down" {
  var game = Game.new()
  game.go_to(game.highest(plot => plot.cover is :rock))
  from = game.app.cursor
  screen = game.press("mh")
  expect screen.contains("Rock. Snow 0.2") and screen.contains("Moves ●●")
  expect game.press("m").contains("Moves ●○")
  expect game.app.plot().cover is :rock and game.app.mountain.plot(from).cover is :open
}

test "a rock that's put back costs nothing" {
  var game = Game.new()
  game.go_to(game.highest(plot => plot.cover is :rock))
  screen = game.press(each("mm", "mh\x1b"))
  expect screen.contains("You leave the rock") and screen.contains("Moves ●●")
}

test "years that pass while a rock is lifted have it in its old place" {
  var carried = Game.new(), waited = Game.new()
  carried.go_to(at(2, 3120))
  expect carried.press("mld").contains("Year 2010") and carried.app.lifted == at(2, 3120)
  screen = carried.press("m")
  expect advice_line(screen) == "You set the rock down." and screen.contains("Moves ●○")

  _ = waited.press("d")
  waited.go_to(at(2, 3120))
  _ = waited.press("mlm")
  expect carried.saved() == waited.saved()
}

test "planting puts a lifted rock back" {
  var game = Game.new()
  game.go_to(at(2, 3120))
  screen = game.press("mlp")
  expect advice_line(screen) == "You plant a seed." and screen.contains("3,130 m: Seedling")
  expect screen.contains("Seeds ●●○   Moves ●●")
  expect game.press("h").contains("3,120 m: Rock")
}
