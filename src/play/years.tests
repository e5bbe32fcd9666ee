// Passing the years with space and d, and letting them run with r.
import ../helpers/games { Game }
import ../helpers/screens { advice_line, at }

test "space passes a year, and d passes ten" {
  var game = Game.new()
  expect game.press(" ").contains("Year 2001")
  expect game.press("d").contains("Year 2011")
}

test "r lets the years run, and stops them" {
  var game = Game.new()
  expect game.press("r").contains("r stop")
  expect game.wait(1s).contains("Year 2004")
  _ = game.press("r")
  expect game.wait(1s).contains("Year 2004")
}

test "running years wait for a carried rock, and for a look at some rings" {
  var game = Game.new()
  (spot, keys) = each(
    (game.highest(plot => plot.cover is :rock), "rm"),
    (game.highest(plot => plot.has_living_tree()), "r\r"),
  )

  game.go_to(spot)
  _ = game.press(keys)
  _ = game.wait(1s)
  _ = game.press("\x1b")
  expect game.wait(1s).contains("Year 2004")
}

test "the years run on after a refusal, a planting or a move of a rock" {
  var game = Game.new()
  (spot, keys, news) = each(
    (at(1, 3000), "xy", "There's no living tree here."),
    (at(1, 3000), "p", "You plant a seed."),
    (at(2, 3120), "mlm", "You set the rock down."),
  )

  game.go_to(spot)
  expect advice_line(game.press("r{keys}")) == news
  expect game.wait(1s).contains("Year 2004")
}

test "running years stop when there's new soil" {
  var game = Game.new()
  _ = game.press("pr")
  screen = game.wait(10s)
  expect screen.contains("There's new soil to plant in") and screen.contains("r run")
  expect game.app.mountain.year <= 2030
}
