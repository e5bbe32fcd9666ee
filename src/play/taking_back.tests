// Taking back the year's work with u.
import ../helpers/games { Game }
import ../helpers/screens { advice_line, at }
import ../view { running_year }

const no_work = "There's no work to take back this year."

test "u takes back a seed, and doesn't count one that was refused" {
  var game = Game.new()
  game.go_to(at(1, 3000))
  expect game.press("plp").contains("living tree in the way")
  screen = game.press("u")
  expect advice_line(screen) == "You take back the seed." and game.app.cursor == at(1, 3000)
  expect screen.contains("3,000 m: Soil") and screen.contains("Seeds ●●●")

  before = game.saved()
  expect advice_line(game.press("u")) == no_work and game.saved() == before
}

test "u goes back through the year's work, and takes the cursor to each piece" {
  var game = Game.new()
  game.go_to(at(2, 3120))
  _ = game.press("mlm")
  game.go_to(at(1, 3020))
  _ = game.press("xyp")
  game.go_to(at(1, 3300))
  first = game.press("su")
  expect first.contains("3,020 m: Stump, 69 rings") and first.contains("Seeds ●●●   Moves ○○")

  second = game.press("ju")
  expect advice_line(second) == "The tree stands again." and game.app.cursor == at(1, 3020)
  expect second.contains("Tall tree, 2.12 m, 69 rings") and second.contains("Moves ●○")

  third = game.press("u")
  expect advice_line(third) == "You put the rock back." and game.app.cursor == at(2, 3120)
  expect third.contains("3,120 m: Rock") and third.contains("Moves ●●")
  game.go_to(at(1, 3030))
  expect game.press("").contains("Snow 1.66 m") and game.app.season == :summer
}

test "a tree that stands again says so if it raises the tree line" {
  var game = Game.new(seed: 34)
  game.go_to(at(2, 3020))
  _ = game.press("xy")
  game.go_to(at(5, 3020))
  expect game.press("xy").contains("The tree line falls back to 3,010 m.")
  first = game.press("u")
  expect advice_line(first) == "The tree stands again. The tree line rises to 3,020 m."
  expect first.contains("Tall tree, 3.20 m, 86 rings")
  second = game.press("u")
  expect advice_line(second) == "The tree stands again."
  expect second.contains("Tall tree, 3.20 m, 82 rings")
}

test "a seed that was planted and felled takes two presses of u" {
  var game = Game.new()
  game.go_to(at(1, 3000))
  first = game.press("pxyu")
  expect first.contains("Seedling, 0.08 m, 0 rings") and first.contains("Seeds ●●○   Moves ●●")
  second = game.press("u")
  expect second.contains("3,000 m: Soil") and second.contains("Seeds ●●●")
}

test "a seed that's taken back doesn't change the next year's weather" {
  var game = Game.new()
  game.go_to(at(1, 3000))
  screen = game.press(each("pu ", " "))
  expect advice_line(screen) == "2000 had the usual snow, light winds and a long summer."
}

test "a seed that's taken back doesn't change the next decade's growth" {
  var game = Game.new()
  game.go_to(at(1, 3000))
  screen = game.press(each("pud", "d") + "ll")
  expect screen.contains("3,020 m: Tall tree, 2.60 m, 79 rings")
  expect game.press("\r").contains("2009, ring 79: 1.23 mm, a fair year.")
}

test "a seed that has lived a year can't be taken back" {
  var game = Game.new()
  game.go_to(at(1, 3000))
  news = advice_line(game.press("p "))
  expect news == "2000 had little snow, steady winds and a long summer."
  screen = game.press("u")
  expect advice_line(screen) == no_work and screen.contains("Year 2001")
  expect screen.contains("Seeds ●●●") and screen.contains("Seedling, 0.12 m, 1 ring")
}

test "work is final however its year passes, even one that has only just come due" {
  var game = Game.new()
  game.go_to(at(2, 3120))
  _ = game.press("mlm" + each(" ", "d", "r"))
  game.session.advance(running_year)
  expect advice_line(game.press("u")) == no_work
  expect game.app.mountain.plot(at(2, 3130)).cover is :rock
}

test "u only puts a lifted rock back, and doesn't answer the question of felling" {
  var game = Game.new()
  game.go_to(at(1, 3000))
  _ = game.press("p")
  game.go_to(at(2, 3120))
  screen = game.press("mlu")
  expect advice_line(screen) == "You leave the rock where it was."
  expect game.app.cursor == at(2, 3130) and screen.contains("Seeds ●●○   Moves ●●")
  game.go_to(at(1, 3020))
  expect game.press("xu").contains("Fell this tree?")
  expect advice_line(game.press("nu")) == "You take back the seed."
}

test "u does nothing on the help, the rings or a question" {
  var game = Game.new()
  game.go_to(at(1, 3000))
  screen = game.press("pll" + each("?", "\r", "x", "q"))
  before = game.saved()
  expect game.press("u") == screen and game.saved() == before
}

test "u doesn't stop running years" {
  var game = Game.new()
  expect advice_line(game.press("rpu")) == "You take back the seed."
  expect game.wait(1s).contains("Year 2004")
}
