// Walking over the mountain, and looking at it in either season.
import ../helpers/games { Game }
import ../helpers/screens { at, glade, keys_to }
import ../spots { Spot }
import ../units { meters }
import ../weather

test "the cursor stops at the edges" {
  var game = Game.new()
  _ = game.press("LLLLLLLL\x1b[Cjjjj\x1b[B")
  expect game.app.cursor == Spot { step: 59, lane: 6 }
  _ = game.press("HHHHHHHH\x1b[Dkkkkkk\x1b[A")
  expect game.app.cursor == Spot { step: 0, lane: 0 }
}

test "Page Up and Page Down go eight steps" {
  (page_up, page_down) = ("\x1b[5~", "\x1b[6~")
  var game = Game.new()
  expect game.press("").contains("3,140 m: ")
  expect game.press(page_up).contains("3,220 m: ")
  expect game.press(page_down.repeat(2)).contains("3,060 m: ")
  expect game.press(page_down).contains("3,000 m: ")
}

test "the keys walk to a spot, and show what going straight there does" {
  spot = each(at(1, 3000), at(1, 3020), glade, at(2, 3120), at(2, 3470), at(7, 3590))
  var walked = Game.new(), jumped = Game.new()
  jumped.go_to(spot)
  expect walked.press(keys_to(spot)) == jumped.press("") and walked.app.cursor == spot
}

test "the line under the map describes the cursor's spot" {
  var game = Game.new()
  expect game.press("LLLLLLLLkkkkkk").contains("3,590 m: Scree. Snow 0.")
}

test "it gives the snow, the wind and the thaw of a usual year" {
  var game = Game.new()
  _ = game.press("ddd")
  game.go_to(game.highest(plot => plot.has_soil and plot.cover is :open))
  site = game.app.mountain.sites(weather.usual)[game.app.cursor.index()]
  thawed = site.summer - site.snow / 12
  expect game.press("")
    .contains("Snow {meters(site.snow)}, wind {site.wind}, {thawed} days thawed.")
}

test "s turns the picture to summer and back, and no time passes" {
  var game = Game.new()
  winter = game.press("")
  summer = game.press("s")
  expect summer != winter and summer.contains("Year 2000")
  expect game.press("s") == winter
}

test "the snow blows in winter, and the summer is still" {
  var game = Game.new()
  winter = game.press("LLL")
  expect game.wait(1s) != winter and game.app.mountain.year == 2000
  summer = game.press("s")
  expect game.wait(1s) == summer
}
