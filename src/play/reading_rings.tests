// Opening a trunk with Enter, and choosing among its rings.
import ../helpers/games { Game }
import ../helpers/screens { at, glade }
import ../units { hundredths, meters }
import ../view { running_year }

test "Enter shows a trunk's rings, from the last year back to the first" {
  var game = Game.new()
  game.go_to(game.highest(plot => plot.cover is :tree(tree) and tree.is_tall()))
  :tree(tree) = copy game.app.plot().cover else panic("the cursor is on a tree")
  age = 2000 - tree.first_year
  screen = game.press("\rl")
  expect screen.contains("{age} rings, growing since {tree.first_year}")
  expect screen.contains("1999, ring {age}: {hundredths(tree.rings[age - 1].width)} mm")
  expect game.press("hj").contains("1988, ring {age - 11}:")
  expect game.press("jjjjjjjjj").contains("{tree.first_year}, ring 1:")
  expect game.press("\x1b").contains("Year 2000")
}

test "the arrows choose a ring, and q only goes back to the mountain" {
  (up, down, left) = ("\x1b[A", "\x1b[B", "\x1b[D")
  var game = Game.new()
  game.go_to(at(1, 3020))
  slope = game.press("")
  expect game.press("\r").contains("1999, ring 69")
  expect game.press(down).contains("1989, ring 59")
  expect game.press(left).contains("1988, ring 58")
  expect game.press(up.repeat(2)).contains("1999, ring 69")
  expect game.press("q") == slope
}

test "each of a trunk's rings can be chosen, and shows its own record" {
  set_time_limit(120s)
  var game = Game.new()
  game.go_to(game.highest(plot => plot.cover is :tree(tree) and tree.is_tall()))
  :tree(tree) = copy game.app.plot().cover else panic("the cursor is on a tree")
  _ = game.press("\r")
  for index, ring in reverse tree.rings {
    screen = game.press("")
    growth: Text = if ring.width == 0 { "no growth" } else { "{hundredths(ring.width)} mm" }
    expect screen.contains("{tree.first_year + index}, ring {index + 1}: {growth}, ")
    expect screen.contains("Snow {meters(ring.snow)}. Wind took {ring.percent_scoured}% of its")
    expect screen.contains("Its tip had {ring.days_uncovered} day")

    // The chart's arrow stays in the middle, except near the pith and the bark.
    axis = screen.lines().first_where(line => line.contains("▲")) else panic("there's no arrow")
    column = max(min(index, 40), index - max(tree.age() - 80, 0))
    expect axis.char_list().find('▲') == column
    _ = game.press("h")
  }

  expect game.press("k").contains(", ring 11:")
}

test "a seedling has no rings until it has lived a year, and keeps them when it dies" {
  var game = Game.new()
  expect game.press("\r").contains("no trunk here")

  game.go_to(glade)
  expect game.press("p\r").contains("hasn't lived a year yet")
  screen = game.press("    \r")
  expect screen.contains("2 rings, 2000 to 2001, starved of summer")
  expect screen.contains("2001, ring 2: no growth, too long under the snow.")
}

test "Enter is safe on a dead tree that rots away in a year that has just come due" {
  var game = Game.new()

  // This seedling starves in the glade in 2001, and rots away in 2005.
  game.go_to(glade)
  _ = game.press("p     r")
  expect game.app.plot().cover is :tree(_)
  game.session.advance(running_year)
  screen = game.press("\r")
  expect screen.contains("Year 2006") and screen.contains("There's no trunk here.")
}

test "any trunk's rings can be drawn on a large screen" (
  years: u8,
  columns: u8,
  rows: u8,
  back: u8,
) {
  set_time_limit(120s)
  var game = Game.new((80 + Int(columns) / 2, 22 + Int(rows) / 8))
  game.app.pass_years(Int(years))
  game.go_to(game.highest(plot => plot.cover is :tree(tree) and tree.age() > 0))
  expect game.press("\r" + "j".repeat(Int(back) / 16)).contains("of its branches")
}
