// Raising the forest to the summit.
import ../app { App }
import ../helpers/forester
import ../helpers/games { Game }
import ../helpers/screens { advice_line }
import ../spots { lanes }

// Each mountain is played twice for centuries, so only a few are tried. No key passes over ten
// years.
type Seed = Int where 0 <= it < 4
type Stride = Int where 1 <= it <= 10

test "reaching the summit is announced once, stops the years, and isn't the end" {
  var app = App.at(forester.play(1, 180, working_years: 10))
  for _ in 0..100 {
    if not app.is_running { app.start_or_stop() }
    app.pass_years(1)
    if app.mountain.is_summit_forested() { break }
    expect app.summit_year is none
  }

  won = app.mountain.year
  expect app.summit_year == won and not app.is_running
  expect app.notice == "The forest has reached the summit, after {won - 2000} years!"

  app.pass_years(10)
  expect app.summit_year == won and app.mountain.year == won + 10
  expect not app.notice.contains("summit")
}

test "a win is dated to the first year with a 2 m tree on the summit, however time passes" (
  seed: Seed,
  stride: Stride,
) {
  set_time_limit(120s)
  planted = forester.play(seed, 180, working_years: 10)
  var app = App.at(planted), by_years = copy planted, first: Int? = none
  while by_years.year < 2300 {
    app.pass_years(stride)
    for _ in 0..stride {
      by_years.pass_year()
      has_tall_tree = by_years.plots[57 * lanes..].any(plot => {
        plot.cover is :tree(tree) and tree.is_alive() and tree.crown.height >= 2000
      })

      if first is none and has_tall_tree { first = by_years.year }
    }

    expect app.summit_year == first
  }
}

test "the header gives the year in which the summit was won" {
  var game = Game.on(forester.play(1, 180, working_years: 10))
  expect game.press("").contains("summit 3,570 m")
  for _ in 0..100 {
    if not game.app.mountain.is_summit_forested() { game.app.pass_years(1) }
  }

  won = game.app.mountain.year
  expect game.press("d").contains("summit won in {won}")
}

test "a win in the middle of a decade is dated to its own year" {
  set_time_limit(120s)
  var game = Game.new(seed: 1101)
  screen = game.press("d".repeat(293))
  expect screen.contains("Year 4930") and screen.contains("summit won in 4921")
  expect advice_line(screen) == "The forest has reached the summit, after 2921 years!"
}
