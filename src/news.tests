import ./app { App }
import ./helpers/games { Game }
import ./helpers/screens { advice_line }

test "each year's news says which way the tree line went, or else what the weather was" {
  var app = App.new(1), rises = 0, falls = 0
  for year in 2000..2600 {
    (was, soil) = (app.mountain.tree_line() else panic("it has one"), app.mountain.soil_line())
    app.pass_years(1)
    line = app.mountain.tree_line() else panic("the forest died out")
    if app.mountain.soil_line() > soil {
      expect app.notice
        == "There's new soil to plant in, up to {altitude(app.mountain.soil_line())}."
    } else if line > was {
      rises += 1
      expect app.notice == "The tree line rises to {altitude(line)}."
    } else if line < was {
      falls += 1
      expect app.notice == "The tree line falls back to {altitude(line)}."
    } else {
      expect app.notice == "{year} had {weather_report(app.mountain.last_weather)}."
    }
  }

  expect rises > 0 and falls > 0
}

test "the news says when the tree line is lost, and when it's back" {
  set_time_limit(120s)
  var game = Game.new(seed: 354)
  screen = game.press("d".repeat(141) + " ".repeat(10))
  expect screen.contains("Year 3420   Tree line lost")
  expect advice_line(screen) == "The tree line is lost."
  expect advice_line(game.press(" ")) == "The tree line rises to 3,240 m."
}

test of_tree_line {
  5, 5       => none
  none, none => none
  5, 6       => "The tree line rises to 3,060 m."
  none, 0    => "The tree line rises to 3,000 m."
  5, 4       => "The tree line falls back to 3,040 m."
  0, none    => "The tree line is lost."
}

test weather_report {
  Weather {} => "the usual snow, steady winds and a fair summer"
  Weather { snowfall: 84, storminess: 131, summer: 89 } => "little snow, a great gale and a short summer"
  Weather { snowfall: 116, storminess: 84, summer: 111 } => "heavy snow, light winds and a long summer"
}
