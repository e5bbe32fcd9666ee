import ./forester

test "reaching the summit is announced once, stops the years, and isn't the end" {
  planted = forester.play(1, 180, working_years: 10)
  var app = App { mountain: planted, cursor: Spot { step: 0, lane: 0 } }
  for _ in 0..100 {
    if not app.is_running { app.start_or_stop() }
    app.pass_years(1)
    if app.mountain.is_summit_forested() { break }
    expect app.summit_year is none
  }

  won = app.mountain.year
  expect app.summit_year == won and not app.is_running
  expect app.notice == "The forest has reached the summit, after {won - 2000} years!"

  app.pass_years(10)
  expect app.summit_year == won and app.mountain.year == won + 10
  expect not app.notice.contains("summit")
}

test "the cursor starts where a seed would do well" (seed: Int) {
  var app = App.new(seed)
  site = app.mountain.sites(weather.usual)[app.cursor.index()]
  app.plant()
  expect prospect(site) == :sheltered and app.mountain.seeds_left == 2
}

test weather_report {
  Weather {} => "the usual snow, steady winds and a fair summer"
  Weather { snowfall: 84, storminess: 131, summer: 89 } => "little snow, a great gale and a short summer"
  Weather { snowfall: 116, storminess: 84, summer: 111 } => "heavy snow, light winds and a long summer"
}
