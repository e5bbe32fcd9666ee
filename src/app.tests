import ./weather

test "the cursor starts where a seed would do well" (seed: Int) {
  var app = App.new(seed)
  app.plant()
  site = app.mountain.sites(weather.usual)[app.cursor.index()]
  expect prospects.prospect(site) == :sheltered and app.mountain.seeds_left == 2
}
