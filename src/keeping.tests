test "the revision changes when a seed is taken back and planted somewhere else" {
  var app = App.new(1)
  app.move_cursor(-steps, -lanes)
  app.plant()
  before = app.revision()

  app.take_back()
  app.move_cursor(10, 0)
  app.plant()
  app.move_cursor(-10, 0)
  expect app.mountain.seeds_left == 2 and app.revision() != before
}
