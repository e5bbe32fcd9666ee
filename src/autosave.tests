// The order of requests and saves. src/sittings tests whole games, on a disk.

fn saved_inbox(app: App) -> Inbox {
  var inbox = Inbox.new()
  inbox.offer(app)
  expect inbox.begin() is not none and inbox.status() == :saving
  inbox.finish(none)
  inbox
}

test "a game that hasn't changed isn't saved again" {
  app = App.new(1)
  var inbox = saved_inbox(app)
  inbox.offer(app)
  expect inbox.begin() is none and inbox.status() == :saved
}

test "quitting and suspending both need a save that begins after them" {
  var app = App.new(1), inbox = saved_inbox(app)
  app.pass_years(1)
  inbox.offer(app)
  expect inbox.begin() is not none and not inbox.is_urgent()

  if each(true, false) { app.ask_to_quit() } else { inbox.save_afresh() }
  inbox.offer(app)
  inbox.finish(each<Trouble?>(none, :replaced))
  expect inbox.is_urgent() and inbox.status() != :saved

  expect inbox.begin()?.mountain.year == 2001 and inbox.is_urgent()
  trouble = each<Trouble?>(none, :replaced)
  inbox.finish(trouble)
  expect not inbox.is_urgent() and (inbox.status() == :saved) == (trouble is none)
  expect (inbox.begin() is none) == (trouble is none)
}

test "with no game yet, Ctrl-Z has nothing to wait for" {
  var inbox = Inbox.new()
  inbox.save_afresh()
  expect not inbox.is_urgent()
}
