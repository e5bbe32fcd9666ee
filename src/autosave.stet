// Saves the game in a task of its own, so that the keys never wait for the disk.
import cores
import screen_io { ScreenIo }
import tasks
import ./app { App, Revision }
import ./game_file { GameFile, Trouble }
import ./snapshot { Snapshot }

// `failed` lasts until a save works. `saved` is about the game as it was last offered.
pub type Status = saving | saved | failed(Trouble)

// The disk rests for this long after each try, unless the player is about to quit or suspend.
const pause = 500ms

const offered = tasks.Notify.new()
pub const status_changed = tasks.Notify.new()

pub shared port Autosave = Inbox { offer, offer_again, status, due, finish, is_awaited, is_urgent }

// Offers are numbered from 1. `tried` and `saved` are the last that a save began with, and the last
// that's in the file. `awaited` is one that has to be tried before the program is suspended.
pub type Inbox {
  latest: Offer? = none,
  tried: Int = 0,
  saved: Int = 0,
  awaited: Int? = none,
  trouble: Trouble? = none,
}

pub data Offer { number: Int, revision: Revision, is_quitting: Bool, game: Frozen<Snapshot> }

pub fn Inbox.new() -> Inbox { Inbox {} }

// This is cheap unless the game has changed. Asking to quit counts as a change, so that the file is
// looked at again before the player is told that it has their forest.
pub fn Inbox.offer(edit self, app: App) {
  (revision, is_quitting) = (app.revision(), app.screen is :quitting)
  if @latest is some(last) and last.revision == revision and last.is_quitting == is_quitting {
    return
  }

  number = (@latest?.number else 0) + 1
  @latest = Offer { number, revision, is_quitting, game: Frozen.of(app.snapshot()) }
  offered.wake_all()
}

// Even a game that was saved counts as new, since its file may have gone.
pub fn Inbox.offer_again(edit self) {
  edit offer = @latest else return
  offer.number += 1
  @awaited = offer.number
  offered.wake_all()
}

pub fn Inbox.status(self) -> Status {
  if @trouble is some(trouble) { return :failed(trouble) }
  if @latest?.number == @saved { :saved } else { :saving }
}

pub fn Inbox.due(edit self) -> Offer? {
  offer = try @latest
  if offer.number == @saved { return none }
  @tried = offer.number
  offer
}

pub fn Inbox.finish(edit self, trouble: Trouble?) {
  if trouble is none { @saved = @tried }
  if @awaited is some(number) and number <= @tried { @awaited = none }
  @trouble = trouble
  status_changed.wake_all()
}

pub fn Inbox.is_awaited(self) -> Bool { @awaited is not none }

pub fn Inbox.is_urgent(self) -> Bool {
  @is_awaited() or (@latest is some(offer) and offer.is_quitting and offer.number > @tried)
}

// Saves whatever is offered, until it's canceled. A save that has begun is finished first.
pub fn run(edit file: GameFile) {
  while offered.wait_for_item(() => Autosave.due()) is :ok(offer) {
    contents = cores.compute(() => offer.game.encode()) else return
    Autosave.finish(save(edit file, contents))
    _ = offered.wait_until(pause, () => Autosave.is_urgent())
    if tasks.is_canceled() { return }
  }
}

// Returns what went wrong, if anything did. This works after a signal too.
pub fn save(edit file: GameFile, contents: [u8]) -> Trouble? {
  tasks.uncanceled(forever, () => file.save(contents)) catch trouble { return trouble }
  none
}

// Suspending stops the task that saves too, so Ctrl-Z first waits for a new save to work or fail.
pub data SaveBeforeSuspending {}

pub SaveBeforeSuspending is ScreenIo {
  forward size, palette, is_full_screen, hold, release, draw, write, read, wait_for_resize

  fn suspend(self) -> ScreenIo.suspend {
    Autosave.offer_again()
    if not status_changed.wait_until(forever, () => not Autosave.is_awaited()) { return :canceled }
    ScreenIo.suspend()
  }
}
