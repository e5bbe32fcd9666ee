// Saves the game in a task of its own, so that play goes on while the disk works. Only Ctrl-Z waits
// for this task.
import cores
import screen_io { ScreenIo }
import tasks
import ./app { App, Revision }
import ./game_file { GameFile, Trouble }
import ./snapshot { Snapshot }

// `failed` lasts until a save works. `saved` is about the game as it was last offered.
pub type Status = saving | saved | failed(Trouble)

// The disk rests for this long after each try.
const pause = 500ms

const requested = tasks.Notify.new()
pub const status_changed = tasks.Notify.new()

pub shared port Autosave = Inbox { offer, save_afresh, status, is_urgent, begin, finish }

// An urgent save doesn't wait for the disk's rest.
type Priority = routine | urgent

// `waiting` is a save that hasn't begun, and `under_way` is one that hasn't ended. Each is of
// whatever was `latest` as it began.
pub type Inbox {
  latest: Offer? = none,
  was_quitting: Bool = false,
  waiting: Priority? = none,
  under_way: Priority? = none,
  trouble: Trouble? = none,
}

data Offer { revision: Revision, game: Frozen<Snapshot> }

pub fn Inbox.new() -> Inbox { Inbox {} }

// This is cheap unless the game has changed.
pub fn Inbox.offer(edit self, app: App) {
  if @latest?.revision != app.revision() {
    @latest = Offer { revision: app.revision(), game: Frozen.of(app.snapshot()) }
    @request(:routine)
  }

  // The question of quitting says whether the file has the forest, so that's looked at again as the
  // question opens, and in due course if the player stays.
  is_quitting = app.mode is :quitting
  if is_quitting == @was_quitting { return }
  @was_quitting = is_quitting
  if is_quitting { @save_afresh() } else { @request(:routine) }
}

// Asks for a save at once, even of a game that was saved, since its file may have gone.
pub fn Inbox.save_afresh(edit self) {
  if @latest is not none { @request(:urgent) }
}

fn Inbox.request(edit self, priority: Priority) {
  if @waiting != :urgent { @waiting = priority }
  requested.wake_all()
}

pub fn Inbox.status(self) -> Status {
  if @trouble is some(trouble) { return :failed(trouble) }
  if @latest is not none and @waiting is none and @under_way is none { :saved } else { :saving }
}

// This is true from `save_afresh` until a save that began after it has worked or failed.
pub fn Inbox.is_urgent(self) -> Bool { @waiting == :urgent or @under_way == :urgent }

// Begins the save that's waiting, if there is one, and returns its game.
pub fn Inbox.begin(edit self) -> Frozen<Snapshot>? {
  @under_way = try @waiting.take()
  @latest?.game
}

// A save that failed is tried again.
pub fn Inbox.finish(edit self, trouble: Trouble?) {
  @under_way = none
  @trouble = trouble
  if trouble is not none { @request(:routine) }
  status_changed.wake_all()
}

// Saves whatever is offered, until it's canceled. A save that has begun is finished first.
pub fn run(edit file: GameFile) {
  while requested.wait_for_item(() => Autosave.begin()) is :ok(game) {
    contents = cores.compute(() => game.encode()) else return
    Autosave.finish(save(edit file, contents))
    _ = requested.wait_until(pause, () => Autosave.is_urgent())
    if tasks.is_canceled() { return }
  }
}

// Returns what went wrong, if anything did. This works after a signal too.
pub fn save(edit file: GameFile, contents: [u8]) -> Trouble? {
  tasks.uncanceled(forever, () => file.save(contents)) catch trouble { return trouble }
  none
}

// Suspending stops the task that saves too, so Ctrl-Z first waits for a new save to work or fail.
pub data SaveBeforeSuspending {}

pub SaveBeforeSuspending is ScreenIo {
  forward size, palette, is_full_screen, hold, release, draw, write, read, wait_for_resize

  fn suspend(self) -> ScreenIo.suspend {
    Autosave.save_afresh()
    if not status_changed.wait_until(forever, () => not Autosave.is_urgent()) { return :canceled }
    ScreenIo.suspend()
  }
}
