// Whole sittings, in which copies of the real main share a simulated machine.
import io
import extra/tui
import server/scenarios { HostProcess, becomes_true, read_file_bytes, start_command, write_file }
import ../app { App }
import ../main
import ../snapshot { Snapshot }

pub const state_setting = "XDG_STATE_HOME=/state"
pub const in_use = "another running copy is playing that game"
const leave_full_screen = "\x1b[?1049l"

pub fn on_machine(settings: [Str] = [], scene: fn()) {
  scenarios.run(main.main, autostart: false, settings: settings, scene: scene)
}

pub fn on_disk<T: Owned>(work: fn() -> T fails io.Error) -> T {
  scenarios.main_host().run_function(() => work() catch e { panic("the disk failed: {e}") })
}

pub fn contents(path: Str) -> List<u8> { read_file_bytes(path) else panic("there's no such file") }
pub fn kept(path: Str) -> Snapshot { snapshot.decode(contents(path)) }

pub fn keep_seed_1(path: Str, year: Int) {
  var app = App.new(1)
  app.pass_years(year - 2000)
  write_file(path, app.snapshot().encode())
}

// One run of the program, on a terminal of its own.
pub data Sitting { process: HostProcess }

pub fn start(arguments: Str, expected: Str) -> Sitting {
  game = Sitting { process: start_command(arguments, has_terminal: true) }
  game.press("", expected)
  game
}

// Starts a new game, and leaves its opening page.
pub fn begin(arguments: Str) -> Sitting {
  game = start(arguments, "Raising the Tree Line")
  game.press("\r", "Year 2000")
  game
}

pub fn resume(arguments: Str, year: Int) -> Sitting { start(arguments, "Welcome back to {year}.") }

pub fn expect_refusal(arguments: Str, reason: Str) {
  before = read_file_bytes("a")
  refused = start_command("--game a {arguments}".trim(), has_terminal: true)
  expect refused.wait_for_exit(1s) == 1 and refused.stdout() == ""
  expect refused.stderr() == "treeline: a: {reason}\n" and read_file_bytes("a") == before
}

pub fn Sitting.frame(self) -> tui.Frame {
  var pane = tui.Pane.new(80, 24, 0)
  _ = pane.push(@process.terminal_output().bytes)
  pane.frame(0)
}

pub fn Sitting.screen(self) -> Text { @frame().text() }

pub fn Sitting.year(self) -> Int {
  @screen()[5..9].to_int() else panic("the header has no year")
}

// Types the keys, and waits for the screen to show the text.
pub fn Sitting.press(self, keys: Str, expected: Str) {
  @process.type_text(keys)
  expect becomes_true(1s, () => @screen().contains(expected))
}

// Returns the line that it prints.
pub fn Sitting.quit(self) -> Text {
  @process.type_text("qy")
  expect @process.wait_for_exit(1s) == 0 and @process.stderr() == ""
  @screen().trim()
}

// Types the keys and Ctrl-Z, and waits until the shell would have the terminal.
pub fn Sitting.suspend_after(self, keys: Str) {
  @process.type_text("{keys}\x1a")
  deadline = Clock.monotonic() + 1m
  while not @process.terminal_output().ends_with(leave_full_screen) {
    expect Clock.monotonic() < deadline
    scenarios.wait(5ms)
  }

  // A simulated Ctrl-Z only stops the task that asked for it, where a real one stops them all.
  @process.signal(:stop)
}

// Does what `fg` does, and waits for the screen to show the text.
pub fn Sitting.bring_back(self, expected: Str) {
  @process.signal(:cont)
  @press("", expected)
}
