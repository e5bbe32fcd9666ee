// Types into the built program, PROGRAM, on a terminal of its own, and checks what it draws.
//
// Whole screens are tested with a ui.Session, in src/play.
import exec
import net
import tasks
import extra/tui

// `screen` is a terminal emulator, which the program's output is played on.
type Sitting { child: exec.Child, screen: tui.Pane }

fn start(seed: Int) -> Sitting {
  program = Env.get("PROGRAM") else panic("PROGRAM isn't set")
  start_on_terminal("{program} --seed {seed} --game game-{seed}")
}

fn start_on_terminal(command: exec.Command) -> Sitting {
  options = exec.Start {
    input: :terminal,
    output: :terminal,
    error: :terminal,
    rows: 24,
    columns: 80,
    input_permit: exec.any_input(),
  }

  :started(child) = exec.start(command, options) else panic("it didn't start")
  Sitting { child, screen: tui.Pane.new(80, 24, 0) }
}

fn Sitting.terminal(self) -> net.ConnId {
  Exec.stream(@child, :input) else panic("it has no terminal")
}

// Types the keys, and waits for the screen to show the text.
fn Sitting.press(edit self, keys: Str, text: Str) {
  @terminal().add(keys.bytes)
  while not @screen.frame(0).text().contains(text) {
    output = tasks.limit_waits(10s, () => @terminal().next()) catch _ { none }
    _ = @screen.push(output else panic("it didn't show {text}, but {@screen.frame(0).text()}"))
  }
}

// Reads to the end first, since it can't end while the terminal's buffer is full.
fn Sitting.end(self) -> exec.StopResult {
  while tasks.limit_waits(10s, () => @terminal().next()) is not none {}
  exec.wait_for_end(@child)
}

fn Sitting.quit(self) {
  @terminal().add("qy".bytes)
  if @end() is not :exited(0) { panic("it didn't end cleanly") }
}

fn play_a_long_game() {
  var game = start(1)
  game.press("", "Raising the Tree Line")
  game.press("\r", "Year 2000")
  game.press(" ", "Year 2001")

  // Fell the tree in the first row at 3,020 m, and read its stump.
  game.press("HHHHkkkkkkllx", "Fell this tree?")
  game.press("y\r", "Stump, 70 rings, 1931 to 2000, felled in 2001")

  // Play has no last year, so try one long after the old forest has died of age.
  game.press("\r" + "d".repeat(200), "Year 4001")
  game.quit()
}

// The second year passes while the disk rests, so only the last save can keep it.
fn close_the_terminal() {
  var game = start(2)
  game.press("", "Raising the Tree Line")
  game.press("\r ", "Year 2001")
  game.press(" ", "Year 2002")
  _ = Net.close(game.terminal())
  if exec.wait_for_end(game.child) is not :killed(1) { panic("it didn't end by SIGHUP") }

  var again = start(2)
  again.press("", "Welcome back to 2002.")
  again.quit()
}

fn kill_an_old_game() {
  var game = start(1101)
  game.press("", "Raising the Tree Line")
  game.press("\rs" + "d".repeat(293), "Year 4930")
  for _ in 0..30 {
    if start(1101).end() is not :exited(1) { panic("a second copy wasn't refused") }
    _ = tasks.sleep(100ms)
  }

  _ = exec.stop(game.child, :kill, 1s)
  began = Clock.monotonic()
  var again = start(1101)
  again.press("", "summit won in 4921")
  if Clock.monotonic() - began > 1s { panic("it took over a second to open") }
  again.press(" ", "4930 had heavy snow, steady winds and a long summer.")
  again.quit()
}

fn take_back_after_leaving() {
  var game = start(34)
  game.press("", "Raising the Tree Line")
  game.press("\rHHHHkkkkkkjllxy", "Stump, 82 rings")
  game.quit()

  var again = start(34)
  again.press("", "Welcome back to 2000.")
  again.press("u", "Tall tree, 3.20 m, 82 rings")
  again.quit()
}

// Only a shell's job can be suspended. The copy is made while it is.
fn suspend_from_a_shell() {
  var shell = start_on_terminal("sh -i")
  shell.press(`"$PROGRAM" --seed 1 --game a` + "\r", "Raising the Tree Line")
  shell.press("\rd", "Year 2010")
  shell.press("d?\x1a", "Stopped")
  shell.press(`"$PROGRAM" --game a` + "\r", "another running copy")
  shell.press(`cp a b; "$PROGRAM" --game b; fg; exit` + "\r", "Welcome back to 2020.")
  shell.press("qy", "Raising the Tree Line")
  shell.quit()
}

fn main() {
  play_a_long_game()
  close_the_terminal()
  kill_an_old_game()
  take_back_after_leaving()
  suspend_from_a_shell()
}
