// Types into the built program, PROGRAM, on a terminal of its own, and checks what it draws.
//
// Whole screens are tested with a ui.Session, in src/view.tests.
import exec
import net
import tasks
import extra/tui

// Plays the program's output on `screen`, which is a terminal emulator, until that shows `text`.
fn wait_for(terminal: net.Conn, edit screen: tui.Pane, text: Str) {
  while not screen.frame(0).text().contains(text) {
    output = tasks.limit_waits(10s, () => terminal.next()) catch _ { none }
    _ = screen.push(output else panic("it didn't show {text}, but {screen.frame(0).text()}"))
  }
}

fn main() {
  program = Env.get("PROGRAM") else panic("PROGRAM isn't set")
  options = exec.Start {
    input: :terminal,
    output: :terminal,
    rows: 24,
    columns: 80,
    input_permit: exec.any_input(),
  }

  :started(child) = exec.start("{program} --seed 1 --game a", options) else panic("it didn't start")
  terminal = Exec.stream(child, :input) else panic("it has no terminal")
  var screen = tui.Pane.new(80, 24, 0)
  wait_for(terminal, edit screen, "Raising the Tree Line")
  terminal.add("\r".bytes)
  wait_for(terminal, edit screen, "Year 2000")
  terminal.add(" ".bytes)
  wait_for(terminal, edit screen, "Year 2001")

  // Fell the tree in the first row at 3,020 m, and read its stump.
  terminal.add("HHHHkkkkkkllx".bytes)
  wait_for(terminal, edit screen, "Fell this tree?")
  terminal.add("y\r".bytes)
  wait_for(terminal, edit screen, "Stump, 70 rings, 1931 to 2000, felled in 2001")
  terminal.add("\r".bytes)

  // Play has no last year, so try one long after the old forest has died of age.
  terminal.add("d".repeat(200).bytes)
  wait_for(terminal, edit screen, "Year 4001")
  terminal.add("qy".bytes)

  // Read to the end, since it can't end while the terminal's buffer is full.
  while tasks.limit_waits(10s, () => terminal.next()) is not none {}
  if not exec.wait_for_end(child) is :exited(0) { panic("it didn't end cleanly") }
}
