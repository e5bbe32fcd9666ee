// These tests run the real main on a fake terminal. Time is simulated, so waiting takes no time.
import sim
import sockets { FakeSignals }
import system { FakeDisk, FakeEnv, FakeLog, FakeStdin, FakeStdout }
import unix { FakeTerminal }

fn env_with_home() -> FakeEnv {
  var env = FakeEnv.new()
  env.vars["HOME"] = "/home/me"
  env
}

with Env = env_with_home(),
  Fs, Disk, FileInfo, FileControl = FakeDisk.new(),
  Log = FakeLog.new(),
  Signals = FakeSignals.new(),
  Stdin = FakeStdin { input: [], stays_open: true },
  Stdout, Console = FakeStdout.new(),
  Terminal = FakeTerminal.new()

test "q quits, and the terminal is put back" {
  // If the q were lost, the program would rightly keep running.
  run_as_written()
  Stdin.after(1s, " ")
  Stdin.after(2s, "qy")
  expect main() == 0 and Terminal.mode is :normal
  expect Stdout.out.contains("Tree line")
}

// Returns all that's drawn in a short new game with these arguments.
fn drawn_with(take arguments: List<Text>) -> List<u8> {
  io.remove_tree("/home/me/.local/state/treeline")
  Env.arguments = arguments
  Stdout.out.clear()
  Stdin.after(1s, " ")
  Stdin.after(2s, "qy")
  expect main() == 0
  Stdout.out
}

test "--seed chooses the mountain" {
  run_as_written()
  sim.set_max_delay(0ms)  // The snow blows by the clock, so the disk mustn't take any time.
  first = drawn_with(["--seed", "7"])
  expect drawn_with(["--seed", "7"]) == first
  expect drawn_with(["--seed", "8"]) != first
}

test "a seed that isn't a number is refused" {
  Env.arguments = ["--seed", "oak"]
  expect main() == 2
}

test "Ctrl-C isn't a success" {
  run_as_written()
  Stdin.after(1s, "\x03")
  expect main() == 130
}

test "the terminal is put back after SIGTERM" {
  run_as_written()  // If the signal were lost, the program would rightly keep running.
  Signals.after(1s, :term)
  _ = main()
  expect Terminal.mode is :normal and Signals.exit_signal == :term
}

test "it says so if there's no terminal" {
  Terminal.attached = false
  expect main() == 1 and Log.lines.any(line => line.contains("can't use the terminal"))
  expect Fs.files.is_empty()
}

test "with no home, it asks for a file" {
  Env.vars["HOME"] = ""
  expect main() == 1 and Log.lines.any(line => line.contains("--game")) and Stdout.out.is_empty()
}
