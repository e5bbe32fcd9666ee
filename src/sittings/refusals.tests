// Starts that don't open a game.
import io
import server/scenarios { read_file_bytes, start_command, write_file }
import ../helpers/sittings {
  begin, contents, expect_refusal, in_use, keep_seed_1, on_disk, on_machine, resume, state_setting,
}

test "a game that's being played is refused, until that copy is killed" with scenarios {
  on_machine(scene: () => {
    first = begin("--seed 1 --game a")
    for arguments in ["", "--new", "--seed 2"] { expect_refusal(arguments, in_use) }
    _ = begin("--game b")
    first.process.signal(:kill)
    _ = first.process.wait_for_exit(1s)
    _ = resume("--game a", 2000)
  })
}

test "of copies that start together, just one plays" with scenarios {
  set_time_limit(120s)
  on_machine(scene: () => {
    if each(true, false) { keep_seed_1("a", 2000) }
    copies = List.filled_by(3, _ => start_command("--game a", has_terminal: true))
    codes = copies.map(process => process.wait_for_exit(1s))
    expect codes.count(code => code is none) == 1 and codes.count(code => code == 1) == 2
  })
}

test "a file that can't be read is refused" with scenarios {
  on_machine(scene: () => {
    keep_seed_1("a", 2030)
    scenarios.main_host().edit_disk((edit disk) => { disk.denied = ["a"] })
    expect_refusal("", "access is denied")
  })
}

test "a file that isn't a whole game is refused, before its seed is looked at" with scenarios {
  on_machine(scene: () => {
    keep_seed_1("a", 2030)
    whole = contents("a")
    var changed = copy whole
    changed[whole.size / 2] ^= 1
    for (file, reason) in [
      (List<u8>(), "it isn't a saved game"),
      (copy "shopping list".bytes, "it isn't a saved game"),
      (copy whole[..whole.size - 1], "the saved game is damaged"),
      (changed, "the saved game is damaged"),
    ] {
      write_file("a", file)
      for arguments in ["", "--new", "--seed 2"] { expect_refusal(arguments, reason) }
    }
  })
}

test "another seed is refused, and the same one continues" with scenarios {
  on_machine(scene: () => {
    keep_seed_1("a", 2030)
    expect_refusal("--seed 2", "the kept game has seed 1")
    _ = resume("--game a --seed 1", 2030)
  })
}

test "a start whose input isn't the keyboard keeps no game" with scenarios {
  on_machine([state_setting], () => {
    input = each("", "d\n")
    for arguments in ["--game a", ""] {
      failed = start_command(arguments, piped_input: input.bytes, has_terminal: true)
      expect failed.wait_for_exit(1s) == 1 and failed.stderr().contains("can't use the terminal")
    }

    expect read_file_bytes("a") is none and not on_disk(() => io.exists("/state"))
    _ = begin("--game a --seed 7")
  })
}

test "a start that can't use the terminal leaves a kept game untouched" with scenarios {
  on_machine(scene: () => {
    keep_seed_1("a", 2030)
    before = contents("a")
    failed =
      start_command(each("--game a", "--game a --new"), piped_input: "yd".bytes, has_terminal: true)
    expect failed.wait_for_exit(1s) == 1 and contents("a") == before
  })
}
