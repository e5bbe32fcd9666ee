// Giving up a kept game with --new.
import server/scenarios
import ../app { App }
import ../helpers/sittings {
  begin, contents, expect_refusal, in_use, keep_seed_1, on_machine, resume, start,
}

test "--new leaves the file untouched without a yes" with scenarios {
  on_machine(scene: () => {
    keep_seed_1("a", 2030)
    before = contents("a")
    asking = start("--game a --seed 2 --new", "Give up that forest?")
    asking.press("\r dq", "2030")
    scenarios.wait(3s)
    expect_refusal("", in_use)

    (keys, code) = each(("n", 0), ("ny", 0), ("\x1b", 0), ("\x03", 130), ("", 143))
    if keys == "" { asking.process.signal(:term) } else { asking.process.type_text(keys) }
    expect asking.process.wait_for_exit(1s) == code and contents("a") == before
    expect not asking.process.stdout().contains("Saved") and asking.process.stderr() == ""
  })
}

test "--new replaces the kept game after a yes" with scenarios {
  on_machine(scene: () => {
    keep_seed_1("a", 2030)
    game = start("--game a --seed 2 --new", "Give up that forest?")
    game.press("y\r", "Year 2000")
    expect game.quit() == "Saved the year 2000 in a."
    expect contents("a") == App.new(2).snapshot().encode()
    resume("--game a", 2000).press("?", "seed 2.")
  })
}

test "with no kept game, --new asks nothing" with scenarios {
  on_machine(scene: () => {
    expect begin("--game a --new").quit() == "Saved the year 2000 in a."
  })
}
