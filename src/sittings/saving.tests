// When the game is saved, and what it says when that fails.
import io
import server/scenarios { becomes_true, start_command, write_file }
import ../app { App }
import ../helpers/screens { at, keys_to }
import ../helpers/sittings { Sitting, begin, contents, kept, on_disk, on_machine }

type WayOut = suspend | quit | interrupt | terminate | hang_up

type Mishap = nothing | slow_disk | full_disk | disk_was_full | file_removed

fn Sitting.leave(self, way: WayOut) {
  match way {
    :suspend => return @suspend_after("")
    :quit => @process.type_text("qy")
    :interrupt => @process.type_text("\x03")
    :terminate => @process.signal(:term)
    :hang_up => @process.signal(:hup)
  }

  expect @process.wait_for_exit(1m) is not none
}

test "a new game is kept, even on a terminal that's too small to show it" with scenarios {
  on_machine(scene: () => {
    small = Sitting { process: start_command("--game a --seed 7", has_terminal: true) }
    small.process.resize(79, 22)
    small.press("", "The mountain needs a terminal of 80 by 22. Ctrl-C quits.")
    small.process.type_text("\rd\x03")
    expect small.process.wait_for_exit(1s) == 130
    expect not small.process.terminal_output().contains("Raising")

    again = Sitting { process: start_command("--game a", has_terminal: true) }
    again.process.resize(80, 22)
    again.press("", "Welcome back to 2000.")
    again.press("?", "seed 7.")
  })
}

test "each kind of change is in the file within two seconds" with scenarios {
  set_time_limit(120s)
  on_machine(scene: () => {
    game = begin("--seed 1 --game a")
    for keys in [keys_to(at(1, 3000)), "p", "ll", "xy", "Lllj", "mlm", "u", "s", " ", "d"] {
      before = contents("a")
      game.process.type_text(keys)
      scenarios.wait(2s)
      expect contents("a") != before
    }

    // Nothing was left for the last save to add.
    before = contents("a")
    expect game.quit() == "Saved the year 2011 in a." and contents("a") == before
  })
}

test "while the years run, the file keeps up and no other copy gets in" with scenarios {
  set_time_limit(120s)
  on_machine(scene: () => {
    game = begin("--seed 1 --game a")
    game.press("sr", "r stop")
    while game.year() < 2012 {
      expect game.screen().contains("r stop")
      expect kept("a").mountain.year > game.year() - 8  // Two seconds are eight years.
      expect start_command("--game a", has_terminal: true).wait_for_exit(100ms) == 1
      scenarios.wait(130ms)
    }
  })
}

test "the keys don't wait for a slow disk, and q doesn't call the forest saved too soon"
    with scenarios {
  on_machine(scene: () => {
    game = begin("--seed 1 --game a")
    scenarios.set_disk_fault(:slow(3s))
    for year in 2001..2004 { game.press(" ", "Year {year}") }
    game.press("q", "Saving the forest…")
    expect becomes_true(30s, () => game.screen().contains("The forest is saved."))
    expect kept("a").mountain.year == 2003
  })
}

test "q makes sure that the file is still there" with scenarios {
  on_machine(scene: () => {
    game = begin("--seed 1 --game a")
    scenarios.wait(2s)
    scenarios.remove_file("a")
    game.press("q", "The forest is saved.")
    expect kept("a").mountain.year == 2000
  })
}

test "play goes on while saves fail, and the warning goes when one works" with scenarios {
  on_machine(scene: () => {
    game = begin("--seed 1 --game lost/a")
    warning = "The forest isn't saved: no such file or folder."
    game.press(" ", "Year 2001")
    expect game.screen().contains(warning)
    game.press("q", "Leave the mountain?")
    expect game.screen().count("The forest isn't saved") == 2
    game.press("n", "Year 2001")
    expect scenarios.consistently(3s, () => game.screen().contains(warning))

    write_file("lost/other", "")
    expect becomes_true(3s, () => not game.screen().contains("saved"))
    expect kept("lost/a").mountain.year == 2001
    expect game.quit() == "Saved the year 2001 in lost/a."
  })
}

test "the forest is saved once a file that took its place is moved away" with scenarios {
  on_machine(scene: () => {
    game = begin("--seed 1 --game a")
    scenarios.wait(1s)
    write_file("list", "shopping list")
    on_disk(() => io.rename("list", "a"))
    game.press("d", "The forest isn't saved: another file has taken its place.")

    on_disk(() => io.rename("a", "b"))
    expect becomes_true(2s, () => not game.screen().contains("isn't saved"))
    expect game.quit() == "Saved the year 2010 in a." and contents("b") == "shopping list".bytes
  })
}

test "quitting unsaved gives the reason, and Ctrl-C keeps its exit code" with scenarios {
  on_machine(scene: () => {
    game = begin("--seed 1 --game lost/a")
    (keys, code) = each((" qy", 1), (" \x03", 130))
    game.process.type_text(keys)
    expect game.process.wait_for_exit(1s) == code
      and not game.process.stdout().contains("Saved the year")
    expect game.process.stderr()
      == "treeline: the forest isn't saved in lost/a: no such file or folder\n"
  })
}

test "however I leave, the file has what I played, or the game says why not" with scenarios {
  set_time_limit(120s)
  (way, mishap) = (each(WayOut.all), each(Mishap.all))
  on_machine(scene: () => {
    game = begin("--seed 1 --game a")
    if mishap is :slow_disk { scenarios.set_disk_fault(:slow(1s)) }
    if mishap is :full_disk | :disk_was_full { scenarios.set_disk_fault(:full) }
    game.press("s ", "Year 2001")
    game.process.type_text(" ")
    scenarios.wait(if mishap is :file_removed { 2s } else { 10ms })
    if mishap is :disk_was_full { scenarios.set_disk_fault(:ok) }
    if mishap is :file_removed { scenarios.remove_file("a") }

    game.leave(way)
    expect kept("a").mountain.year == if mishap is :full_disk { 2000 } else { 2002 }
    if way is :suspend { game.bring_back("Year 2002") }
    said = if way is :suspend { game.screen() } else { game.process.stderr() }
    for words in ["forest isn't saved", "the disk is full"] {
      expect said.contains(words) == (mishap is :full_disk)
    }
  })
}

test "whatever fails during play, the file is a game that was really had" with scenarios {
  set_time_limit(120s)
  on_machine(scene: () => {
    var app = App.new(1), had = List<List<u8>>()
    for _ in 0..3 {
      had.push(app.snapshot().encode())
      app.pass_years(1)
    }

    write_file("a", had[0])
    simulate(() => {
      game = start_command("--game a", has_terminal: true)
      for keys in [" ", " qy"] {
        scenarios.wait(100ms)
        game.type_text(keys)
      }

      // If it says that it has saved, it has.
      if game.wait_for_exit(1m) == 0 { had = [had[2]] }
    })

    expect had.has(contents("a"))
  })
}
