// Whole sittings, in which copies of the real main share a simulated machine.
import server/scenarios { becomes_true, read_file_bytes, start_command, write_file }
import ./app { App }
import ./helpers/screens { at, keys_to }
import ./helpers/sittings {
  Sitting, begin, contents, expect_refusal, in_use, keep_seed_1, kept, on_disk, on_machine, resume,
  start, state_setting,
}

test "quitting unsaved gives the reason, and Ctrl-C keeps its exit code" with scenarios {
  on_machine(scene: () => {
    game = begin("--seed 1 --game lost/a")
    (keys, code) = each((" qy", 1), (" \x03", 130))
    game.process.type_text(keys)
    expect game.process.wait_for_exit(1s) == code
      and not game.process.stdout().contains("Saved the year")
    expect game.process.stderr()
      == "treeline: the forest isn't saved in lost/a: no such file or folder\n"
  })
}

test "play goes on while saves fail, and the warning goes when one works" with scenarios {
  on_machine(scene: () => {
    game = begin("--seed 1 --game lost/a")
    warning = "The forest isn't saved: no such file or folder."
    game.press(" ", "Year 2001")
    expect game.screen().contains(warning)
    game.press("q", "Leave the mountain?")
    expect game.screen().count("The forest isn't saved") == 2
    game.press("n", "Year 2001")
    expect scenarios.consistently(3s, () => game.screen().contains(warning))

    write_file("lost/other", "")
    expect becomes_true(3s, () => not game.screen().contains("saved"))
    expect kept("lost/a").mountain.year == 2001
    expect game.quit() == "Saved the year 2001 in lost/a."
  })
}

test "each kind of change is in the file within two seconds" with scenarios {
  set_time_limit(120s)
  on_machine(scene: () => {
    game = begin("--seed 1 --game a")
    for keys in [keys_to(at(1, 3000)), "p", "ll", "xy", "Lllj", "mlm", "u", "s", " ", "d"] {
      before = contents("a")
      game.process.type_text(keys)
      scenarios.wait(2s)
      expect contents("a") != before
    }

    // Nothing was left for the last save to add.
    before = contents("a")
    expect game.quit() == "Saved the year 2011 in a." and contents("a") == before
  })
}

test "while the years run, the file keeps up and no other copy gets in" with scenarios {
  set_time_limit(120s)
  on_machine(scene: () => {
    game = begin("--seed 1 --game a")
    game.press("sr", "r stop")
    while game.year() < 2012 {
      expect game.screen().contains("r stop")
      expect kept("a").mountain.year > game.year() - 8  // Two seconds are eight years.
      expect start_command("--game a", has_terminal: true).wait_for_exit(100ms) == 1
      scenarios.wait(130ms)
    }
  })
}

test "the keys don't wait for a slow disk, and q doesn't call the forest saved too soon"
    with scenarios {
  on_machine(scene: () => {
    game = begin("--seed 1 --game a")
    scenarios.set_disk_fault(:slow(3s))
    for year in 2001..2004 { game.press(" ", "Year {year}") }
    game.press("q", "Saving the forest…")
    expect becomes_true(30s, () => game.screen().contains("The forest is saved."))
    expect kept("a").mountain.year == 2003
  })
}

test "q makes sure that the file is still there" with scenarios {
  on_machine(scene: () => {
    game = begin("--seed 1 --game a")
    scenarios.wait(2s)
    scenarios.remove_file("a")
    game.press("q", "The forest is saved.")
    expect kept("a").mountain.year == 2000
  })
}

test "the last keys before Ctrl-Z are saved, even if the game is then killed" with scenarios {
  on_machine(scene: () => {
    game = begin("--seed 1 --game a")
    scenarios.wait(1s)
    for _ in 0..2 {
      game.process.type_text("d")
      scenarios.wait(100ms)
    }

    game.suspend_after("")
    write_file("b", contents("a"))
    game.process.signal(:kill)
    _ = game.process.wait_for_exit(1s)
    for file in ["a", "b"] { _ = resume("--game {file}", 2020) }
  })
}

test "a suspended game keeps its lifted rock or its question, and its file" with scenarios {
  on_machine(scene: () => {
    game = begin("--seed 1 --game a")
    (keys, shown, answer, news) = each(
      (keys_to(at(2, 3120)) + "ml", "3,130 m: Rock", "m", "You set the rock down."),
      (keys_to(at(1, 3020)) + "x", "Fell this tree?", "y", "You fell the tree."),
    )

    game.press(keys, shown)
    game.suspend_after("")
    expect_refusal("", in_use)
    expect kept("a").mountain.plots == App.new(1).mountain.plots
    expect kept("a").mountain.moves_left == 2
    game.bring_back(shown)
    game.press(answer, news)
  })
}

test "Ctrl-Z at the question of --new saves nothing" with scenarios {
  on_machine(scene: () => {
    keep_seed_1("a", 2030)
    before = contents("a")
    asking = start("--game a --new", "Give up that forest?")
    asking.suspend_after("")
    expect contents("a") == before
    asking.bring_back("Give up that forest?")
    asking.process.type_text("n")
    expect asking.process.wait_for_exit(1s) == 0 and contents("a") == before
  })
}

test "Ctrl-Z straight after a yes to --new saves the new game" with scenarios {
  on_machine(scene: () => {
    keep_seed_1("a", 2030)
    start("--game a --seed 2 --new", "Give up that forest?").suspend_after("y")
    expect contents("a") == App.new(2).snapshot().encode()
  })
}

test "a signal ends a game whose Ctrl-Z is waiting for the disk" with scenarios {
  on_machine(scene: () => {
    game = begin("--seed 1 --game a")
    scenarios.set_disk_fault(:slow(500ms))
    game.process.type_text(" \x1a")
    scenarios.wait(100ms)
    game.process.signal(:term)
    expect game.process.wait_for_exit(4s) == 143 and kept("a").mountain.year == 2001
  })
}

table Change | key: Str {
  walk       | "h"
  plant      | "p"
  take_back  | "u"
  season     | "s"
  year       | " "
}

fn App.make(edit self, change: Change) {
  match change {
    :walk => @move_cursor(-1, 0)
    :plant => @plant()
    :take_back => @take_back()
    :season => @turn_season()
    :year => @pass_years(1)
  }
}

// A pause before a key, in tenths of a second. The longest outlasts the disk's rest.
type Pause = Int where 0 <= it <= 7

test "at each Ctrl-Z, the file has all that was played, however the keys were timed" (
  turns: List<(Pause, Change, Bool)>,
) with scenarios {
  set_time_limit(120s)
  on_machine(scene: () => {
    game = begin("--seed 1 --game a")
    var played = App.new(1)
    for (pause, change, suspends) in turns.first_items(8) {
      scenarios.wait(100ms * pause)
      played.make(change)
      if suspends {
        game.suspend_after(change.key)
        expect contents("a") == played.snapshot().encode()
        game.process.signal(:cont)
        scenarios.wait(10ms)
      } else {
        game.process.type_text(change.key)
      }
    }
  })
}

type WayOut = suspend | quit | interrupt | terminate | hang_up

fn Sitting.leave(self, way: WayOut) {
  match way {
    :suspend => return @suspend_after("")
    :quit => @process.type_text("qy")
    :interrupt => @process.type_text("\x03")
    :terminate => @process.signal(:term)
    :hang_up => @process.signal(:hup)
  }

  expect @process.wait_for_exit(1m) is not none
}

type Mishap = nothing | slow_disk | full_disk | disk_was_full | file_removed

test "however I leave, the file has what I played, or the game says why not" with scenarios {
  set_time_limit(120s)
  (way, mishap) = (each(WayOut.all), each(Mishap.all))
  on_machine(scene: () => {
    game = begin("--seed 1 --game a")
    if mishap is :slow_disk { scenarios.set_disk_fault(:slow(1s)) }
    if mishap is :full_disk | :disk_was_full { scenarios.set_disk_fault(:full) }
    game.press("s ", "Year 2001")
    game.process.type_text(" ")
    scenarios.wait(if mishap is :file_removed { 2s } else { 10ms })
    if mishap is :disk_was_full { scenarios.set_disk_fault(:ok) }
    if mishap is :file_removed { scenarios.remove_file("a") }

    game.leave(way)
    expect kept("a").mountain.year == if mishap is :full_disk { 2000 } else { 2002 }
    if way is :suspend { game.bring_back("Year 2002") }
    said = if way is :suspend { game.screen() } else { game.process.stderr() }
    for words in ["forest isn't saved", "the disk is full"] {
      expect said.contains(words) == (mishap is :full_disk)
    }
  })
}

test "whatever fails during play, the file is a game that was really had" with scenarios {
  set_time_limit(120s)
  on_machine(scene: () => {
    var app = App.new(1), had = List<List<u8>>()
    for _ in 0..3 {
      had.push(app.snapshot().encode())
      app.pass_years(1)
    }

    write_file("a", had[0])
    simulate(() => {
      game = start_command("--game a", has_terminal: true)
      for keys in [" ", " qy"] {
        scenarios.wait(100ms)
        game.type_text(keys)
      }

      // If it says that it has saved, it has.
      if game.wait_for_exit(1m) == 0 { had = [had[2]] }
    })

    expect had.has(contents("a"))
  })
}
