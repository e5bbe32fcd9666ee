// Suspending a game with Ctrl-Z.
import server/scenarios { write_file }
import ../app { App }
import ../helpers/screens { at, keys_to }
import ../helpers/sittings {
  begin, contents, expect_refusal, in_use, keep_seed_1, kept, on_machine, resume, start,
}

table Change | key: Str {
  walk       | "h"
  plant      | "p"
  take_back  | "u"
  season     | "s"
  year       | " "
}

// A pause before a key, in tenths of a second. The longest outlasts the disk's rest.
type Pause = Int where 0 <= it <= 7

fn App.make(edit self, change: Change) {
  match change {
    :walk => @move_cursor(-1, 0)
    :plant => @plant()
    :take_back => @take_back()
    :season => @turn_season()
    :year => @pass_years(1)
  }
}

test "the last keys before Ctrl-Z are saved, even if the game is then killed" with scenarios {
  on_machine(scene: () => {
    game = begin("--seed 1 --game a")
    scenarios.wait(1s)
    for _ in 0..2 {
      game.process.type_text("d")
      scenarios.wait(100ms)
    }

    game.suspend_after("")
    write_file("b", contents("a"))
    game.process.signal(:kill)
    _ = game.process.wait_for_exit(1s)
    for file in ["a", "b"] { _ = resume("--game {file}", 2020) }
  })
}

test "a suspended game keeps its lifted rock or its question, and its file" with scenarios {
  on_machine(scene: () => {
    game = begin("--seed 1 --game a")
    (keys, shown, answer, news) = each(
      (keys_to(at(2, 3120)) + "ml", "3,130 m: Rock", "m", "You set the rock down."),
      (keys_to(at(1, 3020)) + "x", "Fell this tree?", "y", "You fell the tree."),
    )

    game.press(keys, shown)
    game.suspend_after("")
    expect_refusal("", in_use)
    expect kept("a").mountain.plots == App.new(1).mountain.plots
    expect kept("a").mountain.moves_left == 2
    game.bring_back(shown)
    game.press(answer, news)
  })
}

test "Ctrl-Z at the question of --new saves nothing" with scenarios {
  on_machine(scene: () => {
    keep_seed_1("a", 2030)
    before = contents("a")
    asking = start("--game a --new", "Give up that forest?")
    asking.suspend_after("")
    expect contents("a") == before
    asking.bring_back("Give up that forest?")
    asking.process.type_text("n")
    expect asking.process.wait_for_exit(1s) == 0 and contents("a") == before
  })
}

test "Ctrl-Z straight after a yes to --new saves the new game" with scenarios {
  on_machine(scene: () => {
    keep_seed_1("a", 2030)
    start("--game a --seed 2 --new", "Give up that forest?").suspend_after("y")
    expect contents("a") == App.new(2).snapshot().encode()
  })
}

test "a signal ends a game whose Ctrl-Z is waiting for the disk" with scenarios {
  on_machine(scene: () => {
    game = begin("--seed 1 --game a")
    scenarios.set_disk_fault(:slow(500ms))
    game.process.type_text(" \x1a")
    scenarios.wait(100ms)
    game.process.signal(:term)
    expect game.process.wait_for_exit(4s) == 143 and kept("a").mountain.year == 2001
  })
}

test "at each Ctrl-Z, the file has all that was played, however the keys were timed" (
  turns: List<(Pause, Change, Bool)>,
) with scenarios {
  set_time_limit(120s)
  on_machine(scene: () => {
    game = begin("--seed 1 --game a")
    var played = App.new(1)
    for (pause, change, suspends) in turns.first_items(8) {
      scenarios.wait(100ms * pause)
      played.make(change)
      if suspends {
        game.suspend_after(change.key)
        expect contents("a") == played.snapshot().encode()
        game.process.signal(:cont)
        scenarios.wait(10ms)
      } else {
        game.process.type_text(change.key)
      }
    }
  })
}
