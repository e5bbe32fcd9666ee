// Leaving a game, and coming back to it.
import unix
import server/scenarios { write_file }
import ../app { App }
import ../helpers/games { Game, Input }
import ../helpers/screens { at, keys_to }
import ../helpers/sittings { begin, contents, kept, on_machine, resume }
import ../snapshot

test "the first game in README.md runs as it's shown there" with scenarios {
  on_machine(scene: () => {
    write_file("tmp/main", "")  // Building makes that folder.
    game = begin("--seed 1 --game tmp/first")
    game.press("", "3,140 m: Soil")
    game.press("p", "You plant a seed.")
    game.press("dd", "Year 2020")
    game.press("\r", "Mat, 0.86 m, 20 rings, growing since 2000")
    game.press("", "2019, ring 20: 1.38 mm, a fair year.")
    game.press("", "Snow 0.31 m. Wind took 5% of its branches. Its tip had 99 days uncovered.")
    game.press("\x1b[D", "2018, ring 19: 1.62 mm, a good year.")
    game.press("\r", "Year 2020")
    expect game.quit() == "Saved the year 2020 in tmp/first."
    _ = resume("--seed 1 --game tmp/first", 2020)
  })
}

test "a game in four sittings is the same as in one" with scenarios {
  set_time_limit(120s)
  on_machine(scene: () => {
    work = keys_to(at(1, 3000)) + "pllxys"
    first = begin("--seed 1 --game a")
    first.press(work, "You fell the tree.")
    picture = first.screen().lines().first_items(21).join("\n")
    expect first.quit() == "Saved the year 2000 in a."

    for year in [2000, 2010, 2020] {
      game = resume("--game a", year)
      if year == 2000 {
        game.press("", "3,020 m: Stump, 69 rings")
        expect game.screen().contains("Seeds ●●○   Moves ●○") and game.screen().starts_with(picture)
      }

      game.press("d", "Year {year + 10}")
      expect game.quit() == "Saved the year {year + 10} in a."
    }

    whole = begin("--seed 1 --game b")
    whole.press(work + "ddd", "Year 2030")
    _ = whole.quit()
    expect contents("a") == contents("b") and kept("a").season == :summer

    last = resume("--game a", 2030)
    last.press(keys_to(at(1, 3000)), "Sapling, 1.10 m, 30 rings")
    last.press("\r", "2029, ring 30: 0.71 mm, a fair year.")
  })
}

test "a lifted rock and an unanswered question cost nothing" with scenarios {
  set_time_limit(120s)
  on_machine(scene: () => {
    first = begin("--seed 1 --game a")
    first.press(keys_to(at(2, 3120)) + "ml", "3,130 m: Rock")
    first.process.type_text("\x03")
    expect first.process.wait_for_exit(1s) == 130

    second = resume("--game a", 2000)
    expect second.screen().contains("3,130 m: ") and not second.screen().contains("3,130 m: Rock")
    second.press("m", "There's no rock here.")
    second.press("h", "3,120 m: Rock")
    second.press(keys_to(at(1, 3020)) + "x", "Fell this tree?")
    (signal, code) = each((unix.SignalKind.hup, 129), (unix.SignalKind.term, 143))
    second.process.signal(signal)
    expect second.process.wait_for_exit(1s) == code

    third = resume("--game a", 2000)
    expect third.screen().contains("3,020 m: Tall tree") and third.screen().contains("Moves ●●")
    expect kept("a").mountain.plots == App.new(1).mountain.plots
  })
}

test "work can be taken back in a later sitting, and leaves no trace in the file" with scenarios {
  set_time_limit(120s)
  on_machine(scene: () => {
    first = begin("--seed 1 --game a")
    untouched = contents("a")
    first.press(
      "p" + keys_to(at(2, 3120)) + "mlm" + keys_to(at(1, 3020)) + "xy",
      "You fell the tree.",
    )
    _ = first.quit()

    for news in ["The tree stands again.", "You put the rock back.", "You take back the seed."] {
      game = resume("--game a", 2000)
      game.press("u", news)
      _ = game.quit()
    }

    expect contents("a") == untouched
  })
}

test "the years are stopped on coming back" with scenarios {
  on_machine(scene: () => {
    first = begin("--seed 1 --game a")
    first.press("sr", "Year 2001")
    _ = first.quit()
    year = kept("a").mountain.year
    second = resume("--game a", year)
    expect scenarios.consistently(2s, () => second.screen().contains("Year {year}"))
  })
}

test "an old game that was killed has its win and its weather" with scenarios {
  set_time_limit(120s)
  on_machine(scene: () => {
    first = begin("--seed 1101 --game a")
    first.press("d".repeat(293), "Year 4930")
    scenarios.wait(3s)
    first.process.signal(:kill)
    _ = first.process.wait_for_exit(1s)

    second = resume("--game a", 4930)
    expect second.screen().contains("Year 4930") and second.screen().contains("summit won in 4921")
    second.press(" ", "4930 had heavy snow, steady winds and a long summer.")
  })
}

test "leaving and coming back between any keys changes nothing" (seed: Int, inputs: List<Input>) {
  set_time_limit(120s)
  var stayed = Game.new(seed: seed), left = Game.new(seed: seed)
  for keys in ["HHHkkk"] + inputs.first_items(20).map(input => input.keys) + ["d"] {
    if left.app.mode is :slope and left.app.lifted is none {
      left.app = App.resume(snapshot.decode(left.saved()))
    }

    // A key that does nothing leaves the news as it was, and that isn't kept.
    (expected, shown) = (stayed.press(keys), left.press(keys))
    expect shown == expected or left.app.notice.starts_with("Welcome back")
    expect left.app.mountain.plots == stayed.app.mountain.plots
    expect left.saved() == stayed.saved()
  }
}
