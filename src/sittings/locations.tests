// Which file a game is kept in, and the links that can lead there.
import file_details
import io
import system
import server/scenarios { becomes_true, read_file_bytes, start_command }
import ../helpers/sittings {
  begin, contents, in_use, keep_seed_1, kept, on_disk, on_machine, resume, start, state_setting,
}

table Naming | arguments: Str             | file: Str {
  usual      | ""                         | "game"
  seed       | "--seed 1"                 | "seed-1"
  given      | "--game /state/treeline/a" | "a"
}

table Spelling | prefix: Str {
  bare         | ""
  dotted       | "./"
  roundabout   | "../treeline/"
  whole        | "/state/treeline/"
}

// Makes a link in the folder of games.
fn link(name: Str, target: Str) {
  on_disk(() => {
    io.make_private_folders("/state/treeline")
    file_details.make_symlink(system.any_path(target), "/state/treeline/{name}")
  })
}

test "with no --game, each seed has its own file in the state folder" with scenarios {
  set_time_limit(120s)
  (setting, folder) = each(
    ("XDG_STATE_HOME=/state", "/state/treeline"),
    ("XDG_STATE_HOME=", "/home/me/.local/state/treeline"),
  )

  on_machine([setting, "HOME=/home/me"], () => {
    random = start("", "Raising the Tree Line")
    seed = kept("{folder}/game").mountain.seed
    expect random.screen().contains("seed {seed}.")
    first_year = contents("{folder}/game")
    random.press("\r ", "Year 2001")
    expect random.quit() == "Saved the year 2001 in {folder}/game."

    chosen = begin("--seed 1")
    chosen.press("d", "Year 2010")
    expect chosen.quit() == "Saved the year 2010 in {folder}/seed-1."

    resume("", 2001).press("?", "seed {seed}.")
    _ = resume("--seed 1", 2010)
    _ = begin("--seed {seed} --game b")
    expect contents("b") == first_year
  })
}

test "a game that's reached by a link in the folder is kept where that leads" with scenarios {
  set_time_limit(120s)
  on_machine([state_setting], () => {
    keep_seed_1("/state/treeline/seed-1", 2030)
    link("middle", "seed-1")
    link("game", each("seed-1", "/state/treeline/seed-1", "middle"))
    game = resume("", 2030)
    game.press("d", "Year 2040")
    expect scenarios.consistently(2s, () => not game.screen().contains("isn't saved"))
    expect start_command("--seed 1", has_terminal: true).wait_for_exit(1s) == 1
    expect game.quit() == "Saved the year 2040 in /state/treeline/game."
    _ = resume("--seed 1", 2040)
  })
}

test "a new game begins where a link leads to no file yet" with scenarios {
  on_machine([state_setting], () => {
    link("game", "mine")
    game = begin("")
    game.press("d", "Year 2010")
    expect game.quit() == "Saved the year 2010 in /state/treeline/game."
    expect kept("/state/treeline/mine").mountain.year == 2010
  })
}

test "the folder itself can be a link, and a seed's file is named by its value" with scenarios {
  on_machine([state_setting], () => {
    on_disk(() => {
      io.make_folders("/state")
      io.make_folders("/elsewhere")
      file_details.make_symlink("/elsewhere", "/state/treeline")
    })

    for seed in ["007", "-5"] {
      game = begin("--seed {seed}")
      game.press("d", "Year 2010")
      _ = game.quit()
    }

    expect on_disk(() => io.list_names("/elsewhere")) == ["seed--5", "seed-7"]
    _ = resume("--seed 7", 2010)
  })
}

test "however a game is reached, its own file has the sitting, and no other name changes" (
  naming: Naming,
  spellings: List<Spelling>,
  is_kept: Bool,
) with scenarios {
  set_time_limit(120s)
  on_machine([state_setting], () => {
    // The game makes no folder for --game.
    if naming is :given { on_disk(() => io.make_private_folders("/state/treeline")) }
    var name: Text = naming.file, links = Map<Text, Text>()
    for index, spelling in spellings.first_items(4) {
      target = "{spelling.prefix}name-{index}"
      link(name, target)
      links[name] = target
      name = "name-{index}"
    }

    path = "/state/treeline/{name}"
    if is_kept { keep_seed_1(path, 2000) }
    game = if is_kept { resume(naming.arguments, 2000) } else { begin(naming.arguments) }
    game.press("s ", "Year 2001")
    expect becomes_true(2s, () => kept(path).mountain.year == 2001)
    second = start_command("--game {path}", has_terminal: true)
    expect second.wait_for_exit(1s) == 1 and second.stderr().contains(in_use)

    game.press(" ", "Year 2002")
    _ = game.quit()
    expect kept(path).mountain.year == 2002
    expect on_disk(() => io.list_names("/state/treeline")) == (links.keys() + [name]).sorted()
    for from, target in links {
      expect on_disk(() => file_details.link_target("/state/treeline/{from}")) == target.bytes
    }
  })
}

test "a link that leads out of the folder is refused" with scenarios {
  on_machine([state_setting], () => {
    if each(true, false) { keep_seed_1("/state/out", 2030) }
    before = read_file_bytes("/state/out")
    link("middle", "../out")
    link("game", each("../out", "/state/out", "middle"))
    refused = start_command("", has_terminal: true)
    expect refused.wait_for_exit(1s) == 1 and read_file_bytes("/state/out") == before
    expect refused.stderr().ends_with("treeline: /state/treeline/game: access is denied\n")
  })
}
