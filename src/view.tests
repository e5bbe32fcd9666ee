import system
import ./helpers/forester { Seed }
import ./helpers/games { Game, Input }
import ./helpers/screens { advice_line, at, glade, keys_to, map_rows, mark_at }
import ./snapshot
import ./spots { Spot }

test "the screen opens on the old forest" {
  var game = Game.new()
  screen = game.press("")
  expect screen.contains("Year 2000   Tree line 3,0") and screen.contains("Seeds ●●●   Moves ●●")
  expect screen.count("▲") > 10
}

test "the map's key has every mark, on the smallest screen" {
  var game = Game.new((80, least_rows))
  rows = map_rows(game.press("").lines())
  key = rows.map(row => row.char_list()[61..].map(glyph => "{glyph}").join(""))
  expect key.map(row => row.trim_end()) == [
    ", seedling _ bare",
    "Γ flag     · good",
    "∆ sapling  ~ late",
    "▲ tall     ≈ buried",
    "† snag       scree",
    "┴ stump    ^ summit",
    "▂ mat ● rock → wind",
  ]
}

test "the cursor stops at the edges" {
  var game = Game.new()
  _ = game.press("LLLLLLLL\x1b[Cjjjj\x1b[B")
  expect game.app.cursor == Spot { step: 59, lane: 6 }
  _ = game.press("HHHHHHHH\x1b[Dkkkkkk\x1b[A")
  expect game.app.cursor == Spot { step: 0, lane: 0 }
}

test "the keys walk to a spot, and show what going straight there does" {
  spot = each(at(1, 3000), at(1, 3020), glade, at(2, 3120), at(2, 3470), at(7, 3590))
  var walked = Game.new(), jumped = Game.new()
  jumped.go_to(spot)
  expect walked.press(keys_to(spot)) == jumped.press("") and walked.app.cursor == spot
}

test "the line under the map describes the cursor's spot" {
  var game = Game.new()
  expect game.press("LLLLLLLLkkkkkk").contains("3,590 m: Scree. Snow 0.")
}

test "it gives the snow, the wind and the thaw of a usual year" {
  var game = Game.new()
  _ = game.press("ddd")
  game.go_to(game.highest(plot => plot.has_soil and plot.cover is :open))
  site = game.app.mountain.sites(weather.usual)[game.app.cursor.index()]
  thawed = site.summer - site.snow / 12
  expect game.press("")
    .contains("Snow {meters(site.snow)}, wind {site.wind}, {thawed} days thawed.")
}

// Returns what README.md and the map's key lead a player to expect at a spot.
fn glyph_for(plot: Plot, outlook: Prospect, step: Step) -> Char {
  match plot.cover {
    :rock => '●'
    :tree(tree) => match tree.form() {
      :seedling => ','
      :mat => '▂'
      :flag => 'Γ'
      :sapling => '∆'
      :tall => '▲'
      :snag => '†'
      :stump => '┴'
    }
    :open if step >= 57 and not plot.has_soil => '^'
    :open => match outlook {
      :exposed => if plot.has_soil { '_' } else { ' ' }
      :sheltered => if plot.has_soil { '·' } else { ' ' }
      :late => '~'
      :buried => '≈'
    }
  }
}

test "each cell of the map shows its own spot" {
  var game = Game.on(forester.play(1, each(0, 100, 200), working_years: 10))
  rows = map_rows(game.press("").lines()).map(line => line.char_list())
  shown = game.app.mountain
  for index, site in shown.sites(weather.usual) {
    spot = Spot.at(index)
    if spot == game.app.cursor { continue }
    outlook = forester.outlook_once_planted(shown, spot) else prospects.prospect(site)
    expect rows[spot.lane][spot.step] == glyph_for(shown.plot(spot), outlook, spot.step)
  }
}

test "the advice on open soil is about what a seed there would get" {
  set_time_limit(120s)

  // The second has a spot that's only sheltered by the snow that a sprout would catch for itself.
  var game = Game.on(if each(true, false) { Mountain.new(1) } else { forester.left_alone(4, 2421) })
  shown = game.app.mountain
  for index, plot in shown.plots {
    spot = Spot.at(index)
    if plot.cover is not :open { continue }
    outlook = forester.outlook_once_planted(shown, spot) else continue
    game.go_to(spot)
    expect game.press("").contains(outlook.advice)
  }
}

test "without color, the summit's soil and a dead tree's spot still say where to plant" {
  set_time_limit(120s)
  var game = Game.new(seed: 1101)
  expect game.press("d".repeat(290)).contains("Year 4900")

  game.go_to(at(2, 3470))
  screen = game.press("")
  expect [at(1, 3570), at(1, 3590), at(3, 3570)].map(spot => mark_at(screen, spot))
    == ['·', '_', '~']
  expect screen.contains("Dead tree") and advice_line(screen).contains("would do well")

  game.go_to(at(1, 3110))
  buried = game.press("")
  expect buried.contains("Dead tree") and advice_line(buried).contains("would have no summer")
}

// What a player reads for each fate of a seed, on the map or in the line of advice.
table told(outlook: Prospect) -> (Char, Str) {
  :exposed   => ('_', "scour")
  :sheltered => ('·', "would do well")
  :late      => ('~', "would struggle")
  :buried    => ('≈', "would have no summer")
}

test "wherever a seed can go, the text alone says what it would get there" (seed: Seed) {
  set_time_limit(120s)

  // By then the summit has soil, and the ribbons that were planted are dying of old age. Some
  // trees are felled too.
  var old_forest = forester.left_alone(seed, 2500)
  for _ in 0..8 {
    old_forest.pass_year()
    trees = forester.living_trees(old_forest)
    for spot in [trees[trees.size / 2], trees[trees.size - 1]] { old_forest.fell(spot) }
  }

  var game = Game.on(old_forest)
  game.go_to(at(1, 3000))
  overview = game.press("")
  shown = game.app.mountain
  for index, plot in shown.plots {
    spot = Spot.at(index)
    (mark, words) = told(forester.outlook_once_planted(shown, spot) else continue)
    if plot.cover is :open {
      expect index == 0 or mark_at(overview, spot) == mark  // The cursor hides the first.
    } else {
      game.go_to(spot)
      advice = advice_line(game.press(""))
      expect advice.contains(words) and advice.contains("Enter") and advice.ends_with(".")
    }
  }
}

test "s turns the picture to summer and back, and no time passes" {
  var game = Game.new()
  winter = game.press("")
  summer = game.press("s")
  expect summer != winter and summer.contains("Year 2000")
  expect game.press("s") == winter
}

test "a screen of any size can be drawn, at either end of the mountain" (columns: u8, rows: u8) {
  var game = Game.new((Int(columns), Int(rows) / 3))
  for keys in ["HHHH", "sLLLLLLLL"] { _ = game.press(keys) }
}

test "the line of keys fits the smallest screen, even while the years run" {
  var game = Game.new((80, least_rows))
  expect game.press("r").lines()[least_rows - 1]
    == "←↑↓→ go  p plant  m rock  x cut  space year  r stop  enter rings  ? help  q quit"
}

test "q asks first, and says that the forest is saved only if it is" {
  var game = Game.new()
  game.status = :saving
  expect game.press("qq").contains("Saving the forest…") and not game.press("").contains("saved")
  game.status = :failed(:disk(:full))
  expect game.press("").count("The forest isn't saved: ") == 2
  game.status = :saved
  expect game.press("").contains("The forest is saved.")
  expect not game.press("n").contains("saved") and not game.session.has_quit()
  _ = game.press("qy")
  expect game.session.has_quit()
}

test "every screen has room to say why the forest isn't saved" {
  set_time_limit(120s)
  var game = Game.new((80, least_rows))
  game.go_to(at(1, 3020))
  (keys, last_words) = each(("", "q quit"), ("x", "q quit"), ("\r", "esc back"), ("?", "mountain."))
  _ = game.press(keys)
  for trouble in system.FsError.all.map(reason => Trouble.disk(reason)) + [:in_use, :replaced] {
    game.status = :failed(trouble)
    screen = game.press("")
    expect screen.lines()[0].trim_end() == "The forest isn't saved: {trouble.reason()}."
    expect screen.lines()[least_rows - 1].trim_end().ends_with(last_words)
    expect not screen.contains("…")
  }
}

test "a terminal that's too small says so, and the game waits for it to grow" {
  var game = Game.new()
  game.session.resize(each((79, 24), (80, 21)))
  expect game.press("").contains("needs a terminal of 80 by 22")
  _ = game.press("d")
  game.session.resize((80, 24))
  expect game.press("").contains("Year 2000")
}

test "the snow blows in winter, and the summer is still" {
  var game = Game.new()
  winter = game.press("LLL")
  expect game.wait(1s) != winter and game.app.mountain.year == 2000
  summer = game.press("s")
  expect game.wait(1s) == summer
}

test "no keys break the screen, lose a rock or take a ring from a living tree" (choices: List<u8>) {
  var game = Game.new()
  for choice in choices.first_items(40) {
    events = game.session.active_events()
    game.session.send_event(events[choice % events.size])
    _ = game.wait(running_year)
    if game.session.has_quit() { break }
  }

  now = game.app.mountain
  expect now.plots.count(plot => plot.cover is :rock) == mountain.rock_count
  for plot in now.plots {
    if plot.cover is :tree(tree) and tree.is_alive() {
      expect tree.rings.size == now.year - tree.first_year
    }
  }
}

test "leaving and coming back between any keys changes nothing" (seed: Int, inputs: List<Input>) {
  set_time_limit(120s)
  var stayed = Game.new(seed: seed), left = Game.new(seed: seed)
  for keys in ["HHHkkk"] + inputs.first_items(20).map(input => input.keys) + ["d"] {
    if left.app.screen is :slope and left.app.lifted is none {
      left.app = App.resume(snapshot.decode(left.saved()))
    }

    // A key that does nothing leaves the news as it was, and that isn't kept.
    (expected, shown) = (stayed.press(keys), left.press(keys))
    expect shown == expected or left.app.notice.starts_with("Welcome back")
    expect left.app.mountain.plots == stayed.app.mountain.plots
    expect left.saved() == stayed.saved()
  }
}
