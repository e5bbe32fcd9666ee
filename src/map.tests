import colors { ColorSupport }
import server/scenarios
import ./helpers/forester { Seed, left_alone, outlook_once_planted }
import ./helpers/games { Game }
import ./helpers/screens { at, map_rows }
import ./helpers/sittings { begin, on_machine }
import ./view { least_rows }
import ./weather

// Returns what README.md and the map's key lead a player to expect at a spot.
fn glyph_for(plot: Plot, outlook: Prospect, step: spots.Step) -> Char {
  match plot.cover {
    :rock => '●'
    :tree(tree) => match tree.form() {
      :seedling => ','
      :mat => '▂'
      :flag => 'Γ'
      :sapling => '∆'
      :tall => '▲'
      :snag => '†'
      :stump => '┴'
    }
    :open if step >= 57 and not plot.has_soil => '^'
    :open => match outlook {
      :exposed => if plot.has_soil { '_' } else { ' ' }
      :sheltered => if plot.has_soil { '·' } else { ' ' }
      :late => '~'
      :buried => '≈'
    }
  }
}

// Returns the background of each spot's cell, as the game draws it with the cursor on the summit.
fn backgrounds(mountain: Mountain) -> List<Color> {
  var game = Game.on(mountain)
  game.go_to(at(1, 3590))
  rows = map_rows(game.frame().runs()).map(runs => {
    runs.flat_map(run => List.filled(run.text.char_count(), run.style.background))
  })

  List.filled_by(spots.spot_count, i => rows[Spot.at(i).lane][Spot.at(i).step])
}

fn expect_true_colors(mountain: Mountain) {
  for index, shown in backgrounds(mountain) {
    spot = Spot.at(index)
    if spot.step == steps - 1 { continue }  // The cursor hides one of these.
    outlook = outlook_once_planted(mountain, spot) else continue
    expect shown == ground(true, outlook).background
  }
}

const palettes: [ColorSupport] = [:true_color, :ansi256, :ansi16]

// Returns what a terminal shows of the frame, once its colors are rounded to those that it has.
fn on_terminal(frame: Frame, palette: ColorSupport) -> List<tui.Run> {
  var display = tui.Display.new(tui.Modes { palette }), pane = tui.Pane.new(80, 24, 0)
  _ = pane.push(display.draw(frame).bytes)
  pane.frame(0).runs().join([])
}

// Many terminals draw a bold mark in one of the first eight colors in the brighter twin of that.
fn can_vanish(style: Style) -> Bool {
  first_eight: [Color] = [:black, :red, :green, :yellow, :blue, :magenta, :cyan, :white]
  twin = first_eight.find(style.color).map(index => Color.numbered(u8(index + 8)))
  style.background is not :usual
    and (style.color == style.background or (style.bold and twin == style.background))
}

fn mountain_with_every_form() -> Mountain {
  var mountain = forester.play(1, 101, working_years: 10)
  mountain.fell(forester.living_trees(mountain)[0])
  for form in Form.all {
    expect mountain.plots.any(plot => plot.cover is :tree(tree) and tree.form() == form)
  }

  mountain
}

test "the map's key has every mark, on the smallest screen" {
  var game = Game.new((80, least_rows))
  rows = map_rows(game.press("").lines())
  key = rows.map(row => row.char_list()[61..].map(glyph => "{glyph}").join(""))
  expect key.map(row => row.trim_end()) == [
    ", seedling _ bare",
    "Γ flag     · good",
    "∆ sapling  ~ late",
    "▲ tall     ≈ buried",
    "† snag       scree",
    "┴ stump    ^ summit",
    "▂ mat ● rock → wind",
  ]
}

test "the key names every form of tree and every prospect" {
  var frame = Frame.new((key_width, spots.lanes))
  draw_key(edit frame, 0)
  expect Form.all.all(form => frame.text().contains(form.name))
  expect Prospect.all.all(outlook => frame.text().contains(outlook.label))
}

test "each cell of the map shows its own spot" {
  var game = Game.on(forester.play(1, each(0, 100, 200), working_years: 10))
  rows = map_rows(game.press("").lines()).map(line => line.char_list())
  shown = game.app.mountain
  for index, site in shown.sites(weather.usual) {
    spot = Spot.at(index)
    if spot == game.app.cursor { continue }
    outlook = outlook_once_planted(shown, spot) else prospects.prospect(site)
    expect rows[spot.lane][spot.step] == glyph_for(shown.plot(spot), outlook, spot.step)
  }
}

test "a dead tree's spot isn't green for snow that would go with the tree" {
  var mountain = left_alone(1, 2517)
  spot = Spot { step: 21, lane: 5 }
  shown = backgrounds(mountain)[spot.index()]
  expect mountain.plot(spot).cover is :tree(snag) and not snag.is_alive()

  mountain.plant(spot)
  mountain.pass_year()
  expect mountain.plot(spot).cover is :tree(seedling) and seedling.death == :scoured
  expect shown == ground(true, :exposed).background
}

test "each spot that takes a seed has the color of what that seed would get" (seed: Seed) {
  set_time_limit(120s)
  expect_true_colors(Mountain.new(seed))

  // In these years, the ribbons that were planted die of old age.
  var mountain = left_alone(seed, 2400)
  while mountain.year <= 2600 {
    if mountain.year % 25 == 0 { expect_true_colors(mountain) }
    mountain.pass_year()
  }
}

test "every mark on the map and in its key shows, on any ground and in any palette" {
  mountain = mountain_with_every_form()
  var hidden = Set<Text>()
  for palette in palettes {
    for outlook in Prospect.all {
      var frame = Frame.new((least_width, spots.lanes))
      outlooks = List.filled(spots.spot_count, outlook)
      draw(edit frame, mountain, outlooks, Spot { step: summit, lane: 0 }, palette)
      for run in on_terminal(frame, palette).filter(run => can_vanish(run.style)) {
        for glyph in run.text.replace(" ", "").chars {
          hidden.add("{glyph} on {run.style.background} in {palette}")
        }
      }
    }
  }

  expect hidden.keys() == []
}

test "bare soil differs from green ground and from scree, in any palette" {
  (palette, other) = (
    each(palettes),
    each((true, Prospect.sheltered), (false, Prospect.exposed), (false, Prospect.sheltered)),
  )
  var frame = Frame.new((2, 1))
  for column, (has_soil, outlook) in [(true, Prospect.exposed), other] {
    frame.put(column, 0, "x", Style { background: ground(has_soil, outlook).background })
  }

  expect on_terminal(frame, palette).count(run => run.text == "x") == 2
}

test "bare soil's mark shows without full color, on the map and in its key" with scenarios {
  on_machine([each("TERM=xterm-256color", "TERM=xterm")], () => {
    rows = map_rows(begin("--seed 1 --game a").frame().runs())
    (in_key, on_map) =
      (rows[0].last_where(run => run.text == "_"), rows[1].last_where(run => run.text == "_"))
    for mark in [in_key, on_map] {
      expect mark is some(run) and run.style.color != run.style.background
    }
  })
}

test "trees and rocks are bold, except in 16 colors" with scenarios {
  (setting, is_bold) = each(("TERM=xterm-256color", true), ("TERM=xterm", false))
  on_machine([setting], () => {
    runs = map_rows(begin("--seed 1 --game a").frame().runs())[0]
    for mark in ["▲", "●"] {
      expect runs.first_where(run => run.text.contains(mark))?.style.bold == is_bold
    }
  })
}
