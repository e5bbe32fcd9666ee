// What the screen's text tells the player about where to plant. map.tests has the colors.
import ../helpers/forester { Seed }
import ../helpers/games { Game }
import ../helpers/screens { advice_line, at, mark_at }
import ../mountain { Mountain }
import ../prospects { Prospect }
import ../spots { Spot }

// What a player reads for each fate of a seed, on the map or in the line of advice.
table told(outlook: Prospect) -> (Char, Str) {
  :exposed   => ('_', "scour")
  :sheltered => ('·', "would do well")
  :late      => ('~', "would struggle")
  :buried    => ('≈', "would have no summer")
}

test "the advice on open soil is about what a seed there would get" {
  set_time_limit(120s)

  // The second has a spot that's only sheltered by the snow that a sprout would catch for itself.
  var game = Game.on(if each(true, false) { Mountain.new(1) } else { forester.left_alone(4, 2421) })
  shown = game.app.mountain
  for index, plot in shown.plots {
    spot = Spot.at(index)
    if plot.cover is not :open { continue }
    outlook = forester.outlook_once_planted(shown, spot) else continue
    game.go_to(spot)
    expect game.press("").contains(outlook.advice)
  }
}

test "without color, the summit's soil and a dead tree's spot still say where to plant" {
  set_time_limit(120s)
  var game = Game.new(seed: 1101)
  expect game.press("d".repeat(290)).contains("Year 4900")

  game.go_to(at(2, 3470))
  screen = game.press("")
  expect [at(1, 3570), at(1, 3590), at(3, 3570)].map(spot => mark_at(screen, spot))
    == ['·', '_', '~']
  expect screen.contains("Dead tree") and advice_line(screen).contains("would do well")

  game.go_to(at(1, 3110))
  buried = game.press("")
  expect buried.contains("Dead tree") and advice_line(buried).contains("would have no summer")
}

test "wherever a seed can go, the text alone says what it would get there" (seed: Seed) {
  set_time_limit(120s)

  // By then the summit has soil, and the ribbons that were planted are dying of old age. Some
  // trees are felled too.
  var old_forest = forester.left_alone(seed, 2500)
  for _ in 0..8 {
    old_forest.pass_year()
    trees = forester.living_trees(old_forest)
    for spot in [trees[trees.size / 2], trees[trees.size - 1]] { old_forest.fell(spot) }
  }

  var game = Game.on(old_forest)
  game.go_to(at(1, 3000))
  overview = game.press("")
  shown = game.app.mountain
  for index, plot in shown.plots {
    spot = Spot.at(index)
    (mark, words) = told(forester.outlook_once_planted(shown, spot) else continue)
    if plot.cover is :open {
      expect index == 0 or mark_at(overview, spot) == mark  // The cursor hides the first.
    } else {
      game.go_to(spot)
      advice = advice_line(game.press(""))
      expect advice.contains(words) and advice.contains("Enter") and advice.ends_with(".")
    }
  }
}
