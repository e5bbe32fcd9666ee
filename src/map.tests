import extra/term_ui as ui
import ./app { App }
import ./forester { left_alone, outlook_once_planted }
import ./view

// Returns the background of each spot's cell, as the game draws it with the cursor on the summit.
fn backgrounds(mountain: Mountain) -> List<Color> {
  var game = App.at(mountain), session = ui.Session.new((80, 24))
  game.return_to_slope()
  game.move_cursor(steps, 0)
  frame =
    session.render((edit provider) => with ui.View = edit provider { view.show(edit game, :saved) })
  rows = frame.runs().last_items(spots.lanes + 3).map(runs => {
    runs.flat_map(run => List.filled(run.text.char_count(), run.style.background))
  })

  List.filled_by(spots.spot_count, i => rows[Spot.at(i).lane][Spot.at(i).step])
}

test "a dead tree's spot isn't green for snow that would go with the tree" {
  var mountain = left_alone(1, 2517)
  spot = Spot { step: 21, lane: 5 }
  shown = backgrounds(mountain)[spot.index()]
  expect mountain.plot(spot).cover is :tree(snag) and not snag.is_alive()

  mountain.plant(spot)
  mountain.pass_year()
  expect mountain.plot(spot).cover is :tree(seedling) and seedling.death == :scoured
  expect shown == ground(true, :exposed).background
}

// Each mountain is played for six centuries, so only a few are tried.
type Seed = Int where 0 <= it < 16

test "each spot that takes a seed has the color of what that seed would get" (seed: Seed) {
  set_time_limit(120s)
  expect_true_colors(Mountain.new(seed))

  // In these years, the ribbons that were planted die of old age.
  var mountain = left_alone(seed, 2400)
  while mountain.year <= 2600 {
    if mountain.year % 25 == 0 { expect_true_colors(mountain) }
    mountain.pass_year()
  }
}

fn expect_true_colors(mountain: Mountain) {
  for index, shown in backgrounds(mountain) {
    spot = Spot.at(index)
    if spot.step == steps - 1 { continue }  // The cursor hides one of these.
    outlook = outlook_once_planted(mountain, spot) else continue
    expect shown == ground(true, outlook).background
  }
}
