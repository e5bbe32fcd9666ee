import extra/term_ui as ui
import ./app { App }
import ./forester
import ./view

// Returns the background of each spot's cell, as the game draws it with the cursor on the summit.
fn backgrounds(mountain: Mountain) -> List<Color> {
  var game = App.at(mountain), session = ui.Session.new((80, 24))
  game.return_to_slope()
  game.move_cursor(steps, 0)
  frame = session.render((edit provider) => with ui.View = edit provider { view.show(edit game) })
  rows = frame.runs().last_items(spots.lanes + 3).map(runs => {
    runs.flat_map(run => List.filled(run.text.char_count(), run.style.background))
  })

  List.filled_by(spots.spot_count, i => rows[Spot.at(i).lane][Spot.at(i).step])
}

// Returns a forest that was raised to the summit, and then left alone until this year.
fn left_alone(seed: Int, year: Int) -> Mountain {
  var mountain = forester.play(seed, 300, working_years: 10)
  while mountain.year < year { mountain.pass_year() }
  mountain
}

test "a dead tree's spot isn't green for snow that would go with the tree" {
  var mountain = left_alone(1, 2517)
  spot = Spot { step: 21, lane: 5 }
  shown = backgrounds(mountain)[spot.index()]
  expect mountain.plot(spot).cover is :tree(snag) and not snag.is_alive()

  mountain.plant(spot)
  mountain.pass_year()
  expect mountain.plot(spot).cover is :tree(seedling) and seedling.death == :scoured
  expect shown == ground(true, :exposed).background
}
