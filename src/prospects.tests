// Whole games, by a forester who follows this advice.
import ./helpers/forester { play }
import ./spots

test "careful play reaches the summit in two or three centuries" {
  mountain = play(each(1..=4), 300, working_years: 10)
  expect mountain.is_summit_forested() and mountain.year >= 2200
}

test "careful play reaches it within three centuries on any mountain" (seed: Int) {
  set_time_limit(120s)
  expect play(seed, 300, working_years: 10).is_summit_forested()
}

test "so does working three years in ten" {
  expect play(each(1..=4), 300, working_years: 3).is_summit_forested()
}

test "five centuries of waiting don't come close" (seed: u8) {
  set_time_limit(120s)
  expect play(Int(seed), 500, working_years: 0).tree_line() is some(step) and step < 40
}

// Left for long enough, a forest can reach the summit by itself, as NOTES.md allows.
test "nor do thirty on these mountains, where the forest has renewed itself many times" {
  set_time_limit(120s)
  expect play(each(1..=4), 3000, working_years: 0).tree_line() is some(step) and step < 45
}

test "the forest grows in narrow ribbons, with glades between them" {
  mountain = play(1, 300, working_years: 10)
  is_wooded = List.filled_by(spots.steps, step => {
    row = mountain.plots[step * spots.lanes..(step + 1) * spots.lanes]
    row.count(plot => plot.has_living_tree()) >= 4
  })

  ribbons = is_wooded.chunks_by(wooded => wooded).filter(run => run[0]).map(run => run.size)
  expect ribbons.size >= 6 and ribbons.all(width => width <= 4)
}

test "felling rescues a game in which a ribbon has buried the summit" {
  set_time_limit(120s)
  buried = forester.with_ribbon_below_summit(2)
  expect not forester.wins_summit(buried, 400, fells: false)
  expect forester.wins_summit(buried, 400, fells: true)
}
