// Whole games, by a forester who knows only what the map shows.
import ./mountain { Mountain }
import ./spots { Spot, spot_count }
import ./weather { usual }

// Returns the spots within three steps of the edge of the soil, highest first.
fn frontier(mountain: Mountain) -> List<Spot> {
  edge = mountain.soil_line()
  List
    .filled_by(spot_count, i => Spot.at(spot_count - 1 - i))
    .filter(spot => edge - 3 <= spot.step <= edge)
}

fn seed_beds(mountain: Mountain, wanted: Prospect) -> List<Spot> {
  sites = mountain.sites(usual)
  frontier(mountain).filter(spot => {
    plot = mountain.plot(spot)
    plot.has_soil and plot.is_free() and prospect(sites[spot.index()]) == wanted
  })
}

// Carries the lowest rock up to shelter some bare soil.
fn shelter_bare_soil(edit mountain: Mountain) {
  lowest = Spot.at(mountain.plots.find_where(plot => plot.cover is :rock) else panic("no rocks"))
  if lowest.step > mountain.soil_line() - 8 { return }
  windward = seed_beds(mountain, :exposed).filter_map(spot => spot.moved(-1, 0))
  to = windward.first_where(spot => mountain.plot(spot).is_free()) else return
  mountain.move_rock(lowest, to)
}

fn work_for_a_year(edit mountain: Mountain) {
  for _ in 0..mountain.rock_moves_left { shelter_bare_soil(edit mountain) }
  for spot in seed_beds(mountain, :sheltered).first_items(mountain.seeds_left) {
    mountain.plant(spot)
  }
}

// Works for the first `working_years` of each decade.
fn play(seed: Int, years: Int, working_years: Int) -> Mountain {
  var mountain = Mountain.new(seed)
  for year in 0..years {
    if mountain.is_summit_forested() { break }
    if year % 10 < working_years { work_for_a_year(edit mountain) }
    mountain.pass_year()
  }

  mountain
}

test "careful play reaches the summit in two or three centuries" {
  mountain = play(each(1..=4), 300, working_years: 10)
  expect mountain.is_summit_forested() and mountain.year >= 2200
}

test "so does working three years in ten" {
  expect play(each(1..=4), 300, working_years: 3).is_summit_forested()
}

test "five centuries of waiting don't come close" (seed: u8) {
  set_time_limit(120s)
  expect play(Int(seed), 500, working_years: 0).tree_line() is some(step) and step < 40
}

test "the forest grows in narrow ribbons, with glades between them" {
  mountain = play(1, 300, working_years: 10)
  is_wooded = List.filled_by(spots.steps, step => {
    row = mountain.plots[step * spots.lanes..(step + 1) * spots.lanes]
    row.count(plot => plot.has_living_tree()) >= 4
  })

  ribbons = is_wooded.chunks_by(wooded => wooded).filter(run => run[0]).map(run => run.size)
  expect ribbons.size >= 6 and ribbons.all(width => width <= 4)
}
