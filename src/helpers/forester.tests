// A forester for tests of whole games, who knows only what the map shows.
import ../mountain { Mountain }
import ../prospects { Prospect, prospect }
import ../spots { Spot, spot_count }
import ../weather { usual }

// A test that plays each mountain for centuries only tries these few.
pub type Seed = Int where 0 <= it < 16

// Returns the spots within three steps of the edge of the soil, highest first.
fn frontier(mountain: Mountain) -> List<Spot> {
  edge = mountain.soil_line()
  List
    .filled_by(spot_count, i => Spot.at(spot_count - 1 - i))
    .filter(spot => edge - 3 <= spot.step <= edge)
}

fn seed_beds(mountain: Mountain, wanted: Prospect) -> List<Spot> {
  outlooks = prospects.outlooks(mountain)
  frontier(mountain).filter(spot => {
    mountain.plot(spot).can_take_seed() and outlooks[spot.index()] == wanted
  })
}

// Carries the lowest rock up to shelter some bare soil.
fn shelter_bare_soil(edit mountain: Mountain) {
  lowest = Spot.at(mountain.plots.find_where(plot => plot.cover is :rock) else panic("no rocks"))
  if lowest.step > mountain.soil_line() - 8 { return }
  windward = seed_beds(mountain, :exposed).filter_map(spot => spot.moved(-1, 0))
  to = windward.first_where(spot => mountain.plot(spot).is_free()) else return
  mountain.move_rock(lowest, to)
}

fn work_for_a_year(edit mountain: Mountain) {
  for _ in 0..mountain.moves_left { shelter_bare_soil(edit mountain) }
  for spot in seed_beds(mountain, :sheltered).first_items(mountain.seeds_left) {
    mountain.plant(spot)
  }
}

// Works for the first `working_years` of each decade.
pub fn play(seed: Int, years: Int, working_years: Int) -> Mountain {
  var mountain = Mountain.new(seed)
  for year in 0..years {
    if mountain.is_summit_forested() { break }
    if year % 10 < working_years { work_for_a_year(edit mountain) }
    mountain.pass_year()
  }

  mountain
}

// Returns a forest that was raised to the summit, and then left alone until this year.
pub fn left_alone(seed: Int, year: Int) -> Mountain {
  var mountain = play(seed, 300, working_years: 10)
  while mountain.year < year { mountain.pass_year() }
  mountain
}

// Plants a seed on a copy of the mountain, and judges the usual year that it gets there. Returns
// none if the spot won't take one.
pub fn outlook_once_planted(mountain: Mountain, spot: Spot) -> Prospect? {
  var planted = copy mountain
  planted.plant(spot) catch _ { return none }
  prospect(planted.sites(usual)[spot.index()])
}

// Returns their spots, lowest first.
pub fn living_trees(mountain: Mountain) -> List<Spot> {
  List.filled_by(spot_count, i => Spot.at(i)).filter(spot => mountain.plot(spot).has_living_tree())
}

// Plays carefully until a ribbon stands just below the summit, and then waits for it to grow tall.
pub fn with_ribbon_below_summit(seed: Int) -> Mountain {
  var mountain = Mountain.new(seed)
  while mountain.year < 2400 {
    for _ in 0..mountain.moves_left { shelter_bare_soil(edit mountain) }
    plant_green_spots(edit mountain, min(mountain.soil_line() - 3, 52), 56)
    mountain.pass_year()
  }

  mountain
}

fn plant_green_spots(edit mountain: Mountain, lowest: Int, highest: Int) {
  for index, outlook in prospects.outlooks(mountain) {
    spot = Spot.at(index)
    is_green = mountain.plot(spot).can_take_seed() and outlook is :sheltered
    if is_green and lowest <= spot.step <= highest and mountain.seeds_left > 0 {
      mountain.plant(spot)
    }
  }
}

// Plants the summit's green spots, and a windbreak well below it, until it's won or the years are
// up. A forester who `fells` also takes out whatever stands between the two.
pub fn wins_summit(take mountain: Mountain, years: Int, fells: Bool) -> Bool {
  for _ in 0..years {
    if mountain.is_summit_forested() { return true }
    if fells {
      ribbon = living_trees(mountain).filter(spot => 52 <= spot.step <= 56)
      for spot in ribbon.last_items(mountain.moves_left) { mountain.fell(spot) }
    }

    for _ in 0..mountain.moves_left { shelter_bare_soil(edit mountain) }
    plant_green_spots(edit mountain, 57, 59)
    plant_green_spots(edit mountain, 47, 51)
    mountain.pass_year()
  }

  mountain.is_summit_forested()
}
