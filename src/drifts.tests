import ./weather { usual }

fn with_fences(fences: [(Spot, Fence)], weather: Weather = usual) -> List<Site> {
  var obstacles = List.filled(spot_count, Obstacle {})
  for (spot, fence) in fences {
    edit obstacle = obstacles[spot.index()]
    obstacle.fence = max(obstacle.fence, fence)
  }

  sites(obstacles, weather)
}

fn ribbon(step: Step, fence: Fence) -> List<(Spot, Fence)> {
  List.filled_by(lanes, lane => (Spot { step, lane }, fence))
}

// Returns the sites in the middle lane, from step 29 to step 40.
fn middle(found: [Site]) -> List<Site> {
  List.filled_by(12, i => found[Spot { step: 29 + i, lane: 3 }.index()])
}

test "open ground is swept bare, and is windier and colder higher up" {
  found = with_fences([])
  expect found.all(site => site.snow == 0)
  expect found.first() == Site { snow: 0, wind: 23, summer: 100 }
  expect found.last() == Site { snow: 0, wind: 95, summer: 81 }
}

test "a low fence leaves a short drift in its lee, and doesn't calm the wind" {
  found = with_fences([(Spot { step: 30, lane: 3 }, 450)])
  expect middle(found).map(site => site.snow) == [0, 225, 300, 150, 0, 0, 0, 0, 0, 0, 0, 0]
  expect found.map(site => site.wind) == with_fences([]).map(site => site.wind)
}

test "a rock lengthens the summer of the spots that touch it" {
  var obstacles = List.filled(spot_count, Obstacle {})
  obstacles[Spot { step: 31, lane: 2 }.index()].is_rock = true
  expect middle(sites(obstacles, usual))[..5].map(site => site.summer) == [91, 100, 100, 100, 89]
}

test "a tall ribbon has a glade behind it, and then calm ground with a little snow" {
  behind = middle(with_fences(ribbon(30, 3000)))
  expect behind[2..6].all(site => site.growing_days(80) == 0)
  expect behind[8..11].all(site => site.snow > 80 and site.growing_days(80) > 20)
  expect behind[8].wind < middle(with_fences([]))[8].wind * 2 / 3
}

test "a ribbon calms the wind more than a lone tree does" {
  lone = middle(with_fences([(Spot { step: 30, lane: 3 }, 3000)]))
  expect middle(with_fences(ribbon(30, 3000)))[8].wind < lone[8].wind * 2 / 3
}

test "the year's weather scales the snow and the wind" {
  stormy = middle(with_fences(ribbon(30, 450), Weather { snowfall: 70, storminess: 180 }))[2]
  expect middle(with_fences(ribbon(30, 450)))[2] == Site { snow: 300, wind: 65, summer: 90 }
  expect stormy == Site { snow: 210, wind: 118, summer: 90 }
}

test "a mountain that's covered with the tallest trees still has some wind" (weather: Weather) {
  found = sites(List.filled(spot_count, Obstacle { hollow: 300, fence: 3200 }), weather)
  expect found.all(site => site.wind >= 5 and site.snow <= 2600)
}

test "a new fence takes snow from nowhere, and changes nothing upwind" (
  fences: List<(Spot, Fence)>,
  added: (Spot, Fence),
  weather: Weather,
) {
  before = with_fences(fences, weather)
  for index, site in with_fences(fences + [added], weather) {
    expect site.snow >= before[index].snow
    if Spot.at(index).step < added.0.step { expect site == before[index] }
  }
}

test "a newcomer's site is the one that it gets by taking that spot" (
  fences: List<(Spot, Fence)>,
  newcomer: Fence,
  weather: Weather,
) {
  var obstacles = List.filled(spot_count, Obstacle {})
  all = fences + ribbon(30, 3000) + ribbon(45, 640)
  for (spot, fence) in all { obstacles[spot.index()].fence = fence }

  foreseen = sites(obstacles, weather, newcomer)
  for (spot, _) in all {
    var taken = copy obstacles
    taken[spot.index()].fence = newcomer
    expect foreseen[spot.index()] == sites(taken, weather)[spot.index()]
  }
}

test "no wall of trees blocks more than 85% of the wind" {
  wake = leaving(Wake { calm: 0 }, 3200, 600)
  expect wake.calm == greatest_calm
}

test "the left and the right of the mountain behave alike" (
  fences: List<(Spot, Fence)>,
  weather: Weather,
) {
  // The fixed fence keeps even a short list from being trivial.
  all = fences + [(Spot { step: 30, lane: 2 }, 3000)]
  mirrored = with_fences(all.map(((spot, fence)) => (across(spot), fence)), weather)
  for index, site in with_fences(all, weather) {
    expect mirrored[across(Spot.at(index)).index()] == site
  }
}

fn across(spot: Spot) -> Spot { Spot { ..spot, lane: lanes - 1 - spot.lane } }

test "a lone tree has snow at its foot and beside it, and its drift fans out uphill" {
  found = with_fences([(Spot { step: 30, lane: 3 }, 3000)])
  rows = List.filled_by(4, i => found[(29 + i) * lanes..(30 + i) * lanes].map(site => site.snow))
  expect rows[0] == [0, 0, 0, 0, 0, 0, 0]
  expect rows[1] == [0, 0, 400, 600, 400, 0, 0]
  expect rows[2] == [0, 0, 750, 1350, 750, 0, 0]
  expect rows[3] == [0, 300, 660, 1200, 660, 300, 0]
}

test "a fence that stands in a drift makes it deeper" {
  found = with_fences(ribbon(30, 450) + ribbon(31, 450))
  expect middle(found)[1..6].map(site => site.snow) == [225, 300, 375, 225, 75]
}

test "a fence that's buried in a drift doesn't calm the wind" {
  alone = with_fences(ribbon(30, 3000)).map(site => site.wind)
  expect with_fences(ribbon(30, 3000) + ribbon(31, 1350)).map(site => site.wind) == alone
  expect with_fences(ribbon(30, 3000) + ribbon(31, 2000)).map(site => site.wind) != alone
}

test "any spot's snow and wind are in proportion to the year's" (
  fences: List<(Spot, Fence)>,
  weather: Weather,
) {
  usually = with_fences(fences)
  for index, site in with_fences(fences, weather) {
    expect site.snow == usually[index].snow * weather.snowfall / 100

    // A usual year's wind has already been rounded down.
    wind = usually[index].wind
    expect wind * weather.storminess / 100 <= site.wind <= (wind + 1) * weather.storminess / 100
  }
}
