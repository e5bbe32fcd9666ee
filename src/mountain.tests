fn Mountain.trees(self) -> List<Tree> {
  @plots.filter_map(plot => if plot.cover is :tree(tree) { tree } else { none })
}

test "play begins with an old forest at the foot, whose rings go back to its seeds" (seed: Int) {
  mountain = Mountain.new(seed)
  expect mountain.year == 2000
  expect mountain.tree_line() is some(step) and step < 10
  expect mountain.plots.count(plot => plot.cover is :rock) == rock_count

  living = mountain.trees().filter(tree => tree.is_alive())
  expect living.count(tree => tree.is_full_tree()) >= 5
  expect living.all(tree => tree.rings.map(ring => ring.year) == range_of(tree.first_year, 2000))
}

fn range_of(first: Int, end: Int) -> List<Int> { List.filled_by(end - first, i => first + i) }

test "a seed always gives the same mountain, and another seed gives another" {
  expect Mountain.new(1).plots == Mountain.new(1).plots
  expect Mountain.new(1).plots != Mountain.new(2).plots
}

test "a dead tree gets no more rings, and rots away" {
  var mountain = Mountain.new(1)
  bare = Spot { step: 50, lane: 0 }
  mountain.sprout_at(bare)
  for _ in 0..3 {
    mountain.pass_year()
    expect mountain.plot(bare).cover is :tree(tree) and tree.death == :scoured and tree.age() == 1
  }

  mountain.pass_year()
  expect mountain.plot(bare).cover is :open
}

// Returns a mountain whose only tree is a new seedling at this spot, in a hollow.
fn with_one_seedling(spot: Spot) -> Mountain {
  var plots = List.filled(spot_count, Plot { hollow: 10, has_soil: false })
  plots[spot.index()] = Plot { hollow: 300, has_soil: true }
  var mountain = Mountain { year: 2000, plots, rng: random.new(1) }
  mountain.sow(spot)
  mountain
}

test "a tree makes soil in its lee in its thirtieth year" {
  var mountain = with_one_seedling(Spot { step: 20, lane: 3 })
  for _ in 0..29 { mountain.pass_year() }
  expect mountain.soil_line() == 20
  mountain.pass_year()
  expect mountain.soil_line() == 28
  expect mountain.plot(Spot { step: 25, lane: 0 }).has_soil
  expect not mountain.plot(Spot { step: 26, lane: 0 }).has_soil
  expect not mountain.plot(Spot { step: 17, lane: 3 }).has_soil
}

test "a mat creeps uphill by rooting its branches" {
  var mountain = with_one_seedling(Spot { step: 45, lane: 3 })
  for _ in 0..280 { mountain.pass_year() }
  young = mountain.trees().filter(tree => tree.first_year > 2000)
  expect not young.is_empty() and mountain.tree_line() is none
}

test "the old forest seeds itself" {
  var mountain = Mountain.new(1)
  for _ in 0..60 { mountain.pass_year() }
  expect mountain.trees().any(tree => tree.first_year > 2000 and tree.is_alive())
}
