fn Mountain.trees(self) -> List<Tree> {
  @plots.filter_map(plot => if plot.cover is :tree(tree) { tree } else { none })
}

test "play begins with an old forest at the foot, whose rings go back to its seeds" (seed: Int) {
  mountain = Mountain.new(seed)
  expect mountain.year == 2000

  // It's sown on the first three steps, and a cone can fall eight steps above its tree.
  expect mountain.tree_line() is some(step) and step <= 10
  expect mountain.plots.count(plot => plot.cover is :rock) == rock_count

  living = mountain.trees().filter(tree => tree.is_alive())
  expect living.count(tree => tree.is_tall()) >= 5
  expect living.all(tree => tree.rings.map(ring => ring.year) == range_of(tree.first_year, 2000))
}

test "a cone that fell as far as it could has sometimes grown tall before play begins" {
  expect Mountain.new(206).tree_line() == 10
}

fn range_of(first: Int, end: Int) -> List<Int> { List.filled_by(end - first, i => first + i) }

test "a seed always gives the same mountain, and another seed gives another" {
  expect Mountain.new(1).plots == Mountain.new(1).plots
  expect Mountain.new(1).plots != Mountain.new(2).plots
}

test "a dead tree gets no more rings, and rots away" {
  var mountain = Mountain.new(1)
  bare = Spot { step: 50, lane: 0 }
  mountain.sprout_at(bare)
  for _ in 0..3 {
    mountain.pass_year()
    expect mountain.plot(bare).cover is :tree(tree) and tree.death == :scoured and tree.age() == 1
  }

  mountain.pass_year()
  expect mountain.plot(bare).cover is :open
}

// Returns a mountain whose only tree is a new seedling at this spot, in a hollow.
fn with_one_seedling(spot: Spot, seed: Int = 1) -> Mountain {
  var plots = List.filled(spot_count, Plot { hollow: 10, has_soil: false })
  plots[spot.index()] = Plot { hollow: 300, has_soil: true }
  var mountain = Mountain { seed, year: 2000, plots, rng: random.new(seed) }
  mountain.sow(spot)
  mountain
}

fn Mountain.tree_at(self, spot: Spot) -> Tree {
  :tree(tree) = @plot(spot).cover else panic("there's no tree there")
  tree
}

test "a first ring has that year's snow and summer, and ten days more beside a rock" (seed: Int) {
  spot = Spot { step: 30, lane: 3 }
  var mountain = with_one_seedling(spot, seed)

  // The rock is uphill, so it doesn't change the seedling's snow.
  has_rock = each(false, true)
  if has_rock {
    mountain.plots[Spot { step: 31, lane: 4 }.index()].cover = :rock
  }

  mountain.pass_year()

  ring = mountain.tree_at(spot).rings[0]
  summer = mountain.last_weather.summer - 10 + if has_rock { 10 } else { 0 }
  expect ring.snow == 320 * mountain.last_weather.snowfall / 100
  expect ring.days_uncovered == summer - (ring.snow - 80) / 12
}

test "gales and short summers mark a tree's rings" {
  spot = Spot { step: 10, lane: 3 }
  var mountain = with_one_seedling(spot), years = List<(Weather, tree.Ring)>()
  for _ in 0..40 { mountain.pass_year() }
  for age in 40..140 {
    mountain.pass_year()
    years.push((mountain.last_weather, mountain.tree_at(spot).rings[age]))
  }

  gales = years.filter_map(((year, ring)) => if year.storminess > 150 {
    ring.percent_scoured
  } else {
    none
  })

  calms = years.filter_map(((year, ring)) => if year.storminess < 85 {
    ring.percent_scoured
  } else {
    none
  })

  expect (mean(gales), mean(calms)) == (6, 3)

  short = years.filter_map(((year, ring)) => if year.summer < 90 { ring.width } else { none })
  long = years.filter_map(((year, ring)) => if year.summer > 110 { ring.width } else { none })
  expect mean(long) > 2 * mean(short)
}

fn mean(values: [Size]) -> Int { values.sum() / values.size }

test "a tree makes soil in its lee in its thirtieth year" {
  var mountain = with_one_seedling(Spot { step: 20, lane: 3 })
  for _ in 0..29 { mountain.pass_year() }
  expect mountain.soil_line() == 20
  mountain.pass_year()
  expect mountain.soil_line() == 29
  expect mountain.plot(Spot { step: 26, lane: 0 }).has_soil
  expect not mountain.plot(Spot { step: 27, lane: 0 }).has_soil
  expect not mountain.plot(Spot { step: 17, lane: 3 }).has_soil
}

test "an old ribbon has soil beyond the glade that it buries" {
  var mountain = with_one_seedling(Spot { step: 2, lane: 3 })
  for lane in 0..lanes {
    mountain.plots[Spot { step: 2, lane }.index()].hollow = 300
    if lane != 3 { mountain.sprout_at(Spot { step: 2, lane }) }
  }

  for _ in 0..70 { mountain.pass_year() }
  beyond = Spot { step: 14, lane: 3 }
  sites = mountain.sites(weather.usual)
  expect sites[Spot { step: 3, lane: 3 }.index()].growing_days(80) == 0
  expect mountain.plot(beyond).has_soil and sites[beyond.index()].growing_days(80) > 20
}

test "a mat creeps uphill by rooting its branches" {
  var mountain = with_one_seedling(Spot { step: 45, lane: 3 })
  for _ in 0..160 { mountain.pass_year() }
  young = mountain.trees().filter(tree => tree.first_year > 2000)
  expect not young.is_empty() and mountain.tree_line() is none
}

test "the old forest seeds itself" {
  var mountain = Mountain.new(1)
  for _ in 0..60 { mountain.pass_year() }
  expect mountain.trees().any(tree => tree.first_year > 2000 and tree.is_alive())
}

// Returns the spots where a tree is alive and passes the test.
fn Mountain.spots_with(self, is_wanted: fn(Spot, Tree) -> Bool) -> List<Spot> {
  List.filled_by(spot_count, i => Spot.at(i)).filter(spot => {
    @plot(spot).cover is :tree(tree) and tree.death is none and is_wanted(spot, tree)
  })
}

// Returns whether `spot` is this far uphill of `from`, and no more than `width` to either side.
fn lies_within(spot: Spot, from: Spot, nearest: Int, farthest: Int, width: Int) -> Bool {
  nearest <= spot.step - from.step <= farthest and (spot.lane - from.lane).abs() <= width
}

test "soil comes only from living trees in their thirtieth and seventieth years" {
  var mountain = Mountain.new(each(1..=3))
  for _ in 0..150 {
    var soil = mountain.plots.map(plot => plot.has_soil)
    mountain.pass_year()
    for (age, reach) in [(30, 9), (70, 13)] {
      for maker in mountain.spots_with((_, tree) => tree.rings.size == age) {
        for index, edit has_soil in soil {
          spot = Spot.at(index)
          farthest = reach - (spot.lane - maker.lane).abs()
          if lies_within(spot, maker, -2, farthest, 3) { has_soil = true }
        }
      }
    }

    expect mountain.plots.map(plot => plot.has_soil) == soil
  }
}

test "a tree that dies at thirty makes no soil" {
  spot = Spot { step: 20, lane: 3 }
  var mountain = with_one_seedling(spot)
  mountain.plots[spot.index()].cover = :tree(Tree.sprout(2000, lifespan: 30))
  for _ in 0..35 { mountain.pass_year() }
  expect mountain.tree_at(spot).death == :old_age and mountain.soil_line() == 20
}

test "each wild seedling has a parent, either tall in a long summer, or low and creeping" {
  var mountain = Mountain.new(each(1..=3)), seedlings = 0
  for _ in 0..300 {
    mountain.pass_year()
    summer = mountain.last_weather.summer
    ripe = mountain.spots_with((spot, tree) => {
      tree.crown.height >= 2000 and summer - spot.step / 3 >= 112
    })

    creeping = mountain.spots_with((_, tree) => {
      tree.crown.height < 1200 and tree.crown.branches.any(branch => branch.length >= 600)
    })

    for spot in mountain.spots_with((_, tree) => tree.rings.is_empty()) {
      seedlings += 1
      expect ripe.any(parent => lies_within(spot, parent, -2, 8, 2))
        or creeping.any(parent => lies_within(spot, parent, 1, 1, 1))
    }
  }

  expect seedlings > 50
}

// This has soil up to step 9, a rock on step 5 and a seedling on step 6, both in lane 0.
fn workplace() -> Mountain {
  var plots = List.filled_by(spot_count, i => Plot { hollow: 10, has_soil: Spot.at(i).step < 10 })
  plots[at(5).index()].cover = :rock
  var mountain = Mountain { seed: 1, year: 2000, plots, rng: random.new(1) }
  mountain.sow(at(6))
  mountain
}

fn at(step: Step) -> Spot { Spot { step, lane: 0 } }

test "there are three seeds a year, and they don't carry over" {
  var mountain = workplace()
  mountain.pass_year()
  for step in 0..3 { mountain.plant(at(step)) }
  expect mountain.plant(at(3)) fails :no_seeds
  mountain.pass_year()
  expect mountain.seeds_left == 3
}

test "a seed needs soil and room" {
  var mountain = workplace()
  expect mountain.plant(at(10)) fails :no_soil
  expect mountain.plant(at(5)) fails :rock_in_the_way
  expect mountain.plant(at(6)) fails :tree_in_the_way
  expect mountain.seeds_left == 3
}

test "a rock can be moved twice a year, to anywhere that's free" {
  var mountain = workplace()
  expect mountain.move_rock(at(4), at(3)) fails :no_rock
  expect mountain.move_rock(at(5), at(5)) fails :rock_in_the_way
  expect mountain.move_rock(at(5), at(6)) fails :tree_in_the_way
  mountain.move_rock(at(5), at(59))
  mountain.move_rock(at(59), at(2))
  expect mountain.move_rock(at(2), at(3)) fails :no_moves_for_rock
  expect mountain.plots.find_where(plot => plot.cover is :rock) == at(2).index()
}

test "a seedling lives in the lee of a rock, and dies without it" {
  var mountain = workplace()
  mountain.plant(at(7))
  mountain.plant(at(4))
  var robbed = copy mountain
  robbed.move_rock(at(5), at(59))
  for _ in 0..5 {
    mountain.pass_year()
    robbed.pass_year()
  }

  expect mountain.plot(at(7)).has_living_tree() and not mountain.plot(at(4)).has_living_tree()
  expect not robbed.plot(at(7)).has_living_tree()
}

test "a seed or a rock can replace a snag" {
  var mountain = workplace()
  for step in [0, 1] { mountain.plant(at(step)) }
  mountain.pass_year()
  expect mountain.trees().count(tree => tree.form() is :snag) == 2
  mountain.plant(at(0))
  mountain.move_rock(at(5), at(1))
  expect mountain.trees().all(tree => tree.is_alive())
}

test "fellings and rocks share the year's two moves" {
  var mountain = workplace()
  for step in [0, 1] { mountain.plant(at(step)) }
  mountain.fell(at(0))
  if each(true, false) { mountain.fell(at(1)) } else { mountain.move_rock(at(5), at(4)) }
  rock = Spot.at(mountain.plots.find_where(plot => plot.cover is :rock) else panic("it has one"))
  expect mountain.move_rock(rock, at(3)) fails :no_moves_for_rock
  expect mountain.fell(at(6)) fails :no_moves_to_fell
  expect mountain.fell(at(0)) fails :no_tree and mountain.seeds_left == 1

  mountain.pass_year()
  expect mountain.moves_left == 2
}

test "only a living tree can be felled" {
  var mountain = workplace()
  mountain.plant(at(0))
  mountain.pass_year()
  mountain.fell(at(6))
  expect (mountain.tree_at(at(0)).form(), mountain.tree_at(at(6)).form()) == (:snag, :stump)
  expect mountain.fell(at(each(0, 1, 5, 6))) fails :no_tree
  expect mountain.moves_left == 1
}

test "a seed or a rock can replace a stump" {
  var mountain = workplace()
  mountain.pass_year()
  mountain.fell(at(6))
  if each(true, false) { mountain.plant(at(6)) } else { mountain.move_rock(at(5), at(6)) }
  expect not mountain.plot(at(6)).is_free()
}

test "a stump keeps its rings, and rots in the same year as a tree that died with as many" {
  spot = Spot { step: 20, lane: 3 }
  age = each(1, 2, 29, 30, 39, 40, 41, 70)
  var felled = with_one_seedling(spot), dead = with_one_seedling(spot)
  dead.plots[spot.index()].cover = :tree(Tree.sprout(2000, lifespan: age))
  for _ in 0..age {
    felled.pass_year()
    dead.pass_year()
  }

  rings = felled.tree_at(spot).rings
  felled.fell(spot)
  expect dead.tree_at(spot).death == :old_age
  while dead.plot(spot).cover is :tree(snag) and not snag.is_alive() {
    expect felled.tree_at(spot).rings == rings
    felled.pass_year()
    dead.pass_year()
  }

  expect felled.trees().all(tree => not tree.is_stump())
}

test "a stump catches no snow, calms no wind, and makes no soil or seedlings" (seed: u8) {
  set_time_limit(120s)
  var felled = Mountain.new(Int(seed))

  // These include tall trees, creeping ones, and ones that are about to make soil.
  for spot in felled.spots_with((_, _) => true) {
    felled.moves_left = 1
    felled.fell(spot)
  }

  var cleared = copy felled
  for edit plot in cleared.plots {
    if plot.cover is :tree(tree) and tree.is_stump() { plot.cover = :open }
  }

  expect felled.sites(weather.usual) == cleared.sites(weather.usual)
  expect felled.tree_line() is none
  for _ in 0..45 { felled.pass_year() }
  expect felled.trees().is_empty()
  expect felled.plots.map(plot => plot.has_soil) == cleared.plots.map(plot => plot.has_soil)
}

test "work is taken back from the latest to the first, and each time all is as it was" {
  var mountain = workplace()
  mountain.plant(at(0))
  mountain.pass_year()

  // The rock replaces a snag, and the first seed a stump.
  var earlier: List<List<u8>> = [bytes.encode(mountain)]
  mountain.move_rock(at(5), at(0))
  earlier.push(bytes.encode(mountain))
  mountain.fell(at(6))
  for step in [6, 5, 1] {
    earlier.push(bytes.encode(mountain))
    mountain.plant(at(step))
  }

  for expected in reverse earlier {
    _ = mountain.take_back()
    expect bytes.encode(mountain) == expected
  }

  expect mountain.take_back() fails :no_work and mountain.jobs.is_empty()
}

test "a wild seedling stands again when its felling is taken back, and isn't a seed to take back" {
  var mountain = workplace()
  mountain.fell(at(6))
  expect mountain.take_back() is :felled(_, _)
  expect mountain.take_back() fails :no_work
  expect bytes.encode(mountain) == bytes.encode(workplace())
}
