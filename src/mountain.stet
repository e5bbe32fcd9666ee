// The whole mountain, and the passing of its years. What the player can do to it is in work.stet.
must only panic explicitly

part work

import bytes { Bytes }
import random { Rng }
import ./crown { Crown }
import ./drifts { Fence, Hollow, Obstacle }
import ./seasons { Site }
import ./spots { Spot, Step, lanes, spot_count, summit }
import ./tree { Tree }
import ./weather { Climate, Weather }

pub const first_year = 2000
pub const seeds_per_year = 3
pub const moves_per_year = 2

// The old forest is grown from seed before play begins, so that its rings are real.
const years_of_old_forest = 90
const old_forest_steps = 3
const old_soil_steps = 13

pub const rock_count = 18
pub const rock_height = 450

const shortest_lifespan = 300
const longest_lifespan = 500
const most_years_to_rot = 40

// At these ages, a tree's fallen needles have made soil for this many steps in its lee. Seeds only
// take in soil, so each generation has to wait for the one before it. The second reach is past the
// end of the longest glade, so that a ribbon can't bury all the soil above it for good.
table soil_reach(age: Size) -> u8? {
  30   => 9
  70   => 13
  else => none
}

// Cones only ripen in a summer this long, which seldom comes high up.
const ripening_days = 112

pub type Cover = open | rock | tree(Tree)
pub data Plot { hollow: Hollow, has_soil: Bool, cover: Cover = :open }

// `seed` is the one that it was made from. `year` is the year that's about to begin, and
// `last_weather` is the one before's. `jobs` is the work that can be taken back, oldest first.
pub type Mountain {
  pub readonly seed: Int,
  pub readonly year: Size,
  pub readonly plots: List<Plot>,
  pub readonly last_weather: Weather = weather.usual,
  pub readonly seeds_left: Size = seeds_per_year,
  pub readonly moves_left: Size = moves_per_year,
  pub readonly jobs: List<Job> = [],
  climate: Climate = Climate.new(),
  rng: Rng,
} where plots.size == spot_count
  // Every living tree has one ring for each year from its first until now.
  claim every plot in @plots { plot.has_rings_until(@year) }
  // No rock appears or vanishes.
  claim every method { rocks_in(@plots) == rocks_in(old @plots) }
  // Soil is never lost, and the ground keeps its shape.
  claim every method {
    every i, was in old @plots {
      @plots[i].hollow == was.hollow and (@plots[i].has_soil or not was.has_soil)
    }
  }
  // Only a new year brings more seeds and moves. Taking work back returns those that it spent.
  claim @seeds_left <= seeds_per_year and @moves_left <= moves_per_year
  claim every method except [pass_year, take_back] {
    @seeds_left <= old @seeds_left and @moves_left <= old @moves_left
  }

pub Mountain is Bytes

spec fn rocks_in(plots: [Plot]) -> Int { plots.count(plot => plot.cover is :rock) }

spec fn Plot.has_rings_until(self, year: Int) -> Bool {
  if @cover is :tree(tree) and tree.is_alive() { tree.rings.size == year - tree.first_year }
}

pub fn Mountain.new(seed: Int) -> Mountain {
  var rng = random.new(seed)
  var mountain = Mountain {
    seed,
    year: first_year - years_of_old_forest,
    plots: ground(edit rng),
    rng,
  }

  for year in 0..years_of_old_forest {
    if year < 5 * lanes { mountain.sow_old_forest(year % lanes) }
    mountain.pass_year()
  }

  mountain
}

// The ground is swept almost bare, except at the foot, which has the shelter of the valley.
fn ground(edit rng: Rng) -> List<Plot> {
  var plots = List<Plot>()
  for index in 0..spot_count {
    step = Spot.at(index).step
    hollow = rng.between(10, 50) + max(250 - 50 * step, 0)
    plots.push(Plot { hollow, has_soil: step < old_soil_steps + rng.below(2) })
  }

  scree = List.filled_by(spot_count - 8 * lanes, i => 8 * lanes + i)
  for index in rng.sample(scree, rock_count) { plots[index].cover = :rock }
  plots
}

fn Mountain.sow_old_forest(edit self, lane: spots.Lane) {
  @sow(Spot { step: @rng.below(old_forest_steps), lane })
}

// A seed that falls on anything but open soil is lost.
fn Mountain.sow(edit self, spot: Spot) {
  claim only_seedlings_are_new(old @plots, @plots)

  if @plot(spot).has_soil and @plot(spot).cover is :open { @sprout_at(spot) }
}

spec fn only_seedlings_are_new(before: [Plot], after: [Plot]) -> Bool {
  every i, was in before {
    after[i].cover == was.cover or (was.cover is :open and after[i].has_new_seedling())
  }
}

spec fn Plot.has_new_seedling(self) -> Bool {
  @has_soil and @cover is :tree(tree) and tree.is_sprout()
}

fn Mountain.sprout_at(edit self, spot: Spot) {
  proved require @plot(spot).is_free()

  lifespan = @rng.between(shortest_lifespan, longest_lifespan)
  @plots[spot.index()].cover = :tree(Tree.sprout(@year, lifespan))
}

pub fn Mountain.plot(self, spot: Spot) -> read Plot { @plots[spot.index()] }

pub fn Plot.has_living_tree(self) -> Bool { @cover is :tree(tree) and tree.is_alive() }

// A seed or a rock can take the place of a dead tree or a stump.
fn Cover.is_free(self) -> Bool {
  self is :open or (self is :tree(tree) and not tree.is_alive())
}

pub fn Plot.is_free(self) -> Bool { @cover.is_free() }
pub fn Plot.can_take_seed(self) -> Bool { @has_soil and @is_free() }

fn Plot.fence(self) -> Fence {
  match @cover {
    :open => 0
    :rock => rock_height
    :tree(tree) if tree.is_stump() => 0
    :tree(tree) => if tree.is_alive() { tree.crown.fence_height() } else { tree.crown.height / 5 }
  }
}

// Returns what each spot would have in this weather, with everything standing as it does now.
pub fn Mountain.sites(self, weather: Weather) -> List<Site> {
  claim result.size == spot_count
  claim every index, site in result {
    drifts.is_site_of(site, index, obstacles_in(@plots), weather)
  }

  drifts.sites(@obstacles(), weather)
}

// Returns what a seed would have at each spot, if it took the place of whatever stands there. A
// dead tree takes the snow at its own foot with it.
pub fn Mountain.sites_for_seed(self, weather: Weather) -> List<Site> {
  claim result.size == spot_count

  drifts.sites(@obstacles(), weather, newcomer: Crown.sprout().fence_height())
}

fn Mountain.obstacles(self) -> List<Obstacle> {
  @plots.map(plot => Obstacle {
    hollow: plot.hollow,
    fence: plot.fence(),
    is_rock: plot.cover is :rock,
  })
}

// A dead tree stops only a little snow, and a stump is no more in the way than open ground.
spec fn obstacles_in(plots: [Plot]) -> [Obstacle] {
  claim result.size == plots.size

  plots.map(plot => match plot.cover {
    :open => Obstacle { hollow: plot.hollow }
    :rock => Obstacle { hollow: plot.hollow, fence: rock_height, is_rock: true }
    :tree(tree) if tree.death is none => Obstacle {
      hollow: plot.hollow,
      fence: tree.crown.fence_height(),
    }
    :tree(stump) if stump.death is some(:felled) => Obstacle { hollow: plot.hollow }
    :tree(snag) => Obstacle { hollow: plot.hollow, fence: snag.crown.height / 5 }
  })
}

// Returns the highest step that has a tall tree on it.
pub fn Mountain.tree_line(self) -> Step? {
  claim every index, plot in @plots {
    if plot.has_tree_of_two_meters() { result is some(line) and index / lanes <= line }
  }

  claim if result is some(line) {
    any index, plot in @plots { plot.has_tree_of_two_meters() and index / lanes == line }
  }

  index = try @plots.find_last_where(plot => plot.cover is :tree(tree) and tree.is_tall())
  Spot.at(index).step
}

pub fn Mountain.is_summit_forested(self) -> Bool {
  claim result
    == any index, plot in @plots { plot.has_tree_of_two_meters() and index / lanes >= 57 }

  @tree_line() is some(step) and step >= summit
}

spec fn Plot.has_tree_of_two_meters(self) -> Bool {
  @cover is :tree(tree) and tree.death is none and tree.crown.height >= 2000
}

pub fn Mountain.pass_year(edit self) {
  claim @year == old @year + 1
  claim @seeds_left == seeds_per_year and @moves_left == moves_per_year
  claim @jobs.is_empty()

  // The year has new weather, and each tree has lived through what that brought to its own spot.
  // So each that was alive is still there, with the rings that it had and one more.
  claim Climate.next_year.calls.size == 1 and Climate.next_year.calls[0].result == @last_weather
  claim every i, site in (old self).sites(@last_weather) {
    has_lived_year((old @plots)[i], @plots[i], site)
  }

  // Rocks stay where they are, and a dead tree stays as it was until it rots. Any other tree is
  // new.
  claim every i, plot in old @plots { has_stood_for_year(plot, @plots[i], old @year) }

  @last_weather = @climate.next_year(edit @rng)
  sites = @sites(@last_weather)

  // Drawing the weather moved nothing on the ground.
  prove sites == (old self).sites(@last_weather)
  for i, edit plot in @plots { plot.live_year(@year, sites[i]) }

  // Each tree's year is over here, and spreading only adds seedlings.
  prove every i, site in sites { has_lived_year((old @plots)[i], @plots[i], site) }
  @year += 1
  @spread()
  @seeds_left = seeds_per_year
  @moves_left = moves_per_year
  @jobs.clear()
}

spec fn has_lived_year(before: Plot, after: Plot, site: Site) -> Bool {
  if before.cover is :tree(was) and was.death is none {
    after.cover is :tree(now) and now.has_lived_year(was, site)
  }
}

spec fn has_stood_for_year(before: Plot, after: Plot, year: Int) -> Bool {
  is_cleared = after.cover is :open or after.has_new_seedling()
  match before.cover {
    :open => is_cleared
    :rock => after.cover is :rock
    :tree(tree) if tree.death is none => true
    :tree(snag) => {
      is_rotten = year > snag.first_year + snag.rings.size + min(snag.rings.size, 40)
      if is_rotten { is_cleared } else { after.cover == before.cover }
    }
  }
}

fn Plot.live_year(edit self, year: Size, site: Site) {
  :tree(tree) = edit @cover else return
  if tree.is_alive() { return tree.live_year(site) }

  // A snag or a stump stands for about as long as it lived, up to a point, and then it rots away.
  years_dead = year - (tree.first_year + tree.age())
  if years_dead > min(tree.age(), most_years_to_rot) { @cover = :open }
}

fn Mountain.spread(edit self) {
  claim only_seedlings_are_new(old @plots, @plots)

  for index in 0..spot_count { @spread_from(Spot.at(index)) }
}

// A tree makes soil, and now and then another tree: a tall one by its cones, and a low one when a
// creeping branch takes root.
fn Mountain.spread_from(edit self, spot: Spot) {
  claim only_seedlings_are_new(old @plots, @plots)

  :tree(tree) = @plot(spot).cover else return
  if not tree.is_alive() { return }
  has_ripe_cones = tree.is_tall() and @last_weather.summer_at(spot.step) >= ripening_days
  is_creeping = tree.is_creeping()

  if soil_reach(tree.age()) is some(reach) { @make_soil(spot, reach) }
  if has_ripe_cones and @rng.below(4) == 0 {
    if spot.moved(@rng.between(-2, 8), @rng.between(-2, 2)) is some(near) { @sow(near) }
  }

  if is_creeping and @rng.below(40) == 0 {
    if spot.moved(1, @rng.between(-1, 1)) is some(near) { @sow(near) }
  }
}

fn Mountain.make_soil(edit self, tree_spot: Spot, reach: u8) {
  claim every i, was in old @plots { @plots[i].cover == was.cover }

  for across in -3..=3 {
    for uphill in -2..=reach - across.abs() {
      if tree_spot.moved(uphill, across) is some(spot) { @plots[spot.index()].has_soil = true }
    }
  }
}

// Returns the highest step that has any soil.
pub fn Mountain.soil_line(self) -> Step {
  index = @plots.find_last_where(plot => plot.has_soil) else panic("the foot always has soil")
  Spot.at(index).step
}
