// The whole mountain, and the passing of its years.
import random { Rng }
import ./drifts { Fence, Hollow, Obstacle }
import ./seasons { Site }
import ./spots { Spot, Step, lanes, spot_count, steps }
import ./tree { Tree }
import ./weather { Climate, Weather }

pub const first_year = 2000

// The old forest is grown from seed before play begins, so that its rings are real.
const years_of_old_forest = 90
const old_forest_steps = 5

pub const rock_count = 18
pub const rock_height = 450

const shortest_lifespan = 300
const longest_lifespan = 500
const years_as_snag = 40

pub type Cover = open | rock | tree(Tree)
pub data Plot { hollow: Hollow, cover: Cover = :open }

// `year` is the year that's about to begin, and `last_weather` is the one before's.
pub type Mountain {
  pub readonly year: Int,
  pub readonly plots: List<Plot>,
  pub readonly last_weather: Weather = weather.usual,
  climate: Climate = Climate.new(),
  rng: Rng,
} where plots.size == spot_count
  // Every living tree has one ring for each year from its first until now.
  claim every plot in @plots { plot.has_rings_until(@year) }

spec fn Plot.has_rings_until(self, year: Int) -> Bool {
  if @cover is :tree(tree) and tree.is_alive() { tree.rings.size == year - tree.first_year }
}

pub fn Mountain.new(seed: Int) -> Mountain {
  var rng = random.new(seed)
  var mountain = Mountain { year: first_year - years_of_old_forest, plots: ground(edit rng), rng }
  for year in 0..years_of_old_forest {
    if year < 5 * lanes { mountain.sow_old_forest(year % lanes) }
    mountain.pass_year()
  }

  mountain
}

// The ground is swept almost bare, except at the foot, which has the shelter of the valley.
fn ground(edit rng: Rng) -> List<Plot> {
  var plots = List<Plot>()
  for index in 0..spot_count {
    plots.push(Plot { hollow: rng.between(10, 50) + max(250 - 50 * Spot.at(index).step, 0) })
  }

  scree = List.filled_by(spot_count - 8 * lanes, i => 8 * lanes + i)
  for index in rng.sample(scree, rock_count) { plots[index].cover = :rock }
  plots
}

fn Mountain.sow_old_forest(edit self, lane: spots.Lane) {
  @sow(Spot { step: @rng.below(old_forest_steps - 1), lane })
}

// A seed that falls on anything but open ground is lost.
fn Mountain.sow(edit self, spot: Spot) {
  if @plot(spot).cover is :open { @sprout_at(spot) }
}

fn Mountain.sprout_at(edit self, spot: Spot) {
  lifespan = @rng.between(shortest_lifespan, longest_lifespan)
  @plots[spot.index()].cover = :tree(Tree.sprout(@year, lifespan))
}

pub fn Mountain.plot(self, spot: Spot) -> read Plot { @plots[spot.index()] }

pub fn Plot.has_living_tree(self) -> Bool { @cover is :tree(tree) and tree.is_alive() }

fn Plot.fence(self) -> Fence {
  match @cover {
    :open => 0
    :rock => rock_height
    :tree(tree) => if tree.is_alive() { tree.crown.fence_height() } else { tree.crown.height / 5 }
  }
}

// Returns what each spot would have in this weather, with everything standing as it does now.
pub fn Mountain.sites(self, weather: Weather) -> List<Site> {
  drifts.sites(@plots.map(plot => Obstacle { hollow: plot.hollow, fence: plot.fence() }), weather)
}

// Returns the highest step that has a full tree on it.
pub fn Mountain.tree_line(self) -> Step? {
  index = try @plots.find_last_where(plot => plot.cover is :tree(tree) and tree.is_full_tree())
  Spot.at(index).step
}

pub fn Mountain.pass_year(edit self) {
  claim @year == old @year + 1

  // Each tree that was alive is still there, with the rings that it had and one more.
  claim every i, plot in old @plots { has_one_more_ring(plot, @plots[i]) }

  @last_weather = @climate.next_year(edit @rng)
  sites = @sites(@last_weather)
  for i, edit plot in @plots { plot.live_year(@year, sites[i]) }
  @year += 1
}

spec fn has_one_more_ring(before: Plot, after: Plot) -> Bool {
  if before.cover is :tree(was) and was.is_alive() {
    after.cover is :tree(now)
      and now.first_year == was.first_year
      and now.rings.size == was.rings.size + 1
      and was.rings.is_prefix_of(now.rings)
  }
}

fn Plot.live_year(edit self, year: Int, site: Site) {
  :tree(tree) = edit @cover else return
  if tree.is_alive() { return tree.live_year(site) }

  // A snag stands for about as long as it lived, up to a point, and then it rots away.
  years_dead = year - (tree.first_year + tree.age())
  if years_dead > min(tree.age(), years_as_snag) { @cover = :open }
}
