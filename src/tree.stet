// The life of a tree: a crown, and a ring for every year.
must only panic explicitly

import bytes { Bytes }
import ./crown { Crown }
import ./seasons { Days, Length, Site }
import ./weather

// A tree this tall counts toward the tree line.
pub const tall_height = 2000
const flag_height = 1000
const seedling_years = 10
const rooting_length = 600
const tallest_creeper = 1200

// The record of one year. `width` is in hundredths of a millimeter, `days_uncovered` is for the
// tip of the tree, and `percent_scoured` is the share of its branches that the winter took.
// `hardship` is what cost it most, which only means much if it's narrow.
pub data Ring {
  year: Int,
  width: Size,
  snow: Length,
  days_uncovered: Days,
  percent_scoured: Size,
  hardship: Hardship,
}

pub type Hardship = wind | snow | cold

pub table Death | epitaph: Str {
  scoured       | "killed by the wind"
  smothered     | "starved of summer"
  old_age       | "died of old age"
  felled        | "felled"
}

pub table Form | title: Str {
  seedling     | "Seedling"
  mat          | "Mat"
  flag         | "Flag tree"
  sapling      | "Sapling"
  tall         | "Tall tree"
  snag         | "Dead tree"
  stump        | "Stump"
}

pub type Tree {
  pub readonly first_year: Size,
  lifespan: Size,
  pub readonly crown: Crown,
  pub readonly rings: List<Ring> = [],
  pub readonly death: Death? = none,
}
  // No year is skipped or recorded twice, and no ring ever changes.
  claim every i, ring in @rings { ring.year == @first_year + i }
  // A living tree has some foliage, which its next ring is measured against.
  claim if @death is none { @crown.branches.sum(branch => branch.length) > 0 }
  claim every method {
    (old @rings).is_prefix_of(@rings) and @first_year == old @first_year
  }

pub Tree is Bytes

pub fn Tree.sprout(year: Size, lifespan: Size) -> Tree {
  Tree { first_year: year, lifespan, crown: Crown.sprout() }
}

// Says that a tree is as every seed on the mountain begins.
pub spec fn Tree.is_sprout(self) -> Bool {
  @death is none and @rings.is_empty() and @crown == Crown.sprout() and 300 <= @lifespan <= 500
}

pub fn Tree.is_alive(self) -> Bool { @death is none }
pub fn Tree.is_stump(self) -> Bool { @death == :felled }
pub fn Tree.age(self) -> Size { @rings.size }
pub fn Tree.is_tall(self) -> Bool { @is_alive() and @crown.height >= tall_height }

// Returns whether the tree is stunted, with a branch that has crept far enough to take root.
pub fn Tree.is_creeping(self) -> Bool {
  @crown.height < tallest_creeper and @crown.branches.any(branch => branch.length >= rooting_length)
}

// Says that this is what `was` became in a year at this site. The winter always comes, and only a
// tree that dies misses the summer.
pub spec fn Tree.has_lived_year(self, was: Tree, site: Site) -> Bool {
  opaque
  in_spring = was.crown.wintered(site)
  @crown == (if @death is none { in_spring.grown(site) } else { in_spring })
    and @rings.size == was.rings.size + 1
    and was.rings.is_prefix_of(@rings)
    and @rings[was.rings.size].is_record_of(was.crown, in_spring, site)
    and @first_year == was.first_year
    and @lifespan == was.lifespan
    and @has_due_fate(in_spring)
}

// A ring is true to its year. The share that was scoured rounds up, and the width rounds down.
spec fn Ring.is_record_of(self, in_autumn: Crown, in_spring: Crown, site: Site) -> Bool {
  had = in_autumn.branches.sum(branch => branch.length)
  lost = had - in_spring.branches.sum(branch => branch.length)
  food = in_spring.branches.sum(branch => branch.length * site.growing_days(branch.height))
  @snow == site.snow
    and @days_uncovered == site.days_uncovered(in_spring.height)
    and (@percent_scoured - 1) * had < 100 * lost <= @percent_scoured * had
    and @width * had <= max(3 * food - 700 * lost, 0) < (@width + 1) * had
}

// A tree lives unless it's stripped, starved or too old, and its epitaph says which.
spec fn Tree.has_due_fate(self, in_spring: Crown) -> Bool {
  is_stripped = every branch in in_spring.branches { branch.length == 0 }
  first_lean = @rings.size - min(2 + @rings.size / 8, 8)
  is_starved = first_lean >= 0 and every i in first_lean..@rings.size { @rings[i].width == 0 }
  was_always_scoured = is_starved
    and every i in first_lean..@rings.size { @rings[i].percent_scoured > 0 }

  match @death {
    none => not is_stripped and not is_starved and @rings.size < @lifespan
    some(:scoured) => is_stripped or was_always_scoured
    some(:smothered) => not is_stripped and is_starved and not was_always_scoured
    some(:old_age) => not is_stripped and not is_starved and @rings.size >= @lifespan
    some(:felled) => false
  }
}

// Takes the tree through a winter and the summer after it.
pub fn Tree.live_year(edit self, site: Site) {
  proved require @is_alive()

  claim @has_lived_year(old self, site)
  claim @rings.size == (old @rings).size + 1
  claim if site.growing_days(@crown.height) == 0 { @rings[@rings.size - 1].width == 0 }

  // A ring never hides damage, or blames the wind for a year in which it took nothing.
  spec newest = (old @rings).size
  spec was_hidden = every was in (old @crown).branches {
    was.length == 0 or was.height <= site.snow
  }

  claim (@rings[newest].percent_scoured == 0) == was_hidden
  claim @rings[newest].percent_scoured <= 100

  // Nor is it empty after a year of shelter and sun.
  claim if was_hidden and site.growing_days(0) > 0 { @rings[newest].width > 0 }

  // Over the whole year, a branch under the snow loses nothing, and none outgrows its days.
  claim every i, was in (old @crown).branches {
    if was.height <= site.snow { @crown.branches[i].length >= was.length }
  }

  claim every i, was in (old @crown).branches {
    @crown.branches[i].length <= was.length + site.days_uncovered(was.height)
  }

  in_autumn = @crown
  @crown.endure_winter(site)
  ring = ring_for(@first_year + @rings.size, in_autumn, @crown, site)
  @rings.push(ring)
  @death = cause_of_death(@crown, @rings, @lifespan)
  if @is_alive() { @crown.grow(site) }
}

// Mending the winter's damage comes out of the summer's food.
fn ring_for(year: Int, in_autumn: Crown, in_spring: Crown, site: Site) -> Ring {
  proved require 0 < in_autumn.foliage() and in_spring.foliage() <= in_autumn.foliage()

  had = in_autumn.foliage()
  lost = had - in_spring.foliage()
  mending = 700 * lost
  Ring {
    year,
    width: max(food(in_spring, site) - mending, 0) / had,
    snow: site.snow,
    days_uncovered: site.days_uncovered(in_spring.height),
    percent_scoured: (100 * lost).ceil_div(had),
    hardship: worst_hardship(in_autumn, in_spring, mending, site),
  }
}

// Each branch feeds the trunk for as long as it's uncovered.
fn food(crown: Crown, site: Site) -> Size {
  3 * crown.branches.sum(branch => branch.length * site.growing_days(branch.height))
}

// Returns the one that the tree would have made most wood without. A summer is cold if it's shorter
// than a usual one at the foot of the mountain.
fn worst_hardship(in_autumn: Crown, in_spring: Crown, mending: Size, site: Site) -> Hardship {
  warm = Site { ..site, summer: max(site.summer, weather.usual.summer) }
  without_wind = food(in_autumn, site)
  without_snow = food(in_spring, Site { ..site, snow: 0 }) - mending
  without_cold = food(in_spring, warm) - mending
  if without_wind > max(without_snow, without_cold) { return :wind }
  if without_snow > without_cold { :snow } else { :cold }
}

fn cause_of_death(crown: Crown, rings: [Ring], lifespan: Size) -> Death? {
  if crown.foliage() == 0 { return :scoured }

  // An older tree has more put by, so it can go without growth for longer.
  endurance = min(2 + rings.size / 8, 8)
  recent = rings.last_items(endurance)
  if recent.size == endurance and recent.all(ring => ring.width == 0) {
    return if recent.all(ring => ring.percent_scoured > 0) { :scoured } else { :smothered }
  }

  if rings.size >= lifespan { :old_age } else { none }
}

// A stump's crown is the one that was cut down, so it no longer stands in the wind.
pub fn Tree.fell(edit self) {
  proved require @is_alive()

  @death = :felled
}

pub fn Tree.form(self) -> Form {
  if @is_stump() { return :stump }
  if not @is_alive() { return :snag }
  if @age() < seedling_years { return :seedling }
  if @crown.height < flag_height { return :mat }
  if @is_tall() { return :tall }

  // Only the upper half counts, since the snow keeps even a flag's skirt green.
  upper = @crown.branches.filter(branch => 2 * branch.height > @crown.height)
  windward = upper.sum(branch => if branch.facing is :windward { branch.length } else { 0 })
  lee = upper.sum(branch => if branch.facing is :lee { branch.length } else { 0 })
  if 2 * windward > lee { :sapling } else { :flag }
}
