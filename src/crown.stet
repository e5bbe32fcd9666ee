// The leader and branches of a tree. Nothing here aims at a shape: mats and flags are just what's
// left when each shoot has been through its own winters and summers.
must only panic explicitly

import bytes { Bytes }
import ./seasons { Facing, Length, Site }

const max_height = 3200
pub const sprout_height = 80
const sprout_branch = 30

// Branches grow in pairs, one on each side, and each pair is a whorl.
pub const whorl_spacing = 200
const whorls = 16

// Branches below this height can creep along the ground, much farther than others reach.
const creeping_height = 400
const longest_branch = 1000

// This is a bound for the proofs, as if every branch had the greatest Length.
const most_foliage = 2 * whorls * 10_000

// A branch is a bud, of no length, until the leader has reached its height. `lost` is the length
// that last winter took from it.
pub data Branch { height: Length, facing: Facing, length: Length = 0, lost: Length = 0 }

// Whorls are numbered from the ground up.
pub fn Branch.whorl(self) -> Size { @height / whorl_spacing }

pub type Crown { pub readonly height: Length, pub readonly branches: List<Branch> }
  claim @height <= max_height and @branches.size == 2 * whorls
  // No branch hangs in the air above the trunk.
  claim every branch in @branches { branch.height <= @height or branch.length == 0 }

pub Crown is Bytes

pub fn Crown.sprout() -> Crown {
  claim result.height == sprout_height

  branches = List.filled_by(2 * whorls, i => Branch {
    height: sprout_height + i / 2 * whorl_spacing,
    facing: if i % 2 == 0 { :windward } else { :lee },
    length: if i < 2 { sprout_branch } else { 0 },
  })

  Crown { height: sprout_height, branches }
}

// Returns the total length of the branches.
pub fn Crown.foliage(self) -> Int {
  claim result == @branches.sum(branch => branch.length) and 0 <= result <= most_foliage

  @branches.sum(branch => branch.length)
}

// Returns the height of a solid fence that would stop as much snow. A thin tree lets most through.
pub fn Crown.fence_height(self) -> Length {
  claim result <= @height

  thickness = @branches.sum(branch => min(branch.length, whorl_spacing))
  min(@height, thickness * 2 / 3)
}

// The rules of the two seasons, for the claims here and on a tree's whole year. They're kept apart
// from the code that they check.

// The leader is cut back, but never below the snow. A branch above the cut goes with it, and any
// other loses what the wind can take at its own height.
pub spec fn Crown.wintered(self, site: Site) -> Crown {
  height = max(@height - site.scour(@height, :leader), min(@height, site.snow))
  Crown { height, branches: @branches.map(branch => branch.wintered(site, height)) }
}

spec fn Branch.wintered(self, site: Site, tree_height: Length) -> Branch {
  length = if @height > tree_height { 0 } else { max(@length - site.scour(@height, @facing), 0) }
  Branch { ..self, length, lost: @length - length }
}

// The leader gains 4 mm for every 5 of its growing days, and a branch 1 mm for every 2 of its own.
// Both round up, and stop at full size.
pub spec fn Crown.grown(self, site: Site) -> Crown {
  room = max(max_height - @height, 0)
  height = @height + min((4 * site.growing_days(@height) + 4) / 5, room)
  Crown { height, branches: @branches.map(branch => branch.grown(site, height)) }
}

spec fn Branch.grown(self, site: Site, tree_height: Length) -> Branch {
  room = if @height > tree_height { 0 } else { max(@full_length(tree_height) - @length, 0) }
  Branch { ..self, length: @length + min((site.growing_days(@height) + 1) / 2, room) }
}

pub fn Crown.endure_winter(edit self, site: Site) {
  claim self == (old self).wintered(site)

  // What's under the snow is safe, and whatever sticks out is cut back.
  claim if old @height <= site.snow {
    @height == old @height
  } else {
    site.snow <= @height < old @height
  }

  claim @branches.size == (old @branches).size
  claim every i, was in old @branches {
    if was.height <= site.snow or was.length == 0 {
      @branches[i].length == was.length
    } else {
      @branches[i].length < was.length
    }
  }

  height = @height - min(site.scour(@height, :leader), site.exposure(@height))
  self = Crown { height, branches: @branches.map(branch => branch.after_winter(site, height)) }
}

fn Branch.after_winter(self, site: Site, tree_height: Length) -> Branch {
  fell_with_leader = @height > tree_height
  lost = if fell_with_leader { @length } else { min(@length, site.scour(@height, @facing)) }
  Branch { ..self, length: @length - lost, lost }
}

pub fn Crown.grow(edit self, site: Site) {
  claim self == (old self).grown(site)

  // Nothing shrinks in summer, and nothing grows by more than its own days in the open allow.
  claim old @height <= @height <= old @height + site.growing_days(old @height)
  claim @branches.size == (old @branches).size
  claim every i, was in old @branches {
    was.length <= @branches[i].length <= was.length + site.growing_days(was.height)
  }

  // A leader that had a summer does grow, until the tree is as tall as it can be.
  claim if site.growing_days(old @height) > 0 and old @height < max_height { @height > old @height }

  // So does a short branch.
  claim every i, was in old @branches {
    if was.height <= old @height and was.length < 150 and site.growing_days(was.height) > 0 {
      @branches[i].length > was.length
    }
  }

  height = lengthened(@height, (site.growing_days(@height) * 4).ceil_div(5), max_height)
  self = Crown { height, branches: @branches.map(branch => branch.after_summer(site, height)) }
}

fn Branch.after_summer(self, site: Site, tree_height: Length) -> Branch {
  if @height > tree_height { return self }
  growth = site.growing_days(@height).ceil_div(2)
  Branch { ..self, length: lengthened(@length, growth, @full_length(tree_height)) }
}

// Branches are longer the farther they are below the tip, which makes a sheltered tree a cone.
// They stream out farther in the lee.
fn Branch.full_length(self, tree_height: Length) -> Length {
  require @height <= tree_height
  claim result >= 150

  in_cone = (if @facing is :lee { 350 } else { 150 }) + (tree_height - @height) / 5
  if @height >= creeping_height { return in_cone }
  max(in_cone, if @facing is :lee { longest_branch } else { longest_branch / 2 })
}

// A shoot that's already past its limit, as when the leader above it was cut back, stays as it is.
fn lengthened(length: Length, growth: Size, limit: Length) -> Length {
  max(length, min(length + growth, limit))
}

pub proof fn deeper_snow_never_adds_growth(crown: Crown, site: Site, deeper: Length) {
  require deeper >= site.snow

  spec usual = crown.grown(site)
  spec buried = crown.grown(Site { ..site, snow: deeper })
  claim buried.height <= usual.height
  claim every i, branch in buried.branches { branch.length <= usual.branches[i].length }
}

pub proof fn deeper_snow_never_adds_damage(crown: Crown, site: Site, deeper: Length) {
  require deeper >= site.snow

  spec usual = crown.wintered(site)
  spec buried = crown.wintered(Site { ..site, snow: deeper })
  claim buried.height >= usual.height
  claim every i, branch in buried.branches { branch.length >= usual.branches[i].length }
}
