// A year's work: planting seeds, moving rocks and felling trees, and taking those back.
part of mountain

// A piece of work, with all that it overwrote. `was` is what stood at `spot` or `to`. A seed's
// lifespan is drawn from the same generator as the weather, so `rng` is that before the draw.
pub type Job =
  | planted(spot: Spot, was: Cover, rng: Rng)
  | moved_rock(from: Spot, to: Spot, was: Cover)
  | felled(spot: Spot, was: Cover)

pub table Refusal   | message: Str {
  no_seeds          | "You have no seeds left this year."
  no_moves_for_rock | "You can't move any more rocks this year."
  no_moves_to_fell  | "You have no moves left this year to fell it with."
  no_soil           | "There's no soil here yet. It forms uphill of trees that have lived for 30 years."
  no_rock           | "There's no rock here."
  no_tree           | "There's no living tree here."
  no_work           | "There's no work to take back this year."
  rock_in_the_way   | "There's a rock in the way."
  tree_in_the_way   | "There's a living tree in the way."
}

pub fn Mountain.plant(edit self, spot: Spot) {
  spec was = (old @plots)[spot.index()]
  claim succeeds == (old @seeds_left > 0 and was.has_soil and was.is_free())
  claim if fails { identical(self, old self) }
  claim if succeeds {
    @seeds_left == old @seeds_left - 1 and @plot(spot).has_living_tree()
  }

  // It makes one seedling, and changes nothing else on the ground.
  claim if succeeds { @plot(spot).has_new_seedling() }
  claim every i, plot in old @plots { i == spot.index() or @plots[i] == plot }
  claim @year == old @year and @moves_left == old @moves_left

  claim keeps_living_trees(old @plots, @plots)

  if @seeds_left == 0 { fail Refusal.no_seeds }
  @plot(spot).check_free()
  if not @plot(spot).has_soil { fail Refusal.no_soil }
  @jobs.push(:planted(spot, @plot(spot).cover, @rng))
  @sprout_at(spot)
  @seeds_left -= 1
}

// Fails unless there's a rock here that could be moved this year.
pub fn Mountain.check_lift(self, spot: Spot) {
  if @plot(spot).cover is not :rock { fail Refusal.no_rock }
  if @moves_left == 0 { fail Refusal.no_moves_for_rock }
}

pub fn Mountain.move_rock(edit self, from: Spot, to: Spot) {
  spec was_rock = (old @plots)[from.index()].cover is :rock
  claim succeeds == (old @moves_left > 0 and was_rock and (old @plots)[to.index()].is_free())
  claim if fails { identical(self, old self) }
  claim if succeeds {
    @moves_left == old @moves_left - 1 and @plot(from).cover is :open and @plot(to).cover is :rock
  }

  // It changes nothing else on the ground.
  claim every i, plot in old @plots {
    @plots[i].has_soil == plot.has_soil
      and (i == from.index() or i == to.index() or @plots[i] == plot)
  }

  claim @year == old @year and @seeds_left == old @seeds_left

  claim keeps_living_trees(old @plots, @plots)

  @check_lift(from)
  @plot(to).check_free()
  @jobs.push(:moved_rock(from, to, @plot(to).cover))
  @plots[from.index()].cover = :open
  @plots[to.index()].cover = :rock
  @moves_left -= 1
}

// Fails unless there's a tree here that could be felled this year.
pub fn Mountain.check_fell(self, spot: Spot) {
  if not @plot(spot).has_living_tree() { fail Refusal.no_tree }
  if @moves_left == 0 { fail Refusal.no_moves_to_fell }
}

pub fn Mountain.fell(edit self, spot: Spot) {
  spec was = (old @plots)[spot.index()]
  claim succeeds == (old @moves_left > 0 and was.has_living_tree())
  claim if fails { identical(self, old self) }
  claim if succeeds {
    @moves_left == old @moves_left - 1 and @plot(spot).is_felled(was, @year)
  }

  // It changes nothing else on the ground.
  claim every i, plot in old @plots {
    @plots[i].has_soil == plot.has_soil and (i == spot.index() or @plots[i] == plot)
  }

  claim @year == old @year and @seeds_left == old @seeds_left

  @check_fell(spot)
  @jobs.push(:felled(spot, @plot(spot).cover))
  @plots[spot.index()].fell()
  @moves_left -= 1
}

// A stump has exactly its tree's rings, one for each year before the felling. With none, there's no
// stump.
pub spec fn Plot.is_felled(self, was: Plot, year: Int) -> Bool {
  :tree(tree) = was.cover else return false
  if tree.rings.is_empty() { return @cover is :open }
  @cover is :tree(stump)
    and stump.death is some(:felled)
    and stump.rings == tree.rings
    and stump.first_year == tree.first_year
    and stump.first_year + stump.rings.size == year
}

fn Plot.fell(edit self) {
  proved require @has_living_tree()

  :tree(tree) = edit @cover else return
  if tree.age() > 0 { tree.fell() } else { @cover = :open }
}

// Undoes the year's latest job, and returns it.
pub fn Mountain.take_back(edit self) -> Job {
  claim if fails { identical(self, old self) }
  claim if succeeds { identical(@jobs + [result], old @jobs) }
  claim if succeeds {
    (@seeds_left - old @seeds_left, @moves_left - old @moves_left)
      == if result is :planted(_, _, _) { (1, 0) } else { (0, 1) }
  }

  claim @year == old @year and @last_weather == old @last_weather
  claim keeps_past_years(old @plots, @plots)
  claim keeps_all_but_latest_seed(old self, @plots)

  job = copy (@jobs.last() else fail Refusal.no_work)
  if not @could_follow(job) { fail Refusal.no_work }
  _ = @jobs.pop()
  match job {
    :planted(spot, was, rng) => {
      @plots[spot.index()].cover = was
      @rng = rng
      @seeds_left += 1
    }
    :moved_rock(from, to, was) => {
      @plots[to.index()].cover = was
      @plots[from.index()].cover = :rock
      @moves_left += 1
    }
    :felled(spot, was) => {
      @plots[spot.index()].cover = was
      @moves_left += 1
    }
  }

  job
}

pub fn Mountain.can_take_all_back(self) -> Bool {
  var earlier = copy self
  for _ in @jobs {
    _ = earlier.take_back() catch _ { return false }
  }

  true
}

// Returns whether the mountain is as this job would have left it. Only a damaged file can have a
// latest job for which it isn't.
fn Mountain.could_follow(self, job: Job) -> Bool {
  match job {
    :planted(spot, was, _) => {
      is_new = @plot(spot).cover is :tree(tree) and tree.is_alive() and tree.age() == 0
      is_new and was.is_free() and @seeds_left < seeds_per_year
    }
    :moved_rock(from, to, was) => {
      has_moved = @plot(from).cover is :open and @plot(to).cover is :rock
      has_moved and was.is_free() and @moves_left < moves_per_year
    }
    :felled(spot, was) => {
      :tree(tree) = was else return false
      if not tree.is_alive() or tree.age() != @year - tree.first_year { return false }
      var plot = Plot { ..@plot(spot), cover: was }
      plot.fell()
      plot == @plot(spot) and @moves_left < moves_per_year
    }
  }
}

fn Plot.check_free(self) {
  if @cover is :rock { fail Refusal.rock_in_the_way }
  if @has_living_tree() { fail Refusal.tree_in_the_way }
}

pub spec fn keeps_living_trees(before: [Plot], after: [Plot]) -> Bool {
  every i, plot in before {
    if plot.cover is :tree(tree) and tree.death is none { after[i] == plot }
  }
}

// Every tree that has lived a year, even a dead one, is still there with the same rings.
pub spec fn keeps_past_years(before: [Plot], after: [Plot]) -> Bool {
  every i, plot in before {
    if plot.cover is :tree(was) and not was.rings.is_empty() {
      after[i].cover is :tree(now) and now.rings == was.rings and now.crown == was.crown
    }
  }
}

pub spec fn keeps_all_but_latest_seed(before: Mountain, after: [Plot]) -> Bool {
  every i, plot in before.plots {
    if plot.has_living_tree() and after[i] != plot {
      before.jobs.last() is some(:planted(spot, _, _)) and spot.index() == i
    }
  }
}
