// A game in progress, and what the player can do in it. view.stet has the keys and the drawing.
part keeping, no_trace

import ./mountain { Mountain, Plot }
import ./news
import ./prospects
import ./seasons { Season }
import ./snapshot { Snapshot }
import ./spots { Spot, Step, lanes, steps }

// What the player is doing. In `rings` they're reading the tree under the cursor, with the ring at
// this position chosen. In `felling` they've been asked whether to fell that tree.
pub type Mode = help | slope | rings(Size) | felling | quitting

// `lifted` is a rock that the player has chosen to move. It stays where it is until they set it
// down, so it can't be lost. `notice` says what has just happened. `mountain_changes` counts
// the times that the mountain has changed in this sitting.
pub type App {
  pub readonly mode: Mode = :help,
  pub readonly season: Season = :winter,
  pub readonly mountain: Mountain,
  pub readonly cursor: Spot,
  pub readonly lifted: Spot? = none,
  pub readonly is_running: Bool = false,
  pub readonly notice: Text = "",
  pub readonly summit_year: Int? = none,
  mountain_changes: Size = 0,
}
  // Only work and time change the mountain, so looking around or lifting a rock costs nothing.
  claim every method except [plant, lift_or_set_rock, set_rock, fell, take_back, pass_years] {
    identical(@mountain, old @mountain)
  }
  // Only time, or a yes to the question, can take a living tree, unless it's a seed taken back.
  claim every method except [fell, take_back, pass_years] {
    mountain.keeps_living_trees((old @mountain).plots, @mountain.plots)
  }
  claim every method except [ask_to_fell] { @mode is not :felling or old @mode is :felling }
  // Work that takes a living tree leaves the years stopped, and only the player starts them.
  claim every method except [take_back, pass_years] {
    not @is_running or mountain.keeps_living_trees((old @mountain).plots, @mountain.plots)
  }
  claim every method except [start_or_stop] { not @is_running or old @is_running }
  // A lifted rock is still on the mountain, and there's a move left for it.
  claim if @lifted is some(from) {
    @mountain.plot(from).cover is :rock and @mountain.moves_left > 0
  }
  // No change to the mountain can hide from `revision`, even after several of them.
  claim every method {
    if @mountain_changes == old @mountain_changes {
      identical(@mountain, old @mountain)
    } else {
      @mountain_changes > old @mountain_changes
    }
  }
  // A win is never taken back.
  claim every method { old @summit_year is none or @summit_year == old @summit_year }

pub fn App.new(seed: Int) -> App { App.at(Mountain.new(seed)) }

pub fn App.at(take mountain: Mountain) -> App { App { cursor: first_seed_bed(mountain), mountain } }

// Returns the highest spot where a seed would do well, or else the top of the soil.
fn first_seed_bed(mountain: Mountain) -> Spot {
  outlooks = prospects.outlooks(mountain)
  for index, plot in reverse mountain.plots {
    if plot.can_take_seed() and outlooks[index] is :sheltered { return Spot.at(index) }
  }

  Spot { step: mountain.soil_line(), lane: lanes / 2 }
}

pub fn App.plot(self) -> read Plot { @mountain.plot(@cursor) }

// Returns the mountain as it would be if the lifted rock were set down at the cursor, or none if
// there's no such move to show.
pub fn App.preview(self) -> Mountain? {
  from = try @lifted
  var moved = copy @mountain
  moved.move_rock(from, @cursor) catch _ { return none }
  moved
}

// The cursor stops at the edges of the mountain.
pub fn App.move_cursor(edit self, uphill: Int, across: Int) {
  @cursor = Spot {
    step: (@cursor.step + uphill).clamp(0, steps - 1),
    lane: (@cursor.lane + across).clamp(0, lanes - 1),
  }

  @notice = ""
}

pub fn App.turn_season(edit self) {
  @season = if @season is :winter { :summer } else { :winter }
}

pub fn App.plant(edit self) {
  spec was = old @mountain
  spec plot = was.plot(old @cursor)
  claim if was.seeds_left > 0 and plot.has_soil and plot.is_free() {
    @plot().has_living_tree()
      and @mountain.seeds_left == was.seeds_left - 1
      and @mountain.moves_left == was.moves_left
      and @mountain.year == was.year
  } else {
    identical(@mountain, was)
  }

  @lifted = none
  @mountain.plant(@cursor) catch refusal {
    @notice = refusal.message
    return
  }

  @mountain_changes += 1
  @notice = "You plant a seed."
}

pub fn App.lift_or_set_rock(edit self) {
  spec was = old @mountain
  claim if old @lifted is some(from) and was.plot(old @cursor).is_free() {
    @plot().cover is :rock
      and @mountain.plot(from).cover is :open
      and @mountain.moves_left == was.moves_left - 1
      and @mountain.seeds_left == was.seeds_left
      and @mountain.year == was.year
  } else {
    identical(@mountain, was)
  }

  // Any rock can be lifted while there's a move left.
  claim if old @lifted is none and was.plot(old @cursor).cover is :rock and was.moves_left > 0 {
    @lifted == @cursor
  }

  {
    match @lifted {
      none => @lift_rock()
      some(from) if from == @cursor => @put_rock_back()
      some(from) => @set_rock(from)
    }
  } catch refusal {
    @notice = refusal.message
  }
}

fn App.lift_rock(edit self) {
  @mountain.check_lift(@cursor)
  @lifted = @cursor
  @notice = ""
}

fn App.set_rock(edit self, from: Spot) {
  @mountain.move_rock(from, @cursor)
  @mountain_changes += 1
  @lifted = none
  @notice = "You set the rock down."
}

pub fn App.put_rock_back(edit self) {
  if @lifted.take() is not none { @notice = "You leave the rock where it was." }
}

pub fn App.ask_to_fell(edit self) {
  claim if @plot().has_living_tree() and @mountain.moves_left > 0 {
    @mode is :felling
  } else {
    @mode == old @mode
  }

  claim @cursor == old @cursor and @lifted is none

  @lifted = none
  @mountain.check_fell(@cursor) catch refusal {
    @notice = refusal.message
    return
  }

  @notice = ""
  @mode = :felling
}

// Answers yes. It does nothing unless the question was asked.
pub fn App.fell(edit self) {
  spec was = old @mountain
  spec plot = was.plot(old @cursor)
  claim if old @mode is :felling and plot.has_living_tree() and was.moves_left > 0 {
    @plot().is_felled(plot, was.year)
      and @mountain.moves_left == was.moves_left - 1
      and @mountain.seeds_left == was.seeds_left
      and @mountain.year == was.year
  } else {
    identical(@mountain, was)
  }

  // One yes fells one tree.
  claim @mode is not :felling
  claim every i, other in was.plots { i == (old @cursor).index() or @mountain.plots[i] == other }

  if @mode is not :felling { return }
  @mode = :slope
  @lifted = none
  tree_line_before = @mountain.tree_line()
  @mountain.fell(@cursor) catch refusal {
    @notice = refusal.message
    return
  }

  @mountain_changes += 1
  @is_running = false
  @report_work("You fell the tree.", tree_line_before)
}

fn App.report_work(edit self, work: Str, tree_line_before: Step?) {
  @notice = work
  if news.of_tree_line(tree_line_before, @mountain.tree_line()) is some(change) {
    @notice.add(" {change}")
  }
}

pub fn App.spare_tree(edit self) {
  @mode = :slope
  @notice = "You leave the tree standing."
}

pub fn App.take_back(edit self) {
  spec was = old @mountain
  claim if old @lifted is not none or was.jobs.is_empty() {
    identical(@mountain, was) and @cursor == old @cursor
  }

  claim @lifted is none and @season == old @season and @is_running == old @is_running
  claim @mountain.year == was.year and mountain.keeps_past_years(was.plots, @mountain.plots)
  claim mountain.keeps_all_but_latest_seed(was, @mountain.plots)

  if @lifted is not none { return @put_rock_back() }
  tree_line_before = @mountain.tree_line()
  job = @mountain.take_back() catch refusal {
    @notice = refusal.message
    return
  }

  (spot, notice) = match job {
    :planted(spot, _, _) => (spot, "You take back the seed.")
    :moved_rock(from, _, _) => (from, "You put the rock back.")
    :felled(spot, _) => (spot, "The tree stands again.")
  }

  @mountain_changes += 1
  @cursor = spot
  @report_work(notice, tree_line_before)
}

pub fn App.open_rings(edit self) {
  :tree(tree) = @plot().cover else {
    @notice = "There's no trunk here."
    return
  }

  if tree.age() == 0 {
    @notice = "This seedling hasn't lived a year yet, so it has no rings."
  } else {
    @mode = :rings(tree.age() - 1)
  }
}

// Chooses a later or an earlier ring, and stops at the bark and the pith.
pub fn App.move_through_rings(edit self, years: Int) {
  if @mode is :rings(chosen) and @plot().cover is :tree(tree) {
    @mode = :rings(max(min(chosen + years, tree.age() - 1), 0))
  }
}

pub fn App.open_help(edit self) { @mode = :help }
pub fn App.ask_to_quit(edit self) { @mode = :quitting }
pub fn App.return_to_slope(edit self) { @mode = :slope }

// The years run on by themselves until there's something new to do.
pub fn App.start_or_stop(edit self) { @is_running = not @is_running }

pub fn App.pass_years(edit self, years: Size) {
  claim @mountain.year == (old @mountain).year + years
  claim if years > 0 { @mountain.jobs.is_empty() }
  claim if years > 0 and @mountain.is_summit_forested() { @summit_year is not none }

  // A new win is dated to one of these years. If that's the last, its tree is on the summit now.
  claim if @summit_year is some(year) and old @summit_year is none {
    (old @mountain).year < year <= @mountain.year
      and (year < @mountain.year or @mountain.is_summit_forested())
  }

  (soil_line_before, tree_line_before) = (@mountain.soil_line(), @mountain.tree_line())
  had_summit = @summit_year is not none
  for _ in 0..years {
    @mountain.pass_year()
    @mountain_changes += 1
    if @summit_year is none and @mountain.is_summit_forested() { @summit_year = @mountain.year }
  }

  if @summit_year is some(year) and not had_summit {
    @stop_for(news.of_win(year))
  } else if @mountain.soil_line() > soil_line_before {
    @stop_for(news.of_soil(@mountain.soil_line()))
  } else if news.of_tree_line(tree_line_before, @mountain.tree_line()) is some(change) {
    @notice = change
  } else {
    @notice = news.of_weather(@mountain.year - 1, @mountain.last_weather)
  }
}

fn App.stop_for(edit self, notice: Str) {
  @is_running = false
  @notice = notice
}
