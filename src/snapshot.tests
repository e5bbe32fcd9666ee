import random
import ./app { App }
import ./helpers/forester

fn new_game() -> Snapshot { App.new(1).snapshot() }

test "a game reads back as it was written, and has the same weather afterward" {
  var app = App.at(forester.play(1, each(0, 300), working_years: 10))
  app.pass_years(1)
  app.turn_season()
  app.plant()
  var back = App.resume(decode(app.snapshot().encode()))
  expect back.mountain.plots == app.mountain.plots
  expect back.snapshot().encode() == app.snapshot().encode()

  app.pass_years(30)
  back.pass_years(30)
  expect back.mountain.plots == app.mountain.plots
  expect back.snapshot().encode() == app.snapshot().encode()
}

// The first version that could save wrote this. Never write it again, or change it.
const first_version: [u8] = embed "../test/games/first_version"

test "a game that the first version kept still opens" {
  var app = App.resume(decode(first_version))
  expect app.mountain.seed == 1 and app.mountain.year == 2000 and app.season == :summer
  expect app.mountain.seeds_left == 2 and app.mountain.moves_left == 1
  expect app.plot().cover is :tree(stump) and stump.is_stump() and stump.age() == 69

  // It has no record of that felling.
  app.take_back()
  expect app.notice == "There's no work to take back this year."

  app.pass_years(30)
  app.move_cursor(-2, 0)
  expect app.plot().cover is :tree(tree) and tree.age() == 30 and tree.rings[29].width == 71
}

// The first version that had `u` wrote this, with a job of each kind. Never change it either.
const with_jobs: [u8] = embed "../test/games/with_jobs"

test "work that an earlier version kept can still be taken back" {
  var kept = decode(with_jobs).mountain
  expect kept.take_back() is :planted(_, :tree(stump), _) and stump.is_stump()
  expect kept.take_back() is :felled(_, _)
  expect kept.take_back() is :moved_rock(_, _, _)
  expect kept.seeds_left == 3 and kept.moves_left == 2 and kept.plot(rock).cover is :rock

  for _ in 0..10 { kept.pass_year() }
  expect kept.plot(old_tree).cover is :tree(tree) and tree.rings[78].width == 123
}

test "what isn't a saved game is refused" {
  expect decode(each("", "shopping list", "Raising")) fails :not_a_game
}

test "a game that's cut short or added to is refused" {
  whole = new_game().encode()
  expect decode(whole[..each(heading.size, heading.size + 3, 999, whole.size - 1)]) fails :damaged
  expect decode(concat([whole, "\n"])) fails :damaged
}

test "a change to any one byte is refused" {
  var contents = new_game().encode()
  for at in 0..contents.size {
    bit = u8(1) << (at % 8)
    contents[at] ^= bit
    expect decode(contents) fails _
    contents[at] ^= bit
  }
}

// These have a mountain's fields and none of its rules, so they can make a file that no game would.
data LooseMountain {
  seed: Int,
  year: Int,
  plots: List<mountain.Plot>,
  seeds_left: Int,
  moves_left: Int,
  jobs: List<mountain.Job> = [],
  rng: random.Rng,
}

data LooseSnapshot is Bytes { mountain: LooseMountain, cursor: Spot, season: Season }

// Returns a new game with this change, and a checksum to match.
fn forged(change: fn(edit LooseMountain)) -> List<u8> {
  game = new_game()
  var loose = LooseMountain {
    seed: 1,
    year: 2000,
    plots: game.mountain.plots,
    seeds_left: 3,
    moves_left: 2,
    rng: random.new(1),
  }

  change(edit loose)
  sealed(bytes.encode(LooseSnapshot { mountain: loose, cursor: game.cursor, season: :winter }))
}

test "a good checksum doesn't get a file extra seeds or moves, or the wrong count of rings" {
  expect decode(forged((edit loose) => { loose.seeds_left = 2 })).mountain.seeds_left == 2
  expect decode(forged((edit loose) => { loose.seeds_left = each(-1, 4) })) fails :unknown
  expect decode(forged((edit loose) => { loose.moves_left = each(-1, 3) })) fails :unknown
  expect decode(forged((edit loose) => { loose.year = each(1999, 2001) })) fails :unknown
  expect decode(forged((edit loose) => { _ = loose.plots.pop() })) fails :unknown
}

test "a mountain with no soil is refused" {
  bare = forged((edit loose) => {
    for edit plot in loose.plots { plot.has_soil = false }
  })

  expect decode(bare) fails :damaged
}

// On mountain 1, these have open soil, an old tree, a rock and open ground.
const soil = Spot { step: 0, lane: 0 }
const old_tree = Spot { step: 2, lane: 0 }
const rock = Spot { step: 12, lane: 1 }
const beside_rock = Spot { step: 13, lane: 1 }

fn worked_mountain() -> Mountain {
  var worked = Mountain.new(1)
  worked.plant(soil)
  worked.move_rock(rock, beside_rock)
  worked.fell(old_tree)
  worked
}

fn forged_work(jobs: [mountain.Job], seeds_left: Int = 0, moves_left: Int = 0) -> List<u8> {
  forged((edit loose) => {
    loose = LooseMountain { ..loose, plots: worked_mountain().plots, jobs, seeds_left, moves_left }
  })
}

test "work that would give back more than was spent is refused" {
  jobs = worked_mountain().jobs
  expect decode(forged_work(jobs, seeds_left: 2)).mountain.jobs.size == 3
  expect decode(forged_work(jobs, seeds_left: 3)) fails :damaged
  expect decode(forged_work(jobs, moves_left: each(1, 2))) fails :damaged
  expect decode(forged_work(jobs + [jobs[each(0..3)]])) fails :damaged
}

test "work that would make or destroy a rock or a tree is refused" {
  rng = random.new(1)
  living = Spot { step: 1, lane: 0 }
  other_tree = worked_mountain().plot(living).cover
  jobs: List<mountain.Job> = [
    :planted(living, :open, rng),
    :planted(beside_rock, :open, rng),
    :planted(soil, :rock, rng),
    :planted(soil, other_tree, rng),
    :moved_rock(living, beside_rock, :open),
    :moved_rock(rock, living, :open),
    :moved_rock(rock, beside_rock, :rock),
    :felled(old_tree, :rock),
    :felled(old_tree, other_tree),
    :felled(rock, other_tree),
  ]

  for job in jobs { expect decode(forged_work([job])) fails :damaged }
}

test "a felling from a year that has passed is refused" {
  var later = worked_mountain()
  felling = later.jobs[2]
  later.pass_year()
  stale = forged((edit loose) => {
    loose = LooseMountain {
      ..loose,
      year: 2001,
      plots: later.plots,
      jobs: [felling],
      moves_left: 1,
    }
  })

  expect decode(stale) fails :damaged
}

test "whatever opens keeps the rules, and can be played" (changes: List<(u16, u8)>) {
  var game = new_game()
  if each(false, true) { game.mountain = worked_mountain() }
  var body = bytes.encode(game)
  for (at, byte) in changes.first_items(3) { body[at % body.size] = byte }
  var app = App.resume(decode(sealed(body)) catch _ { return })
  for _ in 0..2 {
    expect app.mountain.seeds_left <= 3 and app.mountain.moves_left <= 2
    for plot in app.mountain.plots {
      if plot.cover is :tree(tree) and tree.is_alive() {
        expect tree.rings.size == app.mountain.year - tree.first_year
      }
    }

    app.pass_years(1)
  }
}
