fn Mountain.trees(self) -> List<Tree> {
  @plots.filter_map(plot => if plot.cover is :tree(tree) { tree } else { none })
}

test "play begins with an old forest at the foot, whose rings go back to its seeds" (seed: Int) {
  mountain = Mountain.new(seed)
  expect mountain.year == 2000
  expect mountain.tree_line() is some(step) and step < 10
  expect mountain.plots.count(plot => plot.cover is :rock) == rock_count

  living = mountain.trees().filter(tree => tree.is_alive())
  expect living.count(tree => tree.is_full_tree()) >= 5
  expect living.all(tree => tree.rings.map(ring => ring.year) == range_of(tree.first_year, 2000))
}

fn range_of(first: Int, end: Int) -> List<Int> { List.filled_by(end - first, i => first + i) }

test "a seed always gives the same mountain, and another seed gives another" {
  expect Mountain.new(1).plots == Mountain.new(1).plots
  expect Mountain.new(1).plots != Mountain.new(2).plots
}

test "a dead tree gets no more rings, and rots away" {
  var mountain = Mountain.new(1)
  bare = Spot { step: 50, lane: 0 }
  mountain.sow(bare)
  for _ in 0..3 {
    mountain.pass_year()
    expect mountain.plot(bare).cover is :tree(tree) and tree.death == :scoured and tree.age() == 1
  }

  mountain.pass_year()
  expect mountain.plot(bare).cover is :open
}
