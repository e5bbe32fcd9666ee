const sheltered = Site { snow: 350, wind: 20, summer: 100 }
const bare = Site { snow: 30, wind: 80, summer: 100 }
const deep_drift = Site { snow: 2500, wind: 20, summer: 100 }

// Returns a tree that sprouted in 2000, and has had these years, or as many as it survived.
fn after(years: [Site], lifespan: Size = 400) -> Tree {
  var tree = Tree.sprout(2000, lifespan)
  for site in years {
    if tree.is_alive() { tree.live_year(site) }
  }

  tree
}

test "a ring records its year" {
  expect after([]).rings.is_empty()
  expect after([sheltered]).rings == [
    Ring {
      year: 2000,
      width: 144,
      snow: 350,
      days_uncovered: 78,
      percent_scoured: 0,
      hardship: :snow,
    },
  ]
}

test "a ring records the days that the tip was uncovered" {
  // The tip is at 136 mm, so it thaws four days before the branches at 80 do.
  first = Site { snow: 80, wind: 20, summer: 100 }
  expect after([first, Site { snow: 376, wind: 20, summer: 100 }]).rings[1] == Ring {
    year: 2001,
    width: 138,
    snow: 376,
    days_uncovered: 80,
    percent_scoured: 0,
    hardship: :snow,
  }
}

test "a ring records the share of the branches that the wind took" {
  // It takes 27 mm of 130, and mending that leaves little of what the other 103 made.
  first = Site { snow: 80, wind: 20, summer: 100 }
  expect after([first, Site { snow: 50, wind: 20, summer: 100 }]).rings[1] == Ring {
    year: 2001,
    width: 21,
    snow: 50,
    days_uncovered: 100,
    percent_scoured: 21,
    hardship: :wind,
  }
}

test "a year with no growth has a ring too" {
  tree = after([sheltered, deep_drift, sheltered])
  expect tree.rings.map(ring => (ring.year, ring.width > 0))
    == [(2000, true), (2001, false), (2002, true)]
  expect tree.is_alive()
}

test "a ring records what cost it most, even in deep snow or a stiff wind" {
  tall = List.filled(80, Site { snow: 350, wind: 8, summer: 90 })
  (site, hardship) = each(
    (Site { snow: 600, wind: 20, summer: 55 }, Hardship.cold),
    (Site { snow: 600, wind: 100, summer: 90 }, Hardship.wind),
    (Site { snow: 2500, wind: 100, summer: 70 }, Hardship.snow),
  )

  ring = after(tall + [site]).rings[80]
  expect ring.width < 60 and ring.hardship == hardship
}

test "a gale leaves a narrow ring" {
  start = List.filled(20, sheltered)
  calm = after(start + [sheltered]).rings[20]
  gale = after(start + [Site { ..sheltered, wind: 90 }]).rings[20]
  expect gale.percent_scoured > calm.percent_scoured

  // The branches under the snow go on feeding the trunk, so it still grows a little.
  expect (calm.width, gale.width) == (142, 102)
}

// Returns the height, and then the lengths of the two lowest branches.
fn Tree.size(self) -> (Int, Int, Int) {
  (@crown.height, @crown.branches[0].length, @crown.branches[1].length)
}

test "a year is a winter and then a summer" {
  first = Site { snow: 80, wind: 20, summer: 100 }
  expect after([first]).size() == (136, 65, 65)

  // Thinner snow costs it 8, 23 and 4 mm, and then 20 growing days add 16, 10 and 10.
  expect after([first, Site { snow: 50, wind: 20, summer: 50 }]).size() == (144, 52, 71)
}

test "a seedling dies on bare ground, and under a drift that outlasts two summers" {
  expect after([bare, sheltered]).death == :scoured and after([bare, sheltered]).age() == 1
  expect after([deep_drift, deep_drift]).death == :smothered
}

test "an old mat outlasts years that would kill a seedling" {
  start = List.filled(60, Site { snow: 350, wind: 100, summer: 100 })
  expect after(start + List.filled(7, deep_drift)).is_alive()
  expect after(start + List.filled(8, deep_drift)).death == :smothered
}

test "a tree dies at the end of its lifespan" {
  tree = after(List.filled(40, sheltered), lifespan: 30)
  expect tree.death == :old_age and tree.age() == 30 and tree.form() == :snag
}

test "the wind decides a tree's form" {
  (wind, form) = each((100, Form.mat), (50, Form.flag), (8, Form.tall))
  expect after(List.filled(80, Site { snow: 350, wind, summer: 90 })).form() == form
  expect after(List.filled(30, Site { ..sheltered, wind: 5 })).form() == :sapling
  expect after(List.filled(9, sheltered)).form() == :seedling
}

test "in any weather, a living tree has a ring for each year" (years: List<Site>) {
  tree = after(List.filled(20, sheltered) + years)
  expect tree.age() == 20 + years.size or not tree.is_alive()
}
