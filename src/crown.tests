fn grown_at(site: Site, years: Int) -> Crown {
  var crown = Crown.sprout()
  for _ in 0..years {
    crown.endure_winter(site)
    crown.grow(site)
  }

  crown
}

fn Crown.length_at(self, height: Length, facing: Facing) -> Length {
  branch = @branches.first_where(each => each.height == height and each.facing == facing)
  branch?.length else panic("no whorl is at that height")
}

test "a sprout on bare ground loses every branch in one winter" {
  var crown = Crown.sprout()
  crown.endure_winter(Site { snow: 30, wind: 80, summer: 100 })
  expect crown.foliage() == 0 and crown.height == 53
}

test "each branch grows for its own days in the open" {
  var crown = grown_at(Site { snow: 300, wind: 10, summer: 100 }, 12)
  was = copy crown
  crown.grow(Site { snow: 1000, wind: 10, summer: 100 })
  expect crown.length_at(80, :lee) == was.length_at(80, :lee)
  expect crown.length_at(280, :lee) == was.length_at(280, :lee) + 5
  expect crown.length_at(480, :lee) == was.length_at(480, :lee) + 14
}

test "a single growing day is enough to grow" {
  var crown = Crown.sprout()
  crown.grow(Site { snow: 0, wind: 1, summer: 31 })
  expect crown.height == 81 and crown.length_at(80, :lee) == 31
}

test "a longer summer gives more growth" {
  (summer, leader, branch) = each((30, 0, 0), (40, 8, 5), (100, 56, 35), (145, 92, 58))
  var crown = Crown.sprout()
  crown.grow(Site { snow: 0, wind: 1, summer })
  expect crown.height == 80 + leader
  expect crown.length_at(80, each(Facing.windward, Facing.lee)) == 30 + branch
}

test "in the full wind a tree creeps along under the snow, as a mat" {
  crown = grown_at(Site { snow: 350, wind: 100, summer: 90 }, 100)
  expect crown.height < 700
  expect crown.length_at(280, :lee) == longest_branch
  expect crown.length_at(480, :windward) < 50
}

test "in half the wind it's a flag, with branches only in the lee of its trunk" {
  crown = grown_at(Site { snow: 350, wind: 50, summer: 100 }, 100)
  expect 1000 < crown.height < 2000
  expect crown.length_at(680, :lee) > 200 and crown.length_at(680, :windward) < 50
}

test "out of the wind it stands to its full height, with branches on both sides" {
  crown = grown_at(Site { snow: 350, wind: 5, summer: 100 }, 100)
  expect crown.height == max_height
  expect (crown.length_at(1280, :windward), crown.length_at(1280, :lee)) == (534, 734)
  expect crown.fence_height() == max_height
}

test "a sprout stops almost no snow" { expect Crown.sprout().fence_height() == 40 }

test "a branch stops snow only for its first 200 mm, so a thin tree lets most of it through" {
  branches = Crown.sprout().branches.map(branch => Branch {
    ..branch,
    length: if branch.facing is :lee and branch.height < 1200 { 900 } else { 0 },
  })

  expect Crown { height: 3000, branches }.fence_height() == 800
}
