const drift = Site { snow: 600, wind: 100, summer: 100 }

test "a shoot that's level with the snow is safe, and one just above it isn't" {
  expect drift.scour(600, :windward) == 0
  expect drift.scour(601, :windward) == 105
  expect Site { ..drift, wind: 1 }.scour(601, :lee) == 1
}

test "the windward side suffers most, and more the higher it is" {
  expect drift.scour(800, :lee) == 24
  expect drift.scour(800, :windward) == 174
  expect drift.scour(1300, :windward) == 347
}

test "a drift uncovers the top of a tree before its foot" {
  expect drift.days_uncovered(700) == 100
  expect drift.days_uncovered(360) == 80
  expect drift.days_uncovered(0) == 50
  expect drift.growing_days(0) == 20
}

test "a deep drift leaves no time to grow" {
  expect Site { ..drift, snow: 840 }.growing_days(0) == 0
  expect Site { ..drift, snow: 3000 }.days_uncovered(0) == 0
}
