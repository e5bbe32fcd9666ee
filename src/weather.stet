// Each year's weather, which is the same over the whole mountain.
must only panic explicitly

import bytes { Bytes }
import random { Rng }
import ./seasons { Days }
import ./spots { Step }

// These are percentages of a usual winter's.
type Snowfall = Int where 70 <= it <= 130
type Storminess = Int where 70 <= it <= 180

// This is the length of the summer at the foot of the mountain, in days.
type Summer = Int where 55 <= it <= 145
type Warmth = Int where -30 <= it <= 30

pub data Weather { snowfall: Snowfall = 100, storminess: Storminess = 100, summer: Summer = 100 }

pub const usual = Weather {}

pub fn Weather.summer_at(self, step: Step) -> Days { @summer - step / 3 }

// `warmth` carries over from year to year, so warm and cold summers come in runs, which show as
// bands in a trunk.
pub type Climate { warmth: Warmth = 0 }

pub Climate is Bytes

pub fn Climate.new() -> Climate { Climate {} }

pub fn Climate.next_year(edit self, edit rng: Rng) -> Weather {
  @warmth = @warmth * 7 / 10 + rng.between(-9, 9)
  great_gale = if rng.below(12) == 0 { 50 } else { 0 }
  Weather {
    snowfall: rng.between(70, 130),
    storminess: rng.between(70, 130) + great_gale,
    summer: 100 + @warmth + rng.between(-15, 15),
  }
}

test "a thousand years have warm summers, cold ones and great gales" (seed: u8) {
  var climate = Climate.new(), rng = random.new(seed), years = List<Weather>()
  for _ in 0..1000 { years.push(climate.next_year(edit rng)) }
  expect years.any(year => year.summer > 120) and years.any(year => year.summer < 80)
  expect 20 < years.count(year => year.storminess > 130) < 150
}

test "the snow varies, and a warm summer is likely to follow another" (seed: u8) {
  var climate = Climate.new(), rng = random.new(seed), years = List<Weather>()
  for _ in 0..10_000 { years.push(climate.next_year(edit rng)) }
  expect years.any(year => year.snowfall < 80) and years.any(year => year.snowfall > 120)

  // By chance alone, there would be 5,000 runs of warm summers and of cold ones, give or take 50.
  expect years.chunks_by(year => year.summer > 100).size < 4700
}
