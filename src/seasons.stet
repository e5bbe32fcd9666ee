// What a winter takes from one shoot, and what a summer gives it. Lengths are in millimeters.
must only panic explicitly

pub type Season = winter | summer

pub type Length = Int where 0 <= it <= 10_000

// The force of the wind, where 100 is a usual winter on the bare summit.
pub type Wind = Int where 1 <= it <= 200

pub type Days = Int where 0 <= it <= 365

// One year's conditions at one spot. `summer` is how long it would last if there were no snow.
pub data Site { snow: Length, wind: Wind, summer: Days }

// The leader is the tip of the trunk. `brunt` is how much of the wind each kind of shoot takes, and
// it's what turns a tree into a flag: the trunk shields the branches in its lee.
pub table Facing | brunt: Int {
  windward       | 260
  leader         | 70
  lee            | 36
}

// The wind is already strong at the surface of the snow, as if a shoot stuck out by this much more.
const surface_blast = 300
const toughness = 75_000

const melt_per_day = 12

// A shoot spends its first days in the open breaking bud, and only then begins to grow.
pub const budding_days = 30

// Returns how far above the snow something at this height is.
pub fn Site.exposure(self, height: Length) -> Length { max(height - @snow, 0) }

// Returns the length that the winter wind can take from a shoot at this height.
pub fn Site.scour(self, height: Length, facing: Facing) -> Size {
  claim (result > 0) == (height > @snow)

  exposure = @exposure(height)
  if exposure == 0 { return 0 }
  (@wind * facing.brunt * (exposure + surface_blast)).ceil_div(toughness)
}

// Returns the snow that's left on this day of the summer.
pub fn Site.snow_on(self, day: Days) -> Length { max(@snow - day * melt_per_day, 0) }

// Returns the days of summer that are left once the snow has melted down to this height.
pub fn Site.days_uncovered(self, height: Length) -> Days {
  claim result <= @summer
  claim if height >= @snow { result == @summer }
  claim if @snow - height >= @summer * melt_per_day { result == 0 }

  // They're the days that end with the snow below this height, and no others.
  claim every day in 1..=@summer {
    if height > 0 { (day > @summer - result) == (@snow_on(day) < height) }
  }

  cover = max(@snow - height, 0)
  max(@summer - cover / melt_per_day, 0)
}

pub fn Site.growing_days(self, height: Length) -> Days {
  claim result <= @days_uncovered(height)
  claim (result > 0) == (@days_uncovered(height) > budding_days)
  claim if result > 0 { result + budding_days == @days_uncovered(height) }

  max(@days_uncovered(height) - budding_days, 0)
}

pub proof fn sticking_out_farther_never_hurts_less(
  site: Site,
  low: Length,
  high: Length,
  facing: Facing,
) {
  require low <= high
  claim site.scour(low, facing) <= site.scour(high, facing)
}

pub proof fn only_the_part_above_the_snow_counts(site: Site, height: Length, facing: Facing) {
  require height >= site.snow
  claim site.scour(height, facing) == Site { ..site, snow: 0 }.scour(height - site.snow, facing)
}

// Rounding can hide a small difference, but not this one, even in the lightest wind that blows.
pub proof fn half_a_meter_farther_hurts_more(
  site: Site,
  low: Length,
  high: Length,
  facing: Facing,
) {
  require site.wind >= 5 and low >= site.snow and high >= low + 500
  claim site.scour(low, facing) < site.scour(high, facing)
}

pub proof fn stronger_wind_never_hurts_less(
  site: Site,
  stronger: Wind,
  height: Length,
  facing: Facing,
) {
  require stronger >= site.wind
  claim Site { ..site, wind: stronger }.scour(height, facing) >= site.scour(height, facing)
}

pub proof fn deeper_snow_trades_summer_for_shelter(
  site: Site,
  deeper: Length,
  height: Length,
  facing: Facing,
) {
  require deeper >= site.snow
  claim Site { ..site, snow: deeper }.scour(height, facing) <= site.scour(height, facing)
  claim Site { ..site, snow: deeper }.growing_days(height) <= site.growing_days(height)
}
