// The advice that the map gives: how a seed would fare at a spot.
import ./crown { sprout_height }
import ./mountain { Mountain }
import ./seasons { Site }
import ./weather { usual }

pub table Prospect | label: Str | advice: Str {
  exposed          | "bare"     | "There's too little snow here. The wind would scour a seedling."
  sheltered        | "good"     | "A seedling would have both shelter and summer here. Press p to plant."
  late             | "late"     | "The drift here melts late, so a seedling would struggle."
  buried           | "buried"   | "The drift here lasts so long that a seedling would have no summer."
}

// A lean winter has 70% of the usual snow, and that still has to cover a sprout.
const least_snow = (sprout_height * 100).ceil_div(70)
const fewest_good_days = 20

// This is the advice for a line that has something else to say too.
pub table short_advice(outlook: Prospect) -> Str {
  :exposed   => "The wind would scour a seed here."
  :sheltered => "A seed would do well here."
  :late      => "A seed would struggle in the late snow."
  :buried    => "A seed would have no summer here."
}

// Returns the prospect at each spot: for a seed if the spot is free, or else for what stands there.
pub fn outlooks(mountain: Mountain) -> List<Prospect> {
  (standing, for_seed) = (mountain.sites(usual), mountain.sites_for_seed(usual))
  List.filled_by(mountain.plots.size, i => {
    prospect(if mountain.plots[i].is_free() { for_seed[i] } else { standing[i] })
  })
}

// Takes the conditions in a usual year.
pub fn prospect(site: Site) -> Prospect {
  if site.snow < least_snow { return :exposed }
  match site.growing_days(sprout_height) {
    0 => :buried
    days if days < fewest_good_days => :late
    else => :sheltered
  }
}

test prospect {
  Site { snow: 114, wind: 50, summer: 90 } => :exposed
  Site { snow: 115, wind: 50, summer: 90 } => :sheltered
  Site { snow: 571, wind: 50, summer: 90 } => :sheltered
  Site { snow: 572, wind: 50, summer: 90 } => :late
  Site { snow: 800, wind: 50, summer: 90 } => :buried
}
