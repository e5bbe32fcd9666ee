// Where the snow settles and how hard the wind blows, given what stands in its way.
//
// A fence leaves a drift in its lee, which tapers off uphill. What a tree holds above the snow also
// calms the wind, and that reaches much farther. Between the two, a row of tall trees has a glade
// behind it where nothing can live, and then the best ground on the mountain. So forests grow in
// ribbons.
import ./seasons { Length, Site, Wind }
import ./spots { Spot, Step, lanes, spot_count, steps }
import ./weather { Weather }

// `hollow` is the snow that the ground would hold by itself. `fence` is the height of what stands
// on it, as if that were solid.
pub data Obstacle { hollow: Hollow = 0, fence: Fence = 0, is_rock: Bool = false }

pub type Hollow = Int where 0 <= it <= 300
pub type Fence = Int where 0 <= it <= 3200

const deepest_drift = 1700
const drift_taper = 150

// Calm is the share of the wind that's blocked, in thousandths.
const calm_from_valley = 600
const greatest_calm = 850
const percent_of_calm_kept = 96

// The wind rides over anything lower than this, so rocks and mats catch snow but don't calm it.
const lowest_windbreak = 500

// A tree that stands this far above that, and above the snow, calms the wind all that it can.
const full_windbreak = 2200

// A rock soaks up the sun, and brings the thaw forward by this much on the spots around it.
const days_beside_rock = 10

// What the air in one lane carries on to the next step.
data Wake { drift: Size = 0, calm: Size = calm_from_valley }

// Takes an obstacle for each spot, and returns the conditions at each.
pub fn sites(obstacles: [Obstacle], weather: Weather) -> List<Site> {
  require obstacles.size == spot_count
  claim result.size == spot_count

  var found = List<Site>(), wakes = List.filled(lanes, Wake {})
  for step in 0..steps {
    row = obstacles[step * lanes..(step + 1) * lanes]
    var next_wakes = List<Wake>()
    for lane, obstacle in row {
      // The lanes at the edges stand in for their own missing neighbors.
      left = max(lane - 1, 0)
      right = min(lane + 1, lanes - 1)
      wake = arriving(wakes[lane], wakes[left], wakes[right])
      caught = caught_snow(wake, obstacle.fence, max(row[left].fence, row[right].fence))
      found.push(Site {
        snow: (obstacle.hollow + caught) * weather.snowfall / 100,
        wind: wind_at(step, wake.calm, weather),
        summer: weather.summer_at(step) + days_from_rocks(obstacles, Spot { step, lane }),
      })

      next_wakes.push(leaving(wake, obstacle.fence, caught))
    }

    wakes = next_wakes
  }

  found
}

fn days_from_rocks(obstacles: [Obstacle], spot: Spot) -> Size {
  for uphill in -1..=1 {
    for across in -1..=1 {
      if spot.moved(uphill, across) is some(near) and obstacles[near.index()].is_rock {
        return days_beside_rock
      }
    }
  }

  0
}

// Over one step a wake fades, and spreads to the lanes beside it.
fn arriving(ahead: Wake, left: Wake, right: Wake) -> Wake {
  drift = max(ahead.drift, max(left.drift, right.drift) * 6 / 10)
  calm = (4 * ahead.calm + left.calm + right.calm) / 6
  Wake { drift: max(drift - drift_taper, 0), calm: calm * percent_of_calm_kept / 100 }
}

// Some snow also settles at the foot of a fence, and a little beside it.
fn caught_snow(wake: Wake, fence: Fence, fence_beside: Fence) -> Size {
  max(wake.drift, max(min(fence / 2, 600), min(fence_beside / 3, 400)))
}

fn leaving(wake: Wake, fence: Fence, caught: Size) -> Wake {
  // A low fence fills its lee to the top, and a tall one doesn't. One that stands in another's
  // drift makes that deeper.
  own_drift = min(fence, 300 + fence * 4 / 10)
  drift = max(wake.drift, own_drift) + min(wake.drift, own_drift) / 4

  windbreak = (fence - max(caught, lowest_windbreak)).clamp(0, full_windbreak)
  calm = wake.calm + (greatest_calm - wake.calm) * windbreak / full_windbreak
  Wake { drift: min(drift, deepest_drift), calm }
}

// The open wind is nearly twice as strong at the summit as at the foot.
fn wind_at(step: Step, calm: Size, weather: Weather) -> Wind {
  in_the_open = 55 + 45 * step / (steps - 1)
  in_the_open * (1000 - calm) * weather.storminess / 100_000
}
