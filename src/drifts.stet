// Where the snow settles and how hard the wind blows, given what stands in its way.
//
// A fence leaves a drift in its lee, which tapers off uphill. What a tree holds above the snow also
// calms the wind, and that reaches much farther. Between the two, a row of tall trees has a glade
// behind it where nothing can live, and then the best ground on the mountain. So forests grow in
// ribbons.
must only panic explicitly

import ./seasons { Length, Site, Wind }
import ./spots { Spot, Step, lanes, spot_count, steps }
import ./weather { Weather }

// `hollow` is the snow that the ground would hold by itself. `fence` is the height of what stands
// on it, as if that were solid.
pub data Obstacle { hollow: Hollow = 0, fence: Fence = 0, is_rock: Bool = false }

pub type Hollow = Int where 0 <= it <= 300
pub type Fence = Int where 0 <= it <= 3200

const deepest_drift = 1700
const drift_taper = 150

// Calm is the share of the wind that's blocked, in thousandths.
const calm_from_valley = 600
const greatest_calm = 850
const percent_of_calm_kept = 96

// The wind rides over anything lower than this, so rocks and mats catch snow but don't calm it.
const lowest_windbreak = 500

// A tree that stands this far above that, and above the snow, calms the wind all that it can.
const full_windbreak = 2200

// A rock soaks up the sun, and brings the thaw forward by this much on the spots around it.
const days_beside_rock = 10

// What the air in one lane carries on to the next step.
data Wake { drift: Drift = 0, calm: Calm = calm_from_valley }
type Drift = Int where 0 <= it <= deepest_drift
type Calm = Int where 0 <= it <= greatest_calm

// Says that a site has this year's weather, as the spot at this index feels it. The summer is
// exact, but the snow and the wind only have bounds.
pub spec fn is_site_of(site: Site, index: Int, obstacles: [Obstacle], weather: Weather) -> Bool {
  step = index / lanes
  from_rocks = if touches_rock(index, obstacles) { 10 } else { 0 }
  hollow = obstacles.get(index)?.hollow else 0
  least_snow = hollow + drift_behind(obstacles.get(index - lanes)?.fence else 0)
  site.summer == weather.summer - step / 3 + from_rocks
    and is_snow_between(site.snow, least_snow, hollow + deepest_drift, weather)
    and is_wind_of(site.wind, step, weather)
}

spec fn touches_rock(index: Int, obstacles: [Obstacle]) -> Bool {
  any other, obstacle in obstacles {
    obstacle.is_rock
      and (other / lanes - index / lanes).abs() <= 1
      and (other % lanes - index % lanes).abs() <= 1
  }
}

// Returns the least snow that a fence leaves on the spot just uphill of it, in a usual year.
spec fn drift_behind(fence: Int) -> Int { max(min(fence, 300 + fence * 4 / 10) - drift_taper, 0) }

spec fn is_snow_between(snow: Int, least: Int, most: Int, weather: Weather) -> Bool {
  least * weather.snowfall / 100 <= snow <= most * weather.snowfall / 100
}

// Nothing makes the wind stronger than in the open, or blocks more than 85% of it.
spec fn is_wind_of(wind: Int, step: Int, weather: Weather) -> Bool {
  in_the_open = (55 + 45 * step / (steps - 1)) * weather.storminess
  in_the_open * 15 / 10_000 <= wind <= in_the_open / 100
}

// Takes an obstacle for each spot, and returns the conditions at each. Given a `newcomer`, each
// spot's are as if that fence stood there instead, and nothing else had changed.
pub fn sites(obstacles: [Obstacle], weather: Weather, newcomer: Fence? = none) -> List<Site> {
  require obstacles.size == spot_count
  claim result.size == spot_count
  claim every index, site in result { is_site_of(site, index, obstacles, weather) }

  var found = List<Site>(), wakes = List.filled(lanes, Wake {})
  for step in 0..steps {
    invariant found.size == step * lanes and wakes.size == lanes
    invariant every index, site in found { is_site_of(site, index, obstacles, weather) }
    invariant every lane, wake in wakes {
      carries_drift(wake, (step - 1) * lanes + lane, obstacles)
    }

    row = obstacles[step * lanes..(step + 1) * lanes]
    var next_wakes = List<Wake>()
    for lane, obstacle in row {
      invariant found.size == step * lanes + lane and next_wakes.size == lane
      invariant every index, site in found { is_site_of(site, index, obstacles, weather) }

      // Each wake carries its fence's drift on to the next row.
      invariant every done, wake in next_wakes {
        carries_drift(wake, step * lanes + done, obstacles)
      }

      // The lanes at the edges stand in for their own missing neighbors.
      left = max(lane - 1, 0)
      right = min(lane + 1, lanes - 1)
      wake = arriving(wakes[lane], wakes[left], wakes[right])

      fence_beside = max(row.get(lane - 1)?.fence else 0, row.get(lane + 1)?.fence else 0)
      depth = obstacle.hollow + caught_snow(wake, newcomer else obstacle.fence, fence_beside)
      found.push(Site {
        snow: depth * weather.snowfall / 100,
        wind: wind_at(step, wake.calm, weather),
        summer: weather.summer_at(step) + days_from_rocks(obstacles, Spot { step, lane }),
      })

      caught = caught_snow(wake, obstacle.fence, fence_beside)
      next_wakes.push(leaving(wake, obstacle.fence, caught))
    }

    wakes = next_wakes
  }

  found
}

spec fn carries_drift(wake: Wake, index: Int, obstacles: [Obstacle]) -> Bool {
  max(wake.drift - drift_taper, 0) >= drift_behind(obstacles.get(index)?.fence else 0)
}

fn days_from_rocks(obstacles: [Obstacle], spot: Spot) -> Size {
  proved require obstacles.size == spot_count
  claim result == if touches_rock(spot.index(), obstacles) { 10 } else { 0 }

  for uphill in -1..=1 {
    for across in -1..=1 {
      if spot.moved(uphill, across) is some(near) and obstacles[near.index()].is_rock {
        return days_beside_rock
      }
    }
  }

  0
}

// Over one step a wake fades, and spreads to the lanes beside it.
fn arriving(ahead: Wake, left: Wake, right: Wake) -> Wake {
  drift = max(ahead.drift, max(left.drift, right.drift) * 6 / 10)
  calm = (4 * ahead.calm + left.calm + right.calm) / 6
  Wake { drift: max(drift - drift_taper, 0), calm: calm * percent_of_calm_kept / 100 }
}

// Some snow also settles at the foot of a fence, and a little beside it.
fn caught_snow(wake: Wake, fence: Fence, fence_beside: Fence) -> Drift {
  max(wake.drift, max(min(fence / 2, 600), min(fence_beside / 3, 400)))
}

fn leaving(wake: Wake, fence: Fence, caught: Drift) -> Wake {
  // A low fence fills its lee to the top, and a tall one doesn't. One that stands in another's
  // drift makes that deeper.
  own_drift = min(fence, 300 + fence * 4 / 10)
  drift = max(wake.drift, own_drift) + min(wake.drift, own_drift) / 4

  windbreak = (fence - max(caught, lowest_windbreak)).clamp(0, full_windbreak)
  calm = wake.calm + (greatest_calm - wake.calm) * windbreak / full_windbreak
  Wake { drift: min(drift, deepest_drift), calm }
}

// The open wind is nearly twice as strong at the summit as at the foot.
fn wind_at(step: Step, calm: Calm, weather: Weather) -> Wind {
  claim is_wind_of(result, step, weather)

  in_the_open = 55 + 45 * step / (steps - 1)
  in_the_open * (1000 - calm) * weather.storminess / 100_000
}
