// Places on the mountain. The wind blows uphill, from step 0 to the summit, and the lanes lie side
// by side across it.

pub const steps = 60
pub const lanes = 7
pub const spot_count = steps * lanes

// The last three steps are the summit.
pub const summit = steps - 3

pub type Step = Int where 0 <= it < steps
pub type Lane = Int where 0 <= it < lanes
pub type Index = Int where 0 <= it < spot_count

pub data Spot { step: Step, lane: Lane }

// A list with an item for each spot is in this order.
pub fn Spot.index(self) -> Index { @step * lanes + @lane }
pub fn Spot.at(index: Index) -> Spot { Spot { step: index / lanes, lane: index % lanes } }

// Returns none if that's off the mountain.
pub fn Spot.moved(self, uphill: Int, across: Int) -> Spot? {
  Spot { step: try Step.of(@step + uphill), lane: try Lane.of(@lane + across) }
}

claim every spot: Spot { Spot.at(spot.index()) == spot }

expect Spot { step: 3, lane: 0 }.moved(-1, 2) == Spot { step: 2, lane: 2 }
expect Spot { step: 3, lane: 0 }.moved(0, -1) is none
