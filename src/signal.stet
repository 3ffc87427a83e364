// The signal at the end of a lane.

import ./network { Positive }

// Green for `green` ticks and then red for `red`, over and over. One green starts at time `offset`.
pub data Cycle { green: Positive, red: Size, offset: Size = 0 }

pub type Signal = green | red | timed(Cycle)

// Says whether vehicles may pass in the tick that starts at this time.
pub fn Signal.is_green(self, now: Size) -> Bool {
  claim if self is :green { result }
  claim if self is :red { not result }
  claim if self is :timed(cycle) {
    every round: Int {
      start = cycle.offset + round * (cycle.green + cycle.red)
      if start <= now < start + cycle.green + cycle.red { result == (now < start + cycle.green) }
    }
  }

  match self {
    :green => true
    :red => false
    :timed(cycle) => (now - cycle.offset).floor_mod(cycle.green + cycle.red) < cycle.green
  }
}
