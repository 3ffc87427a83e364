// The sign at the end of a lane.

import ./network { Positive }

// At either kind, a driver waits for those of higher priority that are within `gap` ticks of the
// merge. At a stop sign, it also has to stand on the lane's last cell first.
pub type Sign = give_way(gap: Positive) | stop(gap: Positive)

internal fn Sign.gap(self) -> Positive {
  match self {
    :give_way(gap) | :stop(gap) => gap
  }
}
