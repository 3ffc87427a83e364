// Stet proves a function's claims only for the closures that the package passes it. So this passes
// `tick` a `random` that may return anything at all, each time that it's called.

import ./traffic { BadRandomNumber, Report, Simulation, VehicleId }

pub port Dice {
  roll(id: VehicleId) -> F64
}

pub fn tick_with_any_numbers(edit sim: Simulation) -> Report fails BadRandomNumber {
  claim if fails { identical(sim, old sim) }
  claim if succeeds { sim.now == (old sim).now + 1 }
  claim sim.counts().arrived == (old sim).counts().arrived
  claim if succeeds {
    sim.counts().finished == (old sim).counts().finished + result.trips.size
  }

  sim.tick(id => Dice.roll(id))
}
