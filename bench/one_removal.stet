// Times one removal from a road that's full of jams of two, with as many vehicles waiting to enter
// it. Its argument is the number of jams.

import traffic { JamRule, Network, Positive, Simulation, Vehicle, VehicleId }

// Returns the mean time to remove a sample of these vehicles.
fn time_sample(edit sim: Simulation, ids: [VehicleId]) -> Duration {
  removals = min(ids.size, 100)
  start = Clock.monotonic()
  for at in 0..removals { sim.remove(ids[at * ids.size / removals]) }
  (Clock.monotonic() - start) / removals
}

fn time_removals(jams: Positive) {
  var network = Network()
  road = network.add_road(cells: jams * 6, speed_limit: 5)
  var sim = Simulation(network, JamRule { min_vehicles: 2 })
  parked = Vehicle { route: [road], dawdle: 1.0 }
  traveling = List.filled_by(jams * 2, at => sim.place(parked, at / 2 * 6 + at % 2))
  waiting = List.filled_by(jams * 2, _ => sim.arrive(parked))
  sim.tick(_ => 0.0)

  Console.print("{time_sample(edit sim, waiting)} to remove one of {waiting.size} waiting")
  Console.print("{time_sample(edit sim, traveling)} to remove one of {traveling.size} traveling")
}

fn main() -> u8 {
  if Env.args() is [word] and word.to_int() is some(number) and Positive.of(number) is some(jams) {
    time_removals(jams)
    return 0
  }

  Log.line("usage: one_removal JAMS")
  2
}
