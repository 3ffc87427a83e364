// Times a crowded three-lane ring of cars and trucks. Its argument is the number of vehicles.

import random
import traffic { Network, Positive, Simulation, Vehicle }

const ticks = 100

fn time_ring(vehicles: Positive) {
  cells = vehicles.ceil_div(3) * 5
  var network = Network()
  ring = network.add_road(cells, speed_limit: 5, lanes: 3)
  for index in 0..3 { network.join([ring.lane(index)], into: ring.lane(index)) }

  var sim = Simulation(network), rng = random.new(1)
  route = List.filled(2 + 5 * ticks / cells, ring)  // Enough laps that nobody finishes.
  for at in 0..vehicles {
    length = if rng.chance(0.1) { 3 } else { 1 }
    sim.place(Vehicle { route, lane: at % 3, length }, at / 3 * 5 + 4)
  }

  start = Clock.monotonic()
  for _ in 0..ticks { sim.tick(_ => rng.float()) }
  Console.print("{(Clock.monotonic() - start) / ticks} a tick, ending with {sim.jams().size} jams")
}

fn main() -> u8 {
  if Env.args() is [word]
      and word.to_int() is some(number)
      and Positive.of(number) is some(vehicles) {
    time_ring(vehicles)
    return 0
  }

  Log.line("usage: bench VEHICLES")
  2
}
