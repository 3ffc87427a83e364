// Times a ring road with a side road at each junction. Its arguments are the number of junctions
// and the gap of their give-way signs, or 0 for no signs.

import random
import traffic { Network, Positive, Simulation, Vehicle }

fn time_junctions(junctions: Positive, gap: Size) {
  var network = Network()
  arcs = List.filled_by(junctions, _ => network.add_road(cells: 20, speed_limit: 5))
  sides = List.filled_by(junctions, _ => network.add_road(cells: 10, speed_limit: 3))
  for at, side in sides {
    before = arcs[(at - 1).floor_mod(junctions)]
    network.join([before.lane(0), side.lane(0)], into: arcs[at].lane(0))
  }

  var sim = Simulation(network), rng = random.new(1)
  if gap > 0 {
    for side in sides { sim.set_sign(side.lane(0), :give_way(gap)) }
  }

  var moves = 0, spent = 0s
  for _ in 0..max(1_000_000 / junctions, 100) {
    for at, side in sides {
      if not rng.chance(0.1) { continue }
      sim.arrive(Vehicle { route: [side] + List.filled_by(3, leg => arcs[(at + leg) % junctions]) })
    }

    moves += sim.counts().traveling
    start = Clock.monotonic()
    sim.tick(_ => rng.float())
    spent += Clock.monotonic() - start
  }

  Console.print("{spent.micros() * 1000 / moves} ns a vehicle, with {sim.counts().finished} trips")
}

fn main() -> u8 {
  if Env.args().map(word => word.to_int()) is [some(first), some(second)]
      and Positive.of(first) is some(junctions)
      and Size.of(second) is some(gap) {
    time_junctions(junctions, gap)
    return 0
  }

  Log.line("usage: junctions JUNCTIONS GAP")
  2
}
