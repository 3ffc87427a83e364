// Small, crowded networks made from a seed.

import random
import traffic { Cycle, Lane, Network, RoadId, Simulation, Vehicle }

pub data Road { cells: Int, limit: Int, lanes: Int }

// `junctions` gives the feeders of a lane, in order of priority.
pub data World {
  roads: List<Road>,
  junctions: Map<Lane, List<Lane>> = Map(),
  signals: Map<Lane, Cycle> = Map(),
}

pub fn random_world(edit rng: random.Rng, has_loops: Bool) -> World {
  var world = World { roads: [] }, lanes = List<Lane>()
  for id in 0..rng.between(1, 6) {
    cells = rng.between(1, if rng.chance(0.5) { 3 } else { 14 })
    road = Road {
      cells,
      limit: rng.between(1, 6),
      lanes: if cells == 1 { 1 } else { rng.between(1, 3) },
    }

    for index in 0..road.lanes { lanes.push(RoadId(id).lane(index)) }
    world.roads.push(road)
  }

  for lane in lanes {
    var feeders =
      lanes.filter(from => (has_loops or Int(from.road) < Int(lane.road)) and rng.chance(0.3))
    rng.shuffle(edit feeders)
    world.junctions[lane] = feeders
    if rng.chance(0.25) {
      world.signals[lane] = Cycle {
        green: rng.between(1, 6),
        red: rng.below(12),
        offset: rng.below(9),
      }
    }
  }

  world
}

pub fn World.start(self) -> Simulation {
  var network = Network()
  for road in @roads { _ = network.add_road(road.cells, road.limit, road.lanes) }
  for into, feeders in @junctions { network.join(feeders, into) }
  var sim = Simulation(network)
  for lane, cycle in @signals { sim.set_signal(lane, :timed(cycle)) }
  sim
}

pub fn World.random_vehicle(self, edit rng: random.Rng) -> Vehicle {
  first = rng.below(@roads.size)
  var route: List<RoadId> = [RoadId(first)]
  for leg in 0..rng.below(7) {
    onward = @junctions.filter((_, feeders) => feeders.any(from => from.road == route[leg]))
    next = rng.choice(onward.keys()) else break
    route.push(next.road)
  }

  Vehicle {
    route,
    lane: rng.below(@roads[first].lanes),
    length: if rng.chance(0.6) { 1 } else { rng.between(2, 5) },
    top_speed: rng.between(1, 6),
    dawdle: F64(rng.below(3)) / 4.0,
    overtakes: rng.chance(0.8),
  }
}

// Favors the cells near the road's end, where there's the least room to change lanes.
pub fn World.random_cell(self, road: RoadId, edit rng: random.Rng) -> Int {
  cells = @roads[Int(road)].cells
  cells - 1 - rng.below(if rng.chance(0.5) { min(cells, 2) } else { cells })
}
