// The small networks that many tests use. Each has its roads' ids above it.

import traffic { JamRule, Network, RoadId, Sign, Simulation }

pub const road = RoadId(0)

pub fn straight_road(
  cells: Int,
  lanes: Int = 1,
  speed_limit: Int = 5,
  jam_rule: JamRule = JamRule {},
) -> Simulation {
  var network = Network()
  _ = network.add_road(cells, speed_limit, lanes)
  Simulation(network, jam_rule)
}

pub const ring = RoadId(0)

// Each lane is joined to itself.
pub fn ring_road(
  cells: Int,
  lanes: Int = 1,
  speed_limit: Int = 5,
  jam_rule: JamRule = JamRule {},
) -> Simulation {
  var network = Network()
  _ = network.add_road(cells, speed_limit, lanes)
  for index in 0..lanes { network.join([ring.lane(index)], ring.lane(index)) }
  Simulation(network, jam_rule)
}
