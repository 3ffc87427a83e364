// The small networks that many tests use. Each has its roads' ids above it.

import traffic { JamRule, Network, RoadId, Sign, Simulation }

pub const road = RoadId(0)

pub fn straight_road(
  cells: Int,
  lanes: Int = 1,
  speed_limit: Int = 5,
  jam_rule: JamRule = JamRule {},
) -> Simulation {
  var network = Network()
  _ = network.add_road(cells, speed_limit, lanes)
  Simulation(network, jam_rule)
}

pub const ring = RoadId(0)

// Each lane is joined to itself.
pub fn ring_road(
  cells: Int,
  lanes: Int = 1,
  speed_limit: Int = 5,
  jam_rule: JamRule = JamRule {},
) -> Simulation {
  var network = Network()
  _ = network.add_road(cells, speed_limit, lanes)
  for index in 0..lanes { network.join([ring.lane(index)], ring.lane(index)) }
  Simulation(network, jam_rule)
}

pub const main_road = RoadId(0)
pub const side = RoadId(1)
pub const onward = RoadId(2)

// The main road and then the side road, which has the sign, join into the onward one.
pub fn junction(sign: Sign = :give_way(3)) -> Simulation {
  var network = Network()
  for cells in [30, 5, 10] { _ = network.add_road(cells, 5) }
  network.join([main_road.lane(0), side.lane(0)], onward.lane(0))
  var sim = Simulation(network)
  sim.set_sign(side.lane(0), sign)
  sim
}

pub const west = RoadId(0)
pub const south = RoadId(1)
pub const east = RoadId(2)
pub const north = RoadId(3)
pub const crossing = RoadId(4)

// West and then south join into the crossing's one cell, which forks into east and north.
pub fn crossroads(arm_cells: Int = 5, keep_clear: Bool = true) -> Simulation {
  var network = Network()
  for _ in [west, south, east, north] { _ = network.add_road(arm_cells, 5) }
  _ = network.add_road(1, 5, keep_clear: keep_clear)
  network.join([west.lane(0), south.lane(0)], crossing.lane(0))
  for exit in [east, north] { network.join([crossing.lane(0)], exit.lane(0)) }
  Simulation(network)
}
