import ./fleet { Fleet }
import ./network { Network, RoadId }
import ./occupancy { Occupancy, VehicleId }
import ./sign { Sign }
import ./signal { Signal }
import ./vehicle { Vehicle }

// Single-lane roads, each joined to the next.
type Chain { roads: Network, route: List<RoadId> }

fn chain(cells_and_limits: [(Int, Int)]) -> Chain {
  var roads = Network(), route = List<RoadId>()
  for (cells, limit) in cells_and_limits { route.push(roads.add_road(cells, limit)) }
  for leg in 1..route.size { roads.join([route[leg - 1].lane(0)], route[leg].lane(0)) }
  Chain { roads, route }
}

// Plans for a vehicle on the first cell, with a top speed of 5.
fn Chain.plan(self, speed: Size, blocked_at: Size? = none, hesitates: Bool = false) -> Move {
  lane = @route[0].lane(0)
  var cells = Occupancy(@roads)
  if blocked_at is some(cell) { cells.advance(VehicleId(9), 1, lane.at(cell)) }
  vehicle = Vehicle { route: @route, top_speed: 5 }
  driver = Driver { id: VehicleId(0), vehicle, front: lane.at(0), route: @route, speed }

  fleet = Fleet()
  signals = Map<Lane, Signal>()
  signs = Map<Lane, Sign>()
  plan(
    Scene { network: @roads, occupancy: cells, fleet, signals, signs, now: 0 },
    driver,
    hesitates,
  )
}

test "a vehicle speeds up by one, as far as its top speed and the limit allow" {
  expect chain([(20, 9)]).plan(2).speed == 3
  expect chain([(20, 9)]).plan(5).speed == 5
  expect chain([(20, 4)]).plan(4).speed == 4
}

test "it brakes to the gap, and dawdles after that" {
  road = chain([(20, 9)])
  expect road.plan(5, blocked_at: 3).speed == 2
  expect road.plan(5, blocked_at: 3, hesitates: true).speed == 1
  expect road.plan(5, blocked_at: 1, hesitates: true).speed == 0
}

test "it keeps to the limit of every road that it touches" {
  expect chain([(2, 5), (1, 3), (9, 5)]).plan(5).speed == 3
  expect chain([(4, 5), (9, 1)]).plan(5).path.last() == RoadId(0).lane(0).at(3)
}

test "it drives off the end of its route without braking" {
  expect chain([(5, 5)]).plan(5).finishes()
  expect not chain([(5, 5)]).plan(5, hesitates: true).finishes()
}

test "it bids for a merge only if it would cross, and stops short of a second" {
  var roads = Network()
  ramp = roads.add_road(2, 5)
  ring = roads.add_road(2, 5)
  roads.join([ring.lane(0), ramp.lane(0)], ring.lane(0))
  laps = Chain { roads, route: [ramp, ring, ring] }
  expect laps.plan(1, hesitates: true).bid is none
  expect laps.plan(5).bid == Bid { into: ring.lane(0), rank: 1, distance: 1 }
  expect laps.plan(5).speed == 3
}
