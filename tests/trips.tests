import traffic { BadRandomNumber, CellTaken, Counts, Network, RoadId, Simulation, Trip, Vehicle }
import ./helpers { run }
import ./layouts { road, straight_road }

test "a lone vehicle speeds up to the limit and finishes" {
  var sim = straight_road(12, speed_limit: 3)
  id = sim.arrive(Vehicle { route: [road] })
  expect sim.position(id) is none
  for cell in [0, 2, 5, 8, 11] {
    run(edit sim, 1)
    expect sim.position(id)?.front == road.lane(0).at(cell)
  }

  expect run(edit sim, 1) == [Trip { id, arrived_at: 0, entered_at: 1, finished_at: 6 }]
  expect sim.counts() == Counts { arrived: 1, waiting: 0, traveling: 0, finished: 1 }
}

test "a long vehicle takes its branch of a fork, and blocks the entrance until it has cleared it" {
  var network = Network()
  stem = network.add_road(2, 1)
  branches = [network.add_road(9, 1), network.add_road(9, 1)]
  for branch in branches { network.join([stem.lane(0)], branch.lane(0)) }
  chosen = branches[each(0, 1)]
  var sim = Simulation(network)
  truck = sim.arrive(Vehicle { route: [stem, chosen], length: 3 })
  sim.arrive(Vehicle { route: [stem] })
  run(edit sim, 4)
  expect sim.position(truck)?.cells
    == [stem.lane(0).at(1), chosen.lane(0).at(0), chosen.lane(0).at(1)]
  expect sim.counts().waiting == 1
  run(edit sim, 1)
  expect sim.counts().waiting == 0
}

test "priority decides a merge, whoever arrived first" {
  var network = Network()
  feeders = [network.add_road(4, 5), network.add_road(4, 5)]
  onward = network.add_road(20, 5)
  winner = each(0, 1)
  network.join([feeders[winner].lane(0), feeders[1 - winner].lane(0)], onward.lane(0))
  var sim = Simulation(network)
  ids = feeders.map(feeder => sim.arrive(Vehicle { route: [feeder, onward] }))
  run(edit sim, 3)
  expect sim.position(ids[winner])?.front == onward.lane(0).at(1)
  expect sim.position(ids[1 - winner])?.front == feeders[1 - winner].lane(0).at(3)
  expect run(edit sim, 10).map(trip => trip.id) == [ids[winner], ids[1 - winner]]
}

test "a waiting vehicle gives way to one that drives past its entrance" {
  var network = Network()
  first = network.add_road(1, 5)
  second = network.add_road(9, 5)
  network.join([first.lane(0)], second.lane(0))
  var sim = Simulation(network)
  sim.arrive(Vehicle { route: [first, second] })
  run(edit sim, 1)
  late = sim.arrive(Vehicle { route: [second] })
  run(edit sim, 1)
  expect sim.position(late) is none
  run(edit sim, 1)
  expect sim.position(late)?.front == second.lane(0).at(0)
}

test "a route that can't be driven is refused" {
  var sim = straight_road(9)
  expect sim.arrive(Vehicle { route: [] }) fails :empty_route
  expect sim.arrive(Vehicle { route: [road, RoadId(1)] }) fails :unknown_road(_)
  expect sim.arrive(Vehicle { route: [road, road] }) fails :not_joined(_, _)
  expect sim.arrive(Vehicle { route: [road], lane: 1 }) fails :unknown_lane(_)
  expect sim.counts().arrived == 0
}

test "a bad random number changes nothing" {
  var sim = straight_road(9)
  first = sim.arrive(Vehicle { route: [road] })
  sim.arrive(Vehicle { route: [road] })
  run(edit sim, 3)
  before = sim.positions()
  bad = each(-0.1, 1.0, 0.0 / 0.0)
  expect sim.tick(id => if id == first { 0.5 } else { bad }) fails BadRandomNumber { .. }
  expect sim.now == 3 and sim.positions() == before
}

test "a vehicle can be placed only where all its cells are free" {
  var sim = straight_road(9)
  truck = Vehicle { route: [road], length: 3 }
  half_in = sim.place(truck, 1)
  expect sim.position(half_in)?.cells == [road.lane(0).at(0), road.lane(0).at(1)]
  expect sim.place(truck, 3) fails CellTaken { .. }
  expect sim.place(truck, 9) fails traffic.LayoutError(:unknown_cell(_))
  sim.place(truck, 4)
  expect sim.counts() == Counts { arrived: 2, waiting: 0, traveling: 2, finished: 0 }
}

test "vehicles move together, so a queue pulls away one at a time" {
  var sim = straight_road(20)
  for cell in [2, 1, 0] { sim.place(Vehicle { route: [road] }, cell) }
  for speeds in [[1, 0, 0], [2, 1, 0], [3, 2, 1]] {
    run(edit sim, 1)
    expect sim.positions().map(position => position.speed) == speeds
  }
}

test "each cell counts a vehicle once, however fast or long it is" {
  var sim = straight_road(7)
  lane = road.lane(0)
  sim.arrive(Vehicle { route: [road], length: each(1, 3, 99) })
  run(edit sim, 3)
  expect List.filled_by(7, cell => sim.flow_count(lane.at(cell))) == [1, 1, 1, 1, 1, 0, 0]
  run(edit sim, 9)
  expect List.filled_by(7, cell => sim.flow_count(lane.at(cell))) == [1; 7]
  expect sim.flow_count(lane.at(7)) fails :unknown_cell(_)
}
