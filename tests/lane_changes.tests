import traffic { Network, RoadId, Simulation, Vehicle }
import ./helpers { car, parked, run }
import ./layouts { road, straight_road }

// A road whose lanes each lead to an exit of their own.
fn weave(cells: Int, lanes: Int) -> (Simulation, List<RoadId>) {
  var network = Network()
  _ = network.add_road(cells, 5, lanes)
  exits = List.filled_by(lanes, _ => network.add_road(3, 5))
  for index, exit in exits { network.join([road.lane(index)], exit.lane(0)) }
  (Simulation(network), exits)
}

test "a car passes a slow truck only if it overtakes" {
  var sim = straight_road(40, lanes: 2)
  overtakes = each(true, false)
  truck = sim.place(Vehicle { route: [road], length: 3, top_speed: 1 }, 6)
  follower = sim.place(Vehicle { route: [road], overtakes }, 0)
  expect run(edit sim, 50).map(trip => trip.id)
    == if overtakes { [follower, truck] } else { [truck, follower] }
}

test "a long vehicle's back follows its front into the new lane" {
  var sim = straight_road(40, lanes: 2)
  sim.place(parked([road]), 3)
  truck = sim.place(Vehicle { route: [road], length: 3 }, 2)
  run(edit sim, 1)
  expect sim.position(truck)?.cells == [road.lane(0).at(2), road.lane(1).at(2), road.lane(1).at(3)]
}

test "of two that want the middle lane, the one that was on the road first gets it" {
  var sim = straight_road(40, lanes: 3)
  for lane in [0, 2] { sim.place(Vehicle { ..parked([road]), lane }, 1) }
  first = sim.place(Vehicle { route: [road], lane: 2 }, 0)
  second = sim.place(Vehicle { route: [road], lane: 0 }, 0)
  run(edit sim, 1)
  expect sim.position(first)?.front == road.lane(1).at(1)
  expect sim.position(second)?.front == road.lane(0).at(0)
}

test "nobody pulls out in front of a vehicle that's about to pass" {
  var sim = straight_road(40, lanes: 2)
  sim.place(Vehicle { route: [road], lane: 1 }, 0)
  run(edit sim, 3)  // It's now on cell 6, at speed 3.
  (cell, lane) = each((9, 0), (10, 1))
  sim.place(parked([road]), cell + 1)
  stuck = sim.place(Vehicle { route: [road] }, cell)
  run(edit sim, 1)
  expect sim.position(stuck)?.front.lane == road.lane(lane)
}

test "streams that need each other's lanes all get through" {
  lanes = each(2, 3)
  length = each(1, 2, 5)
  var (sim, exits) = weave(each(2, 3, 8), lanes)
  for _ in 0..4 {
    for lane in 0..lanes {
      sim.arrive(Vehicle { route: [road, exits[lanes - 1 - lane]], lane, length })
    }
  }

  expect run(edit sim, 200).size == 4 * lanes
  for exit in exits { expect sim.flow_count(exit.lane(0).at(2)) == 4 }
}

test "a route that may need a change of lane within one cell is refused" {
  var (sim, exits) = weave(1, 2)
  expect sim.arrive(Vehicle { route: [road, exits[1]] }) fails :too_short_to_change_lanes(_)
}

test "placing two vehicles side by side at a fork doesn't freeze it" {
  var (sim, exits) = weave(10, 2)
  sim.place(Vehicle { route: [road, exits[1]], lane: 0 }, 9)
  _ = sim.place(Vehicle { route: [road, exits[0]], lane: 1 }, 9) catch _ {}
  expect run(edit sim, 100).size == sim.counts().arrived
}

test "lanes that cross at a junction don't conflict" {
  var network = Network()
  (a, b) = (network.add_road(5, 5, lanes: 2), network.add_road(5, 5, lanes: 2))
  for lane in 0..2 { network.join([a.lane(lane)], b.lane(1 - lane)) }
  var sim = Simulation(network)
  for lane in 0..2 { sim.place(Vehicle { ..car([a, b], length: 2), lane }, 4) }
  run(edit sim, 1)
  for lane in 0..2 {
    expect sim.positions()[lane].cells == [a.lane(lane).at(4), b.lane(1 - lane).at(0)]
  }
}
