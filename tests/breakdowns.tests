// Vehicles that always hesitate: when they change lanes, and who can get past them.

import traffic { Network, RoadId, Simulation, Vehicle }
import ./helpers { car, cell, front_after, park, parked, run }
import ./layouts { road, straight_road }

const exit = RoadId(1)

// Only lane 0 leads to the exit.
fn three_lanes() -> Simulation {
  var network = Network()
  _ = network.add_road(50, 5, lanes: 3)
  _ = network.add_road(10, 5)
  network.join([road.lane(0)], exit.lane(0))
  Simulation(network)
}

test "two breakdowns nose to tail leave the other lane open" {
  var sim = straight_road(50, lanes: 2)
  park(edit sim, road, [30, 29])
  broken = sim.positions()
  run(edit sim, 1)
  for _ in 0..10 { sim.arrive(Vehicle { ..car([road]), lane: 1 }) }

  trips = run(edit sim, 100)
  expect trips.size == 10 and trips[9].finished_at == 32
  expect sim.positions() == broken
}

test "a standing breakdown doesn't change lanes for its route" {
  var sim = three_lanes()
  id = sim.place(Vehicle { ..parked([road, exit]), lane: 2, overtakes: each(true, false) }, 10)
  for _ in 0..3 { expect front_after(edit sim, id, 1) == road.lane(2).at(10) }
}

test "a moving breakdown does" {
  var sim = three_lanes()
  id = sim.arrive(Vehicle { ..parked([road, exit]), lane: 2 })
  for at in 0..3 {
    expect front_after(edit sim, id, 1) == road.lane(2 - at).at(at)
  }
}

test "so does a standing vehicle that only almost always hesitates" {
  var sim = three_lanes()
  id = sim.place(Vehicle { route: [road, exit], lane: 2, dawdle: 1.0 - F64.epsilon() }, 10)
  expect front_after(edit sim, id, 1) == road.lane(1).at(10)
}

test "a breakdown that has rolled to a stop stays there when the other lane opens" {
  var sim = straight_road(10, lanes: 2)
  sim.place(parked([road]), 1)
  beside = sim.place(Vehicle { ..parked([road]), lane: 1 }, 1)
  id = sim.arrive(parked([road]))
  expect front_after(edit sim, id, 2) == cell(road, 0) and sim.position(id)?.speed == 0

  sim.remove(beside)
  for _ in 0..3 { expect front_after(edit sim, id, 1) == cell(road, 0) }
}

// Two-lane roads of these sizes are joined lane to lane, and only the last one's lane 0 leads to an
// exit. Ten cars arrive in lane 0, where a breakdown stands on cell 50. All are bound for the exit.
fn breakdown_in_exit_lane(sizes: [Int]) -> Simulation {
  var network = Network()
  var route = sizes.map(cells => network.add_road(cells, 5, lanes: 2))
  for leg in 1..sizes.size {
    for index in 0..2 {
      network.join([route[leg - 1].lane(index)], route[leg].lane(index))
    }
  }

  route.push(network.add_road(10, 5))
  network.join([route[sizes.size - 1].lane(0)], route[sizes.size].lane(0))
  var sim = Simulation(network)
  sim.place(parked(route), 50)
  for _ in 0..10 { sim.arrive(car(route)) }
  sim
}

test "a breakdown in the only lane that leads to an exit traps those bound for it" {
  var sim = breakdown_in_exit_lane([200])
  run(edit sim, 200)
  expect sim.positions().map(position => (position.front, Int(position.speed)))
    == List.filled_by(11, at => (cell(road, 50 - at), 0))
}

test "they pass it if the road is cut in two before the exit" {
  var sim = breakdown_in_exit_lane([100, 100])
  expect run(edit sim, 200).map(trip => trip.finished_at) == List.filled_by(10, at => 45 + 2 * at)
}
