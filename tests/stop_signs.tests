// Setting signs, and standing at a stop sign.

import traffic { Network, RoadId, Sign, Simulation }
import ./helpers { car, cell, front_after, run }
import ./layouts { road, straight_road }

fn road_with_stop_sign(lanes: Int = 1) -> Simulation {
  var sim = straight_road(10, lanes)
  sim.set_sign(road.lane(0), :stop(3))
  sim
}

test "a car stands at a stop sign, even at the end of its route" {
  var sim = road_with_stop_sign()
  id = sim.place(car([road]), 0)
  for at in [1, 3, 6, 9, 9] { expect front_after(edit sim, id, 1) == cell(road, at) }
  expect run(edit sim, 1).map(trip => trip.finished_at) == [6]
}

test "it drives straight off once the sign is replaced by give way, or removed" {
  var sim = road_with_stop_sign()
  sim.set_sign(road.lane(0), if each(true, false) { :give_way(3) } else { none })
  sim.place(car([road]), 0)
  expect run(edit sim, 9).map(trip => trip.finished_at) == [4]
}

test "an unknown lane is refused, whether a sign is set or removed" {
  var sim = road_with_stop_sign()
  sign: Sign? = if each(true, false) { :give_way(3) } else { none }
  expect sim.set_sign(road.lane(1), sign) fails :unknown_lane(_)
  expect sim.set_sign(RoadId(each(-1, 1)).lane(0), sign) fails :unknown_road(_)
}

test "a sign and a signal both apply" {
  var sim = road_with_stop_sign()
  sim.set_signal(road.lane(0), :red)
  sim.place(car([road]), 0)
  expect run(edit sim, 20).is_empty()

  // The first has stood there already, and the second still has to.
  sim.set_signal(road.lane(0), :green)
  sim.place(car([road]), 0)
  expect run(edit sim, 9).map(trip => trip.finished_at) == [21, 26]
}

test "a car stands at each stop sign in a row, even one where it enters" {
  var network = Network()
  route = List.filled_by(3, _ => network.add_road(1, 5))
  for leg in 1..3 { network.join([route[leg - 1].lane(0)], route[leg].lane(0)) }
  var sim = Simulation(network)
  for signed in route { sim.set_sign(signed.lane(0), :stop(1)) }
  id = sim.arrive(car(route))
  for leg in [0, 0, 1, 1, 2, 2] { expect front_after(edit sim, id, 1) == cell(route[leg], 0) }
  expect run(edit sim, 1).size == 1
}

test "a car may overtake into a lane with no stop sign" {
  var sim = road_with_stop_sign(lanes: 2)
  sim.place(car([road]), 0)
  expect run(edit sim, 9).map(trip => trip.finished_at) == [4]
  expect sim.flow_count(road.lane(1).at(9)) == 1
}
