// Waiting for a gap at a sign.

import traffic { Network, Simulation, Vehicle, VehicleId }
import ./helpers { car, cell, front_after, parked, run }
import ./layouts {
  crossing, crossroads, east, junction, main_road, north, onward, side, south, west,
}

fn place_side_car(edit sim: Simulation, caution: Size = 0) -> VehicleId {
  sim.place(Vehicle { ..car([side, onward]), caution }, 4)
}

test "a car waits for a rival until the sign is removed" {
  var sim = junction()
  sim.place(parked([main_road, onward]), 27)
  id = place_side_car(edit sim)
  expect front_after(edit sim, id, 50) == cell(side, 4)
  sim.set_sign(side.lane(0), none)
  expect front_after(edit sim, id, 1) == cell(onward, 0)
}

test "one that's a cell further off only holds a cautious driver" {
  var sim = junction()
  sim.place(parked([main_road, onward]), 26)
  (caution, ticks, front) = each((0, 1, cell(onward, 0)), (1, 50, cell(side, 4)))
  id = place_side_car(edit sim, caution)
  expect front_after(edit sim, id, ticks) == front
}

// Returns the main road's car, which is on cell 15 at speed 5, and then the side car.
fn meet_at_speed(edit sim: Simulation) -> (VehicleId, VehicleId) {
  through = sim.place(car([main_road, onward]), 0)
  expect front_after(edit sim, through, 5) == cell(main_road, 15)
  expect sim.position(through)?.speed == 5
  (through, place_side_car(edit sim))
}

test "with a gap of 3, the main road's car never slows" {
  var sim = junction()
  (through, waiting) = meet_at_speed(edit sim)
  for _ in 6..=9 {
    expect front_after(edit sim, waiting, 1) == cell(side, 4)
    expect sim.position(through)?.speed == 5
  }

  expect run(edit sim, 1).map(trip => (trip.id, trip.finished_at)) == [(through, 10)]
  expect sim.position(waiting)?.front == cell(onward, 0)
}

test "with a gap of 2, the side car pulls out and slows it" {
  var sim = junction(:give_way(2))
  (through, waiting) = meet_at_speed(edit sim)
  expect front_after(edit sim, waiting, 1) == cell(onward, 0)
  for speed in [5, 5, 4] {
    run(edit sim, 1)
    expect sim.position(through)?.speed == speed
  }

  expect run(edit sim, 9).first_where(trip => trip.id == through)?.finished_at == 11
}

test "a car at a red signal is no rival" {
  var sim = junction()
  sim.place(parked([main_road, onward]), 29)
  sim.set_signal(main_road.lane(0), :red)
  id = place_side_car(edit sim)
  expect front_after(edit sim, id, 1) == cell(onward, 0)
}

test "nor is one that goes elsewhere, or one that's behind a standing car" {
  var sim = junction()
  sim.place(parked([main_road]), 29)
  sim.place(parked([main_road, onward]), 28)
  id = place_side_car(edit sim)
  expect front_after(edit sim, id, 1) == cell(onward, 0)
}

test "with stop signs on both roads, the main road stops and still goes first" {
  var sim = junction(:stop(3))
  sim.set_sign(main_road.lane(0), :stop(3))
  through = sim.place(car([main_road, onward]), 28)
  waiting = place_side_car(edit sim)
  for (front, speed) in [(cell(main_road, 29), 1), (cell(main_road, 29), 0), (cell(onward, 0), 1)] {
    expect front_after(edit sim, through, 1) == front
    expect sim.position(through)?.speed == speed
  }

  expect front_after(edit sim, waiting, 1) == cell(side, 4)
  expect front_after(edit sim, waiting, 1) == cell(onward, 0)
}

test "a queue at a sign is a jam" {
  var sim = junction()
  sim.place(parked([main_road, onward]), 29)
  queue = List.filled_by(3, _ => sim.arrive(car([side, onward])))
  run(edit sim, 20)
  expect sim.jams().map(jam => jam.vehicles) == [queue]
}

test "a driver may step out of a signed lane, even in front of its rival" {
  var network = Network()
  (wide, narrow) = (network.add_road(9, 5, lanes: 2), network.add_road(9, 5))
  network.join([wide.lane(0), wide.lane(1)], narrow.lane(0))
  var sim = Simulation(network)
  sim.set_sign(wide.lane(1), :give_way(3))
  sim.place(car([wide, narrow]), 6)
  (overtakes, front) = each((true, cell(narrow, 0)), (false, wide.lane(1).at(8)))
  id = sim.place(Vehicle { ..car([wide, narrow]), lane: 1, overtakes }, 8)
  expect front_after(edit sim, id, 1) == front
}

fn signed_crossroads() -> Simulation {
  var sim = crossroads()
  sim.set_sign(south.lane(0), :give_way(3))
  sim
}

test "a car is no rival if another stands in the room that it needs for a marked road" {
  var sim = signed_crossroads()
  sim.place(parked([east]), 0)
  run(edit sim, 1)
  sim.place(car([west, crossing, east]), 4)
  waiting = sim.place(car([south, crossing, north]), 4)
  expect front_after(edit sim, waiting, 1) == cell(crossing, 0)
}

test "it's still a rival if the one in its room is moving" {
  var sim = signed_crossroads()
  leaving = sim.place(car([crossing, east]), 0)
  expect front_after(edit sim, leaving, 1) == cell(east, 0)
  through = sim.place(car([west, crossing, east]), 4)
  waiting = sim.place(car([south, crossing, north]), 4)
  expect front_after(edit sim, through, 1) == cell(west, 4)
  expect front_after(edit sim, through, 1) == cell(crossing, 0)
  expect front_after(edit sim, waiting, 1) == cell(south, 4)
  expect front_after(edit sim, waiting, 1) == cell(crossing, 0)
}
