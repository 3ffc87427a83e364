import traffic { Counts, Network, NoSuchVehicle, Simulation, Trip, Vehicle, VehicleId }
import ./helpers { car, cell, front_after, parked, run }
import ./layouts { junction, main_road, onward, road, side, straight_road }

test "the road recovers once a breakdown is towed away" {
  var sim = straight_road(10)
  broken = sim.place(parked([road]), 5)
  id = sim.place(car([road]), 0)
  for at in [1, 3, 4, 4] { expect front_after(edit sim, id, 1) == cell(road, at) }

  sim.remove(broken)
  expect sim.position(broken) is none
  expect sim.position(id)?.front == cell(road, 4) and sim.position(id)?.speed == 0
  for at in [5, 7] { expect front_after(edit sim, id, 1) == cell(road, at) }
  expect run(edit sim, 20) == [Trip { id, arrived_at: 0, entered_at: 0, finished_at: 7 }]
  expect sim.flow_count(cell(road, 5)) == 1
  expect sim.counts() == Counts { arrived: 1, waiting: 0, traveling: 0, finished: 1 }
}

test "a removed vehicle frees its cells on both sides of a junction, and adds no flow" {
  var network = Network()
  (a, b) = (network.add_road(5, 5), network.add_road(5, 5))
  network.join([a.lane(0)], b.lane(0))
  var sim = Simulation(network)
  truck = sim.place(Vehicle { ..car([a, b], length: 4), top_speed: 1 }, 4)
  run(edit sim, 2)
  covered = [cell(a, 3), cell(a, 4), cell(b, 0), cell(b, 1)]
  expect sim.position(truck)?.cells == covered

  sim.remove(truck)
  for place in covered { sim.place(car([place.lane.road]), place.cell) }
  expect sim.flow_count(cell(a, 4)) == 1 and sim.flow_count(cell(b, 1)) == 0
}

// Five cars arrive, and car 1 gives up before the last of them does.
fn queue_with_a_dropout() -> Simulation {
  var sim = straight_road(10)
  for id in 0..4 { expect sim.arrive(car([road])) == VehicleId(id) }
  sim.remove(VehicleId(1))
  expect sim.counts() == Counts { arrived: 3, waiting: 3, traveling: 0, finished: 0 }
  expect sim.arrive(car([road])) == VehicleId(4)
  sim
}

test "a queue keeps its order when a driver gives up" {
  var sim = queue_with_a_dropout()
  times = run(edit sim, 11).map(trip => (Int(trip.id), trip.entered_at, trip.finished_at))
  expect times == [(0, 1, 5), (2, 3, 7), (3, 5, 9), (4, 7, 11)]
}

test "an id that has finished, been removed or never been given is refused" {
  var sim = queue_with_a_dropout()
  run(edit sim, 11)
  number = each(0, 1, 5, -1, Int.max_value())
  var message = ""
  sim.remove(VehicleId(number)) catch e { message = "{e}" }
  expect message == "there's no vehicle {number} waiting or traveling"
  expect sim.counts() == Counts { arrived: 4, waiting: 0, traveling: 0, finished: 4 }
}

test "a list is refused for its first unknown or repeated id, and then nobody is removed" {
  var sim = queue_with_a_dropout()
  run(edit sim, 3)
  was = (sim.positions(), sim.counts())
  (numbers, first) =
    each(([0, 4, 9, 1], 9), ([3, 1, 3, 9], 1), ([2, 3, 2, 9], 2), ([4, 0, 3, 4], 4))
  var refused: VehicleId? = none
  sim.remove_all(numbers.map(number => VehicleId(number))) catch e { refused = e.id }
  expect refused == VehicleId(first)
  expect (sim.positions(), sim.counts()) == was
}

test "a list may be empty, or have both waiting and traveling vehicles" {
  var network = Network()
  (a, b) = (network.add_road(10, 5), network.add_road(10, 5))
  var sim = Simulation(network)
  sim.place(car([a]), 5)
  for entrance in [a, b, a] { sim.arrive(car([entrance])) }
  sim.remove_all([])
  expect sim.counts() == Counts { arrived: 4, waiting: 3, traveling: 1, finished: 0 }
  sim.remove_all([VehicleId(1), VehicleId(0)])
  expect sim.counts() == Counts { arrived: 2, waiting: 2, traveling: 0, finished: 0 }

  run(edit sim, 1)
  expect sim.positions().map(position => (Int(position.id), position.front, position.speed))
    == [(2, cell(b, 0), 1), (3, cell(a, 0), 1)]
}

test "the newest id isn't given again" {
  var sim = straight_road(10)
  id = if each(true, false) { sim.arrive(car([road])) } else { sim.place(car([road]), 0) }
  sim.remove(id)
  next = if each(true, false) { sim.arrive(car([road])) } else { sim.place(car([road]), 0) }
  expect next == VehicleId(1)
  expect sim.remove(id) fails NoSuchVehicle { .. }
}

test "a removed vehicle is nobody's rival" {
  var sim = junction()
  rival = sim.place(parked([main_road, onward]), 27)
  id = sim.place(car([side, onward]), 4)
  expect front_after(edit sim, id, 3) == cell(side, 4)
  sim.remove(rival)
  expect front_after(edit sim, id, 1) == cell(onward, 0)
}
