// Roads that are marked to keep clear.

import random
import traffic { Cycle, Network, RoadId, Simulation, Trip, Vehicle, VehicleId }
import ./helpers { car, cell, front_after, park, run }
import ./layouts { crossing, crossroads, east, north, south, west }

test "a car with no way out waits, and one of lower priority goes" {
  var sim = crossroads()
  park(edit sim, east, [0])
  first = sim.place(car([west, crossing, east]), 4)
  second = sim.place(car([south, crossing, north]), 4)
  expect front_after(edit sim, second, 1) == cell(crossing, 0)
  expect sim.position(first)?.front == cell(west, 4) and sim.position(first)?.speed == 0
  expect run(edit sim, 9).map(trip => (trip.id, trip.finished_at)) == [(second, 4)]
}

test "on an unmarked crossroads, it drives in and blocks the other" {
  var sim = crossroads(keep_clear: false)
  park(edit sim, east, [0])
  first = sim.place(car([west, crossing, east]), 4)
  second = sim.place(car([south, crossing, north]), 4)
  expect front_after(edit sim, first, 1) == cell(crossing, 0)
  expect front_after(edit sim, second, 20) == cell(south, 4)
}

test "a truck waits if the room beyond is a cell short of its length" {
  var sim = crossroads()
  park(edit sim, east, [2])
  truck = sim.place(car([west, crossing, east], length: 3), 4)
  expect front_after(edit sim, truck, 20) == cell(west, 4)
}

test "a truck with just enough room gets clear" {
  var sim = crossroads()
  park(edit sim, east, [3])
  truck = sim.place(car([west, crossing, east], length: 3), 4)
  for front in [cell(crossing, 0), cell(east, 1), cell(east, 2)] {
    expect front_after(edit sim, truck, 1) == front
  }

  expect sim.positions()[1].cells == [cell(east, 0), cell(east, 1), cell(east, 2)]
}

test "it needs no room past the end of its route" {
  var sim = crossroads()
  train = sim.place(car([west, crossing, east], length: each(9, Size.largest())), 4)
  expect front_after(edit sim, train, 1) == cell(crossing, 0)
  expect run(edit sim, 9).map(trip => trip.finished_at) == [4]
}

test "a red signal at the far end doesn't keep it out" {
  var sim = crossroads()
  sim.set_signal(crossing.lane(0), :red)
  id = sim.place(car([west, crossing, east]), 4)
  for ticks in [1, 20] { expect front_after(edit sim, id, ticks) == cell(crossing, 0) }
}

test "entering from a queue and placing need no room" {
  var sim = crossroads()
  park(edit sim, east, [0])
  id = if each(true, false) {
    sim.arrive(car([crossing, east]))
  } else {
    sim.place(car([crossing, east]), 0)
  }

  expect front_after(edit sim, id, 1) == cell(crossing, 0)
}

test "a stream of cars holds a long vehicle that has priority, unless they have to give way" {
  has_sign = each(false, true)
  var sim = crossroads(arm_cells: 20), trips = List<Trip>()
  if has_sign { sim.set_sign(south.lane(0), :give_way(3)) }
  long = VehicleId(10)
  for tick in 1..=300 {
    if tick == 21 {
      expect sim.arrive(car([west, crossing, east], length: 10)) == long
    }

    if tick % 2 == 1 { sim.arrive(car([south, crossing, east])) }
    trips.append(run(edit sim, 1))
  }

  if has_sign {
    expect trips.first_where(trip => trip.id == long)?.finished_at == 31
  } else {
    expect sim.position(long)?.front == cell(west, 19)
  }
}

test "another marked road has to be free too, and doesn't count toward its length" {
  var network = Network()
  route = List.filled_by(5, leg => network.add_road(2, 5, keep_clear: leg % 2 == 1))
  for leg in 1..5 { network.join([route[leg - 1].lane(0)], route[leg].lane(0)) }
  var sim = Simulation(network)
  blocked = each(2..10)
  park(edit sim, route[blocked / 2], [blocked % 2])
  truck = sim.place(car(route, length: 3), 1)
  expect front_after(edit sim, truck, 1)
    == if blocked == 9 { cell(route[1], 0) } else { cell(route[0], 1) }
}

test "its own tail doesn't take up its room" {
  var network = Network()
  ring = network.add_road(4, 5)
  box = network.add_road(1, 5, keep_clear: true)
  network.join([ring.lane(0)], box.lane(0))
  network.join([box.lane(0)], ring.lane(0))
  var sim = Simulation(network)
  truck = sim.place(car([ring, box, ring], length: 3), 3)
  expect front_after(edit sim, truck, 1) == cell(box, 0)
}

test "it needs no room past a lane that doesn't lead on, nor to step sideways" {
  var network = Network()
  approach = network.add_road(1, 5)
  box = network.add_road(2, 5, lanes: 2, keep_clear: true)
  exit = network.add_road(1, 5)
  network.join([approach.lane(0)], box.lane(0))
  network.join([box.lane(1)], exit.lane(0))
  var sim = Simulation(network)
  park(edit sim, exit, [0])
  id = sim.place(car([approach, box, exit]), 0)
  expect front_after(edit sim, id, 1) == cell(box, 0)
  expect front_after(edit sim, id, 1) == box.lane(1).at(1)
}

test "one car drives around a marked ring, but two lock it without forming a jam" {
  var network = Network()
  ring = network.add_road(10, 5, keep_clear: true)
  network.join([ring.lane(0)], ring.lane(0))
  var alone = Simulation(network), together = Simulation(network)
  alone.place(car([ring, ring]), 0)
  expect run(edit alone, 50).map(trip => trip.finished_at) == [6]

  for at in [0, 5] { together.place(car([ring, ring]), at) }
  run(edit together, 50)
  expect together.positions().map(position => (position.front.cell, position.speed))
    == [(8, 0), (9, 0)]
  expect together.jams().is_empty()
}

test "no queue ever stands on a marked crossroads whose exits are long enough" (seed: u64) {
  var network = Network(), rng = random.new(seed)
  box = network.add_road(rng.between(1, 4), rng.between(1, 5), keep_clear: true)
  approaches = List.filled_by(3, _ => network.add_road(rng.between(1, 9), rng.between(1, 5)))
  exits = List.filled_by(3, _ => network.add_road(rng.between(4, 9), rng.between(1, 5)))
  network.join(approaches.map(road => road.lane(0)), box.lane(0))
  for exit in exits { network.join([box.lane(0)], exit.lane(0)) }

  var sim = Simulation(network)
  for exit in exits {
    sim.set_signal(exit.lane(0), :timed(Cycle { green: 3, red: rng.below(40) }))
  }

  for _ in 0..30 {
    sim.arrive(car([approaches[rng.below(3)], box, exits[rng.below(3)]], rng.between(1, 4)))
  }

  while sim.counts().finished < 30 {
    run(edit sim, 1)
    expect sim.now < 10_000
    for position in sim.positions() {
      expect position.speed > 0 or position.cells.all(place => place.lane.road != box)
    }
  }
}

// Returns how many are left by tick 4,000, on a street of 10 cells between two crossroads. With a
// `truck_length`, three vehicles in ten are that long.
fn stuck_on_two_way_street(seed: u64, keep_clear: Bool, truck_length: Int? = none) -> Int {
  var network = Network()
  p = network.add_road(1, 5, keep_clear: keep_clear)
  q = network.add_road(1, 5, keep_clear: keep_clear)
  var routes = List<List<RoadId>>()
  for (near, far) in [(p, q), (q, p)] {
    routes.push([
      network.add_road(20, 5),
      near,
      network.add_road(10, 5),
      far,
      network.add_road(20, 5),
    ])
  }

  for way, route in routes {
    oncoming = routes[1 - way][2]
    network.join([route[0].lane(0), oncoming.lane(0)], route[1].lane(0))
    for leg in [2, 4] { network.join([route[leg - 1].lane(0)], route[leg].lane(0)) }
  }

  var sim = Simulation(network), rng = random.new(seed)
  for now in 0..4000 {
    for route in routes {
      if now < 600 and rng.chance(0.3) {
        length = if truck_length is some(long) and rng.chance(0.3) { long } else { 1 }
        sim.arrive(Vehicle { route, length })
      }
    }

    sim.tick(_ => rng.float())
  }

  sim.counts().arrived - sim.counts().finished
}

test "with only cars, a short two-way street doesn't lock if its crossroads are marked" (
  seed: u64,
) {
  expect stuck_on_two_way_street(seed, keep_clear: true) == 0
}

test "the same street locks if they aren't" {
  expect stuck_on_two_way_street(1, keep_clear: false) > 0
}

test "the marked street locks with vehicles that are longer than it, but not with those that fit" {
  (truck_length, locks) = each((10, false), (11, true))
  seed = u64(each(0..10))
  expect (stuck_on_two_way_street(seed, keep_clear: true, truck_length: truck_length) > 0) == locks
}
