import traffic { Jam, JamEvent, JamId, JamRule, Simulation, Vehicle, VehicleId }
import ./helpers { car, cell, park, parked, run }
import ./layouts { road, straight_road }

// A jam at a red signal, with a car on each of these cells.
fn queue_at_signal(cells: [Int], rule: JamRule = JamRule {}) -> Simulation {
  var sim = straight_road(10, jam_rule: rule)
  sim.set_signal(road.lane(0), :red)
  for at in cells { sim.place(car([road]), at) }
  run(edit sim, 1)
  sim
}

// Car 0 is at its front.
fn queue_of_five(rule: JamRule = JamRule {}) -> Simulation {
  sim = queue_at_signal([9, 8, 7, 6, 5], rule)
  expect sim.jams().map(jam => (jam.vehicles.size, jam.length, jam.peak)) == [(5, 5, 5)]
  sim
}

fn ids(numbers: [Int]) -> List<VehicleId> { numbers.map(number => VehicleId(number)) }

fn next_events(edit sim: Simulation) -> List<JamEvent> { sim.tick(_ => 0.999).jam_events }

test "a jam stops listing a removed vehicle at once, and is measured again by the next ticks" {
  var sim = queue_of_five()
  was = sim.jams()[0]
  sim.remove(VehicleId(1))
  expect sim.positions().map(position => position.id) == ids([0, 2, 3, 4])
  expect sim.jams() == [Jam { ..was, vehicles: ids([0, 2, 3, 4]) }]

  run(edit sim, 3)
  expect sim.positions().map(position => position.front.cell) == [9, 8, 7, 6]
  expect sim.jams().map(jam => (jam.id, jam.length, jam.peak, jam.drift)) == [(was.id, 4, 5, 0)]
}

test "the leap from a removed front vehicle is drift in the next tick" {
  var sim = queue_of_five()
  for id in ids([0, 1, 2]) { sim.remove(id) }
  expect sim.jams().map(jam => (jam.front, jam.drift)) == [(cell(road, 9), 0)]
  expect next_events(edit sim).is_empty()
  expect sim.jams().map(jam => (jam.front, jam.drift)) == [(cell(road, 7), 2)]
}

test "towing a long breakdown from a jam's front adds about its length to the drift" {
  var sim = straight_road(100)
  broken = sim.place(Vehicle { ..parked([road]), length: 20 }, 50)
  cars = List.filled_by(5, at => sim.place(car([road]), 30 - at))
  run(edit sim, 1)
  [was] = copy sim.jams() else panic("expected one jam")
  expect (was.vehicles.size, was.front.cell, was.length, was.drift) == (6, 50, 25, 0)

  sim.remove(broken)
  run(edit sim, 1)
  [jam] = sim.jams() else panic("expected one jam")
  expect jam.id == was.id and jam.vehicles == cars
  expect (jam.front.cell, jam.back.cell, jam.length, jam.drift, jam.peak) == (31, 26, 6, 19, 6)
}

test "a jam that's left too small ends at once, and the next tick reports that once" {
  (min_vehicles, left) = each((0, 0), (1, 0), (2, 1), (3, 1), (5, 1))
  var sim = queue_of_five(JamRule { min_vehicles })
  was = sim.jams()[0]
  for id in was.vehicles[left..] {
    expect sim.jams().size == 1
    sim.remove(id)
  }

  expect sim.jams().is_empty()
  jam = Jam { ..was, vehicles: was.vehicles[..left] }
  expect next_events(edit sim) == [JamEvent { change: :cleared, jam }]
  expect next_events(edit sim).is_empty()
}

test "a refused tick doesn't lose the report of a jam's end" {
  var sim = queue_of_five()
  for id in ids([1, 2, 3, 4]) { sim.remove(id) }
  expect sim.tick(_ => 1.0) fails traffic.BadRandomNumber { .. }
  expect next_events(edit sim).map(event => event.change) == [:cleared]
}

test "a jam that forms around the last vehicle of one that ended is a new jam" {
  var sim = queue_of_five()
  for id in ids([1, 2, 3, 4]) { sim.remove(id) }
  park(edit sim, road, [8, 7])
  changes = next_events(edit sim).map(event => (event.jam.id, event.change))
  expect changes == [(JamId(1), :formed), (JamId(0), :cleared)]
}

test "a cleared jam's report lists its last car only if that wasn't removed too" {
  var sim = queue_at_signal([9, 8, 7])
  was = sim.jams()[0]
  expect (was.front, was.back, was.length, was.peak) == (cell(road, 9), cell(road, 7), 3, 3)

  var left = ids([0, 1, 2])
  for _ in 0..each(2, 3) { sim.remove(left.remove(each(0..left.size))) }
  jam = Jam { ..was, vehicles: left }
  expect next_events(edit sim) == [JamEvent { change: :cleared, jam }]
  expect next_events(edit sim).is_empty()
}

test "the jams that a list ends are reported in the order that it ends them" {
  var sim = queue_at_signal([9, 8, 7, 2, 1, 0], JamRule { max_gap: 1 })
  (numbers, ended) = each(([0, 3, 1, 4, 5], [0, 1]), ([0, 3, 4, 1, 5], [1, 0]))
  sim.remove_all(ids(numbers))
  expect next_events(edit sim).map(event => Int(event.jam.id)) == ended
}
