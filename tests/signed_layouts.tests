// What signs do for a roundabout and a ramp.

import random
import traffic { Network, RoadId, Sign, Simulation, Vehicle, VehicleId }
import ./helpers { car, cell, run }

fn arc(arm: Int) -> RoadId { RoadId(arm % 4) }

fn entry(arm: Int) -> RoadId { RoadId(4 + arm) }

fn exit(arm: Int) -> RoadId { RoadId(8 + arm % 4) }

fn roundabout(signed_arms: [Int], arc_cells: Int = 2) -> Simulation {
  var network = Network()
  for _ in 0..4 { _ = network.add_road(arc_cells, 2) }
  for _ in 0..8 { _ = network.add_road(20, 5) }
  for arm in 0..4 {
    network.join([arc(arm + 3).lane(0), entry(arm).lane(0)], arc(arm).lane(0))
    network.join([arc(arm).lane(0)], exit(arm).lane(0))
  }

  var sim = Simulation(network)
  for arm in signed_arms { sim.set_sign(entry(arm).lane(0), :give_way(3)) }
  sim
}

fn route_around(arm: Int, arcs: Int) -> List<RoadId> {
  [entry(arm)] + List.filled_by(arcs, at => arc(arm + at)) + [exit(arm + arcs - 1)]
}

test "a car at another entry is a rival only if it has no sign of its own" {
  is_first_signed = each(true, false)
  var sim = if is_first_signed { roundabout([0, 1, 2, 3]) } else { roundabout([1, 2, 3]) }
  for arm in 0..4 { sim.place(car(route_around(arm, 2)), 19) }
  run(edit sim, 1)
  second = if is_first_signed { cell(arc(1), 0) } else { cell(entry(1), 19) }
  expect sim.positions().map(position => position.front)
    == [cell(arc(0), 0), second, cell(arc(2), 0), cell(arc(3), 0)]
}

// Runs some ticks with a chance of 0.3 of an arrival at each entry. With trucks, one vehicle in ten
// has length 3, and otherwise all are cars.
fn run_busy(edit sim: Simulation, edit rng: random.Rng, ticks: Int, has_trucks: Bool) {
  for _ in 0..ticks {
    for arm in 0..4 {
      if not rng.chance(0.3) { continue }
      route = route_around(arm, 1 + rng.below(3))
      sim.arrive(Vehicle { route, length: if has_trucks and rng.chance(0.1) { 3 } else { 1 } })
    }

    sim.tick(_ => rng.float())
  }
}

// Returns how many are left 3,400 ticks after the arrivals stop.
fn cars_stuck_on_roundabout(seed: u64, signed_arms: [Int]) -> Int {
  var sim = roundabout(signed_arms), rng = random.new(seed)
  run_busy(edit sim, edit rng, 600, has_trucks: false)
  for _ in 0..3400 { sim.tick(_ => rng.float()) }
  sim.counts().arrived - sim.counts().finished
}

test "with only cars, a busy roundabout with signs doesn't lock" (seed: u64) {
  expect cars_stuck_on_roundabout(seed, [0, 1, 2, 3]) == 0
}

test "the same roundabout locks without them" { expect cars_stuck_on_roundabout(1, []) > 0 }

// Says whether trips have stopped after 3,600 busy ticks.
fn trucks_lock_roundabout(seed: u64, arc_cells: Int) -> Bool {
  var sim = roundabout([0, 1, 2, 3], arc_cells), rng = random.new(seed)
  run_busy(edit sim, edit rng, 3600, has_trucks: true)
  run(edit sim, 100).is_empty()
}

// With the short arcs, only about one run in four locks, so these seeds are fixed.
test "trucks can lock it even with signs, and longer arcs help" {
  seeds = List.filled_by(20, seed => u64(seed))
  expect seeds.any(seed => trucks_lock_roundabout(seed, arc_cells: 2))
  expect not seeds.any(seed => trucks_lock_roundabout(seed, arc_cells: 4))
}

test "four vehicles that enter at once lock it if each fills its arc" {
  (arc_cells, finished) = each((2, 0), (3, 4))
  var sim = roundabout([0, 1, 2, 3], arc_cells)
  for arm in 0..4 { sim.arrive(car(route_around(arm, 2), length: 2)) }
  expect run(edit sim, 200).size == finished
}

data RampHour { main_mean_travel: F64, ramp_finished: Int }

fn ramp_hour(seed: u64, sign: Sign?) -> RampHour {
  var network = Network()
  (main, ramp, onward) =
    (network.add_road(100, 5), network.add_road(40, 3), network.add_road(100, 5))
  network.join([main.lane(0), ramp.lane(0)], onward.lane(0))
  var sim = Simulation(network), rng = random.new(seed)
  sim.set_sign(ramp.lane(0), sign)

  var from_main = Set<VehicleId>(), times = List<Int>()
  for _ in 0..3600 {
    if rng.chance(0.4) { from_main.add(sim.arrive(Vehicle { route: [main, onward] })) }
    if rng.chance(0.2) { sim.arrive(Vehicle { route: [ramp, onward] }) }
    for trip in sim.tick(_ => rng.float()).trips {
      if from_main.has(trip.id) { times.push(trip.travel_time()) }
    }
  }

  RampHour {
    main_mean_travel: F64(times.sum()) / F64(times.size),
    ramp_finished: sim.counts().finished - times.size,
  }
}

test "a sign on a ramp keeps the main road moving, and lets some of the ramp in" (seed: u64) {
  hour = ramp_hour(seed, :give_way(3))
  expect hour.main_mean_travel < 48.0
  expect 100 <= hour.ramp_finished <= 300
}

test "without the sign, the ramp doubles the main road's travel time" {
  expect 90.0 <= ramp_hour(1, none).main_mean_travel <= 130.0
}
