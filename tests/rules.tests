// Checks the rules in NOTES.md from outside, and the flow against the known results for this model.

import random
import traffic { Vehicle, VehicleId }
import ./layouts { ring, ring_road }
import ./worlds { random_world }

test "no cell is shared, and no vehicle is lost or counted twice" (seed: u64) {
  var rng = random.new(seed)
  world = random_world(edit rng, true)
  var sim = world.start(), waiting = Set<VehicleId>(), traveling = Set<VehicleId>()
  var arrived = 0, finished = 0
  for _ in 0..40 {
    waiting.add(sim.arrive(world.random_vehicle(edit rng)))
    arrived += 1
    for trip in sim.tick(_ => rng.float()).trips {
      expect traveling.has(trip.id)
      traveling.swap_remove(trip.id)
      finished += 1
    }

    positions = sim.positions()
    for position in positions {
      if waiting.has(position.id) { traveling.add(position.id) }
      waiting.swap_remove(position.id)
    }

    expect Set.of(positions.map(position => position.id)) == traveling
    expect sim.counts()
      == traffic.Counts { arrived, waiting: waiting.size, traveling: traveling.size, finished }
    cells = positions.flat_map(position => position.cells)
    expect Set.of(cells).size == cells.size
  }
}

test "without loops, everyone finishes" (seed: u64) {
  var rng = random.new(seed)
  world = random_world(edit rng, false)
  var sim = world.start()
  for _ in 0..30 { sim.arrive(world.random_vehicle(edit rng)) }
  while sim.counts().finished < 30 {
    sim.tick(_ => rng.float())
    expect sim.now < 10_000
  }
}

test "without loops, everyone who's accepted finishes, wherever they're placed" (seed: u64) {
  var rng = random.new(seed)
  var world = random_world(edit rng, false)
  var sim = world.start(), accepted = 0

  // The first wave is placed on empty roads, and the others among moving traffic.
  for _ in 0..4 {
    for _ in 0..20 {
      vehicle = world.random_vehicle(edit rng)
      if rng.chance(0.1) {
        sim.arrive(vehicle)
      } else {
        _ = sim.place(vehicle, world.random_cell(vehicle.route[0], edit rng)) catch _ { continue }
      }

      accepted += 1
    }

    for _ in 0..rng.below(20) {
      if rng.chance(0.2) { world.change_signal(edit sim, edit rng) }
      if rng.chance(0.2) { world.change_sign(edit sim, edit rng) }
      sim.tick(_ => rng.float())
    }
  }

  for lane, signal in world.signals {
    if signal is :red { sim.set_signal(lane, :green) }
  }

  while sim.counts().finished < accepted {
    sim.tick(_ => rng.float())
    expect sim.now < 10_000
  }
}

test "without loops, everyone else finishes once the breakdowns are removed" (seed: u64) {
  var rng = random.new(seed)
  world = random_world(edit rng, false)
  var sim = world.start(), broken = List<VehicleId>(), sound = Set<VehicleId>()
  for _ in 0..30 {
    vehicle = world.random_vehicle(edit rng)
    if rng.chance(0.8) {
      sound.add(sim.arrive(vehicle))
    } else {
      parked = Vehicle { ..vehicle, dawdle: 1.0 }
      cell = world.random_cell(vehicle.route[0], edit rng)
      broken.push(sim.place(parked, cell) catch _ { sim.arrive(parked) })
    }
  }

  var finished = Set<VehicleId>()
  while not finished.has_all(sound) {
    for trip in sim.tick(_ => rng.float()).trips {
      expect sim.now <= 20 or sound.has(trip.id)
      finished.add(trip.id)
    }

    if sim.now == 20 {
      for id in broken.filter(id => not finished.has(id)) { sim.remove(id) }
    }

    expect sim.now < 10_000
  }
}

// Returns the vehicles per tick that pass a cell of a ring, once the traffic has settled.
fn ring_flow(percent_full: Int, speed_limit: Int, dawdle: F64) -> F64 {
  var sim = ring_road(200, speed_limit: speed_limit), rng = random.new(1)
  for cell in 0..percent_full * 2 {
    sim.place(Vehicle { route: List.filled(40, ring), dawdle }, cell)
  }

  var totals = List<Int>()
  for _ in 0..2 {
    for _ in 0..700 { sim.tick(_ => rng.float()) }
    totals.push(List.filled_by(200, cell => sim.flow_count(ring.lane(0).at(cell))).sum())
  }

  F64(totals[1] - totals[0]) / (200.0 * 700.0)
}

test "without dawdling, the flow is the lesser of density times speed and the share of free cells" {
  percent = each(10, 30, 80, 100)
  expect ring_flow(percent, 5, 0.0) == F64(min(percent * 5, 100 - percent)) / 100.0
}

test "at a limit of 1, the flow matches Schadschneider and Schreckenberg's exact solution" {
  percent = each(20, 50, 80)
  density = F64(percent) / 100.0
  exact = (1.0 - (1.0 - 4.0 * 0.75 * density * (1.0 - density)).sqrt()) / 2.0
  expect (ring_flow(percent, 1, 0.25) - exact).abs() < 0.005
}
