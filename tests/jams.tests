import random
import traffic { CellTaken, Jam, JamChange, JamId, JamRule, Network, Simulation, Vehicle }
import ./helpers { park }
import ./layouts { ring, ring_road, road, straight_road }
import ./worlds { random_world }

fn changes(edit sim: Simulation, ticks: Int) -> List<(Int, JamChange)> {
  var seen = List<(Int, JamChange)>()
  for _ in 0..ticks {
    for event in sim.tick(_ => 0.999).jam_events { seen.push((Int(event.jam.id), event.change)) }
  }

  seen
}

test "a queue at a signal stays put while it's red, then drifts backward and clears" {
  var sim = straight_road(60, jam_rule: JamRule { crawl_speed: 0 })
  lane = road.lane(0)
  sim.set_signal(lane, :red)
  ids = List.filled_by(6, _ => sim.arrive(Vehicle { route: [road], length: 2 }))
  expect changes(edit sim, 60) == [(0, :formed)]
  queue = sim.jams()[0]
  expect queue.vehicles == ids and queue.length == 12 and queue.drift == 0
  expect queue.front == lane.at(59) and queue.back == lane.at(48)

  sim.set_signal(lane, :green)
  for gone in 1..=4 {
    expect changes(edit sim, 1).is_empty()
    jam = sim.jams()[0]
    expect jam.drift == 2 * gone and jam.front == lane.at(59 - 2 * gone)
    expect jam.peak == 6 and jam.origin == lane.at(59) and jam.formed_at == queue.formed_at
  }

  expect changes(edit sim, 1) == [(0, :cleared)]
  expect sim.jams().is_empty()
}

test "two vehicles keep a jam going, but don't form one" {
  var sim = straight_road(60)
  park(edit sim, road, [0, 1, 20, 21])
  sim.place(Vehicle { route: [road] }, 22)
  expect changes(edit sim, 9) == [(0, :formed)]
  expect sim.jams().map(jam => (jam.vehicles.size, jam.front.cell)) == [(2, 21)]
}

test "when two jams meet, the larger keeps its id" {
  var sim = straight_road(60, jam_rule: JamRule { crawl_speed: 2 })
  park(edit sim, road, [20, 21, 22])
  for cell in 10..15 { sim.place(Vehicle { route: [road] }, cell) }
  expect changes(edit sim, 2) == [(0, :formed), (1, :formed), (0, :merged_into(JamId(1)))]
}

test "when a jam splits, the larger part keeps its id" {
  var sim = straight_road(60, jam_rule: JamRule { crawl_speed: 4, max_gap: 2 })
  park(edit sim, road, [0, 1, 2, 3])
  for cell in [4, 7, 10] { sim.place(Vehicle { route: [road] }, cell) }
  expect changes(edit sim, 2) == [(0, :formed), (1, :split_from(JamId(0)))]
  expect sim.jams().map(jam => (jam.vehicles.size, jam.drift)) == [(4, 0), (3, 0)]
  expect (sim.jams()[0].origin.cell, sim.jams()[0].front.cell) == (11, 3)
}

test "a wave outlives its vehicles, and travels backward around a ring at a cell a tick" {
  var sim = ring_road(60)
  for cell in 0..20 { sim.place(Vehicle { route: List.filled(20, ring) }, cell) }
  expect changes(edit sim, 151) == [(0, :formed)]
  expect sim.jams()[0].drift == 150
}

test "a jam that all but fills a ring gains no laps as it closes up and breaks open" {
  var sim = ring_road(100), rng = random.new(1)
  for at in 0..80 {
    sim.place(Vehicle { route: List.filled(9, ring) }, at * 100 / 80)
  }

  for _ in 0..1000 { sim.tick(_ => rng.float()) }

  // No wave among these cars travels more than a cell a tick.
  jam = sim.jams()[0]
  expect jam.formed_at == 1 and jam.drift.abs() <= 1000
}

// Says whether a jam on a ring may have jumped in a tick: it traded vehicles with another, went all
// the way around, or broke open in a new place, which lists its vehicles in a new order.
fn may_have_jumped(was: Jam, jam: Jam, others: [Jam], lap: Int) -> Bool {
  others.any(other => other.vehicles.any(id => was.vehicles.has(id) or jam.vehicles.has(id)))
    or max(was.length, jam.length) + JamRule {}.max_gap >= lap
    or was.vehicles.filter(id => jam.vehicles.has(id))
      != jam.vehicles.filter(id => was.vehicles.has(id))
}

test "on a ring, a jam's drift and length agree with where its ends are" (seed: u64) {
  var sim = ring_road(50, lanes: 2), rng = random.new(seed)
  for slot in 0..24 {
    vehicle = Vehicle { route: List.filled(9, ring), lane: slot % 2, length: rng.between(1, 3) }
    sim.place(vehicle, slot / 2 * 4 + 3)
  }

  for _ in 0..60 {
    earlier = copy sim.jams()
    sim.tick(_ => rng.float())
    for jam in sim.jams() {
      expect jam.length == 50 or jam.length == (jam.front.cell - jam.back.cell).floor_mod(50) + 1
      was = earlier.first_where(other => other.id == jam.id) else {
        expect jam.drift == 0 and jam.origin == jam.front
        continue
      }

      if (was.front.cell - (jam.drift - was.drift)).floor_mod(50) != jam.front.cell {
        others = (earlier + sim.jams()).filter(other => other.id != jam.id)
        expect jam.drift == was.drift and may_have_jumped(was, jam, others, 50)
      }
    }
  }
}

// Returns a crowded one-lane loop of up to three roads, and how many cells it has.
fn crowded_loop(edit rng: random.Rng) -> (Simulation, Int) {
  var network = Network()
  sizes = List.filled_by(rng.between(1, 3), _ => rng.between(4, 20))
  roads = sizes.map(cells => network.add_road(cells, 5))
  for at, piece in roads {
    network.join([piece.lane(0)], roads[(at + 1) % roads.size].lane(0))
  }

  var sim = Simulation(network, JamRule { crawl_speed: rng.below(3), max_gap: rng.below(5) })
  fullness = 0.5 + rng.float() / 2.0
  for at, cells in sizes {
    route = List.filled_by(60, leg => roads[(at + leg) % roads.size])
    for cell in 0..cells {
      if not rng.chance(fullness) { continue }
      _ = sim.place(Vehicle { route, length: rng.between(1, 2) }, cell) catch CellTaken(_) {}
    }
  }

  (sim, sizes.sum())
}

test "a front that moves among its jam's own vehicles drifts at most half a lap" (seed: u64) {
  var rng = random.new(seed)
  var (sim, lap) = crowded_loop(edit rng)
  for _ in 0..60 {
    earlier = copy sim.jams()
    sim.tick(_ => rng.float())
    for jam in sim.jams() {
      was = earlier.first_where(other => other.id == jam.id) else continue
      if jam.vehicles.has(was.vehicles[0]) and was.vehicles.has(jam.vehicles[0]) {
        expect 2 * (jam.drift - was.drift).abs() <= lap
      }
    }
  }
}

test "every jam begins once and ends once, and no vehicle is in two" (seed: u64) {
  var rng = random.new(seed)
  world = random_world(edit rng, seed % 2 == 0)
  var sim = world.start(), live = List<JamId>(), begun = 0
  for now in 0..80 {
    if now < 40 { sim.arrive(world.random_vehicle(edit rng)) }
    for event in sim.tick(_ => rng.float()).jam_events {
      if event.change is :split_from(parent) { expect live.has(parent) }
      if event.change is :merged_into(heir) { expect sim.jams().any(jam => jam.id == heir) }
      if event.change is :formed | :split_from(_) {
        expect event.jam.id == JamId(begun) and event.jam.formed_at == sim.now
        live.push(event.jam.id)
        begun += 1
      } else {
        expect live.has(event.jam.id)
        live.retain(id => id != event.jam.id)
      }
    }

    expect sim.jams().map(jam => jam.id) == live
    jammed = sim.jams().flat_map(jam => jam.vehicles)
    expect Set.of(jammed).size == jammed.size
    expect jammed.all(id => sim.position(id) is some(position) and position.speed <= 1)
  }
}
