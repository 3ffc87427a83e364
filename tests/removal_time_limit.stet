// A test that fails unless each run of hundreds of thousands of removals takes at most 10 seconds.
// test/removal_time_limit.sh builds and runs it.

import random
import traffic { Counts, Network, Simulation, Vehicle, VehicleId }

const crowd_size = 200_000

type Crowd = one_queue | many_queues | no_jams | one_jam | many_jams

type Order = rising | falling | shuffled

fn check_time(name: Str, spent: Duration) {
  Console.print("{name}: {spent}")
  if spent > 10s { panic("the removals are too slow") }
}

// At 1,000 entrances, drivers give up once they've waited 300 ticks.
fn time_giving_up() {
  var network = Network()
  roads = List.filled_by(1000, _ => network.add_road(20, 5))
  var sim = Simulation(network), rng = random.new(1)
  var arrivals = Deque<List<VehicleId>>(), finished = Set<VehicleId>()
  var spent = 0s, removed = 0
  for _ in 0..3600 {
    chosen = roads.filter(_ => rng.chance(0.8))
    arrivals.push_back(chosen.map(road => sim.arrive(Vehicle { route: [road] })))
    for trip in sim.tick(_ => rng.float()).trips { finished.add(trip.id) }
    if arrivals.size < 300 { continue }

    ids = arrivals.remove(0).filter(id => not finished.has(id) and sim.position(id) is none)
    start = Clock.monotonic()
    for id in ids { sim.remove(id) }
    spent += Clock.monotonic() - start
    removed += ids.size
  }

  if removed != 884_655 { panic("the wrong number of drivers gave up") }
  check_time("giving up", spent)
}

// Returns the cell that this vehicle is placed on, or none if it waits to enter.
fn Crowd.cell(self, at: Size) -> Int? {
  match self {
    :one_queue | :many_queues => none
    :no_jams => 8 * at
    :one_jam => 2 * at
    :many_jams => at / 4 * 12 + at % 4
  }
}

fn time_clearing(crowd: Crowd, order: Order) {
  var network = Network()
  cells = crowd.cell(crowd_size) else 1
  roads = List.filled_by(
    if crowd is :many_queues { crowd_size / 4 } else { 1 },
    _ => network.add_road(cells, 5),
  )
  var sim = Simulation(network), rng = random.new(1)
  var ids = List.filled_by(crowd_size, at => {
    vehicle = Vehicle { route: [roads[at % roads.size]] }
    if crowd.cell(at) is some(cell) { sim.place(vehicle, cell) } else { sim.arrive(vehicle) }
  })

  sim.tick(_ => rng.float())
  match order {
    :rising => {}
    :falling => ids.reverse()
    :shuffled => rng.shuffle(edit ids)
  }

  start = Clock.monotonic()
  sim.remove_all(ids)
  check_time("{crowd}, {order}", Clock.monotonic() - start)
  nobody = Counts { arrived: 0, waiting: 0, traveling: 0, finished: 0 }
  if sim.counts() != nobody or not sim.jams().is_empty() { panic("someone is left") }
}

fn main() {
  time_giving_up()
  for crowd in Crowd.all {
    for order in Order.all { time_clearing(crowd, order) }
  }
}
