// Times hundreds of thousands of removals, and fails unless each run takes seconds.

import random
import traffic { Counts, Network, Simulation, Vehicle, VehicleId }

type Order = rising | falling | shuffled

fn remove_each(edit sim: Simulation, ids: [VehicleId]) {
  for id in ids { sim.remove(id) }
}

fn check_time(name: Str, spent: Duration, limit: Duration) {
  Console.print("{name}: {spent}")
  if spent > limit { panic("the removals are too slow") }
}

// At 1,000 entrances, drivers give up once they've waited 300 ticks.
fn time_giving_up() {
  var network = Network()
  roads = List.filled_by(1000, _ => network.add_road(20, 5))
  var sim = Simulation(network), rng = random.new(1)
  var arrivals = Deque<List<VehicleId>>(), finished = Set<VehicleId>()
  var spent = 0s, removed = 0
  for _ in 0..3600 {
    chosen = roads.filter(_ => rng.chance(0.8))
    arrivals.push_back(chosen.map(road => sim.arrive(Vehicle { route: [road] })))
    for trip in sim.tick(_ => rng.float()).trips { finished.add(trip.id) }
    if arrivals.size < 300 { continue }

    ids = arrivals.remove(0).filter(id => not finished.has(id) and sim.position(id) is none)
    start = Clock.monotonic()
    remove_each(edit sim, ids)
    spent += Clock.monotonic() - start
    removed += ids.size
  }

  if removed != 884_655 { panic("the wrong number of drivers gave up") }
  check_time("giving up", spent, 10s)
}

fn time_clearing(take sim: Simulation, take ids: List<VehicleId>, name: Str, order: Order) {
  var rng = random.new(1)
  sim.tick(_ => rng.float())
  match order {
    :rising => {}
    :falling => ids.reverse()
    :shuffled => rng.shuffle(edit ids)
  }

  start = Clock.monotonic()
  remove_each(edit sim, ids)
  check_time("{name}, {order}", Clock.monotonic() - start, 10s)
  nobody = Counts { arrived: 0, waiting: 0, traveling: 0, finished: 0 }
  if sim.counts() != nobody or not sim.jams().is_empty() { panic("someone is left") }
}

fn time_crowded_road(order: Order) {
  var network = Network()
  road = network.add_road(400_000, 5)
  var sim = Simulation(network)
  ids = List.filled_by(200_000, at => sim.place(Vehicle { route: [road] }, 2 * at))
  time_clearing(sim, ids, "crowded", order)
}

fn main() {
  time_giving_up()
  for order in Order.all { time_crowded_road(order) }
}
