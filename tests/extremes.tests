import traffic { Counts, Cycle, JamRule, Network, Simulation, Vehicle }
import ./helpers { run }
import ./layouts { ring, ring_road, road, straight_road }

test "a network with no roads still ticks" {
  var sim = Simulation(Network())
  expect run(edit sim, 2).is_empty() and sim.now == 2
}

test "the largest speeds, lengths and timings don't overflow" {
  most = Size.largest()
  jam_rule = JamRule { crawl_speed: most, max_gap: most, min_vehicles: each(0, most) }
  var sim = straight_road(9, lanes: 2, speed_limit: most, jam_rule: jam_rule)
  sim.set_signal(road.lane(0), :timed(Cycle { green: most, red: most, offset: 4 }))
  for _ in 0..3 { sim.arrive(Vehicle { route: [road], length: most }) }
  run(edit sim, 30)
  expect sim.counts() == Counts { arrived: 3, waiting: 0, traveling: 0, finished: 3 }
}

test "a vehicle that's longer than a ring stops behind itself" {
  cells = each(1, 4)
  var sim = ring_road(cells, jam_rule: JamRule { min_vehicles: 1 })
  id = sim.arrive(Vehicle { route: [ring, ring], length: 9 })
  run(edit sim, 20)
  expect sim.position(id)?.front == ring.lane(0).at(cells - 1)
  expect sim.jams().map(jam => jam.length) == [cells]
}

test "a queue of fifty thousand is one jam" {
  var sim = straight_road(50_000)
  for cell in 0..50_000 { sim.place(Vehicle { route: [road] }, cell) }
  run(edit sim, 1)
  expect sim.jams().map(jam => jam.vehicles.size) == [49_999]
}

// These two check costs. They run out of steps if each vehicle scans the empty road around it.
test "a road with no speed limit is as quick to run as any other" {
  var sim = straight_road(400_000, lanes: 2, speed_limit: Size.largest())
  for cell in 300_000..400_000 by 20 { sim.place(Vehicle { route: [road], top_speed: 5 }, cell) }
  expect run(edit sim, 20).size == 4
}

test "empty road costs a vehicle nothing, whatever its limits and whichever lane it wants" {
  most = Size.largest()
  (limit, top_speed) = each((most, most), (5, most))
  var network = Network()
  wide = network.add_road(600_000, limit, lanes: 3)
  exit = network.add_road(1, limit)
  network.join([wide.lane(each(0, 1, 2))], exit.lane(0))

  var sim = Simulation(network, JamRule { crawl_speed: most, max_gap: most })
  for cell in 290_000..310_000 by 2 {
    sim.place(Vehicle { route: [wide, exit], lane: 1, top_speed }, cell)
  }

  expect run(edit sim, 4).is_empty()
}
