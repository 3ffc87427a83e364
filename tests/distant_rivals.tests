// Finding rivals through junctions and around loops, and what that costs.

import traffic { Network, RoadId, Simulation, Vehicle }
import ./helpers { car, cell, front_after, parked, run }

const most = Size.largest()

test "the largest gap and caution reach any number of laps around a ring" {
  var network = Network()
  (ring, side, exit) = (network.add_road(250, most), network.add_road(1, 5), network.add_road(9, 5))
  network.join([ring.lane(0)], ring.lane(0))
  network.join([ring.lane(0), side.lane(0)], exit.lane(0))
  var sim = Simulation(network)
  sim.set_sign(side.lane(0), :give_way(most))

  // At this speed, pace times gap is over 2^64.
  takes_exit = each(true, false)
  last = if takes_exit { exit } else { ring }
  circling = sim.place(car(List.filled(1000, ring) + [last]), 0)
  run(edit sim, 200)
  expect sim.position(circling)?.speed == 200

  waiting = sim.place(Vehicle { ..car([side, exit]), caution: most }, 0)
  expect front_after(edit sim, waiting, 1) == cell(if takes_exit { side } else { exit }, 0)
}

test "a rival isn't hidden by its own tail" {
  var network = Network()
  (ring, side, exit) = (network.add_road(2, 5), network.add_road(1, 5), network.add_road(9, 5))
  back = network.add_road(2, 5)
  network.join([back.lane(0)], ring.lane(0))
  network.join([ring.lane(0)], back.lane(0))
  network.join([ring.lane(0), side.lane(0)], exit.lane(0))
  var sim = Simulation(network)
  sim.set_sign(side.lane(0), :give_way(4))
  truck = sim.place(Vehicle { route: [ring, back, ring, exit], length: 2, top_speed: 1 }, 1)
  run(edit sim, 1)
  sim.tick(_ => 0.0)
  expect sim.position(truck)?.cells == [cell(ring, 1), cell(back, 0)]
  expect sim.position(truck)?.speed == 0

  waiting = sim.place(car([side, exit]), 0)
  expect front_after(edit sim, waiting, 1) == cell(side, 0)
}

test "a rival's distance is by its own way, where two lead to the merge" {
  var network = Network()
  (stem, long, short) = (network.add_road(3, 5), network.add_road(4, 5), network.add_road(1, 5))
  (side, exit) = (network.add_road(1, 5), network.add_road(9, 5))
  for branch in [long, short] { network.join([stem.lane(0)], branch.lane(0)) }
  network.join([long.lane(0), short.lane(0), side.lane(0)], exit.lane(0))
  var sim = Simulation(network)
  sim.set_sign(side.lane(0), :give_way(5))
  (way, reached) = each((short, side), (long, exit))
  sim.place(car([stem, way, exit]), 0)
  waiting = sim.place(car([side, exit]), 0)
  expect front_after(edit sim, waiting, 1) == cell(reached, 0)
}

// The rest check costs. They run out of time if a driver looks at the same cells over and over, or
// at every vehicle in the network.
test "a road that forks and rejoins sixty times is searched once" {
  var network = Network()
  route = List.filled_by(61, _ => network.add_road(1, 5, lanes: 2))
  side = network.add_road(1, 5)
  for leg in 1..61 {
    feeders = [route[leg - 1].lane(0), route[leg - 1].lane(1), side.lane(0)]
    for index in 0..2 { network.join(feeders, route[leg].lane(index)) }
  }

  var sim = Simulation(network)
  sim.set_sign(side.lane(0), :give_way(most))
  has_rival = each(true, false)
  if has_rival { sim.place(car(route), 0) }
  waiting = sim.place(car([side, route[60]]), 0)
  expect front_after(edit sim, waiting, 1) == cell(if has_rival { side } else { route[60] }, 0)
}

test "twenty thousand signed junctions each look only nearby" {
  junctions = 20_000
  var network = Network()
  arcs = List.filled_by(junctions, _ => network.add_road(10, 5))
  sides = List.filled_by(junctions, _ => network.add_road(1, 5))
  for at, side in sides {
    network.join([arcs[(at - 1).floor_mod(junctions)].lane(0), side.lane(0)], arcs[at].lane(0))
  }

  var sim = Simulation(network)
  for at, side in sides {
    sim.set_sign(side.lane(0), :give_way(3))
    sim.place(car([side, arcs[at]]), 0)
  }

  run(edit sim, 1)
  expect sim.positions().map(position => position.front.lane.road) == arcs
}

test "a long stream of vehicles that aren't rivals is quick to rule out" {
  var network = Network()
  (main, side) = (network.add_road(300_000, 5), network.add_road(1, 5))
  box = network.add_road(1, 5, keep_clear: true)
  (full, free) = (network.add_road(1, 5), network.add_road(1, 5))
  network.join([main.lane(0), side.lane(0)], box.lane(0))
  for exit in [full, free] { network.join([box.lane(0)], exit.lane(0)) }
  var sim = Simulation(network)
  sim.set_sign(side.lane(0), :give_way(most))

  // They end their trips before the merge, have no room beyond it, or are behind a parked car.
  (legs, parked_on) = each((1, cell(full, 0)), (3, cell(full, 0)), (3, cell(main, 299_999)))
  sim.place(parked([parked_on.lane.road]), parked_on.cell)
  route: List<RoadId> = [main, box, full]
  for at in 0..60_000 by 3 { sim.place(car(route[..legs]), at) }
  run(edit sim, 1)
  waiting = sim.place(car([side, box, free]), 0)
  expect front_after(edit sim, waiting, 1) == cell(box, 0)
}

test "a rival's room on a marked ring is looked at once, and not for each lap" {
  var network = Network()
  ring = network.add_road(20, 5, keep_clear: true)
  (side, exit) = (network.add_road(1, 5), network.add_road(9, 5))
  network.join([ring.lane(0)], ring.lane(0))
  network.join([ring.lane(0), side.lane(0)], exit.lane(0))
  var sim = Simulation(network)
  sim.set_sign(side.lane(0), :give_way(most))
  sim.place(car(List.filled(100_000, ring) + [exit]), 0)
  waiting = sim.place(car([side, exit]), 0)
  expect front_after(edit sim, waiting, 1) == cell(side, 0)
}
