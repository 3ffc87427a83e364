import traffic { Cycle, Network, Signal, Simulation, Vehicle }
import ./helpers { run }

test "a timed signal repeats its cycle, before its offset too" {
  signal = Signal.timed(Cycle { green: 2, red: 1, offset: 2 })
  expect List.filled_by(6, now => signal.is_green(now)) == [true, false, true, true, false, true]
}

test "a red signal holds a vehicle, at a junction or at the end of its route" {
  var network = Network()
  route = [network.add_road(9, 5), network.add_road(1, 5), network.add_road(1, 5)]
  for leg in 1..3 { network.join([route[leg - 1].lane(0)], route[leg].lane(0)) }
  (leg, last_cell) = each((0, 8), (1, 0), (2, 0))
  lane = route[leg].lane(0)
  var sim = Simulation(network)
  sim.set_signal(lane, :red)
  id = sim.arrive(Vehicle { route })
  run(edit sim, 20)
  expect sim.position(id)?.front == lane.at(last_cell)
  sim.set_signal(lane, :green)
  expect run(edit sim, 2).size == 1
}

test "a vehicle at a red signal doesn't use its priority" {
  var network = Network()
  major = network.add_road(1, 5)
  minor = network.add_road(1, 5)
  onward = network.add_road(1, 5)
  network.join([major.lane(0), minor.lane(0)], onward.lane(0))
  var sim = Simulation(network)
  sim.set_signal(major.lane(0), :timed(Cycle { green: 1, red: 9, offset: 5 }))
  held = sim.place(Vehicle { route: [major, onward] }, 0)
  free = sim.place(Vehicle { route: [minor, onward] }, 0)
  expect not sim.is_green(major.lane(0)) and sim.is_green(minor.lane(0))
  expect run(edit sim, 9).map(trip => (trip.id, trip.finished_at)) == [(free, 2), (held, 7)]
  expect sim.set_signal(major.lane(1), :red) fails :unknown_lane(_)
}
