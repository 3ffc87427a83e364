// Jams that pass the same cells of road in more than one lane.

import random
import traffic { Lane, Network, RoadId, Simulation, Vehicle }
import ./helpers { cell }
import ./layouts { ring, ring_road }

const ramp = RoadId(1)

// In its one tick, a truck steps sideways, and so links the queues in a ring's two lanes.
fn linked_queues(has_ramp: Bool) -> Simulation {
  var network = Network()
  _ = network.add_road(20, 5, lanes: 2)
  var feeders: List<Lane> = [ring.lane(0)]
  if has_ramp { feeders.push(network.add_road(12, 5).lane(0)) }
  network.join(feeders, ring.lane(0))
  network.join([ring.lane(1)], ring.lane(1))

  var sim = Simulation(network)
  for (lane, first, last) in [(0, 0, 8), (0, 11, 19), (1, 0, 5), (1, 12, 19)] {
    for at in first..=last {
      sim.place(Vehicle { route: [ring, ring], lane, overtakes: false }, at)
    }
  }

  sim.place(Vehicle { route: [ring, ring], length: 2 }, 10)
  if has_ramp {
    for at in 0..12 { sim.place(Vehicle { route: [ramp, ring, ring] }, at) }
  }

  sim.tick(_ => 0.0)
  sim
}

test "a jam in both lanes of a ring is no longer than the ring" {
  sim = linked_queues(has_ramp: false)
  expect sim.jams().map(jam => (jam.vehicles.size, jam.length, jam.front, jam.back))
    == [(33, 20, ring.lane(1).at(5), cell(ring, 11))]
}

test "a queue on a ramp adds its own cells to that" {
  sim = linked_queues(has_ramp: true)
  expect sim.jams().map(jam => (jam.vehicles.size, jam.length, jam.front, jam.back))
    == [(45, 32, ring.lane(1).at(5), cell(ramp, 0))]
}

test "dense traffic with trucks fills a ring with a jam, but never more than fills it" {
  var sim = ring_road(100, lanes: 3), rng = random.new(1), longest = 0
  for lane in 0..3 {
    for start in 0..100 by 10 {
      for (at, length) in [(2, 3), (4, 1), (5, 1), (7, 1), (8, 1)] {
        sim.place(Vehicle { route: List.filled(50, ring), lane, length }, start + at)
      }
    }
  }

  for _ in 0..1000 {
    sim.tick(_ => rng.float())
    for jam in sim.jams() { longest = max(longest, jam.length) }
  }

  expect longest == 100
}
