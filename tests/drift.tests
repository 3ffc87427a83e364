// A jam's drift leaves out the jumps of its front.

import random
import traffic { Vehicle }
import ./helpers { car, park, run }
import ./layouts { ring, ring_road, road, straight_road }

test "a jam doesn't drift by taking in the one ahead" {
  var sim = straight_road(100)
  park(edit sim, road, [10, 11, 12, 13, 20, 21, 22])
  run(edit sim, 1)
  park(edit sim, road, [16])
  events = sim.tick(_ => 0.999).jam_events
  [jam] = sim.jams() else panic("expected one jam")
  expect (jam.origin.cell, jam.front.cell, jam.drift) == (13, 22, 0)
  expect events.map(event => event.change) == [:merged_into(jam.id)]
}

test "a tick counts if the merge is at the jam's back" {
  var sim = straight_road(100)
  for cell in 30..=39 { sim.place(car([road]), cell) }
  park(edit sim, road, [21, 22, 23])
  run(edit sim, 1)
  park(edit sim, road, [26])
  run(edit sim, 1)
  [jam] = sim.jams() else panic("expected one jam")
  expect (jam.origin.cell, jam.front.cell, jam.back.cell, jam.drift) == (40, 39, 21, 1)
}

test "a jam all the way around a ring doesn't drift with its vehicles" {
  var sim = ring_road(10)
  for cell in 0..10 by 2 { sim.place(car(List.filled(5, ring)), cell) }

  run(edit sim, 20)
  expect sim.jams().map(jam => jam.drift) == [0]
}

test "no wave among 800 cars on 1,000 cells reads as faster than the speed limit" {
  var sim = ring_road(1000), rng = random.new(1)
  for at in 0..800 {
    sim.place(Vehicle { route: List.filled(3, ring) }, at * 1000 / 800)
  }

  for _ in 0..1000 {
    sim.tick(_ => rng.float())
    for jam in sim.jams() { expect jam.drift.abs() <= 5 * (sim.now - jam.formed_at) }
  }
}

test "standing jams don't drift, in whatever order they're joined up" (seed: u64) {
  var sim = straight_road(100), rng = random.new(seed)
  var links = List<Int>(), back = 0
  for _ in 0..rng.between(2, 6) {
    if back > 0 { links.push(back - rng.between(2, 4)) }
    queue = List.filled_by(rng.between(3, 9), at => back + at)
    park(edit sim, road, queue)
    back += queue.size + 5
  }

  run(edit sim, 1)
  rng.shuffle(edit links)
  for cells in links.chunks(rng.between(1, 3)) {
    park(edit sim, road, cells)
    run(edit sim, 1)
    for jam in sim.jams() { expect jam.drift == 0 }
  }

  expect sim.jams().size == 1
}

test "evenly spaced traffic that crawls around a ring has no wave to drift" {
  (vehicles, length) = (each(3..9), each(1..4))
  var sim = ring_road(vehicles * (length + 1))
  for at in 1..=vehicles {
    sim.place(Vehicle { route: List.filled(9, ring), length }, at * (length + 1) - 1)
  }

  run(edit sim, 20)
  expect sim.jams().map(jam => jam.drift) == [0]
}
