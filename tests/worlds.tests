// Small, crowded networks made from a seed.

import random
import traffic { Cycle, JamRule, Lane, Network, RoadId, Sign, Signal, Simulation, Vehicle }

pub data Road { cells: Int, limit: Int, lanes: Int, keep_clear: Bool = false }

// `junctions` gives the feeders of a lane, in order of priority.
pub data World {
  roads: List<Road>,
  junctions: Map<Lane, List<Lane>> = Map(),
  signals: Map<Lane, Signal> = Map(),
  signs: Map<Lane, Sign> = Map(),
}

// Its signals are all timed, so none starts out red for good. Half of them may have marked roads,
// and half may have signs.
pub fn random_world(edit rng: random.Rng, has_loops: Bool) -> World {
  var world = World { roads: [] }, lanes = List<Lane>()
  for id in 0..rng.between(1, 6) {
    cells = rng.between(1, if rng.chance(0.5) { 3 } else { 14 })
    most_lanes = if rng.chance(0.25) { 7 } else if cells == 1 { 1 } else { 3 }
    road = Road { cells, limit: rng.between(1, 6), lanes: rng.between(1, most_lanes) }

    for index in 0..road.lanes { lanes.push(RoadId(id).lane(index)) }
    world.roads.push(road)
  }

  // With few junctions, a vehicle may have to cross many lanes to find one that goes its way.
  joined = if rng.chance(0.25) { 0.1 } else { 0.3 }
  for lane in lanes {
    var feeders =
      lanes.filter(from => (has_loops or Int(from.road) < Int(lane.road)) and rng.chance(joined))
    rng.shuffle(edit feeders)
    world.junctions[lane] = feeders
    if rng.chance(0.25) { world.signals[lane] = timed_signal(edit rng) }
  }

  if rng.chance(0.5) {
    for edit road in world.roads { road.keep_clear = rng.chance(0.5) }
  }

  if rng.chance(0.5) {
    for lane in lanes {
      if rng.chance(0.5) { world.signs[lane] = random_sign(edit rng) }
    }
  }

  world
}

// A ring of up to three roads, and a ramp onto it. Its lanes may cross at each junction.
pub fn ring_world(edit rng: random.Rng) -> World {
  (pieces, lanes) = (rng.between(1, 3), rng.between(2, 3))
  var world = World { roads: [] }
  for id in 0..pieces {
    world.roads.push(Road { cells: rng.between(1, 12 / pieces), limit: 5, lanes })
    (behind, shift) = (RoadId((id + pieces - 1) % pieces), rng.below(2))
    for index in 0..lanes {
      world.junctions[RoadId(id).lane(index)] = [behind.lane((index + shift) % lanes)]
    }
  }

  ramp = RoadId(pieces).lane(0)
  world.roads.push(Road { cells: rng.between(1, 6), limit: 5, lanes: 1 })
  world.junctions[ramp] = []
  world.junctions[RoadId(0).lane(0)].push(ramp)
  world
}

fn random_sign(edit rng: random.Rng) -> Sign {
  gap = random_ticks(edit rng)
  if rng.chance(0.3) { :stop(gap) } else { :give_way(gap) }
}

fn random_ticks(edit rng: random.Rng) -> Int {
  if rng.chance(0.1) { Size.largest() } else { rng.between(1, 5) }
}

fn timed_signal(edit rng: random.Rng) -> Signal {
  :timed(Cycle { green: rng.between(1, 6), red: rng.below(12), offset: rng.below(9) })
}

// Sets some lane's signal, both here and in the simulation.
pub fn World.change_signal(edit self, edit sim: Simulation, edit rng: random.Rng) {
  lane = @junctions.key_at(rng.below(@junctions.size))
  signal: Signal = match rng.below(3) {
    0 => :green
    1 => :red
    else => timed_signal(edit rng)
  }

  @signals[lane] = signal
  sim.set_signal(lane, signal)
}

// Sets or removes some lane's sign in the same way, unless this is a world with no signs.
pub fn World.change_sign(edit self, edit sim: Simulation, edit rng: random.Rng) {
  if @signs.is_empty() { return }
  lane = @junctions.key_at(rng.below(@junctions.size))
  if rng.chance(0.5) { @signs[lane] = random_sign(edit rng) } else { @signs.swap_remove(lane) }
  sim.set_sign(lane, @signs.get(lane))
}

pub fn World.start(self, jam_rule: JamRule = JamRule {}) -> Simulation {
  var network = Network()
  for road in @roads {
    _ = network.add_road(road.cells, road.limit, road.lanes, road.keep_clear)
  }

  for into, feeders in @junctions { network.join(feeders, into) }
  var sim = Simulation(network, jam_rule)
  for lane, signal in @signals { sim.set_signal(lane, signal) }
  for lane, sign in @signs { sim.set_sign(lane, sign) }
  sim
}

// Returns the lanes of a road that this lane feeds, lowest first.
pub fn World.exits(self, lane: Lane, road: RoadId) -> List<Lane> {
  lanes = List.filled_by(@roads[Int(road)].lanes, index => road.lane(index))
  lanes.filter(into => @junctions[into].has(lane))
}

// Says whether `from` has one cell, and a lane that doesn't lead to `to`.
pub fn World.is_too_short(self, from: RoadId, to: RoadId) -> Bool {
  road = @roads[Int(from)]
  road.cells == 1 and any index in 0..road.lanes { @exits(from.lane(index), to).is_empty() }
}

pub fn World.random_vehicle(self, edit rng: random.Rng) -> Vehicle {
  first = rng.below(@roads.size)
  var route: List<RoadId> = [RoadId(first)]
  for leg in 0..rng.below(7) {
    onward = @junctions.filter((_, feeders) => feeders.any(from => from.road == route[leg]))
    next = rng.choice(onward.keys()) else break
    if @is_too_short(route[leg], next.road) { break }
    route.push(next.road)
  }

  Vehicle {
    route,
    lane: rng.below(@roads[first].lanes),
    length: if rng.chance(0.6) { 1 } else { rng.between(2, 5) },
    top_speed: rng.between(1, 6),
    dawdle: F64(rng.below(3)) / 4.0,
    overtakes: rng.chance(0.8),
    caution: if rng.chance(0.7) { 0 } else { random_ticks(edit rng) },
  }
}

// Favors the cells near the road's end, where there's the least room to change lanes.
pub fn World.random_cell(self, road: RoadId, edit rng: random.Rng) -> Int {
  cells = @roads[Int(road)].cells
  cells - 1 - rng.below(if rng.chance(0.5) { min(cells, 2) } else { cells })
}
