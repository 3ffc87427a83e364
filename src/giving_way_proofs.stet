// Why looking back from a merge misses no rival.

part of giving_way

// No rival has its front within `reach` of this lane's end.
spec fn holds_no_rival(scene: Scene, wait: Wait, lane: Lane, reach: Int) -> Bool {
  every id: VehicleId {
    if is_rival_of(scene, wait, id) and scene.occupancy.cells_of(id).last() is some(front) {
      front.lane != lane or scene.network.length_of(lane.road) - front.cell > reach
    }
  }
}

spec fn lets_no_rival_through(scene: Scene, wait: Wait, lane: Lane) -> Bool {
  every id: VehicleId {
    if is_rival_of(scene, wait, id) {
      not nobody_stands_on(scene, id, lane, 0, scene.network.length_of(lane.road))
    }
  }
}

spec data Search { searched: Map<Lane, i128>, pending: List<Approach> }

spec fn progress(searched: Map<Lane, i128>, pending: Heap<Approach>) -> Search {
  Search { searched, pending: pending.items() }
}

// The lane has been searched at least this far back, or is going to be.
spec fn Search.covers(self, lane: Lane, reach: Int) -> Bool {
  (@searched.get(lane) is some(done) and done >= reach)
    or any approach in @pending { approach.lane == lane and approach.reach >= reach }
}

spec fn Search.covers_feeders(self, scene: Scene, feeders: [Lane], reach: Int) -> Bool {
  every feeder in feeders { scene.signs.has(feeder) or @covers(feeder, reach) }
}

// The lane holds no rival, and each way that one could come through it is covered.
spec fn Search.is_done_with(self, scene: Scene, wait: Wait, lane: Lane, reach: Int) -> Bool {
  left = reach - scene.network.length_of(lane.road)
  if not scene.is_green(lane) { return true }
  holds_no_rival(scene, wait, lane, reach)
    and (left <= 0
      or lets_no_rival_through(scene, wait, lane)
      or @covers_feeders(scene, scene.network.feeders_of(lane), left))
}

spec fn Search.misses_nothing(self, scene: Scene, wait: Wait, furthest: Int) -> Bool {
  has_begun = every rank, lane in scene.network.feeders_of(wait.into) {
    rank >= wait.rank or @covers(lane, furthest)
  }

  has_begun and every lane, reach in @searched { @is_done_with(scene, wait, lane, reach) }
}

proof fn finished_search_leaves_no_rival(
  scene: Scene,
  wait: Wait,
  search: Search,
  furthest: Int,
  id: VehicleId,
) {
  require search.pending.size == 0, search.misses_nothing(scene, wait, furthest)
  require wait.ticks >= 0, furthest == (scene.fleet.highest_speed + 1) * wait.ticks
  claim not is_rival_of(scene, wait, id)

  if is_rival_of(scene, wait, id)
      and scene.fleet.travelers.get(id) is some(traveler)
      and scene.occupancy.cells_of(id).last() is some(front) {
    vehicle = traveler.vehicle
    pace = min(min(traveler.speed + 1, vehicle.top_speed), scene.network.limit_of(front.lane.road))

    // Nobody is faster than the search allowed for.
    prove pace * wait.ticks <= furthest
    way_was_searched(
      scene,
      wait,
      search,
      furthest,
      id,
      vehicle.route[traveler.leg..],
      0,
      front.lane,
      pace * wait.ticks + front.cell,
    )
  }
}

// Working back from the merge, each lane of a rival's way was searched far enough to reach it.
proof fn way_was_searched(
  scene: Scene,
  wait: Wait,
  search: Search,
  furthest: Int,
  id: VehicleId,
  route: [RoadId],
  leg: Int,
  lane: Lane,
  reach: Int,
) {
  require search.pending.size == 0, search.misses_nothing(scene, wait, furthest)
  require is_rival_of(scene, wait, id),
    comes_within(scene, wait.into, wait.rank, route, leg, lane, reach)
  require nobody_stands_beyond(scene, id, route, leg, lane, wait.into)
  require reach - scene.network.length_of(lane.road) < furthest
  claim search.covers(lane, furthest - reach + scene.network.length_of(lane.road))
  decreases route.size - leg

  if next_lane(scene.network, lane, route[leg + 1..]) is some(next) {
    prove scene.network.feeders_of(next).has(lane)
    if next != wait.into {
      left = reach - scene.network.length_of(lane.road)
      way_was_searched(scene, wait, search, furthest, id, route, leg + 1, next, left)
    }
  }
}
