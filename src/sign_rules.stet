// When a vehicle may pass a sign. These are only for claims, and never run.

import ./driving { Move }
import ./fork_rules { next_lane }
import ./network { Lane, RoadId }
import ./occupancy { VehicleId }
import ./road_rules { drives_off, is_cell, reached }
import ./scene { Scene }

// A driver at a sign, whose lane has this rank among the feeders of `into`. `ticks` is the sign's
// gap plus the driver's caution.
internal spec data Wait { id: VehicleId, into: Lane, rank: Int, ticks: Int }

// `speed` is the vehicle's speed before this move.
internal spec fn obeys_signs(
  scene: Scene,
  id: VehicleId,
  speed: Int,
  caution: Int,
  move: Move,
) -> Bool {
  if drives_off(move) and runs_stop_sign(scene, speed, move, move.path.size) { return false }
  every at, place in move.path {
    if place.cell == 0 {
      not runs_stop_sign(scene, speed, move, at)
        and gives_way(scene, id, caution, reached(move, at).lane, place.lane)
    }
  }
}

// The move leaves a lane after this many steps.
spec fn runs_stop_sign(scene: Scene, speed: Int, move: Move, steps: Int) -> Bool {
  scene.signs.get(reached(move, steps).lane) is some(:stop(_)) and (steps > 0 or speed > 0)
}

// If `from` has a sign, the driver has no rival for `into`.
internal spec fn gives_way(
  scene: Scene,
  id: VehicleId,
  caution: Int,
  from: Lane,
  into: Lane,
) -> Bool {
  rank = scene.network.feeders_of(into).find(from) else return false
  match scene.signs.get(from) {
    none => true
    some(:give_way(gap) | :stop(gap)) =>
      has_no_rival(scene, Wait { id, into, rank, ticks: gap + caution })
  }
}

internal spec fn has_no_rival(scene: Scene, wait: Wait) -> Bool {
  every id: VehicleId { not is_rival_of(scene, wait, id) }
}

internal spec fn is_rival_of(scene: Scene, wait: Wait, id: VehicleId) -> Bool {
  traveler = scene.fleet.travelers.get(id) else return false
  front = scene.occupancy.cells_of(id).last() else return false
  roads = scene.network
  if traveler.leg >= traveler.vehicle.route.size or not is_cell(roads, front) { return false }
  route = traveler.vehicle.route[traveler.leg..]
  pace = min(min(traveler.speed + 1, traveler.vehicle.top_speed), roads.limit_of(front.lane.road))

  id != wait.id
    and comes_within(
      scene,
      wait.into,
      wait.rank,
      route,
      0,
      front.lane,
      pace * wait.ticks + front.cell,
    )
    and nobody_stands_on(scene, id, front.lane, front.cell + 1, roads.length_of(front.lane.road))
    and nobody_stands_beyond(scene, id, route, 0, front.lane, wait.into)
}

// From the first cell of this lane, which is on this leg of the route, the way first enters
// `into` within `reach` cells, from a feeder listed before `rank`. It passes no red signal, and
// no sign but that feeder's.
internal spec fn comes_within(
  scene: Scene,
  into: Lane,
  rank: Int,
  route: [RoadId],
  leg: Int,
  lane: Lane,
  reach: Int,
) -> Bool {
  decreases route.size - leg
  claim if result { rank > 0 }

  roads = scene.network
  left = reach - roads.length_of(lane.road)
  if left < 0 or not scene.is_green(lane) or not 0 <= leg < route.size - 1 { return false }
  next = next_lane(roads, lane, route[leg + 1..]) else return false
  if next == into {
    return roads.feeders_of(into).find(lane) is some(theirs) and theirs < rank
  }

  not scene.signs.has(lane) and comes_within(scene, into, rank, route, leg + 1, next, left)
}

// From the end of this lane until the way enters `into`, no other vehicle stands on it, or in the
// room that's needed for a marked road that it enters.
internal spec fn nobody_stands_beyond(
  scene: Scene,
  id: VehicleId,
  route: [RoadId],
  leg: Int,
  lane: Lane,
  into: Lane,
) -> Bool {
  decreases route.size - leg

  roads = scene.network
  if not 0 <= leg < route.size - 1 { return true }
  next = next_lane(roads, lane, route[leg + 1..]) else return true
  length = scene.fleet.travelers.get(id)?.vehicle.length else return true
  if roads.is_marked(next.road)
      and not nobody_stands_in_room(scene, id, route, leg + 1, next, length) {
    return false
  }

  if next == into { return true }
  nobody_stands_on(scene, id, next, 0, roads.length_of(next.road))
    and nobody_stands_beyond(scene, id, route, leg + 1, next, into)
}

// This is the room that `is_way_free` describes.
internal spec fn nobody_stands_in_room(
  scene: Scene,
  id: VehicleId,
  route: [RoadId],
  leg: Int,
  lane: Lane,
  needed: Int,
) -> Bool {
  decreases route.size - leg

  roads = scene.network
  cells = roads.length_of(lane.road)
  (end, left) = if roads.is_marked(lane.road) {
    (cells, needed)
  } else {
    (min(cells, needed), needed - cells)
  }

  if not nobody_stands_on(scene, id, lane, 0, end) { return false }
  if left <= 0 or not 0 <= leg < route.size - 1 { return true }
  next = next_lane(roads, lane, route[leg + 1..]) else return true
  nobody_stands_in_room(scene, id, route, leg + 1, next, left)
}

// No other vehicle at speed 0 covers any of these cells.
internal spec fn nobody_stands_on(
  scene: Scene,
  id: VehicleId,
  lane: Lane,
  start: Int,
  end: Int,
) -> Bool {
  every other, traveler in scene.fleet.travelers {
    if other != id and traveler.speed == 0 {
      every place in scene.occupancy.cells_of(other) {
        place.lane != lane or not start <= place.cell < end
      }
    }
  }
}
