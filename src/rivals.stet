// Decides whether one vehicle is a rival, which a driver at a sign has to wait for.

import ./clearance { has_room }
import ./driving { speed_up }
import ./forks { choose_exit }
import ./network { Link }
import ./scene { Driver, Scene }
import ./sign_rules { comes_within, nobody_stands_beyond, nobody_stands_on }

// `link` is the way out of the signed lane, and `ticks` is the gap plus the waiting driver's
// caution. That times a speed needs more than 64 bits.
internal fn is_rival(scene: Scene, other: Driver, link: Link, ticks: Int) -> Bool {
  pace = min(speed_up(other), scene.network.speed_limit(other.front.lane.road))
  is_due(scene, other, link, i128(pace) * ticks) and not is_held_up(scene, other, link)
}

// Says whether its way gets through the merge within `reach` cells, from a lane of higher priority,
// with no red signal and no earlier sign.
fn is_due(scene: Scene, other: Driver, link: Link, reach: i128) -> Bool {
  spec front = other.front
  spec comes =
    comes_within(scene, link.into, link.rank, other.route, 0, front.lane, reach + front.cell)
  claim result == comes

  roads = scene.network
  var lane = other.front.lane, left = reach + other.front.cell
  for leg in 1..other.route.size {
    invariant comes_within(scene, link.into, link.rank, other.route, leg - 1, lane, left) == comes

    left -= roads.cells(lane.road)
    if left < 0 or not scene.is_green(lane) { return false }
    exit = choose_exit(roads, lane, other.route[leg..]) else return false
    if exit.into == link.into { return exit.rank < link.rank }
    if scene.signs.has(lane) { return false }
    lane = exit.into
  }

  false
}

// Says whether another vehicle stands on its way to the merge, or in the room that it needs for a
// marked road up to there.
fn is_held_up(scene: Scene, other: Driver, link: Link) -> Bool {
  spec front = other.front
  spec is_open = nobody_stands_beyond(scene, other.id, other.route, 0, front.lane, link.into)
  spec end = scene.network.length_of(front.lane.road)
  claim if is_open and scene.fleet.travelers.get(other.id)?.vehicle.length == other.vehicle.length {
    not (result and nobody_stands_on(scene, other.id, front.lane, front.cell, end))
  }

  roads = scene.network
  var lane = other.front.lane, was_marked = false
  for leg in 1..other.route.size {
    invariant if is_open and scene.fleet.travelers.has(other.id) {
      nobody_stands_beyond(scene, other.id, other.route, leg - 1, lane, link.into)
    }

    lane = choose_exit(roads, lane, other.route[leg..])?.into else break

    // The room for a marked road includes the room for any that follow it directly.
    is_marked = roads.keeps_clear(lane.road)
    if is_marked and not was_marked and not has_room(scene, other, lane, leg, :standing) {
      return true
    }

    was_marked = is_marked
    if lane == link.into { break }
    if not scene.is_clear(other.id, lane.at(0), roads.cells(lane.road), :standing) { return true }
  }

  // Its own lane comes last, or each of a long stream would scan it before being ruled out above.
  not scene.is_clear(other.id, other.front, roads.cells(other.front.lane.road), :standing)
}
