// The first three rules: speed up, brake and dawdle. They only read the roads, so every vehicle
// plans from the same picture. The fourth rule, advancing, waits until the merges are settled.

import ./clearance { has_room }
import ./clearance_rules { enters_only_with_room }
import ./forks { choose_exit, must_hold_back }
import ./giving_way { has_rival }
import ./merge_rules { bids_truly }
import ./network { Lane, Link, Place, is_listed }
import ./road_rules {
  end_of, follows, junctions_crossed, keeps_to_route, obeys_limits, runs_no_red, skips_no_cell,
}
import ./scene { Driver, Scene }
import ./sign_rules { gives_way, obeys_signs }

// A bid to cross a merge, which is `distance` free cells ahead.
internal data Bid { into: Lane, rank: Size, distance: Size }

// One vehicle's plan for a tick. `path` has the cells that its front drives onto from `start`, in
// order. There are `speed` of them, unless it drives off the end of its route.
internal data Move { start: Place, speed: Size, path: List<Place>, bid: Bid? }

internal fn Move.finishes(self) -> Bool { @speed > @path.size }

internal fn Move.slow_to(edit self, speed: Size) {
  require speed <= @speed

  @speed = speed
  @path.truncate(speed)
  if @bid is some(bid) and speed <= bid.distance { @bid = none }
}

internal fn plan(scene: Scene, driver: Driver, hesitates: Bool) -> Move {
  claim result.speed <= driver.speed + 1 and result.speed <= driver.vehicle.top_speed
  claim if hesitates { result.speed <= driver.speed }
  claim every place in result.path { scene.occupancy.is_vacant(place) }
  claim result.start == driver.front and skips_no_cell(scene.network, result)
  claim runs_no_red(scene, result) and obeys_limits(scene.network, result)
  claim bids_truly(scene.network, result)
  claim enters_only_with_room(
    scene.network, scene.occupancy, driver.id, driver.vehicle.length, driver.route, result.path,
  )
  claim obeys_signs(scene, driver.id, driver.speed, driver.vehicle.caution, result)
  claim if driver.route.first() == driver.front.lane.road {
    keeps_to_route(scene.network, driver.route, result)
  }

  var move = brake(scene, driver, driver.front, speed_up(driver))
  if hesitates { dawdle(edit move) }
  move
}

internal fn speed_up(driver: Driver) -> Size { min(driver.speed + 1, driver.vehicle.top_speed) }

fn dawdle(edit move: Move) {
  if move.speed > 0 { move.slow_to(move.speed - 1) }
}

// Returns the longest move from `front`, at up to this speed, that the way ahead allows.
internal fn brake(scene: Scene, driver: Driver, front: Place, speed: Size) -> Move {
  claim result.speed <= speed
  claim every place in result.path { scene.occupancy.is_vacant(place) }
  claim result.start == front and skips_no_cell(scene.network, result)
  claim runs_no_red(scene, result) and obeys_limits(scene.network, result)
  claim bids_truly(scene.network, result)
  claim enters_only_with_room(
    scene.network, scene.occupancy, driver.id, driver.vehicle.length, driver.route, result.path,
  )
  claim if speed <= driver.speed + 1 {
    obeys_signs(scene, driver.id, driver.speed, driver.vehicle.caution, result)
  }

  claim if driver.route.first() == front.lane.road {
    keeps_to_route(scene.network, driver.route, result)
  }

  roads = scene.network
  route = driver.route
  allowed = min(speed, roads.speed_limit(front.lane.road))
  var move = Move { start: front, speed: allowed, path: [], bid: none }
  var here = front, leg = 0
  while move.path.size < move.speed {
    invariant move.start == front and here == end_of(move) and leg == junctions_crossed(move.path)
    invariant if route.first() == front.lane.road {
      follows(route, move.path) and route.get(leg) == here.lane.road
    }

    if here.cell + 1 < roads.cells(here.lane.road) {
      here.cell += 1
      if must_hold_back(roads, here, route[leg..]) { break }
    } else {
      if not may_leave(scene, driver, here.lane) { break }
      leg += 1
      if leg == route.size { return move }
      link = choose_exit(roads, here.lane, route[leg..]) else break
      if not may_enter(scene, driver, move, link, leg) { break }
      if must_give_way(scene, driver, here.lane, link) { break }

      if link.is_merge {
        move.bid = Bid { into: link.into, rank: link.rank, distance: move.path.size }
      }

      move.speed = min(move.speed, roads.speed_limit(link.into.road))
      here = link.into.at(0)
    }

    if not scene.occupancy.is_free(here) { break }
    move.path.push(here)
  }

  move.slow_to(move.path.size)
  move
}

// Says whether this lane's signal and any stop sign let the driver go past its end.
fn may_leave(scene: Scene, driver: Driver, lane: Lane) -> Bool {
  if not scene.is_green(lane) { return false }

  // From speed 0, only a front that's already on the last cell can reach the lane's end.
  has_stood = driver.speed == 0
  has_stood or scene.signs.get(lane) is not some(:stop(_))
}

// Says whether the move so far may go on through this link, onto this leg of the route.
fn may_enter(scene: Scene, driver: Driver, move: Move, link: Link, leg: Size) -> Bool {
  road = link.into.road
  is_too_fast = move.path.size >= scene.network.speed_limit(road)

  // With two bids each, three vehicles could each outrank the next, and no outcome would obey every
  // junction. So a second merge waits for the next tick.
  is_second_merge = link.is_merge and move.bid is not none
  if is_too_fast or is_second_merge { return false }
  not scene.network.keeps_clear(road) or has_room(scene, driver, link.into, leg, :everyone)
}

// Says whether this lane has a sign, and the driver has a rival for the link out of it.
fn must_give_way(scene: Scene, driver: Driver, lane: Lane, link: Link) -> Bool {
  proved require is_listed(lane, link, scene.network.feeders_of(link.into))
  claim result or gives_way(scene, driver.id, driver.vehicle.caution, lane, link.into)

  link.is_merge
    and scene.signs.get(lane) is some(sign)
    and has_rival(scene, driver.id, link, sign.gap() + driver.vehicle.caution)
}
