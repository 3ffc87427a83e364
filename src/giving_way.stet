// Looks back from a merge for the rivals of a driver at a sign. Nothing is kept between looks,
// since each change of lane can alter the answer.

part giving_way_proofs

import ./fork_rules { next_lane }
import ./network { Lane, Link, RoadId }
import ./occupancy { VehicleId }
import ./rivals { is_rival }
import ./scene { Driver, Scene }
import ./sign_rules {
  Wait, comes_within, has_no_rival, is_rival_of, nobody_stands_beyond, nobody_stands_on,
}

// A lane that leads to the merge. A rival could be up to `reach` cells before its end.
data Approach { lane: Lane, reach: i128 }

// With `blocked`, a standing vehicle is in the way of everyone further back.
type Sighting = rival | blocked | open

internal fn has_rival(scene: Scene, waiting: VehicleId, link: Link, ticks: Int) -> Bool {
  proved require ticks >= 0
  spec wait = Wait { id: waiting, into: link.into, rank: link.rank, ticks }
  claim result or has_no_rival(scene, wait)

  roads = scene.network
  furthest = i128(scene.fleet.highest_speed + 1) * ticks
  var pending = Heap<Approach>(), searched = Map<Lane, i128>()
  higher = roads.feeders(link.into)[..link.rank]
  for at, lane in higher {
    invariant every done in higher[..at] { progress(searched, pending).covers(done, furthest) }

    pending.push(Approach { lane, reach: furthest }, is_nearer)
  }

  // The nearest come first, so each lane is searched once, however many ways or laps lead from it.
  while pending.pop(is_nearer) is some(approach) {
    invariant progress(searched, pending).misses_nothing(scene, wait, furthest)

    Approach { lane, reach } = approach
    if searched.get(lane) is some(earlier) and earlier >= reach { continue }
    searched[lane] = reach
    if not scene.is_green(lane) { continue }
    sighting = look_back(scene, waiting, link, ticks, approach)
    if sighting is :rival { return true }
    left = reach - roads.cells(lane.road)
    if sighting is :blocked or left <= 0 { continue }

    feeders = roads.feeders(lane)
    spec others = pending.items()
    for at, feeder in feeders {
      invariant every kept in others { pending.items().has(kept) }
      invariant progress(searched, pending).covers_feeders(scene, feeders[..at], left)

      if not scene.signs.has(feeder) {
        pending.push(Approach { lane: feeder, reach: left }, is_nearer)
      }
    }
  }

  prove every id: VehicleId { not is_rival_of(scene, wait, id) } by {
    finished_search_leaves_no_rival(scene, wait, progress(searched, pending), furthest, id)
  }

  false
}

fn is_nearer(a: Approach, b: Approach) -> Bool { a.reach > b.reach }

fn look_back(
  scene: Scene,
  waiting: VehicleId,
  link: Link,
  ticks: Int,
  approach: Approach,
) -> Sighting {
  spec wait = Wait { id: waiting, into: link.into, rank: link.rank, ticks }
  claim result is :rival or holds_no_rival(scene, wait, approach.lane, approach.reach)
  claim if result is :blocked { lets_no_rival_through(scene, wait, approach.lane) }

  cells = scene.network.cells(approach.lane.road)
  for cell in reverse 0..cells {
    invariant holds_no_rival(scene, wait, approach.lane, cells - cell)

    if cells - cell > approach.reach { break }
    place = approach.lane.at(cell)
    id = scene.occupancy.holder(place) else continue
    other = Driver(id, scene.fleet.travelers[id], scene.occupancy)

    // On a loop, a standing vehicle's tail can hide its own front, so any of its cells will do.
    if other.speed > 0 and other.front != place { continue }
    if id != waiting and is_rival(scene, other, link, ticks) { return :rival }
    if other.speed == 0 { return :blocked }
  }

  :open
}
