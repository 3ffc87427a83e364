// Looks back from a merge for the rivals of a driver at a sign. Nothing is kept between looks,
// since each change of lane can alter the answer.

import ./driving { Driver, Scene }
import ./network { Lane, Link }
import ./occupancy { VehicleId }
import ./rivals { is_rival }

// A lane that leads to the merge. A rival could be up to `reach` cells before its end.
data Approach { lane: Lane, reach: i128 }

// With `blocked`, a standing vehicle is in the way of everyone further back.
type Sighting = rival | blocked | open

internal fn has_rival(scene: Scene, waiting: VehicleId, link: Link, ticks: Int) -> Bool {
  roads = scene.network
  furthest = i128(scene.fleet.highest_speed + 1) * ticks
  var pending = Heap<Approach>(), searched = Map<Lane, i128>()
  for lane in roads.feeders(link.into)[..link.rank] {
    pending.push(Approach { lane, reach: furthest }, is_nearer)
  }

  // The nearest come first, so each lane is searched once, however many ways or laps lead from it.
  while pending.pop(is_nearer) is some(approach) {
    Approach { lane, reach } = approach
    if searched.get(lane) is some(earlier) and earlier >= reach { continue }
    searched[lane] = reach
    if not scene.is_green(lane) { continue }
    sighting = look_back(scene, waiting, link, ticks, approach)
    if sighting is :rival { return true }
    left = reach - roads.cells(lane.road)
    if sighting is :blocked or left <= 0 { continue }
    for feeder in roads.feeders(lane) {
      if not scene.signs.has(feeder) {
        pending.push(Approach { lane: feeder, reach: left }, is_nearer)
      }
    }
  }

  false
}

fn is_nearer(a: Approach, b: Approach) -> Bool { a.reach > b.reach }

fn look_back(
  scene: Scene,
  waiting: VehicleId,
  link: Link,
  ticks: Int,
  approach: Approach,
) -> Sighting {
  cells = scene.network.cells(approach.lane.road)
  for cell in reverse 0..cells {
    if cells - cell > approach.reach { break }
    place = approach.lane.at(cell)
    id = scene.occupancy.holder(place) else continue
    other = Driver(id, scene.fleet.travelers[id], scene.occupancy)

    // On a loop, a standing vehicle's tail can hide its own front, so any of its cells will do.
    if other.speed > 0 and other.front != place { continue }
    if id != waiting and is_rival(scene, other, link, ticks) { return :rival }
    if other.speed == 0 { return :blocked }
  }

  :open
}
