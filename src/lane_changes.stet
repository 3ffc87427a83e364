// Decides when a vehicle changes lanes. Its front steps sideways onto one free cell and the rest
// follows in its tracks, so a long vehicle can nose into a queue, even from across a junction.

import ./driving { brake, speed_up }
import ./network { Place }
import ./scene { Driver, Scene }

// Returns the cell beside the vehicle's front that it should step onto, if any.
internal fn choose_change(scene: Scene, driver: Driver) -> Place? {
  claim if result is some(side) {
    scene.occupancy.is_vacant(side)
      and side.cell == driver.front.cell
      and side.lane.road == driver.front.lane.road
      and (side.lane.index - driver.front.lane.index).abs() == 1
  }

  claim if driver.speed == 0 and driver.vehicle.dawdle == 1.0 { result is none }

  if driver.has_broken_down() { return none }
  lane = driver.front.lane
  if scene.network.lane_count(lane.road) == 1 { return none }
  needed = scene.network.needed_lane(lane, driver.route)
  if needed != lane.index {
    return safe_side(scene, driver.front, if needed > lane.index { 1 } else { -1 })
  }

  if driver.vehicle.overtakes { faster_side(scene, driver) } else { none }
}

// Returns the side where the vehicle could go fastest, if that beats its own lane.
fn faster_side(scene: Scene, driver: Driver) -> Place? {
  var best: Place? = none
  for direction in [1, -1] {
    side = safe_side(scene, driver.front, direction) else continue
    if scene.network.needed_lane(side.lane, driver.route) != side.lane.index { continue }
    to_beat = speed_from(scene, driver, best else driver.front)
    if to_beat == speed_up(driver) { break }
    if speed_from(scene, driver, side) > to_beat { best = side }
  }

  best
}

fn speed_from(scene: Scene, driver: Driver, front: Place) -> Size {
  brake(scene, driver, front, speed_up(driver)).speed
}

fn safe_side(scene: Scene, front: Place, direction: Int) -> Place? {
  road = front.lane.road
  index = front.lane.index + direction
  if not 0 <= index < scene.network.lane_count(road) { return none }
  side = road.lane(index).at(front.cell)
  if scene.occupancy.is_free(side) and not cuts_off(scene, side) { side } else { none }
}

// Says whether the vehicle behind this cell, on the same road, would reach it at its present speed.
fn cuts_off(scene: Scene, side: Place) -> Bool {
  reach = min(scene.fleet.highest_speed, scene.network.speed_limit(side.lane.road))
  for gap in 0..min(side.cell, reach) {
    behind = side.lane.at(side.cell - gap - 1)
    follower = scene.occupancy.holder(behind) else continue
    return scene.speed_of(follower) > gap and scene.occupancy.front(follower) == behind
  }

  false
}
