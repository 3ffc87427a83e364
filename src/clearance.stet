// The room that a vehicle needs before it drives onto a marked road.

import ./clearance_rules { is_way_free }
import ./forks { choose_exit }
import ./network { Lane }
import ./scene { Driver, Obstacles, Scene }
import ./sign_rules { nobody_stands_in_room }

// Says whether the driver could get clear of a marked road, which is this leg of its route, if it
// drove onto this lane.
internal fn has_room(
  scene: Scene,
  driver: Driver,
  entrance: Lane,
  first_leg: Size,
  obstacles: Obstacles,
) -> Bool {
  spec is_free = is_way_free(
    scene.network, scene.occupancy, driver.id, driver.route, first_leg, entrance,
    driver.vehicle.length,
  )
  spec is_open = nobody_stands_in_room(
    scene, driver.id, driver.route, first_leg, entrance, driver.vehicle.length,
  )
  claim if obstacles is :everyone { result == is_free }
  claim if obstacles is :standing and is_open { result }

  roads = scene.network
  var lane = entrance, leg = first_leg, needed: Size = driver.vehicle.length
  loop {
    invariant if obstacles is :everyone {
      is_way_free(roads, scene.occupancy, driver.id, driver.route, leg, lane, needed) == is_free
    }

    invariant if is_open {
      nobody_stands_in_room(scene, driver.id, driver.route, leg, lane, needed)
    }

    var cells: Size = roads.cells(lane.road)
    if not roads.keeps_clear(lane.road) {
      cells = min(cells, needed)
      needed -= cells
    }

    if not scene.is_clear(driver.id, lane.at(0), cells, obstacles) { return false }
    leg += 1
    if needed == 0 or leg == driver.route.size { return true }
    link = choose_exit(roads, lane, driver.route[leg..]) else return true
    lane = link.into
  }
}
