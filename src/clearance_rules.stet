// When a vehicle may drive onto a marked road. These are only for claims, and never run.

import ./fork_rules { next_lane }
import ./network { Lane, Network, Place, RoadId }
import ./occupancy { Occupancy, VehicleId }
import ./road_rules { junctions_crossed }

// Wherever the path goes onto a marked road, the vehicle has room to get clear of it.
internal spec fn enters_only_with_room(
  roads: Network,
  occupancy: Occupancy,
  id: VehicleId,
  length: Int,
  route: [RoadId],
  path: [Place],
) -> Bool {
  every at, place in path {
    if place.cell == 0 and roads.is_marked(place.lane.road) {
      is_way_free(
        roads,
        occupancy,
        id,
        route,
        junctions_crossed(path[..at + 1]),
        place.lane,
        length,
      )
    }
  }
}

// No other vehicle is on the way from the start of this lane, which is on this leg of the route,
// until the way has passed `needed` unmarked cells or has ended.
internal spec fn is_way_free(
  roads: Network,
  occupancy: Occupancy,
  id: VehicleId,
  route: [RoadId],
  leg: Int,
  lane: Lane,
  needed: Int,
) -> Bool {
  decreases route.size - leg

  cells = roads.length_of(lane.road)
  is_marked = roads.is_marked(lane.road)
  is_lane_free = every cell in 0..cells {
    if is_marked or cell < needed { occupancy.holds_no_other(lane.at(cell), id) }
  }

  if not is_lane_free { return false }
  left = if is_marked { needed } else { needed - cells }
  if left <= 0 or not 0 <= leg < route.size - 1 { return true }
  next = next_lane(roads, lane, route[leg + 1..]) else return true
  is_way_free(roads, occupancy, id, route, leg + 1, next, left)
}
