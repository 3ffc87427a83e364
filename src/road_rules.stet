// What one vehicle's move has to obey. These are only for claims, and never run.

import ./driving { Move }
import ./fleet { Traveler }
import ./network { Network, Place, RoadId }
import ./scene { Scene }

// Where the front is after this many steps of its path.
internal spec fn reached(move: Move, steps: Int) -> Place {
  if 1 <= steps <= move.path.size { move.path[steps - 1] } else { move.start }
}

internal spec fn end_of(move: Move) -> Place { reached(move, move.path.size) }

internal spec fn drives_off(move: Move) -> Bool { move.speed > move.path.size }

internal spec fn junctions_crossed(path: [Place]) -> Int { path.count(place => place.cell == 0) }

internal spec fn is_cell(roads: Network, place: Place) -> Bool {
  place.cell < roads.length_of(place.lane.road)
}

spec fn is_lane_end(roads: Network, place: Place) -> Bool {
  place.cell + 1 >= roads.length_of(place.lane.road)
}

// `to` is the next cell of the same lane, or from a lane's end, the first of a lane that it feeds.
internal spec fn is_next(roads: Network, from: Place, to: Place) -> Bool {
  if is_lane_end(roads, from) {
    to.cell == 0 and roads.feeders_of(to.lane).has(from.lane)
  } else {
    to.cell == from.cell + 1 and to.lane == from.lane
  }
}

internal spec fn skips_no_cell(roads: Network, move: Move) -> Bool {
  every at, place in move.path { is_next(roads, reached(move, at), place) }
}

internal spec fn runs_no_red(scene: Scene, move: Move) -> Bool {
  if drives_off(move) and not scene.is_green(end_of(move).lane) { return false }
  every at, place in move.path { place.cell > 0 or scene.is_green(reached(move, at).lane) }
}

internal spec fn obeys_limits(roads: Network, move: Move) -> Bool {
  move.path.size <= move.speed <= roads.limit_of(move.start.lane.road)
    and every place in move.path { move.speed <= roads.limit_of(place.lane.road) }
}

internal spec fn is_lawful(scene: Scene, traveler: Traveler, move: Move) -> Bool {
  runs_no_red(scene, move)
    and obeys_limits(scene.network, move)
    and move.speed <= min(traveler.speed + 1, traveler.vehicle.top_speed)
}

// Each junction takes it to its route's next road.
internal spec fn follows(route: [RoadId], path: [Place]) -> Bool {
  every at, place in path {
    route.get(junctions_crossed(path[..at + 1])) == place.lane.road
  }
}

// It follows its route, and drives off only the end of the last road.
internal spec fn keeps_to_route(roads: Network, route: [RoadId], move: Move) -> Bool {
  is_at_exit = is_lane_end(roads, end_of(move)) and junctions_crossed(move.path) + 1 == route.size
  follows(route, move.path) and (is_at_exit or not drives_off(move))
}
