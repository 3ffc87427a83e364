// Which lane a vehicle takes at a fork. These are only for claims, and never run.

import ./network { Lane, Link, Network, RoadId }

// Of the lanes that this one feeds on the first road ahead, the lowest that leads on to the second,
// or else the lowest.
internal spec fn next_lane(roads: Network, lane: Lane, ahead: [RoadId]) -> Lane? {
  exits = roads.exits_of(lane)
  exits.first_where(link => is_best_exit(roads, exits, ahead, link.into))?.into
}

spec fn is_best_exit(roads: Network, exits: [Link], ahead: [RoadId], lane: Lane) -> Bool {
  ahead.first() == lane.road and every other in exits {
    if other.into.road == lane.road {
      if leads_on(roads, lane, ahead) == leads_on(roads, other.into, ahead) {
        lane.index <= other.into.index
      } else {
        leads_on(roads, lane, ahead)
      }
    }
  }
}

spec fn leads_on(roads: Network, lane: Lane, route: [RoadId]) -> Bool {
  route.size <= 1 or any link in roads.exits_of(lane) { link.into.road == route[1] }
}
