// Which way a vehicle goes at a fork, and where it waits if it's in the wrong lane for that.

import ./fork_rules { next_lane }
import ./network { Lane, Link, Network, Place, RoadId }

// A vehicle that needs a lower lane stays off the road's last cell. Otherwise it could end up
// beside one that needs its lane, with neither able to move again.
internal fn must_hold_back(roads: Network, place: Place, route: [RoadId]) -> Bool {
  place.cell == roads.cells(place.lane.road) - 1
    and roads.needed_lane(place.lane, route) < place.lane.index
}

// Chooses a way from a lane onto the first of the roads ahead. A lane that leads on to the second
// is best, since it saves a lane change.
internal fn choose_exit(roads: Network, lane: Lane, ahead: [RoadId]) -> Link? {
  claim result?.into == next_lane(roads, lane, ahead)

  exits = roads.exits(lane).filter(link => link.into.road == ahead[0])
  exits.min_by(link => {
    needs_change = ahead.size > 1 and not roads.leads_to(link.into, ahead[1])
    (needs_change, link.into.index)
  })
}
