// Finds the groups of slow, close vehicles at one moment. jams.stet follows them over time.

import ./fleet { Fleet, Traveler }
import ./forks { choose_exit }
import ./network { Network, Place, RoadId }
import ./occupancy { Occupancy, VehicleId }

// What counts as a jam.
pub data JamRule {
  // A vehicle is crawling at this speed or less, unless that's as fast as it's allowed to go.
  crawl_speed: Size = 1,
  // The most free cells that there can be between one crawling vehicle and the next in a jam.
  max_gap: Size = 3,
  // How many it takes to form a jam. It then lasts while two remain, so that a wave that thins out
  // for a moment keeps its id.
  min_vehicles: Size = 3,
}

internal fn JamRule.can_last(self, vehicles: Size) -> Bool {
  vehicles > 0 and vehicles >= min(@min_vehicles, 2)
}

// `depth` is how many cells its front is behind the cluster's front.
internal data Member { id: VehicleId, speed: Size, depth: Int }

// The members are in order of depth. `is_loop` says that they go all the way around one.
internal data Cluster {
  members: List<Member>,
  front: Place,
  back: Place,
  length: Int,
  is_loop: Bool,
}

// The next vehicle along a route, which is close and crawling. `distance` is from front to front,
// and `entered` has the roads that the way between them enters.
data Leader { id: VehicleId, distance: Int, entered: List<RoadId> }

// Has every crawling vehicle, and so every leader.
type Leaders = Map<VehicleId, Leader?>

// A vehicle is in the cluster that has `head` at its front, and is `depth` cells behind that.
data Membership { head: VehicleId, depth: Int }

internal fn find_clusters(
  roads: Network,
  occupancy: Occupancy,
  fleet: Fleet,
  rule: JamRule,
) -> List<Cluster> {
  var leaders = Leaders()
  for id, traveler in fleet.travelers {
    front = occupancy.front(id)
    if is_crawling(traveler, roads.speed_limit(front.lane.road), rule) {
      leaders[id] = find_leader(roads, occupancy, fleet, front, traveler.route_left(), rule)
    }
  }

  var groups = Map<VehicleId, List<Member>>()
  for id, membership in find_memberships(leaders) {
    member = Member { id, speed: fleet.travelers[id].speed, depth: membership.depth }
    groups.get_or_insert(membership.head, []).push(member)
  }

  groups.retain((_, members) => rule.can_last(members.size))
  groups.map((head, members) => {
    is_loop = leaders[head] is not none
    measure(roads, occupancy, leaders, members.sorted_by(member => member.depth), is_loop)
  })
}

fn is_crawling(traveler: Traveler, speed_limit: Size, rule: JamRule) -> Bool {
  traveler.speed <= rule.crawl_speed
    and traveler.speed < min(traveler.vehicle.top_speed, speed_limit)
}

// Returns the next vehicle along the route, if it's close enough and crawling.
fn find_leader(
  roads: Network,
  occupancy: Occupancy,
  fleet: Fleet,
  front: Place,
  route: [RoadId],
  rule: JamRule,
) -> Leader? {
  var here = front, leg = 0
  for gap in 0..=rule.max_gap {
    if here.cell + 1 < roads.cells(here.lane.road) {
      here.cell += 1
    } else {
      leg += 1
      if leg == route.size { return none }
      here = (try choose_exit(roads, here.lane, route[leg..])).into.at(0)
    }

    id = occupancy.holder(here) else continue
    body = occupancy.body(id)
    limit = roads.speed_limit(body[body.size - 1].lane.road)
    if not is_crawling(fleet.travelers[id], limit, rule) { return none }

    touched = body.find(here) else panic("a cell's holder covers it")
    var entered = copy route[1..leg + 1]
    entered.append(roads_entered(body[touched..]))
    return Leader { id, distance: gap + span(body[touched..]), entered }
  }

  none
}

// Returns the distance along these cells of a vehicle, including both ends. A step sideways adds
// nothing, but a second lap does, so this can be more than `cells_of_road` would count.
fn span(body: [Place]) -> Int {
  var cells = 1
  for at in 1..body.size {
    if not is_side_by_side(body[at - 1], body[at]) { cells += 1 }
  }

  cells
}

fn is_side_by_side(a: Place, b: Place) -> Bool { a.cell == b.cell and a.lane.road == b.lane.road }

// Returns the road beyond each junction that these cells of a vehicle lie across.
fn roads_entered(body: [Place]) -> List<RoadId> {
  var entered = List<RoadId>()
  for at in 1..body.size {
    if body[at].cell == 0 and not is_side_by_side(body[at - 1], body[at]) {
      entered.push(body[at].lane.road)
    }
  }

  entered
}

// Follows each crawling vehicle's leaders to the last, visiting each vehicle once. A jam all the
// way around a loop has no real head, so it gets the vehicle where the walk closes.
fn find_memberships(leaders: Leaders) -> Map<VehicleId, Membership> {
  var found = Map<VehicleId, Membership>()
  for start, _ in leaders {
    // Each vehicle that this walk has passed, with the distance to its leader.
    var walked = Map<VehicleId, Int>(), id = start
    while not found.has(id) {
      if leaders[id] is some(next) and next.id != id and not walked.has(next.id) {
        walked[id] = next.distance
        id = next.id
      } else {
        found[id] = Membership { head: id, depth: 0 }
      }
    }

    var membership = found[id]
    for (follower, distance) in reverse walked.into_list() {
      membership.depth += distance
      found[follower] = membership
    }
  }

  found
}

fn measure(
  roads: Network,
  occupancy: Occupancy,
  leaders: Leaders,
  take members: List<Member>,
  is_loop: Bool,
) -> Cluster {
  reaches = members.map(member => member.depth + span(occupancy.body(member.id)))
  last = reaches.find_max_by(reach => reach) else panic("a cluster has members")
  (head, tail) = (members[0].id, members[last].id)
  (front, back) = (occupancy.front(head), occupancy.body(tail)[0])

  var entered = roads_entered(occupancy.body(tail)), id = tail
  while id != head {
    next = leaders[id] else panic("a member's leaders lead to its cluster's head")
    entered.extend(next.entered)
    id = next.id
  }

  Cluster { front, back, length: cells_of_road(roads, back, entered, front), members, is_loop }
}

// Counts the different cells of road on a way from `back` to `front` that enters these roads.
fn cells_of_road(roads: Network, back: Place, entered: [RoadId], front: Place) -> Int {
  if entered.is_empty() { return front.cell - back.cell + 1 }
  var passed = Map.of_pairs([(back.lane.road, roads.cells(back.lane.road) - back.cell)])
  for road in entered[..entered.size - 1] { passed.get_or_insert(road, 0) += roads.cells(road) }
  passed.get_or_insert(front.lane.road, 0) += front.cell + 1

  // The way is the end of one road, some whole roads and the start of another. So it passes a cell
  // twice only on a road that it covers from end to end.
  passed.map((road, cells) => min(cells, roads.cells(road))).sum()
}
