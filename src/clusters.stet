// Finds the groups of slow, close vehicles at one moment. jams.stet follows them over time.

import ./driving { choose_exit }
import ./fleet { Fleet, Traveler }
import ./network { Network, Place, RoadId }
import ./occupancy { Occupancy, VehicleId }

// What counts as a jam.
pub data JamRule {
  // A vehicle is crawling at this speed or less, unless that's as fast as it's allowed to go.
  crawl_speed: Size = 1,
  // The most free cells that there can be between one crawling vehicle and the next in a jam.
  max_gap: Size = 3,
  // How many it takes to form a jam. It then lasts while two remain, so that a wave that thins out
  // for a moment keeps its id.
  min_vehicles: Size = 3,
}

internal fn JamRule.can_last(self, vehicles: Size) -> Bool {
  vehicles > 0 and vehicles >= min(@min_vehicles, 2)
}

// `depth` is how many cells its front is behind the cluster's front.
internal data Member { id: VehicleId, speed: Size, depth: Int }

// The members are in order of depth. `is_loop` says that they go all the way around one.
internal data Cluster {
  members: List<Member>,
  front: Place,
  back: Place,
  length: Int,
  is_loop: Bool,
}

// A vehicle up ahead, and the distance from front to front.
data Ahead { id: VehicleId, distance: Int }

internal fn find_clusters(
  roads: Network,
  occupancy: Occupancy,
  fleet: Fleet,
  rule: JamRule,
) -> List<Cluster> {
  var leaders = Map<VehicleId, Ahead?>()
  for id, traveler in fleet.travelers {
    front = occupancy.front(id)
    if is_crawling(traveler, roads.speed_limit(front.lane.road), rule) {
      leaders[id] = leader(roads, occupancy, front, traveler.route_left(), rule.max_gap)
    }
  }

  var groups = Map<VehicleId, List<Member>>()
  for id, head in find_heads(leaders) {
    member = Member { id, speed: fleet.travelers[id].speed, depth: head.distance }
    groups.get_or_insert(head.id, []).push(member)
  }

  groups.retain((_, members) => rule.can_last(members.size))
  groups.map((head, members) => {
    is_loop = leaders[head] is some(next) and leaders.has(next.id)
    measure(occupancy, members.sorted_by(member => member.depth), is_loop)
  })
}

fn is_crawling(traveler: Traveler, speed_limit: Size, rule: JamRule) -> Bool {
  traveler.speed <= rule.crawl_speed
    and traveler.speed < min(traveler.vehicle.top_speed, speed_limit)
}

// Returns the next vehicle along the route, if it's close enough.
fn leader(
  roads: Network,
  occupancy: Occupancy,
  front: Place,
  route: [RoadId],
  max_gap: Size,
) -> Ahead? {
  var here = front, leg = 0
  for gap in 0..=max_gap {
    if here.cell + 1 < roads.cells(here.lane.road) {
      here.cell += 1
    } else {
      leg += 1
      if leg == route.size { return none }
      here = (try choose_exit(roads, here.lane, route[leg..])).into.at(0)
    }

    id = occupancy.holder(here) else continue
    body = occupancy.body(id)
    touched = body.find(here) else panic("a cell's holder covers it")
    return Ahead { id, distance: gap + span(body[touched..]) }
  }

  none
}

// Returns how many cells of road these cover, counting those that are side by side as one.
fn span(body: [Place]) -> Int {
  var cells = 1
  for at in 1..body.size {
    if body[at].cell != body[at - 1].cell or body[at].lane.road != body[at - 1].lane.road {
      cells += 1
    }
  }

  cells
}

// Follows each crawling vehicle's leaders to the last that's crawling, visiting each vehicle once.
// A jam all the way around a loop has no real head, so it gets the vehicle where the walk closes.
fn find_heads(leaders: Map<VehicleId, Ahead?>) -> Map<VehicleId, Ahead> {
  var heads = Map<VehicleId, Ahead>()
  for start, _ in leaders {
    var walked = Map<VehicleId, Ahead>(), id = start
    while not heads.has(id) {
      if leaders[id] is some(next)
          and leaders.has(next.id)
          and next.id != id
          and not walked.has(next.id) {
        walked[id] = next
        id = next.id
      } else {
        heads[id] = Ahead { id, distance: 0 }
      }
    }

    for (follower, next) in reverse walked.into_list() {
      head = heads[next.id]
      heads[follower] = Ahead { id: head.id, distance: head.distance + next.distance }
    }
  }

  heads
}

fn measure(occupancy: Occupancy, take members: List<Member>, is_loop: Bool) -> Cluster {
  reaches = members.map(member => member.depth + span(occupancy.body(member.id)))
  last = reaches.find_max_by(reach => reach) else panic("a cluster has members")
  Cluster {
    front: occupancy.front(members[0].id),
    back: occupancy.body(members[last].id)[0],
    length: reaches[last],
    members,
    is_loop,
  }
}
