// The layout that vehicles drive on: roads of side-by-side lanes, and the junctions between lanes.

pub type Positive = Size where it >= 1

// Only means something to the network that returned it.
pub type RoadId = distinct Int

// A road's lanes are numbered from 0.
pub data Lane { road: RoadId, index: Size }

// A lane's cells are numbered from 0, in the direction of travel.
pub data Place { lane: Lane, cell: Size }

pub fn RoadId.lane(self, index: Size) -> Lane { Lane { road: self, index } }

pub fn Lane.at(self, cell: Size) -> Place {
  claim result.lane == self and result.cell == cell

  Place { lane: self, cell }
}

pub type LayoutError =
  | unknown_road(RoadId)
  | unknown_lane(Lane)
  | unknown_cell(Place)
  | already_joined(Lane)
  | repeated_feeder(Lane)
  | empty_route
  | not_joined(RoadId, RoadId)
  | too_short_to_change_lanes(RoadId)
  | too_late_to_change_lanes(Place)

pub Lane is Shown {
  fn text(self) -> Text { "lane {@index} of road {Int(@road)}" }
}

pub Place is Shown {
  fn text(self) -> Text { "cell {@cell} in {@lane}" }
}

pub LayoutError is Shown {
  fn text(self) -> Text {
    match self {
      :unknown_road(road) => "there's no road {Int(road)}"
      :unknown_lane(lane) => "there's no {lane}"
      :unknown_cell(place) => "there's no {place}"
      :already_joined(lane) => "{lane} already starts at a junction"
      :repeated_feeder(lane) => "{lane} is listed twice in one junction"
      :empty_route => "a route needs at least one road"
      :not_joined(from, to) => "road {Int(from)} doesn't lead to road {Int(to)}"
      :too_short_to_change_lanes(road) => "road {Int(road)} needs two cells for a change of lane"
      :too_late_to_change_lanes(place) =>
        "{place} is the road's last cell, and the vehicle's route needs a lower lane before it"
    }
  }
}

// A way out of a lane. `rank` is that lane's position in the junction's list, so 0 goes first.
internal data Link { into: Lane, rank: Size, is_merge: Bool }

// `feeders` are in order of priority.
type LaneEnds { feeders: List<Lane> = [], exits: List<Link> = [] }
type Road { cells: Positive, speed_limit: Positive, lanes: List<LaneEnds>, keep_clear: Bool }

pub type Network { roads: List<Road> }
  // Each way out of a lane agrees with the junction that it leads into.
  claim every lane: Lane {
    every link in exits_in(@roads, lane) { is_listed(lane, link, feeders_in(@roads, link.into)) }
  }

internal spec fn is_listed(lane: Lane, link: Link, feeders: [Lane]) -> Bool {
  feeders.find(lane) == link.rank and link.is_merge == (feeders.size > 1)
}

spec fn has_lane(roads: [Road], lane: Lane) -> Bool {
  0 <= Int(lane.road) < roads.size and lane.index < roads[Int(lane.road)].lanes.size
}

spec fn exits_in(roads: [Road], lane: Lane) -> [Link] {
  if has_lane(roads, lane) { roads[Int(lane.road)].lanes[lane.index].exits } else { [] }
}

spec fn feeders_in(roads: [Road], lane: Lane) -> [Lane] {
  if has_lane(roads, lane) { roads[Int(lane.road)].lanes[lane.index].feeders } else { [] }
}

// The traffic rules are stated in these four terms. The claims on `add_road` and `join` tie them
// to what the user passed in.
internal spec fn Network.length_of(self, road: RoadId) -> Int {
  if 0 <= Int(road) < @roads.size { @roads[Int(road)].cells } else { 0 }
}

internal spec fn Network.limit_of(self, road: RoadId) -> Int {
  if 0 <= Int(road) < @roads.size { @roads[Int(road)].speed_limit } else { 0 }
}

internal spec fn Network.is_marked(self, road: RoadId) -> Bool {
  0 <= Int(road) < @roads.size and @roads[Int(road)].keep_clear
}

internal spec fn Network.feeders_of(self, lane: Lane) -> [Lane] { feeders_in(@roads, lane) }

// Network's own claim ties each of these to `feeders_of`.
internal spec fn Network.exits_of(self, lane: Lane) -> [Link] { exits_in(@roads, lane) }

pub fn Network.new() -> Network { Network { roads: [] } }

// Adds a one-way road. Its speed limit is in cells per tick. With `keep_clear`, a vehicle drives
// onto it only if it has room to get clear of it.
pub fn Network.add_road(
  edit self,
  cells: Positive,
  speed_limit: Positive,
  lanes: Positive = 1,
  keep_clear: Bool = false,
) -> RoadId {
  claim (old self).length_of(result) == 0
  claim @length_of(result) == cells and @limit_of(result) == speed_limit
  claim every other: RoadId {
    other == result
      or (@length_of(other) == (old self).length_of(other)
        and @limit_of(other) == (old self).limit_of(other))
  }

  claim every road: RoadId {
    @is_marked(road) == if road == result { keep_clear } else { (old self).is_marked(road) }
  }

  claim every lane: Lane { @feeders_of(lane) == (old self).feeders_of(lane) }

  @roads.push(Road { cells, speed_limit, lanes: List.filled(lanes, LaneEnds {}), keep_clear })
  RoadId(@roads.size - 1)
}

// Joins the end of each feeder to the start of `into`. The feeders are in order of priority,
// highest first, so one call has to name them all. To make a fork, name a lane as a feeder in
// several calls.
pub fn Network.join(edit self, feeders: [Lane], into: Lane) fails LayoutError {
  claim if fails { identical(self, old self) }
  claim if succeeds {
    (old self).feeders_of(into).size == 0 and @feeders_of(into) == feeders
  }

  claim every other: Lane {
    other == into or @feeders_of(other) == (old self).feeders_of(other)
  }

  claim every road: RoadId {
    @length_of(road) == (old self).length_of(road) and @limit_of(road) == (old self).limit_of(road)
  }

  claim every road: RoadId { @is_marked(road) == (old self).is_marked(road) }

  @check_lane(into)
  if not @ends(into).feeders.is_empty() { fail :already_joined(into) }
  var seen = Set<Lane>()
  for rank, feeder in feeders {
    invariant every earlier in 0..rank {
      seen.has(feeders[earlier]) and feeders.find(feeders[earlier]) == earlier
    }

    @check_lane(feeder)
    if seen.has(feeder) { fail :repeated_feeder(feeder) }
    seen.add(feeder)
  }

  @ends(into).feeders = feeders
  for rank, feeder in feeders {
    @ends(feeder).exits.push(Link { into, rank, is_merge: feeders.size > 1 })
  }
}

fn Network.ends(self, lane: Lane) -> edit LaneEnds { @roads[Int(lane.road)].lanes[lane.index] }

internal fn Network.cells(self, road: RoadId) -> Positive { @roads[Int(road)].cells }

internal fn Network.speed_limit(self, road: RoadId) -> Positive { @roads[Int(road)].speed_limit }

internal fn Network.keeps_clear(self, road: RoadId) -> Bool { @roads[Int(road)].keep_clear }

internal fn Network.lane_count(self, road: RoadId) -> Size { @roads[Int(road)].lanes.size }

internal fn Network.lanes(self, road: RoadId) -> List<Lane> {
  List.filled_by(@lane_count(road), index => road.lane(index))
}

internal fn Network.exits(self, lane: Lane) -> [Link] {
  claim every link in result { is_listed(lane, link, @feeders_of(link.into)) }

  @ends(lane).exits
}

internal fn Network.feeders(self, lane: Lane) -> [Lane] { @ends(lane).feeders }

internal fn Network.leads_to(self, lane: Lane, road: RoadId) -> Bool {
  @exits(lane).any(link => link.into.road == road)
}

// Returns the index of the nearest lane that goes the route's way, or of the lower of two as near.
// `route` starts with the lane's own road. Any lane of the last road will do.
internal fn Network.needed_lane(self, lane: Lane, route: [RoadId]) -> Size {
  if route.size == 1 or @leads_to(lane, route[1]) { return lane.index }
  through_lanes = @lanes(lane.road).filter(other => @leads_to(other, route[1]))
  nearest = through_lanes.min_by(other => (other.index - lane.index).abs())
  nearest?.index else panic("a route is checked when its vehicle arrives")
}

internal fn Network.check_road(self, road: RoadId) fails LayoutError {
  if not 0 <= Int(road) < @roads.size { fail :unknown_road(road) }
}

internal fn Network.check_lane(self, lane: Lane) fails LayoutError {
  @check_road(lane.road)
  if lane.index >= @lane_count(lane.road) { fail :unknown_lane(lane) }
}

internal fn Network.check_place(self, place: Place) fails LayoutError {
  @check_lane(place.lane)
  if place.cell >= @cells(place.lane.road) { fail :unknown_cell(place) }
}

internal fn Network.check_route(self, route: [RoadId]) fails LayoutError {
  if route.is_empty() { fail :empty_route }
  for road in route { @check_road(road) }
  for leg in 1..route.size {
    (from, to) = (route[leg - 1], route[leg])
    through_lanes = @lanes(from).count(lane => @leads_to(lane, to))
    if through_lanes == 0 { fail :not_joined(from, to) }

    // On one cell, two vehicles that needed each other's lanes would block each other forever.
    if through_lanes < @lane_count(from) and @cells(from) == 1 {
      fail :too_short_to_change_lanes(from)
    }
  }
}

// Returns a table with this value for each cell, indexed by road, lane and cell.
internal fn Network.cell_table<T: Copy + Owned>(self, value: T) -> List<List<List<T>>> {
  @roads.map(road => List.filled(road.lanes.size, List.filled(road.cells, value)))
}
