// Every vehicle that has arrived, as it goes from waiting to traveling to finished, or is removed.

import ./membership { is_among }
import ./network { Lane, Positive, RoadId }
import ./occupancy { VehicleId }
import ./queue { Queue }

pub type Chance = F64 where 0.0 <= it <= 1.0

pub data Vehicle {
  // The roads to drive, in order. Name a ring road once for each lap.
  route: List<RoadId>,
  // The lane that it starts in, on its first road.
  lane: Size = 0,
  // In cells.
  length: Positive = 1,
  // In cells per tick. By default, only the roads limit it.
  top_speed: Positive = Size.largest(),
  // How likely it is to hesitate in a tick. With 1, it's a breakdown once its speed is 0, and never
  // moves again, even sideways.
  dawdle: Chance = 0.25,
  // Whether it changes lanes to go faster. Either way, it does when its route needs it to.
  overtakes: Bool = true,
  // How many ticks it adds to the gap of each sign that it obeys.
  caution: Size = 0,
}

// A finished trip. Each time is the number of ticks that had been run by then.
pub data Trip { id: VehicleId, arrived_at: Int, entered_at: Int, finished_at: Int }

pub fn Trip.waiting_time(self) -> Int { @entered_at - @arrived_at }

pub fn Trip.travel_time(self) -> Int { @finished_at - @entered_at }

pub fn Trip.total_time(self) -> Int { @finished_at - @arrived_at }

// A removed vehicle is in none of these, not even `arrived`.
pub data Counts { arrived: Int, waiting: Int, traveling: Int, finished: Int }

pub data NoSuchVehicle { id: VehicleId }

pub NoSuchVehicle is Shown {
  fn text(self) -> Text { "there's no vehicle {Int(@id)} waiting or traveling" }
}

type Arrival { lane: Lane, vehicle: Vehicle, at: Int }

// `leg` is the position in the route of the road that its front is on.
internal data Traveler {
  vehicle: Vehicle,
  arrived_at: Int,
  entered_at: Int,
  speed: Size,
  leg: Size = 0,
}

internal fn Traveler.route_left(self) -> [RoadId] { @vehicle.route[@leg..] }

fn Traveler.is_done(self) -> Bool { @leg == @vehicle.route.size }

internal type Fleet {
  pub readonly next_id: Int = 0,
  pub readonly arrived: Int = 0,
  waiting: Map<VehicleId, Arrival> = Map(),
  queues: Map<Lane, Queue> = Map(),
  // In the order that they got on the road.
  pub readonly travelers: Map<VehicleId, Traveler> = Map(),
  pub readonly finished: Int = 0,
  // No traveler is faster, which limits how far back a driver has to look.
  pub readonly highest_speed: Size = 0,
}
  claim every _, traveler in @travelers { traveler.speed <= @highest_speed }
  claim @arrived == @waiting.size + @travelers.size + @finished
  // Each waiting vehicle is in its own lane's queue, and nobody else is in one.
  claim every id, arrival in @waiting {
    starts_in(arrival.vehicle, arrival.lane)
      and @queues.has(arrival.lane)
      and @queues[arrival.lane].has(id)
  }
  claim every lane, queue in @queues {
    every id: VehicleId {
      if queue.has(id) { @waiting.has(id) and @waiting[id].lane == lane }
    }
  }
  // No vehicle is counted twice.
  claim every id, _ in @travelers { Int(id) < @next_id }
  claim every id, _ in @waiting { Int(id) < @next_id and not @travelers.has(id) }

internal spec fn starts_in(vehicle: Vehicle, lane: Lane) -> Bool {
  vehicle.route.first() == lane.road and vehicle.lane == lane.index
}

internal spec fn Fleet.has_queue(self, lane: Lane) -> Bool { @queues.has(lane) }

internal spec fn Fleet.is_waiting(self, id: VehicleId) -> Bool { @waiting.has(id) }

// It has just the other vehicles of `earlier`, as they were and in the same order. A queue's order
// is always that of its ids.
internal spec fn Fleet.has_all_but(self, ids: [VehicleId], earlier: Fleet) -> Bool {
  identical(
    @travelers.entry_list(),
    earlier.travelers.entry_list().filter(entry => not ids.has(entry.key)),
  ) and waits_without(@waiting, ids, earlier.waiting)
}

spec fn waits_without(
  waiting: Map<VehicleId, Arrival>,
  ids: [VehicleId],
  earlier: Map<VehicleId, Arrival>,
) -> Bool {
  every id: VehicleId {
    if ids.has(id) { not waiting.has(id) } else { identical(waiting.get(id), earlier.get(id)) }
  }
}

internal fn Fleet.new() -> Fleet { Fleet {} }

internal fn Fleet.counts(self) -> Counts {
  claim result.arrived == result.waiting + result.traveling + result.finished
  claim result.arrived == @arrived and result.finished == @finished

  Counts {
    arrived: @arrived,
    waiting: @waiting.size,
    traveling: @travelers.size,
    finished: @finished,
  }
}

internal fn Fleet.enqueue(edit self, lane: Lane, take vehicle: Vehicle, now: Int) -> VehicleId {
  proved require starts_in(vehicle, lane)
  claim Int(result) == old @next_id
  claim every id: VehicleId {
    @is_waiting(id) == (id == result or (old self).is_waiting(id))
  }

  id = VehicleId(@next_id)
  @next_id += 1
  @arrived += 1
  @waiting[id] = Arrival { lane, vehicle, at: now }
  @queues.get_or_insert(lane, Queue()).add(id)
  id
}

// Returns the lanes where vehicles are waiting, with the longest wait first.
internal fn Fleet.lanes_with_queues(self) -> List<Lane> {
  claim every at, lane in result {
    every earlier in 0..at { result[earlier] != lane }
  }

  lanes = @queues.filter_map((lane, queue) => if queue.is_empty() { none } else { lane })
  lanes.sorted_by(lane => Int(@queues[lane].first()))
}

// Starts the first vehicle in a lane's queue. Driving onto the first cell is a move of one cell.
internal fn Fleet.admit(edit self, lane: Lane, now: Int) -> VehicleId {
  claim (old self).has_queue(lane) and not (old @travelers).has(result)
  claim (old self).is_waiting(result)
  claim every id, arrival in old @waiting { arrival.lane != lane or Int(result) <= Int(id) }
  claim every id: VehicleId {
    @is_waiting(id) == (id != result and (old self).is_waiting(id))
  }

  claim @travelers.get(result) is some(traveler)
    and traveler.leg == 0
    and traveler.speed == 1
    and starts_in(traveler.vehicle, lane)
  claim every other: VehicleId {
    other == result or identical(@travelers.get(other), (old @travelers).get(other))
  }

  id = @queues[lane].first()
  @queues[lane].remove(id)
  Arrival { vehicle, at, .. } = @waiting.swap_remove(id) else panic("whoever is queued is waiting")
  add_new(edit @travelers, id, Traveler { vehicle, arrived_at: at, entered_at: now, speed: 1 })
  @highest_speed = max(@highest_speed, 1)
  id
}

// Adds a vehicle that's already on the road, standing still.
internal fn Fleet.add_standing(edit self, take vehicle: Vehicle, now: Int) -> VehicleId {
  id = VehicleId(@next_id)
  @next_id += 1
  @arrived += 1
  add_new(edit @travelers, id, Traveler { vehicle, arrived_at: now, entered_at: now, speed: 0 })
  id
}

fn add_new(edit travelers: Map<VehicleId, Traveler>, id: VehicleId, take traveler: Traveler) {
  require not travelers.has(id)
  proved require not travelers.has(id)

  travelers[id] = traveler
}

// Removing these in turn would be refused at this position, if it got that far.
internal spec fn Fleet.would_refuse(self, ids: [VehicleId], at: Int) -> Bool {
  id = ids.get(at) else return false
  not (@is_waiting(id) or @travelers.has(id)) or ids[..at].has(id)
}

// Forgets some waiting or traveling vehicles, and keeps the others in order.
internal fn Fleet.remove_all(edit self, ids: [VehicleId]) fails NoSuchVehicle {
  claim succeeds == every at in 0..ids.size { not (old self).would_refuse(ids, at) }
  claim if fails { identical(self, old self) }
  claim if succeeds {
    @has_all_but(ids, old self) and @arrived == old @arrived - ids.size
  }

  claim every lane: Lane { @has_queue(lane) == (old self).has_queue(lane) }

  @check_removals(ids)
  @remove_waiting(ids)
  @remove_travelers(ids)
}

fn Fleet.check_removals(self, ids: [VehicleId]) fails NoSuchVehicle {
  claim succeeds == every at in 0..ids.size { not @would_refuse(ids, at) }

  var seen = Set<VehicleId>()
  for at, id in ids {
    invariant every other: VehicleId { seen.has(other) == ids[..at].has(other) }
    invariant every done in 0..at { not @would_refuse(ids, done) }

    if seen.has(id) or not (@waiting.has(id) or @travelers.has(id)) { fail NoSuchVehicle { id } }
    seen.add(id)
  }
}

// Removes those of these vehicles that are waiting.
fn Fleet.remove_waiting(edit self, ids: [VehicleId]) {
  proved require are_distinct(ids)
  claim @arrived == old @arrived - ids.count(id => (old @waiting).has(id))
  claim waits_without(@waiting, ids, old @waiting)
  claim every lane: Lane { @has_queue(lane) == (old self).has_queue(lane) }

  for at, id in ids {
    invariant @arrived == old @arrived - ids[..at].count(done => (old @waiting).has(done))
    invariant waits_without(@waiting, ids[..at], old @waiting)
    invariant every lane: Lane { @has_queue(lane) == (old self).has_queue(lane) }

    arrival = @waiting.swap_remove(id) else continue
    @queues[arrival.lane].remove(id)
    @arrived -= 1
  }
}

// Removes those that are traveling. If there are any, that goes through all the travelers.
fn Fleet.remove_travelers(edit self, ids: [VehicleId]) {
  proved require are_distinct(ids)
  claim @arrived == old @arrived - ids.count(id => (old @travelers).has(id))
  claim identical(
    @travelers.entry_list(),
    (old @travelers).entry_list().filter(entry => not ids.has(entry.key)),
  )

  traveling = ids.count(id => @travelers.has(id))
  proof each_id_names_one_traveler(@travelers, ids)
  if traveling == 0 { return }
  removed = Set.of(ids)
  @travelers.retain((id, _) => not is_among(id, removed))
  @arrived -= traveling
}

spec fn are_distinct(ids: [VehicleId]) -> Bool {
  every at, id in ids { not ids[..at].has(id) }
}

proof fn each_id_names_one_traveler(travelers: Map<VehicleId, Traveler>, ids: [VehicleId]) {
  require are_distinct(ids)
  claim travelers.entry_list().count(entry => not ids.has(entry.key))
    == travelers.size - ids.count(id => travelers.has(id))

  last = ids.last() else return
  (rest, entries) = (ids[..ids.size - 1], travelers.entry_list())
  each_id_names_one_traveler(travelers, rest)
  if travelers.position(last) is some(at) {
    count_differs_at(entries, at, entry => not ids.has(entry.key), entry => not rest.has(entry.key))
  } else {
    count_same(entries, entry => not ids.has(entry.key), entry => not rest.has(entry.key))
  }
}

internal fn Fleet.record_move(edit self, id: VehicleId, speed: Size, roads_left_behind: Size) {
  edit traveler = @travelers[id]
  traveler.speed = speed
  traveler.leg += roads_left_behind
  @highest_speed = max(@highest_speed, speed)
}

// Removes the vehicles that have left their last road behind.
internal fn Fleet.retire(edit self, now: Int) -> List<Trip> {
  claim @finished == old @finished + result.size
  claim every id: VehicleId {
    result.any(trip => trip.id == id) == ((old @travelers).has(id) and not @travelers.has(id))
  }

  claim every id: VehicleId {
    was = (old @travelers).get(id)
    if was is some(traveler) and traveler.is_done() {
      not @travelers.has(id)
    } else {
      identical(@travelers.get(id), was)
    }
  }

  trips = @travelers.filter((_, traveler) => traveler.is_done()).map((id, traveler) => {
    Trip { id, arrived_at: traveler.arrived_at, entered_at: traveler.entered_at, finished_at: now }
  })

  @travelers.retain((_, traveler) => not traveler.is_done())
  spec entries = (old @travelers).entry_list()
  prove trips.size == entries.count(entry => entry.value.is_done())
  prove @travelers.size == entries.count(entry => not entry.value.is_done())
  @finished += trips.size
  @highest_speed = highest_speed_of(@travelers)
  trips
}

fn highest_speed_of(travelers: Map<VehicleId, Traveler>) -> Size {
  claim every _, traveler in travelers { traveler.speed <= result }

  var highest: Size = 0
  for _, traveler in travelers { highest = max(highest, traveler.speed) }
  highest
}
