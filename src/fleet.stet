// Every vehicle that has arrived, as it goes from waiting to traveling to finished, or is removed.

part fleet_removal

import ./membership { is_among }
import ./network { Lane, RoadId }
import ./occupancy { VehicleId }
import ./queue { Queue }
import ./vehicle { Counts, NoSuchVehicle, Trip, Vehicle }

type Arrival { lane: Lane, vehicle: Vehicle, at: Int }

// `leg` is the position in the route of the road that its front is on.
internal data Traveler {
  vehicle: Vehicle,
  arrived_at: Int,
  entered_at: Int,
  speed: Size,
  leg: Size = 0,
}

internal fn Traveler.route_left(self) -> [RoadId] { @vehicle.route[@leg..] }

fn Traveler.is_done(self) -> Bool { @leg == @vehicle.route.size }

internal type Fleet {
  pub readonly next_id: Int = 0,
  pub readonly arrived: Int = 0,
  waiting: Map<VehicleId, Arrival> = Map(),
  // A lane gets one when a vehicle first arrives there, and keeps it even once it has emptied.
  queues: Map<Lane, Queue> = Map(),
  // In the order that they got on the road.
  pub readonly travelers: Map<VehicleId, Traveler> = Map(),
  pub readonly finished: Int = 0,
  // No traveler is faster, which limits how far back a driver has to look.
  pub readonly highest_speed: Size = 0,
}
  claim every _, traveler in @travelers { traveler.speed <= @highest_speed }
  claim @arrived == @waiting.size + @travelers.size + @finished
  // Each waiting vehicle is in its own lane's queue, and nobody else is in one.
  claim every id, arrival in @waiting {
    starts_in(arrival.vehicle, arrival.lane)
      and @queues.has(arrival.lane)
      and @queues[arrival.lane].has(id)
  }
  claim every lane, queue in @queues {
    every id: VehicleId {
      if queue.has(id) { @waiting.has(id) and @waiting[id].lane == lane }
    }
  }
  // No vehicle is counted twice.
  claim every id, _ in @travelers { Int(id) < @next_id }
  claim every id, _ in @waiting { Int(id) < @next_id and not @travelers.has(id) }

internal spec fn starts_in(vehicle: Vehicle, lane: Lane) -> Bool {
  vehicle.route.first() == lane.road and vehicle.lane == lane.index
}

internal spec fn Fleet.has_had_arrivals(self, lane: Lane) -> Bool { @queues.has(lane) }

internal spec fn Fleet.is_waiting(self, id: VehicleId) -> Bool { @waiting.has(id) }

internal fn Fleet.new() -> Fleet { Fleet {} }

internal fn Fleet.counts(self) -> Counts {
  claim result.arrived == result.waiting + result.traveling + result.finished
  claim result.arrived == @arrived and result.finished == @finished

  Counts {
    arrived: @arrived,
    waiting: @waiting.size,
    traveling: @travelers.size,
    finished: @finished,
  }
}

internal fn Fleet.enqueue(edit self, lane: Lane, take vehicle: Vehicle, now: Int) -> VehicleId {
  proved require starts_in(vehicle, lane)
  claim Int(result) == old @next_id
  claim every id: VehicleId {
    @is_waiting(id) == (id == result or (old self).is_waiting(id))
  }

  id = VehicleId(@next_id)
  @next_id += 1
  @arrived += 1
  @waiting[id] = Arrival { lane, vehicle, at: now }
  @queues.get_or_insert(lane, Queue()).add(id)
  id
}

// Returns the lanes where vehicles are waiting, with the longest wait first.
internal fn Fleet.lanes_with_queues(self) -> List<Lane> {
  claim every at, lane in result {
    every earlier in 0..at { result[earlier] != lane }
  }

  lanes = @queues.filter_map((lane, queue) => if queue.is_empty() { none } else { lane })
  lanes.sorted_by(lane => Int(@queues[lane].first()))
}

// Starts the first vehicle in a lane's queue. Driving onto the first cell is a move of one cell.
internal fn Fleet.admit(edit self, lane: Lane, now: Int) -> VehicleId {
  claim (old self).has_had_arrivals(lane) and not (old @travelers).has(result)
  claim (old self).is_waiting(result)
  claim every id, arrival in old @waiting { arrival.lane != lane or Int(result) <= Int(id) }
  claim every id: VehicleId {
    @is_waiting(id) == (id != result and (old self).is_waiting(id))
  }

  claim @travelers.get(result) is some(traveler)
    and traveler.leg == 0
    and traveler.speed == 1
    and starts_in(traveler.vehicle, lane)
  claim every other: VehicleId {
    other == result or identical(@travelers.get(other), (old @travelers).get(other))
  }

  id = @queues[lane].first()
  @queues[lane].remove(id)
  Arrival { vehicle, at, .. } = @waiting.swap_remove(id) else panic("whoever is queued is waiting")
  add_new(edit @travelers, id, Traveler { vehicle, arrived_at: at, entered_at: now, speed: 1 })
  @highest_speed = max(@highest_speed, 1)
  id
}

// Adds a vehicle that's already on the road, standing still.
internal fn Fleet.add_standing(edit self, take vehicle: Vehicle, now: Int) -> VehicleId {
  id = VehicleId(@next_id)
  @next_id += 1
  @arrived += 1
  add_new(edit @travelers, id, Traveler { vehicle, arrived_at: now, entered_at: now, speed: 0 })
  id
}

// The `proved require` makes each caller show that it overwrites nobody.
fn add_new(edit travelers: Map<VehicleId, Traveler>, id: VehicleId, take traveler: Traveler) {
  proved require not travelers.has(id)

  travelers[id] = traveler
}

internal fn Fleet.record_move(edit self, id: VehicleId, speed: Size, roads_left_behind: Size) {
  edit traveler = @travelers[id]
  traveler.speed = speed
  traveler.leg += roads_left_behind
  @highest_speed = max(@highest_speed, speed)
}

// Removes the vehicles that have left their last road behind.
internal fn Fleet.retire(edit self, now: Int) -> List<Trip> {
  claim @finished == old @finished + result.size
  claim every id: VehicleId {
    result.any(trip => trip.id == id) == ((old @travelers).has(id) and not @travelers.has(id))
  }

  claim every id: VehicleId {
    was = (old @travelers).get(id)
    if was is some(traveler) and traveler.is_done() {
      not @travelers.has(id)
    } else {
      identical(@travelers.get(id), was)
    }
  }

  trips = @travelers.filter((_, traveler) => traveler.is_done()).map((id, traveler) => {
    Trip { id, arrived_at: traveler.arrived_at, entered_at: traveler.entered_at, finished_at: now }
  })

  @travelers.retain((_, traveler) => not traveler.is_done())
  spec entries = (old @travelers).entry_list()
  prove trips.size == entries.count(entry => entry.value.is_done())
  prove @travelers.size == entries.count(entry => not entry.value.is_done())
  @finished += trips.size
  @highest_speed = highest_speed_of(@travelers)
  trips
}

fn highest_speed_of(travelers: Map<VehicleId, Traveler>) -> Size {
  claim every _, traveler in travelers { traveler.speed <= result }

  var highest: Size = 0
  for _, traveler in travelers { highest = max(highest, traveler.speed) }
  highest
}
