// What a driver knows when it makes a choice: the roads and traffic around it, and its own state.

import ./fleet { Fleet, Traveler }
import ./network { Lane, Network, Place, RoadId }
import ./occupancy { Occupancy, VehicleId }
import ./sign { Sign }
import ./sign_rules { nobody_stands_on }
import ./signal { Signal }
import ./vehicle { Vehicle }

// What a driver can see.
internal data Scene {
  network: read Network,
  occupancy: read Occupancy,
  fleet: read Fleet,
  signals: read Map<Lane, Signal>,
  signs: read Map<Lane, Sign>,
  now: Size,
}

internal fn Scene.is_green(self, lane: Lane) -> Bool {
  claim result == (not @signals.has(lane) or @signals[lane].is_green(@now))

  signal = @signals.get(lane) else return true
  signal.is_green(@now)
}

internal fn Scene.speed_of(self, id: VehicleId) -> Size { @fleet.travelers[id].speed }

// Which other vehicles are in a driver's way: all of them, or just those at speed 0.
internal type Obstacles = everyone | standing

// Says whether the lane has no such obstacle for this vehicle, from one cell up to just before
// `end`.
internal fn Scene.is_clear(
  self,
  id: VehicleId,
  from: Place,
  end: Size,
  obstacles: Obstacles,
) -> Bool {
  claim if obstacles is :everyone {
    result == every cell in from.cell..end { @occupancy.holds_no_other(from.lane.at(cell), id) }
  }

  claim if obstacles is :standing and nobody_stands_on(self, id, from.lane, from.cell, end) {
    result
  }

  for cell in from.cell..end {
    other = @occupancy.holder(from.lane.at(cell)) else continue
    if other != id and (obstacles is :everyone or @speed_of(other) == 0) { return false }
  }

  true
}

// `route` is what's left of it, starting with the road that `front` is on.
internal data Driver {
  id: VehicleId,
  vehicle: read Vehicle,
  front: Place,
  route: [RoadId],
  speed: Size,
}

internal fn Driver.new(id: VehicleId, traveler: Traveler, occupancy: Occupancy) -> Driver {
  Driver {
    id,
    vehicle: traveler.vehicle,
    front: occupancy.front(id),
    route: traveler.route_left(),
    speed: traveler.speed,
  }
}

// A vehicle that always hesitates can't pull away once it has stopped.
internal fn Driver.has_broken_down(self) -> Bool { @speed == 0 and @vehicle.dawdle == 1.0 }
