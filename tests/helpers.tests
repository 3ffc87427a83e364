import traffic { Place, RoadId, Simulation, Trip, Vehicle, VehicleId }

// Runs some ticks in which only a vehicle whose `dawdle` is 1 hesitates.
pub fn run(edit sim: Simulation, ticks: Int) -> ignorable List<Trip> {
  var trips = List<Trip>()
  for _ in 0..ticks { trips.append(sim.tick(_ => 0.999).trips) }
  trips
}

pub fn front_after(edit sim: Simulation, id: VehicleId, ticks: Int) -> Place? {
  run(edit sim, ticks)
  sim.position(id)?.front
}

pub fn car(route: [RoadId], length: Int = 1) -> Vehicle { Vehicle { route, length, dawdle: 0.0 } }

pub fn parked(route: [RoadId]) -> Vehicle { Vehicle { route, dawdle: 1.0 } }

// Places a breakdown on each of these cells of the road's first lane.
pub fn park(edit sim: Simulation, road: RoadId, cells: [Int]) {
  for at in cells { sim.place(parked([road]), at) }
}

pub fn cell(road: RoadId, index: Int) -> Place { road.lane(0).at(index) }
