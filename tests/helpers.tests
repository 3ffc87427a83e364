import traffic { Simulation, Trip }

// Runs some ticks in which only a vehicle whose `dawdle` is 1 hesitates.
pub fn run(edit sim: Simulation, ticks: Int) -> ignorable List<Trip> {
  var trips = List<Trip>()
  for _ in 0..ticks { trips.append(sim.tick(_ => 0.999).trips) }
  trips
}
