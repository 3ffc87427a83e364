// What `tick` claims. Start here to read what's proved of the traffic.

part of simulation

// What a tick's caller doesn't see. `middle` is the simulation after the lane changes.
spec data Stages { middle: Simulation, hesitations: List<Bool>, moves: List<Move> }

spec fn is_lawful_tick(earlier: Simulation, later: Simulation) -> Bool {
  any stages: Stages { obeys_the_rules(earlier, later, stages) }
}

spec fn obeys_the_rules(earlier: Simulation, later: Simulation, stages: Stages) -> Bool {
  Stages { middle, hesitations, moves } = stages
  if hesitations.size != middle.fleet.travelers.size { return false }
  traffic = middle.snapshot()

  identical(later.network, earlier.network)
    and identical(later.signals, earlier.signals)
    // Up to the middle, vehicles only step sideways.
    and identical(
      (middle.network, middle.signals, middle.signs, middle.now, middle.fleet),
      (earlier.network, earlier.signals, earlier.signs, earlier.now, earlier.fleet),
    )
    and only_lanes_changed(earlier.snapshot(), traffic)
    // Nobody passes through anyone, or leaves their route.
    and traffic.can_all_drive(middle.network, moves)
    and paths_are_apart(moves)
    // Nobody runs a red signal or goes too fast.
    and middle.are_lawful(moves)
    // Nobody drives onto a marked road without room to get clear of it.
    and middle.keep_roads_clear(moves)
    // Nobody passes a sign while they have a rival, or a stop sign without standing at it.
    and middle.obey_signs(moves)
    // The moves are what the drivers wanted, but for those who lost a merge.
    and middle.plan_moves(hesitations) returns _
    and priority_decides(middle.network, middle.plan_moves(hesitations), moves)
    // They're the moves that were really made.
    and every at, move in moves {
      has_moved(traffic, later.snapshot(), traffic.travelers.key_at(at), move)
    }
    and entries_give_way(middle, later, moves)
}

// This doesn't call `scene`, so that a slip there can't change the claims too.
spec fn Simulation.true_scene(self) -> Scene {
  Scene {
    network: @network,
    occupancy: @occupancy,
    fleet: @fleet,
    signals: @signals,
    signs: @signs,
    now: @now,
  }
}

spec fn Simulation.are_lawful(self, moves: [Move]) -> Bool {
  moves.size == @fleet.travelers.size and every at, move in moves {
    is_lawful(@true_scene(), @fleet.travelers[@fleet.travelers.key_at(at)], move)
  }
}

spec fn Simulation.keep_roads_clear(self, moves: [Move]) -> Bool {
  moves.size == @fleet.travelers.size and every at, move in moves {
    id = @fleet.travelers.key_at(at)
    Traveler { vehicle, leg, .. } = @fleet.travelers[id]
    leg < vehicle.route.size
      and enters_only_with_room(
        @network,
        @occupancy,
        id,
        vehicle.length,
        vehicle.route[leg..],
        move.path,
      )
  }
}

spec fn Simulation.obey_signs(self, moves: [Move]) -> Bool {
  moves.size == @fleet.travelers.size and every at, move in moves {
    id = @fleet.travelers.key_at(at)
    Traveler { vehicle, speed, .. } = @fleet.travelers[id]
    obeys_signs(@true_scene(), id, speed, vehicle.caution, move)
  }
}

// Whoever stops waiting has entered, on a cell that nobody else used, and nobody else appears.
spec fn entries_give_way(middle: Simulation, later: Simulation, moves: [Move]) -> Bool {
  every id: VehicleId {
    if not middle.fleet.travelers.has(id) and later.fleet.travelers.has(id) {
      middle.fleet.is_waiting(id)
        and later.snapshot().cells(id).last() is some(entrance)
        and later.snapshot().has_entered(id, entrance.lane)
        and is_unused(middle.occupancy, moves, entrance)
    } else {
      later.fleet.is_waiting(id) == middle.fleet.is_waiting(id)
    }
  }
}

spec fn names_those_who_left(earlier: Simulation, later: Simulation, trips: [Trip]) -> Bool {
  every id: VehicleId {
    trips.any(trip => trip.id == id)
      == (earlier.fleet.travelers.has(id) and not later.fleet.travelers.has(id))
  }
}

proof fn is_witness(earlier: Simulation, later: Simulation, stages: Stages) {
  require obeys_the_rules(earlier, later, stages)
  claim is_lawful_tick(earlier, later)
}

proof fn settled_moves_are_lawful(simulation: Simulation, plans: [Move], moves: [Move]) {
  require simulation.are_lawful(plans), priority_decides(simulation.network, plans, moves)
  claim simulation.are_lawful(moves)
}

proof fn settled_moves_keep_roads_clear(simulation: Simulation, plans: [Move], moves: [Move]) {
  require simulation.keep_roads_clear(plans), priority_decides(simulation.network, plans, moves)
  claim simulation.keep_roads_clear(moves)
}

proof fn settled_moves_obey_signs(simulation: Simulation, plans: [Move], moves: [Move]) {
  require simulation.obey_signs(plans), priority_decides(simulation.network, plans, moves)
  claim simulation.obey_signs(moves)
}
