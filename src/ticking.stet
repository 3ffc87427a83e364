// The stages of one tick.

part of simulation

// `hesitations` and the moves made from it are in the order of the fleet's travelers.
fn Simulation.run_tick(edit self, hesitations: [Bool]) -> Report {
  proved require hesitations.size == @fleet.travelers.size
  proved require every at, hesitates in hesitations {
    hesitates or @fleet.travelers.value_at(at).vehicle.dawdle != 1.0
  }

  claim @counts().arrived == (old self).counts().arrived
  claim @counts().finished == (old self).counts().finished + result.trips.size
  claim @now == old @now + 1 and is_lawful_tick(old self, self)
  claim names_those_who_left(old self, self, result.trips)
  claim breakdowns_stay_put(old self, self)

  @change_lanes()
  spec middle = self
  var moves = @plan_moves(hesitations)
  spec plans = moves
  settle_merges(edit moves)
  proof settling_obeys_priority(@network, plans, moves)
  proof settled_moves_can_be_driven(@network, @snapshot(), plans, moves)
  proof settled_moves_are_lawful(self, plans, moves)
  proof settled_moves_keep_roads_clear(self, plans, moves)
  proof settled_moves_obey_signs(self, plans, moves)
  prove every at, move in moves {
    if plans[at].speed == 0 { move.speed == 0 and move.path.size == 0 }
  }

  entrances = @open_entrances(moves)

  @now += 1
  trips = @carry_out(moves)
  @admit(entrances)
  crawling = find_clusters(@network, @occupancy, @fleet, @jam_rule)
  jam_events = @jam_tracker.update(crawling, @jam_rule.min_vehicles, @now)

  prove every at, move in moves {
    has_moved(middle.snapshot(), @snapshot(), middle.fleet.travelers.key_at(at), move)
  }

  prove entries_give_way(middle, self, moves)
  prove obeys_the_rules(old self, self, Stages { middle, hesitations, moves })
  proof is_witness(old self, self, Stages { middle, hesitations, moves })
  Report { trips, jam_events }
}

fn Simulation.scene(self) -> Scene {
  Scene {
    network: @network,
    occupancy: @occupancy,
    fleet: @fleet,
    signals: @signals,
    signs: @signs,
    now: @now,
  }
}

// `at` is a position in the order of the fleet's travelers.
fn Simulation.driver(self, at: Size) -> Driver {
  Driver(@fleet.travelers.key_at(at), @fleet.travelers.value_at(at), @occupancy)
}

// Vehicles take turns, so that two can't pick one cell, and a platoon doesn't swerve as one.
fn Simulation.change_lanes(edit self) {
  spec earlier = (old self).snapshot()
  claim only_lanes_changed(earlier, @snapshot())
  claim breakdowns_stay_put(old self, self)

  for turn, id in @fleet.travelers.keys() {
    invariant every done in 0..turn { took_turn(earlier, @snapshot(), done) }
    invariant every next in turn..earlier.travelers.size {
      is_unchanged(earlier, @snapshot(), earlier.travelers.key_at(next))
    }

    if choose_change(@scene(), @driver(turn)) is some(side) {
      @occupancy.advance(id, @fleet.travelers.value_at(turn).vehicle.length, side)
    }
  }
}

fn Simulation.plan_moves(self, hesitations: [Bool]) -> List<Move> {
  proved require hesitations.size == @fleet.travelers.size
  claim @snapshot().can_all_drive(@network, result)
  claim every plan in result { bids_truly(@network, plan) }
  claim @are_lawful(result)
  claim @keep_roads_clear(result)
  claim every at, plan in result {
    if hesitations[at] { plan.speed <= @fleet.travelers.value_at(at).speed }
  }

  List.filled_by(hesitations.size, at => { driving.plan(@scene(), @driver(at), hesitations[at]) })
}

// Returns the lanes where a waiting vehicle can enter. It gives way to all that are on the road.
fn Simulation.open_entrances(self, moves: [Move]) -> List<Lane> {
  claim every lane in result { is_unused(@occupancy, moves, lane.at(0)) }
  claim every at, lane in result {
    every earlier in 0..at { result[earlier] != lane }
  }

  var taken = Set<Lane>()
  for move in moves {
    for place in move.path {
      if place.cell == 0 { taken.add(place.lane) }
    }
  }

  @fleet.lanes_with_queues().filter(lane => @occupancy.is_free(lane.at(0)) and not taken.has(lane))
}

// Returns the trips that the moves finish.
fn Simulation.carry_out(edit self, moves: [Move]) -> List<Trip> {
  proved require @snapshot().can_all_drive(@network, moves) and paths_are_apart(moves)
  claim every place: Place {
    if is_unused(old @occupancy, moves, place) { @occupancy.is_vacant(place) }
  }

  spec earlier = (old self).snapshot()
  claim every at, move in moves {
    has_moved(earlier, @snapshot(), earlier.travelers.key_at(at), move)
  }

  claim every id, _ in @fleet.travelers { earlier.travelers.has(id) }
  claim every id: VehicleId { @fleet.is_waiting(id) == (old @fleet).is_waiting(id) }
  claim names_those_who_left(old self, self, result)
  claim @fleet.arrived == old @fleet.arrived
  claim @fleet.finished == old @fleet.finished + result.size

  for at, move in moves {
    spec later = Snapshot { occupancy: @occupancy, travelers: @fleet.travelers }

    invariant every place: Place {
      if is_unused(earlier.occupancy, moves[..at], place) { @occupancy.is_vacant(place) }
    }

    invariant @fleet.travelers.keys() == earlier.travelers.keys()
    invariant every done in 0..at {
      has_advanced(earlier, later, earlier.travelers.key_at(done), moves[done])
    }

    invariant every next in at..moves.size {
      is_unchanged(earlier, later, earlier.travelers.key_at(next))
    }

    invariant every id: VehicleId {
      earlier.travelers.has(id) or is_unchanged(earlier, later, id)
    }

    prove every place in move.path { is_unused(earlier.occupancy, moves[..at], place) }
    advance(edit @occupancy, edit @fleet, edit @flow, @fleet.travelers.key_at(at), move)
  }

  spec advanced = Snapshot { occupancy: @occupancy, travelers: @fleet.travelers }
  prove every at, move in moves {
    advanced.has_landed(@network, earlier.travelers.key_at(at), move)
  } by {
    stays_on_route(@network, earlier, advanced, earlier.travelers.key_at(at), move)
  }

  prove every id: VehicleId {
    if earlier.travelers.position(id) is some(at) { advanced.has_landed(@network, id, moves[at]) }
  }

  @fleet.retire(@now)
}

// Each vehicle is as it was, or else was waiting and has entered one of these lanes.
spec fn only_entered(earlier: Simulation, later: Simulation, lanes: [Lane]) -> Bool {
  every id: VehicleId {
    if not earlier.fleet.travelers.has(id) and later.fleet.travelers.has(id) {
      earlier.fleet.is_waiting(id) and any lane in lanes { later.snapshot().has_entered(id, lane) }
    } else {
      later.fleet.is_waiting(id) == earlier.fleet.is_waiting(id)
        and is_unchanged(earlier.snapshot(), later.snapshot(), id)
    }
  }
}

fn Simulation.admit(edit self, entrances: [Lane]) {
  proved require every at, lane in entrances {
    @occupancy.is_vacant(lane.at(0)) and every earlier in 0..at { entrances[earlier] != lane }
  }

  claim only_entered(old self, self, entrances)

  for at, lane in entrances {
    invariant every next in at..entrances.size { @occupancy.is_vacant(entrances[next].at(0)) }

    @admit_one(lane)
  }
}

fn Simulation.admit_one(edit self, lane: Lane) {
  proved require @occupancy.is_vacant(lane.at(0))
  claim only_entered(old self, self, [lane])

  id = @fleet.admit(lane, @now)
  @occupancy.advance(id, @fleet.travelers[id].vehicle.length, lane.at(0))
}
