// What a tick does to all the vehicles. These are only for claims, and never run.

import ./collision_proofs { paths_are_apart, settled_paths_are_apart, starts_are_apart }
import ./driving { Move }
import ./fleet { Traveler, starts_in }
import ./merge_rules { priority_decides, stops_before }
import ./network { Lane, Network, Place }
import ./occupancy { Occupancy, VehicleId, trail }
import ./road_rules { drives_off, is_cell, junctions_crossed, keeps_to_route, skips_no_cell }

// The traveling vehicles at one moment.
internal spec data Snapshot { occupancy: Occupancy, travelers: Map<VehicleId, Traveler> }

internal spec fn Snapshot.cells(self, id: VehicleId) -> [Place] { @occupancy.cells_of(id) }

// It has from one cell up to its length, and its front is on the road that its route has reached.
internal spec fn is_on_route(roads: Network, traveler: Traveler, cells: [Place]) -> Bool {
  front = cells.last() else return false
  cells.size <= traveler.vehicle.length
    and is_cell(roads, front)
    and traveler.vehicle.route.get(traveler.leg) == front.lane.road
}

// Every traveler is on its route, and no other vehicle has any cells.
internal spec fn Snapshot.is_in_order(self, roads: Network) -> Bool {
  every id: VehicleId {
    if @travelers.get(id) is some(traveler) {
      is_on_route(roads, traveler, @cells(id))
    } else {
      @cells(id).size == 0
    }
  }
}

internal spec fn is_unchanged(earlier: Snapshot, later: Snapshot, id: VehicleId) -> Bool {
  later.cells(id) == earlier.cells(id)
    and identical(later.travelers.get(id), earlier.travelers.get(id))
}

spec fn is_beside(side: Place, front: Place) -> Bool {
  side.lane.road == front.lane.road
    and side.cell == front.cell
    and (side.lane.index - front.lane.index).abs() == 1
}

// The traveler whose turn this is stayed put, or its front stepped onto the cell beside it. Nobody
// whose turn was still to come was on that cell, so two can't swap places.
internal spec fn took_turn(earlier: Snapshot, later: Snapshot, turn: Int) -> Bool {
  if not 0 <= turn < earlier.travelers.size { return false }
  id = earlier.travelers.key_at(turn)
  later.cells(id) == earlier.cells(id) or is_sidestep(earlier, turn, later.cells(id))
}

spec fn is_sidestep(earlier: Snapshot, turn: Int, cells: [Place]) -> Bool {
  entry = earlier.travelers.entry_list().get(turn) else return false
  front = earlier.cells(entry.key).last() else return false
  side = cells.last() else return false
  is_beside(side, front)
    and cells == trail(earlier.cells(entry.key), [side], entry.value.vehicle.length)
    and every next in turn..earlier.travelers.size {
      not earlier.cells(earlier.travelers.key_at(next)).has(side)
    }
}

internal spec fn only_lanes_changed(earlier: Snapshot, later: Snapshot) -> Bool {
  identical(later.travelers, earlier.travelers)
    and every turn in 0..earlier.travelers.size { took_turn(earlier, later, turn) }
}

// The move starts at this vehicle's front, and goes along its route one free cell at a time.
internal spec fn Snapshot.can_drive(self, roads: Network, id: VehicleId, move: Move) -> Bool {
  traveler = @travelers.get(id) else return false
  @cells(id).last() == move.start
    and skips_no_cell(roads, move)
    and every place in move.path { @occupancy.is_vacant(place) }
    and traveler.leg < traveler.vehicle.route.size
    and keeps_to_route(roads, traveler.vehicle.route[traveler.leg..], move)
}

// There's such a move for each traveler, in their order.
internal spec fn Snapshot.can_all_drive(self, roads: Network, moves: [Move]) -> Bool {
  moves.size == @travelers.size
    and every at, move in moves { @can_drive(roads, @travelers.key_at(at), move) }
}

// Nobody is on this cell, and none of these moves touches it.
internal spec fn is_unused(occupancy: Occupancy, moves: [Move], place: Place) -> Bool {
  occupancy.is_vacant(place) and every move in moves { not move.path.has(place) }
}

// The vehicle has made exactly this move. If it drove off, it has no cells, but isn't retired yet.
internal spec fn has_advanced(
  earlier: Snapshot,
  later: Snapshot,
  id: VehicleId,
  move: Move,
) -> Bool {
  was = earlier.travelers.get(id) else return false
  traveler = later.travelers.get(id) else return false
  cells: [Place] = if drives_off(move) {
    []
  } else {
    trail(earlier.cells(id), move.path, was.vehicle.length)
  }

  later.cells(id) == cells
    and traveler.leg == was.leg + junctions_crossed(move.path) + Int(drives_off(move))
    and identical(traveler, Traveler { ..was, speed: move.speed, leg: traveler.leg })
}

// The vehicle has made exactly this move, and is no longer traveling if it drove off.
internal spec fn has_moved(earlier: Snapshot, later: Snapshot, id: VehicleId, move: Move) -> Bool {
  if drives_off(move) {
    not later.travelers.has(id)
  } else {
    has_advanced(earlier, later, id, move)
  }
}

// The vehicle has just driven onto the first cell of this lane, which is the one that it asked for.
internal spec fn Snapshot.has_entered(self, id: VehicleId, lane: Lane) -> Bool {
  traveler = @travelers.get(id) else return false
  @cells(id) == [lane.at(0)]
    and starts_in(traveler.vehicle, lane)
    and traveler.leg == 0
    and traveler.speed == 1
}

// A move leaves a vehicle on its route, or past the end of it just if it drove off.
internal proof fn stays_on_route(
  roads: Network,
  earlier: Snapshot,
  later: Snapshot,
  id: VehicleId,
  move: Move,
) {
  require earlier.is_in_order(roads),
    earlier.can_drive(roads, id, move),
    has_advanced(earlier, later, id, move)
  claim later.has_landed(roads, id, move)
}

internal spec fn Snapshot.has_landed(self, roads: Network, id: VehicleId, move: Move) -> Bool {
  traveler = @travelers.get(id) else return false
  if drives_off(move) {
    traveler.leg == traveler.vehicle.route.size and @cells(id).size == 0
  } else {
    is_on_route(roads, traveler, @cells(id))
  }
}

internal proof fn settled_moves_can_be_driven(
  roads: Network,
  traffic: Snapshot,
  plans: [Move],
  moves: [Move],
) {
  require traffic.is_in_order(roads), traffic.can_all_drive(roads, plans)
  require priority_decides(roads, plans, moves)
  claim traffic.can_all_drive(roads, moves) and paths_are_apart(moves)

  prove every at, move in moves {
    move == plans[at] or stops_before(move, plans[at], move.speed)
  }

  prove every at, move in moves { traffic.can_drive(roads, traffic.travelers.key_at(at), move) }

  prove starts_are_apart(moves)

  settled_paths_are_apart(roads, plans, moves)
}
