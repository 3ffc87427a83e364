// The fourth rule: each vehicle carries out its move.

import ./driving { Move }
import ./fleet { Fleet }
import ./flow { Flow }
import ./network { Place }
import ./occupancy { Occupancy, VehicleId }
import ./tick_rules { Snapshot, has_advanced, is_unchanged }

internal fn advance(
  edit occupancy: Occupancy,
  edit fleet: Fleet,
  edit flow: Flow,
  id: VehicleId,
  move: Move,
) {
  proved require fleet.travelers.get(id) is some(traveler)
    and occupancy.cells_of(id).size <= traveler.vehicle.length
  proved require occupancy.is_clear(move.path)
  claim every place: Place {
    if (old occupancy).is_vacant(place) and not move.path.has(place) { occupancy.is_vacant(place) }
  }

  spec earlier = Snapshot { occupancy: old occupancy, travelers: old fleet.travelers }
  claim has_advanced(earlier, Snapshot { occupancy, travelers: fleet.travelers }, id, move)
  claim every other: VehicleId {
    other == id or is_unchanged(earlier, Snapshot { occupancy, travelers: fleet.travelers }, other)
  }

  claim fleet.travelers.keys() == (old fleet.travelers).keys()

  occupancy.drive_along(id, fleet.travelers[id].vehicle.length, move.path)
  if move.finishes() { occupancy.remove(id) }
  count_flow(edit flow, move)
  junctions = move.path.count(place => place.cell == 0)
  fleet.record_move(id, move.speed, junctions + Int(move.finishes()))
}

fn count_flow(edit flow: Flow, move: Move) {
  var front = move.start
  for place in move.path {
    flow.record(front)
    front = place
  }

  if move.finishes() { flow.record(front) }
}
