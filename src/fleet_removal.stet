// Takes waiting and traveling vehicles out of the fleet.

part of fleet

// It has just the other vehicles of `earlier`, as they were and in the same order. A queue's order
// is always that of its ids.
internal spec fn Fleet.has_all_but(self, ids: [VehicleId], earlier: Fleet) -> Bool {
  identical(
    @travelers.entry_list(),
    earlier.travelers.entry_list().filter(entry => not ids.has(entry.key)),
  ) and waits_without(@waiting, ids, earlier.waiting)
}

spec fn waits_without(
  waiting: Map<VehicleId, Arrival>,
  ids: [VehicleId],
  earlier: Map<VehicleId, Arrival>,
) -> Bool {
  every id: VehicleId {
    if ids.has(id) { not waiting.has(id) } else { identical(waiting.get(id), earlier.get(id)) }
  }
}

// Removing these in turn would be refused at this position, if it got that far.
internal spec fn Fleet.would_refuse(self, ids: [VehicleId], at: Int) -> Bool {
  id = ids.get(at) else return false
  not (@is_waiting(id) or @travelers.has(id)) or ids[..at].has(id)
}

// Forgets some waiting or traveling vehicles, and keeps the others in order.
internal fn Fleet.remove_all(edit self, ids: [VehicleId]) fails NoSuchVehicle {
  claim succeeds == every at in 0..ids.size { not (old self).would_refuse(ids, at) }
  claim if fails { identical(self, old self) }
  claim if succeeds {
    @has_all_but(ids, old self) and @arrived == old @arrived - ids.size
  }

  claim every lane: Lane { @has_had_arrivals(lane) == (old self).has_had_arrivals(lane) }

  @check_removals(ids)
  @remove_waiting(ids)
  @remove_travelers(ids)
}

fn Fleet.check_removals(self, ids: [VehicleId]) fails NoSuchVehicle {
  claim succeeds == every at in 0..ids.size { not @would_refuse(ids, at) }

  var seen = Set<VehicleId>()
  for at, id in ids {
    invariant every other: VehicleId { seen.has(other) == ids[..at].has(other) }

    if seen.has(id) or not (@waiting.has(id) or @travelers.has(id)) { fail NoSuchVehicle { id } }
    seen.add(id)
  }
}

// Removes those of these vehicles that are waiting.
fn Fleet.remove_waiting(edit self, ids: [VehicleId]) {
  proved require are_distinct(ids)
  claim @arrived == old @arrived - ids.count(id => (old @waiting).has(id))
  claim waits_without(@waiting, ids, old @waiting)
  claim every lane: Lane { @has_had_arrivals(lane) == (old self).has_had_arrivals(lane) }

  for at, id in ids {
    invariant @arrived == old @arrived - ids[..at].count(done => (old @waiting).has(done))
    invariant waits_without(@waiting, ids[..at], old @waiting)
    invariant every lane: Lane { @has_had_arrivals(lane) == (old self).has_had_arrivals(lane) }

    arrival = @waiting.swap_remove(id) else continue
    @queues[arrival.lane].remove(id)
    @arrived -= 1
  }
}

// Removes those that are traveling. If there are any, that goes through all the travelers.
fn Fleet.remove_travelers(edit self, ids: [VehicleId]) {
  proved require are_distinct(ids)
  claim @arrived == old @arrived - ids.count(id => (old @travelers).has(id))
  claim identical(
    @travelers.entry_list(),
    (old @travelers).entry_list().filter(entry => not ids.has(entry.key)),
  )

  traveling = ids.count(id => @travelers.has(id))
  proof each_id_names_one_traveler(@travelers, ids)
  if traveling == 0 { return }
  removed = Set.of(ids)
  @travelers.retain((id, _) => not is_among(id, removed))
  @arrived -= traveling
}

spec fn are_distinct(ids: [VehicleId]) -> Bool {
  every at, id in ids { not ids[..at].has(id) }
}

proof fn each_id_names_one_traveler(travelers: Map<VehicleId, Traveler>, ids: [VehicleId]) {
  require are_distinct(ids)
  claim travelers.entry_list().count(entry => not ids.has(entry.key))
    == travelers.size - ids.count(id => travelers.has(id))

  last = ids.last() else return
  (rest, entries) = (ids[..ids.size - 1], travelers.entry_list())
  each_id_names_one_traveler(travelers, rest)
  if travelers.position(last) is some(at) {
    count_differs_at(entries, at, entry => not ids.has(entry.key), entry => not rest.has(entry.key))
  } else {
    count_same(entries, entry => not ids.has(entry.key), entry => not rest.has(entry.key))
  }
}
