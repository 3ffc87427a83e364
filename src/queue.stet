// The vehicles that are waiting to enter one lane. Ids rise as vehicles arrive, so sorting by id
// keeps them in order of arrival, and any of them can be found quickly.

import sorted { SortedMap }
import ./occupancy { VehicleId }

internal type Queue { ids: SortedMap<Int, ()> }
  claim @ids.is_valid()

internal spec fn Queue.has(self, id: VehicleId) -> Bool {
  any entry in @ids.entries() { entry.key == Int(id) }
}

internal fn Queue.new() -> Queue {
  claim every id: VehicleId { not result.has(id) }

  Queue { ids: SortedMap.new() }
}

internal fn Queue.is_empty(self) -> Bool { @ids.is_empty() }

internal fn Queue.first(self) -> VehicleId {
  claim @has(result)
  claim every id: VehicleId {
    if @has(id) { Int(result) <= Int(id) }
  }

  VehicleId(@ids.first()?.key else panic("nobody is waiting there"))
}

internal fn Queue.add(edit self, id: VehicleId) {
  claim every other: VehicleId { @has(other) == (other == id or (old self).has(other)) }

  _ = @ids.put(Int(id), ())
}

internal fn Queue.remove(edit self, id: VehicleId) {
  claim every other: VehicleId { @has(other) == (other != id and (old self).has(other)) }

  _ = @ids.remove(Int(id))
}
