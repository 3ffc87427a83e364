// Which vehicle is on which cell. This is the only record of where vehicles are, and it's kept in a
// module of its own so that no other code can put two on one cell.

import ./network { Network, Place, Positive }

// Vehicles are numbered from 0, in the order that they arrive.
pub type VehicleId = distinct Int

// Indexed by road, lane and cell.
type Grid = List<List<List<VehicleId?>>>

// A body lists a vehicle's cells from its back to its front.
internal type Occupancy { grid: Grid, bodies: Map<VehicleId, List<Place>> }
  claim every id, body in @bodies {
    every place in body { is_held_by(@grid, place, id) }
  }
  claim every place: Place {
    every id: VehicleId {
      if is_held_by(@grid, place, id) { @bodies.has(id) and @bodies[id].has(place) }
    }
  }
  claim every _, body in @bodies {
    every i in 0..body.size {
      every j in 0..i { body[i] != body[j] }
    }
  }

spec fn is_held_by(grid: Grid, place: Place, id: VehicleId?) -> Bool {
  road = Int(place.lane.road)
  0 <= road < grid.size
    and place.lane.index < grid[road].size
    and place.cell < grid[road][place.lane.index].size
    and grid[road][place.lane.index][place.cell] == id
}

internal spec fn Occupancy.cells_of(self, id: VehicleId) -> [Place] {
  if @bodies.has(id) { @bodies[id] } else { [] }
}

internal spec fn Occupancy.is_vacant(self, place: Place) -> Bool {
  claim if result {
    every id: VehicleId { not @cells_of(id).has(place) }
  }

  is_held_by(@grid, place, none)
}

internal spec fn Occupancy.holds_no_other(self, place: Place, id: VehicleId) -> Bool {
  claim if result {
    every other: VehicleId { other == id or not @cells_of(other).has(place) }
  }

  is_held_by(@grid, place, none) or is_held_by(@grid, place, id)
}

// A vehicle could drive along this path without finding any cell taken, even by itself.
internal spec fn Occupancy.is_clear(self, path: [Place]) -> Bool {
  every at, place in path {
    @is_vacant(place) and every earlier in 0..at { path[earlier] != place }
  }
}

// The cells of a vehicle of this length, once its front has driven along a path.
internal spec fn trail(cells: [Place], path: [Place], length: Size) -> [Place] {
  track = cells + path
  track[max(track.size - length, 0)..]
}

internal fn Occupancy.new(network: Network) -> Occupancy {
  Occupancy { grid: network.cell_table<VehicleId?>(none), bodies: Map() }
}

internal fn Occupancy.holder(self, place: Place) -> VehicleId? {
  @grid[Int(place.lane.road)][place.lane.index][place.cell]
}

internal fn Occupancy.is_free(self, place: Place) -> Bool {
  claim result == @is_vacant(place)

  @holder(place) is none
}

internal fn Occupancy.has(self, id: VehicleId) -> Bool { @bodies.has(id) }

internal fn Occupancy.body(self, id: VehicleId) -> [Place] { @bodies[id] }

internal fn Occupancy.front(self, id: VehicleId) -> Place {
  @bodies[id].last() else panic("a body has at least one cell")
}

// Moves a vehicle's front onto a free cell, and the rest follows in its tracks. A vehicle that's
// still driving in from outside grows until it has its full length.
internal fn Occupancy.advance(edit self, id: VehicleId, length: Positive, onto: Place) {
  require @is_free(onto)
  proved require @is_vacant(onto)
  claim every place: Place {
    if (old self).is_vacant(place) and place != onto { @is_vacant(place) }
  }

  claim @has(id) and @front(id) == onto
  claim if (old self).cells_of(id).size <= length {
    @cells_of(id) == trail((old self).cells_of(id), [onto], length)
  }

  claim every other: VehicleId {
    other == id or @bodies.get(other) == (old @bodies).get(other)
  }

  edit body = @bodies.get_or_insert(id, [])
  if body.size >= length { set_holder(edit @grid, body.remove(0), none) }
  body.push(onto)
  set_holder(edit @grid, onto, id)
}

internal fn Occupancy.drive_along(edit self, id: VehicleId, length: Positive, path: [Place]) {
  proved require @cells_of(id).size <= length and @is_clear(path)
  claim every place: Place {
    if (old self).is_vacant(place) and not path.has(place) { @is_vacant(place) }
  }

  claim @cells_of(id) == trail((old self).cells_of(id), path, length)
  claim every other: VehicleId {
    other == id or @cells_of(other) == (old self).cells_of(other)
  }

  for place in path { @advance(id, length, place) }
}

internal fn Occupancy.remove(edit self, id: VehicleId) {
  require @has(id)
  claim not @has(id)
  claim every place in (old self).cells_of(id) { @is_vacant(place) }
  claim every place: Place {
    if (old self).is_vacant(place) { @is_vacant(place) }
  }

  claim every other: VehicleId {
    other == id or @bodies.get(other) == (old @bodies).get(other)
  }

  for at, place in @bodies[id] {
    invariant every other, body in @bodies {
      other == id or every kept in body { is_held_by(@grid, kept, other) }
    }

    invariant every freed in @bodies[id][..at] { is_held_by(@grid, freed, none) }
    invariant every cell: Place {
      every holder: VehicleId {
        if is_held_by(@grid, cell, holder) { is_held_by(old @grid, cell, holder) }
      }
    }

    set_holder(edit @grid, place, none)
  }

  @bodies.swap_remove(id)
}

internal fn Occupancy.remove_all(edit self, ids: [VehicleId]) {
  claim @has_all_but(ids, old self)

  for id in ids { @remove(id) }
}

// These vehicles' cells have been freed since `earlier`, and everyone else's are as they were.
internal spec fn Occupancy.has_all_but(self, ids: [VehicleId], earlier: Occupancy) -> Bool {
  every id: VehicleId {
    if ids.has(id) {
      not @has(id) and every place in earlier.cells_of(id) { @is_vacant(place) }
    } else {
      @cells_of(id) == earlier.cells_of(id)
    }
  }
}

fn set_holder(edit grid: Grid, place: Place, holder: VehicleId?) {
  grid[Int(place.lane.road)][place.lane.index][place.cell] = holder
}
