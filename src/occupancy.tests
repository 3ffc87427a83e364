fn empty_lane() -> (Occupancy, List<Place>) {
  var roads = Network()
  lane = roads.add_road(4, 5).lane(0)
  (Occupancy(roads), List.filled_by(4, cell => lane.at(cell)))
}

test "a vehicle grows to its length, and then frees the cells behind it" {
  var (occupancy, cells) = empty_lane()
  id = VehicleId(7)
  for cell in cells[..3] { occupancy.advance(id, 2, cell) }
  expect occupancy.body(id) == cells[1..3]
  expect cells.map(cell => occupancy.holder(cell)) == [none, id, id, none]
}

test "removing a vehicle frees only its own cells" {
  var (occupancy, cells) = empty_lane()
  for at, cell in cells { occupancy.advance(VehicleId(at / 2), 2, cell) }
  occupancy.remove(VehicleId(0))
  expect cells.map(cell => occupancy.is_free(cell)) == [true, true, false, false]
}
