test "a junction ranks its feeders in the order given" {
  var network = Network()
  wide = network.add_road(9, 5, lanes: 2)
  narrow = network.add_road(9, 5)
  into = narrow.lane(0)
  network.join([wide.lane(1), wide.lane(0)], into)
  expect network.exits(wide.lane(1)) == [Link { into, rank: 0, is_merge: true }]
  expect network.exits(wide.lane(0)) == [Link { into, rank: 1, is_merge: true }]
}

test "a lane can fork" {
  var network = Network()
  stem = network.add_road(9, 5)
  branch = network.add_road(9, 5)
  network.join([stem.lane(0)], branch.lane(0))
  network.join([stem.lane(0)], stem.lane(0))
  expect network.leads_to(stem.lane(0), branch) and network.leads_to(stem.lane(0), stem)
  expect not network.leads_to(branch.lane(0), stem)
}

test "a junction with an unknown lane or an unclear priority is refused" {
  var network = Network()
  road = network.add_road(9, 5)
  lane = road.lane(0)
  stranger = RoadId(each(-1, 1))
  expect network.join([stranger.lane(0)], lane) fails :unknown_road(_)
  expect network.join([lane], road.lane(1)) fails :unknown_lane(_)
  expect network.join([lane, lane], lane) fails :repeated_feeder(_)
  network.join([lane], lane)
  expect network.join([lane], lane) fails :already_joined(_)
}
