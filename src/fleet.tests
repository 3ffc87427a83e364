test "vehicles enter in the order that they arrived, and are counted at each stage" {
  lane = RoadId(0).lane(0)
  var fleet = Fleet()
  first = fleet.enqueue(lane, Vehicle { route: [lane.road] }, 2)
  _ = fleet.enqueue(lane, Vehicle { route: [lane.road] }, 3)
  expect fleet.admit(lane, 5) == first
  expect fleet.retire(6).is_empty()
  expect fleet.counts() == Counts { arrived: 2, waiting: 1, traveling: 1, finished: 0 }

  fleet.record_move(first, 4, 1)
  times = fleet.retire(9).map(trip => (trip.waiting_time(), trip.travel_time(), trip.total_time()))
  expect times == [(3, 4, 7)]
  expect fleet.counts() == Counts { arrived: 2, waiting: 1, traveling: 0, finished: 1 }

  expect fleet.lanes_with_queues() == [lane]
  _ = fleet.admit(lane, 9)
  expect fleet.lanes_with_queues().is_empty()
}
