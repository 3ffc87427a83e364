import ./vehicle { Vehicle }

// Stands a vehicle on each list of cells, all bound for the same road next.
fn clusters_of(roads: Network, next: RoadId, bodies: [List<Place>]) -> List<Cluster> {
  var cells = Occupancy(roads), vehicles = Fleet()
  for body in bodies {
    id = vehicles.add_standing(Vehicle { route: [body[body.size - 1].lane.road, next] }, 0)
    for place in body { cells.advance(id, body.size, place) }
  }

  find_clusters(roads, cells, vehicles, JamRule {})
}

fn Cluster.depths(self) -> List<Int> { @members.map(member => member.depth) }

test "a wide gap ends a cluster, and one vehicle isn't enough" {
  var roads = Network()
  lane = roads.add_road(30, 5).lane(0)
  bodies = [0, 5, 1, 10, 11, 20].map(cell => List.filled(1, lane.at(cell)))
  [cluster, pair] = clusters_of(roads, lane.road, bodies) else panic("expected two clusters")
  expect cluster.depths() == [0, 4, 5] and pair.depths() == [0, 1]
  expect cluster.front == lane.at(5) and cluster.back == lane.at(0) and cluster.length == 6
}

test "a cluster reaches back through a merge, and past a truck that's changing lanes" {
  var roads = Network()
  wide = roads.add_road(9, 5, lanes: 2)
  (left, right) = (wide.lane(0), wide.lane(1))
  narrow = roads.add_road(9, 5).lane(0)
  roads.join([left, right], narrow)
  truck: List<Place> = [right.at(5), right.at(6), left.at(6), left.at(7)]
  bodies: List<List<Place>> = [[narrow.at(0)], [right.at(8)], truck, [right.at(3), right.at(4)]]
  [cluster] = clusters_of(roads, narrow.road, bodies) else panic("expected one cluster")
  expect cluster.depths() == [0, 1, 2, 5]
  expect cluster.back == right.at(3) and cluster.length == 7
}

test "a full ring is one cluster" {
  var roads = Network()
  ring = roads.add_road(4, 5).lane(0)
  roads.join([ring], ring)
  bodies = List.filled_by(4, cell => List.filled(1, ring.at(cell)))
  expect clusters_of(roads, ring.road, bodies).map(cluster => cluster.depths()) == [[0, 1, 2, 3]]
}

test "a vehicle that's going as fast as it may isn't crawling" {
  (top_speed, limit, is_held_up) = each((1, 5, false), (5, 1, false), (2, 2, true))
  traveler = Traveler {
    vehicle: Vehicle { route: [], top_speed },
    arrived_at: 0,
    entered_at: 0,
    speed: 1,
  }

  expect is_crawling(traveler, limit, JamRule {}) == is_held_up
}
