import ./clusters { Member }
import ./network { RoadId }

// Standing vehicles, each given by its id and depth.
fn cluster_of(vehicles: [(Int, Int)]) -> Cluster {
  members = vehicles.map(((id, depth)) => Member { id: VehicleId(id), speed: 0, depth })
  anywhere = RoadId(0).lane(0).at(0)
  Cluster { members, front: anywhere, back: anywhere, length: 1, is_loop: false }
}

test "a part whose vehicles disagree is as far ahead as its shortest answer, and doesn't drift" {
  // This part's vehicles measure 3 and -depth, and the other's both measure 1.
  (depth, front, drift) = each((2, 3, 0), (3, 1, 1), (7, 1, 1))
  var tracker = JamTracker()
  _ = tracker.update([cluster_of([(0, 0), (1, 1), (2, 2), (3, 3)])], 3, 1)
  _ = tracker.update([cluster_of([(3, 0), (0, depth)]), cluster_of([(1, 0), (2, 1)])], 3, 2)
  expect tracker.jams.map(jam => (Int(jam.vehicles[0]), jam.drift)) == [(front, drift)]
}
