import ./driving { Bid }
import ./network { RoadId }

// A move of two cells: the last of its own road, and the first of the road that it merges into.
fn crossing(from: Int, into: Int, rank: Size) -> Move {
  lane = RoadId(into).lane(0)
  path: List<network.Place> = [RoadId(from).lane(0).at(9), lane.at(0)]
  Move {
    start: RoadId(from).lane(0).at(8),
    speed: 2,
    path,
    bid: Bid { into: lane, rank, distance: 1 },
  }
}

test "each merge goes to the best of those who want it" {
  var moves = [crossing(0, 8, 2), crossing(1, 8, 1), crossing(2, 8, 3), crossing(3, 9, 2)]
  settle_merges(edit moves)
  expect moves.map(move => move.speed) == [1, 2, 1, 2]
  expect moves[0].path == [RoadId(0).lane(0).at(9)]
}
