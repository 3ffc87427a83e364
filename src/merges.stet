// Decides who goes when several vehicles want the same merge in one tick.

import ./driving { Move }
import ./network { Lane }

spec fn outranks(rival: Move, move: Move) -> Bool {
  rival.bid is some(theirs)
    and move.bid is some(ours)
    and theirs.into == ours.into
    and theirs.rank < ours.rank
}

// Cuts each loser's move short, so that it ends on the last cell before the merge.
internal fn settle_merges(edit moves: [Move]) {
  // Whoever is outranked stops short of the merge, and nobody else is held up.
  claim every at, planned in old moves {
    if any rival in old moves { outranks(rival, planned) } {
      planned.bid is some(bid)
        and moves[at].speed == bid.distance
        and moves[at].path.size <= bid.distance
    } else {
      moves[at] == planned
    }
  }

  // Vehicles never enter a merge from two lanes at once.
  claim every a in moves {
    every b in moves { not outranks(a, b) }
  }

  best = best_ranks(moves)
  for edit move in moves {
    if move.bid is some(bid) and bid.rank > best[bid.into] { move.slow_to(bid.distance) }
  }

  prove every at in 0..moves.size {
    if moves[at].bid is some(bid) {
      (old moves)[at].bid == bid and best.get(bid.into) == bid.rank
    }
  }
}

fn best_ranks(moves: [Move]) -> Map<Lane, Size> {
  claim every move in moves {
    if move.bid is some(bid) { result.get(bid.into) is some(rank) and rank <= bid.rank }
  }

  claim every lane, rank in result {
    any move in moves {
      move.bid is some(bid) and bid.into == lane and bid.rank == rank
    }
  }

  var best = Map<Lane, Size>()
  for move in moves {
    bid = move.bid else continue
    best[bid.into] = min(bid.rank, best.get(bid.into) else bid.rank)
  }

  best
}
