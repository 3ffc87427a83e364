// Decides who goes when several vehicles want the same merge in one tick.

import ./driving { Move }
import ./merge_rules { bids_truly, priority_decides, stops_before }
import ./network { Lane, Network }

spec fn outranks(rival: Move, move: Move) -> Bool {
  rival.bid is some(theirs)
    and move.bid is some(ours)
    and theirs.into == ours.into
    and theirs.rank < ours.rank
}

// Each move is its plan, unless that was outranked, and then it's the part before the merge.
internal spec fn is_settled(plans: [Move], moves: [Move]) -> Bool {
  moves.size == plans.size and every at, plan in plans {
    if plan.bid is some(bid) and any rival in plans { outranks(rival, plan) } {
      moves[at].bid is none
        and (bid.distance > plan.path.size or stops_before(moves[at], plan, bid.distance))
    } else {
      moves[at] == plan
    }
  }
}

// Cuts each loser's move short, so that it ends on the last cell before the merge.
internal fn settle_merges(edit moves: [Move]) {
  claim is_settled(old moves, moves)

  // Whoever is outranked stops short of the merge, and nobody else is held up. Unlike `is_settled`,
  // this covers a bid that lies beyond its path.
  claim every at, planned in old moves {
    if any rival in old moves { outranks(rival, planned) } {
      planned.bid is some(bid)
        and moves[at].speed == bid.distance
        and moves[at].path.size <= bid.distance
    } else {
      moves[at] == planned
    }
  }

  best = best_ranks(moves)
  for edit move in moves {
    if move.bid is some(bid) and bid.rank > best[bid.into] { move.slow_to(bid.distance) }
  }
}

fn best_ranks(moves: [Move]) -> Map<Lane, Size> {
  claim every move in moves {
    if move.bid is some(bid) { result.get(bid.into) is some(rank) and rank <= bid.rank }
  }

  claim every lane, rank in result {
    any move in moves {
      move.bid is some(bid) and bid.into == lane and bid.rank == rank
    }
  }

  var best = Map<Lane, Size>()
  for move in moves {
    bid = move.bid else continue
    best[bid.into] = min(bid.rank, best.get(bid.into) else bid.rank)
  }

  best
}

// If the bids are true, then settling them is obeying the junctions.
internal proof fn settling_obeys_priority(roads: Network, plans: [Move], moves: [Move]) {
  require is_settled(plans, moves), every plan in plans { bids_truly(roads, plan) }
  claim priority_decides(roads, plans, moves)
}
