// Who goes first at a merge, in terms of the vehicles' paths and the list that `join` was given.

import ./driving { Move }
import ./network { Network, Place }
import ./road_rules { reached }

internal spec fn is_merge(roads: Network, place: Place) -> Bool {
  place.cell == 0 and roads.feeders_of(place.lane).size > 1
}

// Where the lane that a move leaves in this step stands in the list of the junction at `onto`.
internal spec fn rank_at(roads: Network, move: Move, step: Int, onto: Place) -> Int? {
  roads.feeders_of(onto.lane).find(reached(move, step).lane)
}

// Another plan crosses the same merge as this step does, from a lane that's listed earlier.
internal spec fn must_yield(roads: Network, plans: [Move], plan: Move, step: Int) -> Bool {
  place = plan.path.get(step) else return false
  ours = rank_at(roads, plan, step, place) else return false
  is_merge(roads, place) and any rival in plans {
    any at, crossed in rival.path {
      crossed == place and rank_at(roads, rival, at, place) is some(theirs) and theirs < ours
    }
  }
}

internal spec fn stops_before(move: Move, plan: Move, step: Int) -> Bool {
  move.start == plan.start
    and move.speed == step
    and move.path.size == step
    and move.path.is_prefix_of(plan.path)
}

// Whoever has to yield stops on the last cell before the merge, and the rest move as they planned.
internal spec fn priority_decides(roads: Network, plans: [Move], moves: [Move]) -> Bool {
  moves.size == plans.size and every at, plan in plans {
    is_held_up = any step in 0..plan.path.size { must_yield(roads, plans, plan, step) }
    (is_held_up or moves[at] == plan) and every step in 0..plan.path.size {
      if must_yield(roads, plans, plan, step) { stops_before(moves[at], plan, step) }
    }
  }
}

// A move bids for each merge that it crosses, and no other, with its lane's rank and its distance.
internal spec fn bids_truly(roads: Network, move: Move) -> Bool {
  bid = move.bid else return every place in move.path { not is_merge(roads, place) }
  onto = move.path.get(bid.distance) else return false
  onto.lane == bid.into
    and rank_at(roads, move, bid.distance, onto) == bid.rank
    and every at, place in move.path { is_merge(roads, place) == (at == bid.distance) }
}
