// Why nobody passes through anyone: no cell is on two paths, once the merges are settled.

import ./driving { Move }
import ./merge_rules { must_yield, priority_decides }
import ./network { Network }
import ./road_rules { is_cell, reached, skips_no_cell }

// Step `i` of move `a` and step `j` of move `b` are onto the same cell.
spec fn meet(moves: [Move], a: Int, i: Int, b: Int, j: Int) -> Bool {
  0 <= a < moves.size
    and 0 <= b < moves.size
    and 0 <= i < moves[a].path.size
    and 0 <= j < moves[b].path.size
    and moves[a].path[i] == moves[b].path[j]
}

// No cell is on two paths, or twice on one.
internal spec fn paths_are_apart(moves: [Move]) -> Bool {
  every a, first in moves {
    every b, second in moves {
      every i, place in first.path {
        every j, other in second.path { place != other or (a == b and i == j) }
      }
    }
  }
}

// Each move starts on a cell of its own, which is on no path.
internal spec fn starts_are_apart(moves: [Move]) -> Bool {
  every a, first in moves {
    every b, second in moves {
      (a == b or first.start != second.start) and not first.path.has(second.start)
    }
  }
}

internal proof fn settled_paths_are_apart(roads: Network, plans: [Move], moves: [Move]) {
  require priority_decides(roads, plans, moves), starts_are_apart(moves)
  require every move in moves { is_cell(roads, move.start) and skips_no_cell(roads, move) }
  claim paths_are_apart(moves)

  prove every a, first in moves {
    every b, second in moves {
      every i, place in first.path {
        every j, other in second.path {
          if place == other { a == b and i == j }
        }
      }
    }
  } by {
    trace_back(roads, plans, moves, a, i, b, j)
  }
}

// Paths that meet have come the same way, right back to where one of them started.
proof fn trace_back(roads: Network, plans: [Move], moves: [Move], a: Int, i: Int, b: Int, j: Int) {
  require meet(moves, a, i, b, j), priority_decides(roads, plans, moves), starts_are_apart(moves)
  require every move in moves { is_cell(roads, move.start) and skips_no_cell(roads, move) }
  claim a == b and i == j
  decreases i

  place = moves[a].path[i]
  prove plans[b].path.get(j) == place and reached(plans[b], j) == reached(moves[b], j)

  // Only a merge has two ways in, and there one of the two would have yielded.
  prove not must_yield(roads, plans, plans[a], i) and not must_yield(roads, plans, plans[b], j)
  prove reached(moves[a], i) == reached(moves[b], j)
  if i > 0 and j > 0 { trace_back(roads, plans, moves, a, i - 1, b, j - 1) }
}
