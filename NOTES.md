# Notes

## Open questions
- Should a merge's loser ever get a turn? SPEC.md says that priority decides, so it always does, and a busy main road can hold up a side road for as long as it stays busy.
- Should gridlock be broken? A loop of roads that fills up stays full, since the only ways out are to drop a vehicle or to drive through one.

## Rules that must always hold
1. No two vehicles ever share a cell.
2. No vehicle passes through another.
3. The vehicles that arrived always equal those waiting, traveling and finished.
4. When two want the same merge, the junction's priority decides, and the loser stops short of it.
5. Nobody runs a red signal, breaks a speed limit or leaves their route.
6. Where roads form no loop and signals turn green, everyone finishes once arrivals stop, unless they hesitate forever.
7. A jam keeps its id from when it forms until it ends, and both are reported once.
