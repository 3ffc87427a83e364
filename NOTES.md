# Notes

## Open questions
None.

## Rules that must always hold
1. No two vehicles ever share a cell.
2. No vehicle passes through another.
3. The vehicles that arrived always equal those waiting, traveling and finished.
4. When two want the same merge, the junction's priority decides, and the loser stops short of it.
5. Nobody runs a red signal, breaks a speed limit or leaves their route.
6. Where roads form no loop and signals turn green, every accepted vehicle, queued or placed, finishes once arrivals stop, unless it's removed or someone hesitates forever. That holds with marked roads and any signs too.
7. A jam keeps its id from when it forms until it ends, and both are reported once.
8. A refused call changes nothing.
9. Nobody drives onto a road that's marked `keep_clear` without room to get clear of it.
10. Nobody passes a sign while they have a rival, or a stop sign without first standing at it.
11. A removed vehicle never comes back, not even in a later tick's report. Its id is never given again, and removing it moves nobody else.
12. A vehicle that always hesitates, once at speed 0, keeps just the same cells until it's removed.

## Other rules
These add to what SPEC.md and README.md say.

Entering and finishing
- Each lane has its own queue, first come, first served. A vehicle enters at speed 1, in a tick when the first cell is free after the lane changes and nobody drives onto it. So a lane takes at most about one vehicle every two ticks, and the shortest waiting time is 1, or 0 for a vehicle that was placed.
- A vehicle finishes when its front drives off the end of any lane of its last road. A signal there still applies.

Junctions
- A vehicle crosses at most one merge in a tick, and brakes for a second. Junctions with one feeder don't count.
- A vehicle wants a merge only if it would cross it in this tick, after braking and dawdling. Among those, priority is strict, so even without a sign a busy main road can hold up a side road for as long as it stays busy.
- If a lane feeds several lanes of the next road, a vehicle takes the lowest that leads on along its route, or else the lowest.
- A vehicle's *way* is the one that it would drive along its route with no change of lane, through any further junctions. It ends with its route, or with a lane that doesn't lead on. That lane's last cell is on the way, even for a vehicle that would wait before it for a lower lane.
- Room for a marked road and rivals at a sign are both judged with braking: after the lane changes, and before anyone dawdles or advances. A vehicle that either one holds doesn't want the merge, and may overtake as it would at a red signal.

Roads marked `keep_clear`
- The room that a vehicle needs lies along its way, and it needs none past the way's end. Cells of another marked road must be free too, but don't count toward its length. Its own tail, signals, speed limits and priority play no part.
- Each lap of a marked ring is another marked road. So crossing the seam needs the whole ring free of others, and two vehicles with laps to go lock it.

Signs
- At either kind of sign, a front doesn't cross into the next lane while it has a rival for that lane. Another traveling vehicle is a rival if all of these hold:
  1. Its way enters that lane, and the first time is from a feeder of higher priority than the signed lane.
  2. Its front has at most its pace times the gap to advance to that lane's first cell, with the waiting driver's caution added to the gap. Its pace is the least of its speed plus one, its top speed and the limit where its front is.
  3. It would pass no signal that's red for this tick, up to and including that merge.
  4. It would pass no sign before that merge. One at the merge itself doesn't matter.
  5. No other vehicle at speed 0 is on its way to that merge, or in the room that it needs for a marked road up to and including the merge. Any cell of such a vehicle counts, and it may be the waiting one. The rival's own tail doesn't count.
- At a stop sign, a front also leaves the lane only if it's on the last cell at speed 0 after the lane changes, even with no merge or at the end of its route. So one that's placed there, or steps there sideways at speed 0, may go at once.

Lane changes
- Vehicles choose in the order that they got on the road, and each sees the changes before it. Those that entered in one tick are in order of arrival. One that weighs another lane judges its rivals there with everyone where they are at its turn, itself included.
- The front steps sideways and the rest follows its track, so a long vehicle is in both lanes for a while. The step isn't counted in speeds or flows.
- Nobody steps in front of a vehicle on the same road that would reach that cell at its present speed. A lane change doesn't look back through a junction, or a ring's seam, so one that's still behind it brakes, even to a dead stop.
- A vehicle heads for the lane that its route needs as soon as it can. It overtakes on either side, prefers the higher of two lanes that are as fast, and doesn't move back unless that's faster.
- A vehicle that needs a lower lane waits before the road's last cell, so that two can't block each other for good. For the same reason, a route is refused if it goes on from a one-cell road that has a lane that doesn't go its way.

Jams
- A jam follows lanes back through junctions, and may branch at a merge. Queues side by side are separate jams, unless a merge or a vehicle in both lanes links them. Waiting vehicles aren't in jams.
- Only speeds and gaps count, so a queue at a sign can be a jam, and so can vehicles that are just pulling away.
- From tick to tick, a jam's id goes with the most shared vehicles. Ties go to the older jam, and then to the part further ahead, by the shortest way that the shared vehicles measure, or the backward of two as short. A split or a merge names the other jam that shares the most vehicles, with the same ties.
- A split or a merge can make a jam's front jump. So can vehicles that pass from one jam to another, which has no event if both go on. A jam that goes all the way around a loop has an arbitrary front.
- A jam's length counts each cell of road once, on the way from its back to its front through its vehicles and the gaps between them. Cells side by side are one cell of road, however often that way passes them.
- Its back and the order of its vehicles go by the distance to its front along such a way, where a cell of road that's passed again counts again.
- A jam's drift in a tick is measured from its kept vehicles, which are those in it both before and after. Any leap of its front counts, but the tick adds nothing if any of these holds:
  - A vehicle that's listed ahead of all the kept ones after the tick was in another jam before it.
  - A vehicle that was listed ahead of all the kept ones before the tick is in another jam after it.
  - The jam goes all the way around a loop, before or after the tick, so that each of its vehicles is close behind one of them.
  - The kept vehicles give different answers.
- After a removal, a jam doesn't split until the next tick. That tick measures drift from the front that the jam still shows, so the leap from a removed front vehicle counts. A jam that went all the way around a loop still counts as one before that tick.
- A jam has cleared when none of its vehicles is in a jam. A removal clears it at once if that leaves it with fewer than two, or with none if `min_vehicles` is 0 or 1. A vehicle that remains is in no jam until the next tick, so a jam that forms around it gets a new id. The jams that a list of removals ends are reported in the order that it ends them.
