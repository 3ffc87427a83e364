# Notes

## Open questions
SPEC.md doesn't settle these. Each gives what the package does today, and then the alternative.
1. **Should a vehicle wait outside a crossroads until its way out is free?** It drives in and blocks it. A two-way street of 10 cells between two crossroads, with 0.3 arrivals a tick each way, locked for good within 200 ticks, and shows only as a jam that never clears. A road could be marked as one to keep clear.
2. **Should a long vehicle drive off its last road cell by cell?** It vanishes when its front leaves, so a train of 50 cells frees them all in one tick, and an exit passes more long vehicles than it should. It could hold its cells until its back has left.
3. **Should lanes that cross at a junction conflict?** If lane 0 feeds lane 1 and lane 1 feeds lane 0, two vehicles side by side swap lanes in one tick, as on a flyover. One could have to yield.
4. **Should a lane change look back through a junction?** It doesn't, so a vehicle at speed 5 can be brought to a dead stop by one that pulls out just past a junction, or a ring's seam. It could be as careful there as along a road.
5. **Should vehicles that are just pulling away count as a jam?** Only speed and gaps count, so three that are placed 4 cells apart on an empty road form a jam for one tick. A jam could need one of them to be held up.

## Rules that must always hold
1. No two vehicles ever share a cell.
2. No vehicle passes through another.
3. The vehicles that arrived always equal those waiting, traveling and finished.
4. When two want the same merge, the junction's priority decides, and the loser stops short of it.
5. Nobody runs a red signal, breaks a speed limit or leaves their route.
6. Where roads form no loop and signals turn green, every accepted vehicle, queued or placed, finishes once arrivals stop, unless someone hesitates forever.
7. A jam keeps its id from when it forms until it ends, and both are reported once.
8. A refused call changes nothing.

## Other rules
Entering and finishing
- Each lane has its own queue, first come, first served. A vehicle enters at speed 1, in a tick when the first cell is free after the lane changes and nobody drives onto it. So a lane takes at most about one vehicle every two ticks.
- A vehicle finishes, and all its cells are freed, when its front drives off the end of any lane of its last road. A signal there still applies.
- Entering takes a tick, so the shortest waiting time is 1, or 0 for a vehicle that was placed.

Junctions
- A move is no longer than the speed limit of any road that the front touches in it.
- A vehicle crosses at most one merge in a tick, and brakes for a second. Junctions with one feeder don't count.
- Only a vehicle that would cross a merge in this tick, after dawdling, wants it. Nobody gives way to one that's further off.
- Priority is strict, so a busy main road can hold up a side road for as long as it stays busy.
- A loop of roads that fills up stays gridlocked.
- If a lane feeds several lanes of the next road, a vehicle takes the lowest that leads on along its route, or else the lowest.

Lane changes
- Vehicles choose in the order that they got on the road, and each sees the changes before it. Those that entered in one tick are in order of arrival.
- The front steps sideways and the rest follows its track, so a long vehicle is in both lanes for a while. The step isn't counted in speeds or flows.
- Nobody steps in front of a vehicle on the same road that would reach that cell at its present speed. One that's still behind a junction isn't seen, and brakes.
- A vehicle heads for the nearest lane that leads to its next road as soon as it can, and for the lower of two as near. It overtakes on either side, but only into such lanes, prefers the higher of two as fast, and doesn't move back unless that's faster.
- A vehicle that needs a lower lane waits before the road's last cell, so that two can't block each other for good. So it can't be placed on that cell, even on an empty road, and a route is refused if it goes on from a one-cell road that has a lane that doesn't go its way.

Jams
- A jam follows lanes back through junctions, and may branch at a merge. Queues side by side are separate jams, unless a merge or a vehicle in both lanes links them. Waiting vehicles aren't in jams.
- A vehicle at its top speed or the speed limit isn't in a jam, however slow that is.
- From tick to tick, a jam's id goes with the most shared vehicles. Ties go to the older jam, and then to the part further ahead, by the shortest way that the shared vehicles measure, or the backward of two as short. A split or a merge can make its front jump. So can vehicles that pass from one jam to another, which has no event if both go on.
- A split or a merge names the other jam that shares the most vehicles, with the same ties.
- A jam's length counts a vehicle's side-by-side cells as one.
- A jam's drift in a tick is measured from its kept vehicles, which are those in it both before and after. The tick adds nothing if any of these holds:
  - A vehicle that's listed ahead of all the kept ones after the tick was in another jam before it.
  - A vehicle that was listed ahead of all the kept ones before the tick is in another jam after it.
  - The jam goes all the way around a loop, before or after the tick, so that each of its vehicles is close behind one of them.
  - The kept vehicles give different answers.
- A jam has cleared when none of its vehicles is in a jam. One that goes all the way around a loop has an arbitrary front.
