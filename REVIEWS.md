# Reviews

## 2027-01-08, at d2d749f

I read all of src/, and called the package from a separate project. These showed nothing wrong:
- README.md's four examples.
- Removing an id twice, one never given, -1 and the extreme Ints. Random numbers of NaN, infinity, 1, -0 and just below 0.
- 12,000 new runs against the plain models of traffic and jams, with varied jam rules, half of them with removals.
- 100,000 networks without loops, of up to 12 roads, with vehicles of up to 25 cells, signs, marked roads and removals. Nothing panicked, everyone who wasn't removed finished, and each jam's start and end were reported once.

### Bugs, worst first

**1. Removing many vehicles takes minutes, where the traffic itself takes seconds.**
- Input: 1,000 separate one-lane roads of 20 cells, with a limit of 5. Before each of 3,600 ticks, a default `Vehicle` arrives on each road with a chance of 0.8, by `random.new(1)`. A driver who's still waiting to enter after 300 ticks gives up, by `sim.remove(id)`.
- Right answer: a run of seconds. Giving up is one of the two uses that the ticket asks for, and this run has about a quarter of the million vehicles that README.md gives times for.
- What it did: the ticks took 6.5 s in all, and the 884,655 removals took 266 s. About 239,000 were waiting at the end.
- Traveling vehicles are as bad. Placing 200,000 cars on every other cell of one road and running a tick took 0.13 s, and removing them in order of id took 159 s. For 10,000, 20,000 and 40,000 cars, that took 0.24, 1.0 and 4.1 s.
- README.md does say that one removal's time grows with the number of vehicles, but a user has no faster call. Other jobs shared the machine for part of the 266 s run.

**2. A breakdown doesn't stay where it's placed, and can close a lane that the user left open.**
- Input: one road of 50 cells, with two lanes and a limit of 5. Stage a crash by placing README.md's breakdown, `Vehicle { route: [road], dawdle: 1.0 }`, on cells 30 and 29 of lane 0. Tick once, let ten default cars arrive in lane 1, and run 1,000 more ticks. Every random number is 0.5.
- Right answer: both stay in lane 0, and the ten cars finish. README.md says, "A vehicle that always hesitates stands where it's placed."
- What it did: in tick 1, the second breakdown moved to cell 29 of lane 1. That closed the road, and none of the ten finished. With `overtakes: false` on the breakdowns, all ten do.
- That setting isn't always enough. On a three-lane road whose lane 0 alone feeds `exit`, place `Vehicle { route: [road, exit], lane: 2, dawdle: 1.0, overtakes: false }` on cell 10. It's in lane 1 after tick 1, and in lane 0 after tick 2.
- NOTES.md's rules for lane changes allow these steps, so they and README.md's promise disagree.

### Known gaps, for the owner to decide

README.md or NOTES.md names each of these. I tried them, and they could hurt a user.
- **Towing adds drift.** Five cars stand right behind a breakdown of length 20. One tick after it's removed, their jam has a drift of 19, against 0 for a breakdown of length 1. That spoils the wave's speed.
- **A cleared jam's event can list a removed vehicle.** Remove cars 0, 1 and 2 from a jam of those three, and the next tick's `:cleared` event lists car 2. NOTES.md allows that, but the comment on `JamEvent` says "less any vehicles removed since".
- **Removed vehicles leave no count.** In bug 1's run, `arrived` ends at 1,996,342, though 2,880,997 came, so the counts hide that 31% gave up. This is NOTES.md's open question.
- **A lane change just past a junction cuts others off.** A car that stepped onto a road's first cell took one behind the junction from speed 5 to 0 in a tick.
- **Lanes that cross don't conflict.** Where lane 0 feeds lane 1 and lane 1 feeds lane 0, two trucks side by side cross in the same tick. A user could read SPEC.md's "never pass through each other" as ruling that out.
- **A long vehicle's tail vanishes as it finishes.** A car that waits for a train of 20 cells at speed 1 finishes in tick 4 if the train's route ends at their merge, and in tick 23 if it goes on.
- **Two cars lock a marked ring of 100 cells,** if each has two laps to go, and `jams()` shows nothing.

### What's called proved

In a scratch copy, I made `arrive` keep only a vehicle's first road and lane, and all 187 claims were still proved. README.md named that gap only for routes, but it also affects the rules on top speed, length and caution. It now gives it once, for all of them. It also now says that the proofs about signs and marked roads don't cover entering, placing or stepping sideways. I found no other slip that it doesn't already name.

## 2027-01-08, at b9bb853

The code is as it was for the review above, so its two bugs still stand. I read the code that runs, called it from a separate project, and looked mostly at loops, long vehicles and costs. These showed nothing wrong:
- 3,000 one-lane roads and rings, each run whole and then cut into random pieces, with signals, stop signs, removals and varied jam rules. Positions, trips, flow counts, jams and events were the same both ways.
- 20,000 networks that may have loops, of up to 12 roads and four lanes, with vehicles of up to 25 cells, removals, and the largest gap, caution and signal offset. Nothing panicked, and the jam events always agreed with `jams()`.
- Wave speeds on crowded rings of one to three lanes. Jams that had lasted 50 ticks read from -0.16 to 1.44 cells a tick.
- Costs, with routes of 50,000 laps, trains of 10,000 cells, 2,000 signed feeders at one merge, 300 lanes, and 100,000 entrances. The slowest run, of 500,000 vehicles, averaged 0.3 s a tick.
- README.md's table of gaps with other seeds, the demo, and `stet release` of its first example as a user's program.

### Bug

**On a ring with several lanes, a jam can be longer than the ring, by up to a lap for each further lane.**
- Input: a road of 20 cells, with two lanes and a limit of 5, and each lane joined to itself. Every route is two laps. Place cars with `overtakes: false` on cells 0 to 8 and 11 to 19 of lane 0, and on cells 0 to 5 and 12 to 19 of lane 1. Then place a vehicle of length 2 on cell 10 of lane 0. Tick once, with every random number 0. That vehicle steps sideways, and covers cell 10 of both lanes.
- Right answer: a `length` of at most 20. NOTES.md makes the two queues one jam, but `length` is "the cells from its front to its back", and the whole road has 20. Without the joins, the same vehicle links two queues into a jam of length 20, so there, queues side by side aren't added up.
- What it did: `jams()` gave one jam of length 35, with its front on cell 5 of lane 1 and its back on cell 11 of lane 0.
- Ordinary dense traffic does it too. On a three-lane ring of 100 cells, give every ten cells of each lane a truck of length 3 on cell 2, and cars on 4, 5, 7 and 8, all otherwise default. With `random.new(1)`, a jam was longer than the ring in 205 of 1,000 ticks, and the longest was 227. A denser ring gave 298. With cars alone, none was ever longer than its ring.

### Known gaps, for the owner to decide

README.md or NOTES.md has a rule that allows each of these. I tried them, and they could hurt a user.
- **Trucks lock README.md's roundabout for good.** README.md lists as tested that it "doesn't lock", without saying that the test has only cars. Let one vehicle of length 2 arrive at each entry, for two arcs and then the exit, with every random number 0.5, and none of the four finishes. With the test's arrivals for 3,600 ticks, and one vehicle in ten of length 3, 27 of 100 runs locked. Each time the loop was full, which README.md warns of only under crossroads.
- **The marked two-way street locks too,** if vehicles are longer than the 10 cells between its crossroads. With three in ten of length 11, all 30 runs locked, and with length 10, none did.
- **A breakdown in the exit lane traps those bound for the exit, beside an empty lane.** On a two-lane road of 1,000 cells whose lane 0 alone feeds the exit, put a breakdown on cell 50 of lane 0. None of ten cars behind it finished in 2,000 ticks, though they had 949 cells in which to move back.
- **A marked road can turn priority around.** At README.md's crossroads, send a car from the south to the east every other tick, and one vehicle of length 10 from the west, all with a dawdle of 0. The long one has priority, but hadn't finished after 9,900 ticks. It takes 11 if the crossing is unmarked, or if the south has a give-way sign.
- **A two-lane crossroads refuses a turn.** Give README.md's one-cell crossing two lanes, and let only lane 0 turn. A vehicle that starts in lane 0 and never needs another is refused with "road 1 needs two cells for a change of lane".
