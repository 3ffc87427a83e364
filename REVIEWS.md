# Reviews

## 2027-01-08, at d2d749f

I read all of src/, and called the package from a separate project. These showed nothing wrong:
- README.md's four examples.
- Removing an id twice, one never given, -1 and the extreme Ints. Random numbers of NaN, infinity, 1, -0 and just below 0.
- 12,000 new runs against the plain models of traffic and jams, with varied jam rules, half of them with removals.
- 100,000 networks without loops, of up to 12 roads, with vehicles of up to 25 cells, signs, marked roads and removals. Nothing panicked, everyone who wasn't removed finished, and each jam's start and end were reported once.

### Bugs, worst first

**1. Removing many vehicles takes minutes, where the traffic itself takes seconds.**
- Input: 1,000 separate one-lane roads of 20 cells, with a limit of 5. Before each of 3,600 ticks, a default `Vehicle` arrives on each road with a chance of 0.8, by `random.new(1)`. A driver who's still waiting to enter after 300 ticks gives up, by `sim.remove(id)`.
- Right answer: a run of seconds. Giving up is one of the two uses that the ticket asks for, and this run has about a quarter of the million vehicles that README.md gives times for.
- What it did: the ticks took 6.5 s in all, and the 884,655 removals took 266 s. About 239,000 were waiting at the end.
- Traveling vehicles are as bad. Placing 200,000 cars on every other cell of one road and running a tick took 0.13 s, and removing them in order of id took 159 s. For 10,000, 20,000 and 40,000 cars, that took 0.24, 1.0 and 4.1 s.
- README.md does say that one removal's time grows with the number of vehicles, but a user has no faster call. Other jobs shared the machine for part of the 266 s run.

**2. A breakdown doesn't stay where it's placed, and can close a lane that the user left open.**
- Input: one road of 50 cells, with two lanes and a limit of 5. Stage a crash by placing README.md's breakdown, `Vehicle { route: [road], dawdle: 1.0 }`, on cells 30 and 29 of lane 0. Tick once, let ten default cars arrive in lane 1, and run 1,000 more ticks. Every random number is 0.5.
- Right answer: both stay in lane 0, and the ten cars finish. README.md says, "A vehicle that always hesitates stands where it's placed."
- What it did: in tick 1, the second breakdown moved to cell 29 of lane 1. That closed the road, and none of the ten finished. With `overtakes: false` on the breakdowns, all ten do.
- That setting isn't always enough. On a three-lane road whose lane 0 alone feeds `exit`, place `Vehicle { route: [road, exit], lane: 2, dawdle: 1.0, overtakes: false }` on cell 10. It's in lane 1 after tick 1, and in lane 0 after tick 2.
- NOTES.md's rules for lane changes allow these steps, so they and README.md's promise disagree.

### Known gaps, for the owner to decide

README.md or NOTES.md names each of these. I tried them, and they could hurt a user.
- **Towing adds drift.** Five cars stand right behind a breakdown of length 20. One tick after it's removed, their jam has a drift of 19, against 0 for a breakdown of length 1. That spoils the wave's speed.
- **A cleared jam's event can list a removed vehicle.** Remove cars 0, 1 and 2 from a jam of those three, and the next tick's `:cleared` event lists car 2. NOTES.md allows that, but the comment on `JamEvent` says "less any vehicles removed since".
- **Removed vehicles leave no count.** In bug 1's run, `arrived` ends at 1,996,342, though 2,880,997 came, so the counts hide that 31% gave up. This is NOTES.md's open question.
- **A lane change just past a junction cuts others off.** A car that stepped onto a road's first cell took one behind the junction from speed 5 to 0 in a tick.
- **Lanes that cross don't conflict.** Where lane 0 feeds lane 1 and lane 1 feeds lane 0, two trucks side by side cross in the same tick. A user could read SPEC.md's "never pass through each other" as ruling that out.
- **A long vehicle's tail vanishes as it finishes.** A car that waits for a train of 20 cells at speed 1 finishes in tick 4 if the train's route ends at their merge, and in tick 23 if it goes on.
- **Two cars lock a marked ring of 100 cells,** if each has two laps to go, and `jams()` shows nothing.

### What's called proved

In a scratch copy, I made `arrive` keep only a vehicle's first road and lane, and all 187 claims were still proved. README.md named that gap only for routes, but it also affects the rules on top speed, length and caution. It now gives it once, for all of them. It also now says that the proofs about signs and marked roads don't cover entering, placing or stepping sideways. I found no other slip that it doesn't already name.
