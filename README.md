# traffic

This Stet package simulates traffic on roads or conveyor lines, so that you can see where jams form and how long trips take. You lay out the lanes, junctions, signals and signs, and send vehicles along them. It gives you their positions, trip times and flow counts, and follows each jam as it forms, drifts backward and clears.

Each lane is a row of *cells*, and a vehicle covers one or more of them. Time passes in *ticks*, so speeds are in cells per tick. In each tick, all the vehicles follow four rules, which come from Nagel and Schreckenberg's model of traffic:

1. They **speed up** by one, to at most their top speed and the speed limit.
2. They **brake** for whatever is in their way, such as the vehicle ahead or a red signal.
3. They sometimes **dawdle,** which slows them by one.
4. They **advance** together.

That's enough to make stop-and-go waves appear by themselves. The package reads no clock, and you supply the random numbers for dawdling, so the same inputs give the same run.

## Run your first simulation

Create a project outside this folder, and add the package to it. Replace `../traffic` with the path from there to this folder.

```sh
stet new commute tool empty
cd commute
stet add ../traffic local/traffic
```

Replace the project's src/main.stet with this program.

```stet
import random
import local/traffic { Cycle, Network, Simulation, Vehicle }

fn main() {
  // A highway and a ramp merge onto a bridge. The lane that's listed first has priority.
  var network = Network()
  highway = network.add_road(cells: 80, speed_limit: 5, lanes: 2)
  ramp = network.add_road(cells: 30, speed_limit: 3)
  bridge = network.add_road(cells: 40, speed_limit: 5, lanes: 2)
  network.join([highway.lane(0), ramp.lane(0)], into: bridge.lane(0))
  network.join([highway.lane(1)], into: bridge.lane(1))

  var sim = Simulation(network), rng = random.new(7)
  sim.set_signal(ramp.lane(0), :timed(Cycle { green: 50, red: 50 }))

  var trip_times = List<Int>()
  for _ in 0..350 {
    // Cars arrive on the highway at random, and a truck arrives on the ramp every 8 ticks.
    if rng.chance(0.3) { sim.arrive(Vehicle { route: [highway, bridge], lane: rng.below(2) }) }
    if sim.now % 8 == 0 { sim.arrive(Vehicle { route: [ramp, bridge], length: 2, top_speed: 3 }) }

    report = sim.tick(_ => rng.float())
    for trip in report.trips { trip_times.push(trip.total_time()) }
    for event in report.jam_events {
      if event.change is :cleared {
        Console.print("a jam of {event.jam.peak} cleared, with a drift of {event.jam.drift}")
      }
    }
  }

  Console.print("{trip_times.size} trips took {trip_times.sum()} ticks in all")
  Console.print("{sim.flow_count(ramp.lane(0).at(29))} trucks passed the signal")
}
```

Run it with `stet run`, and it prints this:

```text
a jam of 7 cleared, with a drift of 11
a jam of 7 cleared, with a drift of 4
a jam of 7 cleared, with a drift of 9
a jam of 3 cleared, with a drift of 1
a jam of 3 cleared, with a drift of 0
a jam of 3 cleared, with a drift of 0
144 trips took 4863 ticks in all
43 trucks passed the signal
```

The first jam is a queue at the ramp's signal. It held 7 vehicles at its peak, and its front drifted 11 cells backward as they pulled away.

To watch stop-and-go waves on a ring road, run `stet build demo/main.stet -o tmp/demo && tmp/demo` in this package's folder.

## What you can rely on

Stet's prover has checked these rules for every network and any random numbers:
- No two vehicles share a cell or pass through each other, and none is lost or counted twice.
- When two would cross a merge in the same tick, priority decides, and the loser stops short of it.
- Nobody speeds, runs a red signal, drives forward past a sign that they should wait at or leaves their route.
- Nobody drives forward onto a road that's marked `keep_clear` without room to get clear of it.
- A breakdown stays where it is, a removed vehicle never gets back on the road, and a refused call changes nothing.

It's only tested that vehicles enter from their queues just as you described them, that they go when they can, and that they dawdle and change lanes when they should. Trip times, flow counts and everything about jams are only tested too, and it isn't proved that a call never panics. [What's proved and what's tested](#whats-proved-and-whats-tested) says just where each proof stops.

Nothing guarantees that traffic keeps moving on a network with loops. **A loop that fills up locks for good,** and long vehicles can lock both the [two-way street](#a-crossroads) and the [roundabout](#signs-and-a-roundabout) below.

## The calls

Build a `Network`, start a `Simulation` on it, and then add vehicles and run ticks. NOTES.md has the finer rules that this page leaves out.

| Call | What it does |
|-|-|
| `network.add_road(cells, speed_limit, lanes, keep_clear)` | Adds a one-way road. `road.lane(0)` is its first lane, and `road.lane(0).at(0)` that lane's first cell. `lanes` (1) and `keep_clear` (false) are optional. |
| `network.join(feeders, into)` | Joins the ends of lanes to the start of one, highest priority first. A lane that feeds several is a fork, and one that feeds itself is a ring. |
| `Simulation(network, jam_rule)` | Starts at `now` = 0, with empty roads. The `JamRule` is optional. |
| `sim.set_signal(lane, signal)` | Sets the signal at a lane's end to `:green`, `:red` or `:timed(cycle)`, at any time. |
| `sim.set_sign(lane, sign)` | Sets or replaces the sign at a lane's end with `:give_way(gap)` or `:stop(gap)`, or removes it with `none`, at any time. The gap is in ticks, and at least 1. A lane's sign and signal both apply. |
| `sim.arrive(vehicle)` | Queues a vehicle at the start of its route, and returns its id. A `Vehicle` has a `route` of roads, and optionally a starting `lane` (0), `length` (1), `top_speed` (no limit), `dawdle` chance (0.25), `overtakes` (true) and `caution` (0), the ticks that it adds to each sign's gap. |
| `sim.place(vehicle, cell)` | Stands a vehicle directly on its first road, with its front on that cell. On the road's last cell, it fails with the `LayoutError` `:too_late_to_change_lanes(place)` if its route needs a lower lane, even on an empty road, since it could block a neighbor for good. The lane that it needs is the nearest that leads to its next road, or the lower of two as near. Any other refusal comes first. |
| `sim.remove(id)` | Takes away a waiting or traveling vehicle at once, between ticks. For any other id, it fails with `NoSuchVehicle { id }`. |
| `sim.remove_all(ids)` | Acts as removing each in turn, and is far faster for many traveling vehicles. If one would be refused, as a repeated id is, it fails with the first such id and removes nobody. |
| `sim.tick(random)` | Runs a tick, asking you for one number from 0 up to 1 for each traveling vehicle. Returns the `trips` that finished, and `jam_events` for the jams that began or ended. These aren't kept. |
| `sim.positions()`, `sim.position(id)` | Returns the cells and speed of each traveling vehicle, or of one. |
| `sim.counts()` | Returns how many have arrived, and are waiting, traveling and finished. A removed vehicle is in none of these, so `arrived` can fall. |
| `sim.flow_count(place)` | Returns how many vehicles' fronts have driven forward out of a cell. |
| `sim.is_green(lane)` | Returns what a lane's signal shows for the next tick. |
| `sim.jams()` | Returns each present jam's id, origin, front, back, length, vehicles, peak size and backward drift. |

A call fails, and changes nothing, if it's given an unknown lane, a route that can't be driven, a taken cell, a cell that's too late for a change of lane, a vehicle to remove that isn't there or a bad random number. Sizes and chances have ranged types, so a length or a gap of 0, a negative caution or a chance of 2 is a panic. Check outside input with `Positive.of`, `Size.of` and `Chance.of`.

Allow for two things in a layout:
- A long vehicle frees all its cells as soon as its front finishes. If its tail matters, add a road after the exit.
- Lanes that cross at a junction don't conflict, so two vehicles side by side can swap lanes there in one tick, as on a flyover. If they should conflict, send them through one shared road.

## A crossroads

Merge into a one-cell road, and fork out of it. Mark that road `keep_clear`, or queues will stand on it, and can lock a two-way street for good.

```stet
var network = Network()
(from_west, to_east) = (network.add_road(20, 5), network.add_road(20, 5))
(from_south, to_north) = (network.add_road(20, 5), network.add_road(20, 5))
crossing = network.add_road(cells: 1, speed_limit: 5, keep_clear: true)
network.join([from_west.lane(0), from_south.lane(0)], into: crossing.lane(0))
for exit in [to_east, to_north] { network.join([crossing.lane(0)], into: exit.lane(0)) }

var sim = Simulation(network)
sim.arrive(Vehicle { route: [from_west, crossing, to_east] })
sim.arrive(Vehicle { route: [from_south, crossing, to_north], length: 3 })
```

A vehicle drives onto a marked road only if no other is on its way across, or on as many unmarked cells beyond as its length. Until then it waits as at a red signal, and one of lower priority that has room may go.

A vehicle can still be stopped on a marked road: by a signal, by another that takes its room first, or with its tail there while it waits at a junction just beyond. Entering from a queue, placing and stepping sideways need no room. And a loop that fills up still locks. Don't mark every road of a loop, since two vehicles can be enough to lock that.

**Long vehicles can lock a two-way street even if its crossroads are marked.** One that's longer than the street waits at the far crossroads with its tail still on the near one, so two that meet block each other for good. Make the street between them at least as long as your longest vehicle. With a street of 10 cells and three vehicles in ten of length 11, all of 100 busy runs locked, and with length 10 none did. That street is tested with cars of length 1 alone, and with both of those mixes.

**A stream of cars can hold up a long vehicle that has priority,** for as long as the stream lasts. Each car needs only one free cell beyond the crossing, so the cars keep taking the room that the long vehicle is waiting for. To cure that, put a give-way sign on their road, as in `sim.set_sign(from_south.lane(0), :give_way(gap: 3))`.

## Signs and a roundabout

Priority alone only decides between vehicles that cross in the same tick, so a side road pulls out in front of the main road, and a small roundabout soon locks. A sign makes drivers wait for a gap. Here each arc is fed first by the arc before it, and then by an entry that gives way.

```stet
var network = Network()
arcs = List.filled_by(4, _ => network.add_road(cells: 2, speed_limit: 2))
entries = List.filled_by(4, _ => network.add_road(20, 5))
exits = List.filled_by(4, _ => network.add_road(20, 5))
for arm, arc in arcs {
  network.join([arcs[(arm + 3) % 4].lane(0), entries[arm].lane(0)], into: arc.lane(0))
  network.join([arc.lane(0)], into: exits[arm].lane(0))
}

var sim = Simulation(network)
for entry in entries { sim.set_sign(entry.lane(0), :give_way(gap: 3)) }
sim.arrive(Vehicle { route: [entries[0], arcs[0], arcs[1], exits[1]] })
sim.arrive(Vehicle { route: [entries[1], arcs[1], exits[1]], caution: 2 })
```

**Long vehicles can lock this roundabout, even with its signs,** since they can fill its loop, which then stays gridlocked. Four of length 2 that enter at once are enough. It helps to make the arcs longer than your longest vehicle, the more so if long ones are common, but that's no guarantee. In this table, vehicles arrive for 3,600 ticks with a chance of 0.3 a tick at each entry, and each run goes on until it empties or locks.

| Vehicles | Cells in each arc | Runs that locked, of 100 |
|-|-:|-:|
| All of length 1 | 2 | 0 |
| One in ten of length 3 | 2 | 33 |
| One in ten of length 3 | 4 | 0 |
| All of length 3 | 4 | 3 |
| All of length 3 | 6 | 0 |

As shown, it's tested not to lock only with cars of length 1. It's also tested with one vehicle in ten of length 3 on arcs of 4 cells, and with those four of length 2 on arcs of 3.

At either kind of sign, a driver waits as at a red signal while it has a *rival*. That's a vehicle that would enter the same lane from a feeder of higher priority within the gap plus the driver's caution, going at its speed plus one, or as fast as it's allowed if that's less. One doesn't count if a red signal, an earlier sign or a standing vehicle would hold it up first. At a stop sign, a driver also has to stand on the last cell, even where there's no merge. NOTES.md has the exact rule.

A longer gap delays the main road less, and lets less of the side road in. In this table, a ramp joins halfway along a main road of 200 cells, and vehicles arrive with chances of 0.2 and 0.4 a tick for 3,600 ticks. Each row is the mean of 100 runs.

| The ramp's gap | Main road's travel time, in ticks | Ramp vehicles that finish, of about 720 |
|-|-:|-:|
| No sign | 111 | 525 |
| 1 | 65 | 446 |
| 2 | 47 | 383 |
| 3 | 45 | 208 |
| 4 | 45 | 115 |
| 6 | 45 | 37 |

So start with 2 or 3. A busy main road can hold a signed lane for as long as it stays busy. Entering from a queue, placing and stepping sideways ignore signs, so a driver may overtake into a lane with no sign, even in front of its rival. To hold a whole road, sign each of its lanes.

## A breakdown

A vehicle with a `dawdle` of 1 always hesitates, so it stands where it's placed, or where it first stops. While it's moving it changes lanes like any other, but once it stands it doesn't, even for its route. Remove it, and the road recovers.

```stet
var network = Network()
road = network.add_road(cells: 50, speed_limit: 5)
var sim = Simulation(network), rng = random.new(7)

broken = sim.place(Vehicle { route: [road], dawdle: 1.0 }, cell: 30)
for _ in 0..10 { sim.arrive(Vehicle { route: [road] }) }
for _ in 0..60 { sim.tick(_ => rng.float()) }
Console.print("{sim.jams()[0].vehicles.size} are stuck")  // 11 are stuck

sim.remove(broken)
for _ in 0..60 { sim.tick(_ => rng.float()) }
Console.print("{sim.counts().finished} finished, {sim.jams().size} jams")  // 10 finished, 0 jams
```

**A breakdown in the only lane that leads to an exit traps those bound for it,** even beside an empty lane, since a vehicle overtakes only into lanes that lead to its next road. To let them pass, cut the road in two between the breakdown and the exit. Join the two parts lane to lane, and name both in each route. Every lane of the first part then leads on, and drivers move back to the exit's lane on the second.

## Removing vehicles

`remove` can tow away a breakdown, or let a driver give up waiting to enter. Either way, the vehicle is gone at once, and its cells are free. It makes no trip, flow counts keep what it has driven, and its id is never given again. It's taken out of `counts().arrived`, so that the counts still add up.

Its jam stops listing it at once, but keeps its front, back, length, peak and drift until the next tick. A jam that's left too small to last is gone from `sim.jams()` at once, and the next tick reports it as `:cleared`. No report lists a vehicle that was removed before its tick, so a cleared jam's `vehicles` can be empty.

**To take many vehicles off the road, pass them all to `sim.remove_all(ids)`.** A call that removes a traveling vehicle goes through all the others, to keep them in order, so a loop of `remove` can take minutes. Waiting vehicles are quick to remove either way.

## One tick

A tick has these stages:

1. Each vehicle that hasn't broken down may step one lane sideways, if its route needs that or it could go faster there.
2. Each speeds up, and then brakes for the vehicle ahead, a red signal, a sign that it has to wait at, a marked road that it has no room to get clear of, or the end of a lane that doesn't go its way. It then dawdles if its random number is below its `dawdle`.
3. They all advance together. Of those that would cross the same merge, the one with priority goes, and the others stop on the last cell before it.
4. Waiting vehicles enter where there's room.

## Jams

By default, a jam forms when 3 vehicles in a row are at a speed of 1 or less, and slower than they're allowed to go, with gaps of at most 3 cells. It lasts while it holds 2.

A jam's `drift` is how far its front has moved backward, so drift divided by age is its wave's speed. A tick adds nothing to it if vehicles at the front came from another jam or went to one, if the jam goes all the way around a loop, or if its vehicles disagree on how far the front moved. So `origin` and `drift` don't give `front`, and the skipped ticks can make a wave's speed read low. The front still leaps when several vehicles join it or pull away at once, and that counts, so read speeds from jams that have lasted some tens of ticks. NOTES.md has the finer rules.

## What's proved and what's tested

The rules in this table are proved for every network and any random numbers. src/lawful_tick.stet has the exact words for `tick`. Two gaps apply throughout:
- The proofs cover calls that return or are refused. It isn't proved that a call never panics.
- It's only tested that a vehicle from `arrive` enters in its turn, with the route, lane, length, top speed, dawdle and caution that you gave it. The proofs hold it to those that it enters with.

| Proved | Where the proof stops |
|-|-|
| **No cell is shared.** Every traveling vehicle has a position with at least one cell, and no two positions overlap. A placed vehicle covers its whole length, or as much as fits on the lane. Each cell is free at the moment that a vehicle drives onto it. | |
| **Nobody passes through anyone.** In a tick, a front takes at most one step sideways, and never swaps places with a neighbor. It then goes forward one cell at a time, over cells that were free after the lane changes, and that nobody else drives over or enters on. The rest of the vehicle follows its track. Only a tick moves anyone. | When a vehicle changes lanes, and that it doesn't cut anyone off, is only tested. |
| **Priority decides a merge.** When several plan to cross the same merge in a tick, the one whose lane is earliest in `join`'s list goes, and the others stop on the last cell before it. Everyone else moves just as they planned. | It's only tested that a vehicle plans to go as fast as the rules allow, and dawdles when it should. Vehicles that never moved would pass the proofs. |
| **Nobody runs a red signal or speeds.** A front leaves a lane's end only on green, as last set by `set_signal` and as `is_green` shows. A speed rises by at most one, and is within the vehicle's top speed and the limit of each road that its front touches. | |
| **Nobody drives onto a marked road without room.** When a front drives through a junction onto a road that was added with `keep_clear`, its way across was free of others after that tick's lane changes. So were as many unmarked cells beyond as its length, as far as its way goes. | That a vehicle with room does go is only tested. The room isn't held for it afterward. |
| **Nobody passes a sign while they have a rival, or runs a stop sign.** When a front crosses from a lane with a sign, as last set by `set_sign`, no traveling vehicle was its rival after the lane changes, for any gap and caution. A front that leaves a lane at a stop sign, even to finish, was on its last cell at speed 0 after the lane changes. | That a driver with no rival does go is only tested. |
| **Nobody leaves their route.** A vehicle starts in the lane that it asks for, takes its route's roads in order, and finishes only by driving off the end of the last. | The choice of lane at a fork is only tested. |
| **Nobody is lost or counted twice.** The count that arrived equals the counts waiting, traveling and finished. Each accepted vehicle adds one to the arrivals and gets a new id, and each removal takes one off. A tick adds no arrivals. It reports one trip for each vehicle that left the road, and counts each as finished. | The trips' times, and what a tick adds to flow counts, are only tested. |
| **A removed vehicle never comes back, and removing it moves nobody else.** `remove` accepts just the ids that are waiting or traveling, and `remove_all` just the lists of those with no repeats. A removed vehicle's cells are then free, no later call makes it wait or travel, and its id isn't given again. Everyone else keeps their id, cells, speed and times, and their order on the road or in their queue. The flow counts and the count that finished don't change. | What a removal does to jams is only tested, including that no later jam event lists the vehicle. |
| **A breakdown stays where it is.** A traveling vehicle with a `dawdle` of 1, once at speed 0, keeps that speed and just the same cells until it's removed. | That it still changes lanes while it's moving is only tested. |
| **A refused call changes nothing,** so it uses up no id. That covers `join`, `arrive`, `place`, `remove`, `remove_all`, `set_signal`, `set_sign` and `tick`. | Except for removals, it's only tested that the right calls are refused. The reason given is only tested too, as is which id `remove_all` names. |

The rules for marked roads and signs are only about driving forward. A vehicle that enters from a queue, is placed or steps sideways can get onto a marked road without room, or in front of a rival.

The rest is only tested:
- For the right-hand column, positions, speeds, trips, flow counts and refused routes and placements are compared with a plain model, on random networks with up to seven lanes, marked roads, breakdowns, removals one by one and in lists, and signals and signs that change in mid-run.
- Nothing about jams is proved. Their vehicles, ends, lengths, drifts, ids and events are checked against the plain model on every tick, under the default rule and random ones.
- The flow on a ring matches the known exact results.
- Every accepted vehicle, queued or placed, finishes on networks without loops, with or without marked roads and signs. So do the others once any breakdowns are removed.
- A two-way street of 10 cells between marked crossroads doesn't lock with cars of length 1, or with three vehicles in ten of length 10. Longer ones lock it.
- The roundabout above doesn't lock with cars of length 1, or, given arcs of 4 cells, with one vehicle in ten of length 3. Long vehicles can lock it.
- A sign with a gap of 3 keeps the main road moving past a ramp.
- Cutting a road in two gets drivers past a breakdown, and a give-way sign gets a long vehicle through a stream of cars. Each is tested on one layout.
- The first example runs and prints as shown.

## Timings

A tick's time grows with the number of vehicles. bench/main.stet measured about 3 ms for 10,000, and 0.7 s and 550 MB for a million. A vehicle that reaches a marked road also looks at each cell of its way across.

One that reaches a sign looks back until it finds a rival, at most as far as the network's fastest vehicle could come within the gap. With a gap of 3, bench/junctions.stet does the same work per vehicle for ten junctions as for a thousand, and measured about 0.3 and 0.4 microseconds. A huge gap or caution works too, but each driver may then search all the roads that lead to its merge, which made a thousand junctions about ten times as slow.

bench/one_removal.stet and test/removal_time_limit.sh measured these times for removals.

| Removing | Takes about |
|-|-|
| One waiting vehicle | 1 to 3 microseconds, even among a million |
| 885,000 drivers who give up at 1,000 entrances, one by one | 0.7 s, of a 9 s run of 3,600 ticks |
| One traveling vehicle | 0.1 ms among 10,000, and 40 ms among a million |
| 200,000 by one `remove_all`, in any order, whether they're waiting, traveling or in jams | 0.04 to 0.3 s |
