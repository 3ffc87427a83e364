# traffic

A Stet package that moves vehicles along lanes of cells by Nagel and Schreckenberg's four rules, with merges, signals and lane changes. It gives you positions, trip times and flow counts, and follows each jam as it forms, drifts backward and clears. It reads no clock and makes no random numbers, so the same inputs give the same run.

## Start here

Add it to your project with `stet add PATH_TO_THIS_FOLDER local/traffic`.

```stet
import random
import local/traffic { Cycle, Network, Simulation, Vehicle }

fn main() {
  var network = Network()
  highway = network.add_road(cells: 80, speed_limit: 5, lanes: 2)
  ramp = network.add_road(cells: 30, speed_limit: 3)
  bridge = network.add_road(cells: 40, speed_limit: 5, lanes: 2)
  network.join([highway.lane(0), ramp.lane(0)], into: bridge.lane(0))  // The first has priority.
  network.join([highway.lane(1)], into: bridge.lane(1))

  var sim = Simulation(network), rng = random.new(7)
  sim.set_signal(ramp.lane(0), :timed(Cycle { green: 50, red: 50 }))

  var trip_times = List<Int>()
  for _ in 0..350 {
    if rng.chance(0.3) { sim.arrive(Vehicle { route: [highway, bridge], lane: rng.below(2) }) }
    if sim.now % 8 == 0 { sim.arrive(Vehicle { route: [ramp, bridge], length: 2, top_speed: 3 }) }

    report = sim.tick(_ => rng.float())
    for trip in report.trips { trip_times.push(trip.total_time()) }
    for event in report.jam_events {
      if event.change is :cleared {
        Console.print("a jam of {event.jam.peak} cleared, with a drift of {event.jam.drift}")
      }
    }
  }

  Console.print("{trip_times.size} trips took {trip_times.sum()} ticks in all")
  Console.print("{sim.flow_count(ramp.lane(0).at(29))} trucks passed the signal")
}
```

demo/main.stet draws stop-and-go waves on a ring road. To see it, run `stet build demo/main.stet -o tmp/demo && tmp/demo`.

## The calls

| Call | What it does |
|-|-|
| `network.add_road(cells, speed_limit, lanes)` | Adds a one-way road. `road.lane(0)` is its first lane, and `road.lane(0).at(0)` that lane's first cell. Speeds are in cells per tick. |
| `network.join(feeders, into)` | Joins the ends of lanes to the start of one, highest priority first. A lane that feeds several is a fork, and one that feeds itself is a ring. For a crossroads, merge into a one-cell road and fork out of it. |
| `Simulation(network, jam_rule)` | Starts at `now` = 0, with empty roads. The `JamRule` is optional. |
| `sim.set_signal(lane, signal)` | Sets the signal at a lane's end to `:green`, `:red` or `:timed(cycle)`, at any time. |
| `sim.arrive(vehicle)` | Queues a vehicle at the start of its route, and returns its id. A `Vehicle` has a `route` of roads, and optionally a starting `lane` (0), `length` (1), `top_speed` (no limit), `dawdle` chance (0.25) and `overtakes` (true). |
| `sim.place(vehicle, cell)` | Stands a vehicle directly on its first road, with its front on that cell. On the road's last cell, it fails with the `LayoutError` `:too_late_to_change_lanes(place)` if its route needs a lower lane, since it could block a neighbor for good. The lane that it needs is the nearest that leads to its next road, or the lower of two as near. Any other refusal comes first. |
| `sim.tick(random)` | Runs a tick, asking you for one number from 0 up to 1 for each traveling vehicle. Returns the `trips` that finished, and `jam_events` for the jams that began or ended. These aren't kept. |
| `sim.positions()`, `sim.position(id)` | The cells and speed of each traveling vehicle, or of one. |
| `sim.counts()` | How many have arrived, and are waiting, traveling and finished. |
| `sim.flow_count(place)` | How many vehicles' fronts have driven forward out of a cell. |
| `sim.is_green(lane)` | What a lane's signal shows for the next tick. |
| `sim.jams()` | Each present jam's id, origin, front, back, length, vehicles, peak size and backward drift. |

A call fails, and changes nothing, if it's given an unknown lane, a route that can't be driven, a taken cell, a cell that's too late for a change of lane or a bad random number. Sizes and chances have ranged types, so a length of 0 or a chance of 2 is a panic. Check outside input with `Positive.of` and `Chance.of`.

## One tick

First, a vehicle may step one lane sideways, if its route needs that or it could go faster there. Then all of them:

1. **Speed up** by one, to at most their top speed and the speed limit.
2. **Brake** for the vehicle ahead, a red signal, or the end of a lane that doesn't go their way.
3. **Dawdle,** slowing by one if their random number is below their `dawdle`.
4. **Advance** together. Of those that would cross the same merge, the one with priority goes, and the others stop on the last cell before it.

Waiting vehicles then enter where there's room. By default, a jam forms when 3 vehicles in a row are held to a speed of 1 or less, with gaps of at most 3 cells, and lasts while it holds 2. NOTES.md has the finer rules.

A tick's time grows with the number of vehicles. bench/main.stet measured about 3 ms for 10,000, and 0.7 s and 500 MB for a million.

## What's proved and what's tested

Proved, of calls that return:
- No two vehicles' positions share a cell.
- The count that arrived equals the counts waiting, traveling and finished. Each accepted vehicle adds one to the arrivals, a tick adds none, and a tick reports as many trips as it finishes.
- A refused `join`, `arrive`, `place` or `set_signal` changes nothing, so it uses up no id. Nor does a refused `tick` change the simulation, though that's proved only for the `random` functions that this package passes it.
- Every cell on a vehicle's planned path is free, and a lane change is planned only onto the free cell beside its front.
- Given the vehicles' bids for merges, each that's outranked has its move cut short at the merge, and no other move is changed. Making those bids, and carrying out the moves, is only tested.

Checked at run time: each cell is still free at the moment that a vehicle drives onto it. Only a bug in the package could fail this, and it would panic.

Only tested:
- That paths skip no cell and don't cross, so that nobody passes through anyone, and that vehicles obey routes, signals and speed limits. Every tick on random networks is compared with a plain model, as are the flow counts.
- That the flow on a ring matches the known exact results, and that every accepted vehicle, queued or placed, finishes on networks without loops.
- Which placements are refused, and for which reason. That's compared with the plain model too.
- Trip times, and everything about jams.
