// Placing vehicles at the end of a road that forks.

import traffic { CellTaken, Counts, LayoutError, Network, RoadId, Simulation, Vehicle, VehicleId }
import ./helpers { run }

const x = RoadId(0)
const y = RoadId(1)
const stem = RoadId(2)

// Each lane of the stem leads only to its own entry in `exits`.
fn fork(cells: Int, exits: [RoadId]) -> Simulation {
  var network = Network()
  for _ in [x, y] { _ = network.add_road(10, 5) }
  _ = network.add_road(cells, 5, lanes: exits.size)
  lanes = List.filled_by(exits.size, index => stem.lane(index))
  for exit in [x, y] {
    network.join(lanes.filter(lane => exits[lane.index] == exit), exit.lane(0))
  }

  Simulation(network)
}

fn bound_for(exit: RoadId, lane: Int, length: Int = 1) -> Vehicle {
  Vehicle { route: [stem, exit], lane, length }
}

fn finish_times(edit sim: Simulation) -> List<Int> {
  run(edit sim, 20).map(trip => trip.finished_at)
}

test "the last cell takes a vehicle that needs a higher lane, but not one that needs a lower" {
  var sim = fork(10, [x, y])
  expect sim.place(bound_for(y, lane: 0), 9) == VehicleId(0)
  expect sim.place(bound_for(x, lane: 1), 9) fails LayoutError(:too_late_to_change_lanes(_))
  expect sim.counts() == Counts { arrived: 1, waiting: 0, traveling: 1, finished: 0 }
  expect finish_times(edit sim) == [5]
}

test "it's too late even on an empty road, and the refusal uses up no id" {
  var sim = fork(10, [x, y])
  expect sim.place(bound_for(x, lane: 1), 9) fails LayoutError(:too_late_to_change_lanes(_))
  expect sim.place(bound_for(y, lane: 0), 9) == VehicleId(0)
}

test "the cell before the last isn't too late" {
  var sim = fork(10, [x, y])
  sim.place(bound_for(y, lane: 0), 9)
  sim.place(bound_for(x, lane: 1), 8)
  expect finish_times(edit sim) == [5, 5]
}

test "the last cell takes a vehicle that needs no other lane" {
  var sim = fork(10, [x, y])
  (vehicle, time) = each((bound_for(y, lane: 1), 5), (Vehicle { route: [stem], lane: 1 }, 1))
  sim.place(vehicle, 9)
  expect finish_times(edit sim) == [time]
}

test "it's too late for a long vehicle too, but a taken cell is reported first" {
  var sim = fork(10, [x, y])
  truck = bound_for(x, lane: 1, length: 3)
  expect sim.place(truck, 9) fails LayoutError(:too_late_to_change_lanes(_))
  sim.place(bound_for(y, lane: 1), 8)
  expect sim.place(truck, 9) fails CellTaken { place: traffic.Place { cell: 8, .. } }
}

test "a one-cell fork is reported as too short, and not as too late" {
  var sim = fork(1, [x, y])
  expect sim.place(bound_for(x, lane: 1), 0) fails LayoutError(:too_short_to_change_lanes(_))
}

test "the lane that's needed is the nearest, or the lower of two as near" {
  var sim = fork(10, [x, y, x])
  expect sim.place(bound_for(x, lane: 1), 9) fails LayoutError(:too_late_to_change_lanes(_))
  expect sim.place(bound_for(y, lane: 2), 9) fails LayoutError(:too_late_to_change_lanes(_))
  expect sim.place(bound_for(y, lane: 0), 9) == VehicleId(0)
}

test "a road that's full of vehicles in the wrong lane refuses one, and the rest finish" {
  var sim = fork(40, [x, y]), refused = List<(Int, Int)>()
  for lane, exit in [y, x] {
    for cell in 0..40 {
      _ = sim.place(bound_for(exit, lane), cell) catch _ { refused.push((lane, cell)) }
    }
  }

  expect refused == [(1, 39)]
  expect run(edit sim, 5000).size == 79
}

test "the refusal names the front's cell, and says why" {
  var sim = fork(10, [x, y]), message = ""
  _ = sim.place(bound_for(x, lane: 1, length: 3), 9) catch e { message = "{e}" }
  expect message
    == "cell 9 in lane 1 of road 2 is the road's last cell, "
      + "and the vehicle's route needs a lower lane before it"
}
