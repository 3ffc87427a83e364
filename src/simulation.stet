// Runs the rules over a network, one tick at a time.

part lawful_tick, ticking

import ./advancing { advance }
import ./clearance_rules { enters_only_with_room }
import ./clusters { JamRule, find_clusters }
import ./collision_proofs { paths_are_apart }
import ./driving { Move }
import ./fleet { Fleet, Traveler, starts_in }
import ./flow { Flow }
import ./forks { must_hold_back }
import ./jams { Jam, JamEvent, JamTracker }
import ./lane_changes { choose_change }
import ./merge_rules { bids_truly, priority_decides }
import ./merges { settle_merges, settling_obeys_priority }
import ./network { Lane, LayoutError, Network, Place }
import ./occupancy { Occupancy, VehicleId }
import ./road_rules { is_cell, is_lawful }
import ./scene { Driver, Scene }
import ./sign { Sign }
import ./sign_rules { obeys_signs }
import ./signal { Signal }
import ./tick_rules {
  Snapshot, has_advanced, has_moved, is_unchanged, is_unused, only_lanes_changed,
  settled_moves_can_be_driven, stays_on_route, took_turn,
}
import ./vehicle { Counts, NoSuchVehicle, Trip, Vehicle }

pub type Simulation {
  network: Network,
  occupancy: Occupancy,
  flow: Flow,
  fleet: Fleet = Fleet(),
  signals: Map<Lane, Signal> = Map(),
  signs: Map<Lane, Sign> = Map(),
  jam_rule: JamRule,
  jam_tracker: JamTracker = JamTracker(),
  // The number of ticks that have been run.
  pub readonly now: Size = 0,
}
  // Every traveler has cells, on its route, and nobody else has any.
  claim Snapshot { occupancy: @occupancy, travelers: @fleet.travelers }.is_in_order(@network)
  claim every lane: Lane {
    if @fleet.has_had_arrivals(lane) { is_cell(@network, lane.at(0)) }
  }
  claim every pub method { identical(@network, old @network) }
  claim every pub method except [set_signal] { identical(@signals, old @signals) }
  claim every pub method except [set_sign] { identical(@signs, old @signs) }
  claim every pub method except [arrive, place] { @fleet.next_id == old @fleet.next_id }
  claim every pub method except [tick, remove, remove_all] { leaves_everyone_alone(old self, self) }
  claim every pub method { nobody_comes_back(old self, self) }
  claim every pub method except [remove, remove_all] { breakdowns_stay_put(old self, self) }

spec fn Simulation.is_present(self, id: VehicleId) -> Bool {
  @fleet.is_waiting(id) or @fleet.travelers.has(id)
}

// It has finished or been removed.
spec fn Simulation.is_gone(self, id: VehicleId) -> Bool {
  Int(id) < @fleet.next_id and not @is_present(id)
}

spec fn nobody_comes_back(earlier: Simulation, later: Simulation) -> Bool {
  every id: VehicleId {
    if earlier.is_gone(id) { later.is_gone(id) }
  }
}

// Each vehicle at speed 0 that always hesitates is just as it was, on the same cells.
spec fn breakdowns_stay_put(earlier: Simulation, later: Simulation) -> Bool {
  every id, traveler in earlier.fleet.travelers {
    if traveler.speed == 0 and traveler.vehicle.dawdle == 1.0 {
      is_unchanged(earlier.snapshot(), later.snapshot(), id)
    }
  }
}

spec fn leaves_everyone_alone(earlier: Simulation, later: Simulation) -> Bool {
  later.now == earlier.now and every id: VehicleId {
    if Int(id) < earlier.fleet.next_id { leaves_alone(earlier, later, id) }
  }
}

spec fn leaves_alone(earlier: Simulation, later: Simulation, id: VehicleId) -> Bool {
  is_unchanged(earlier.snapshot(), later.snapshot(), id)
    and later.fleet.is_waiting(id) == earlier.fleet.is_waiting(id)
}

spec fn Simulation.snapshot(self) -> Snapshot {
  Snapshot { occupancy: @occupancy, travelers: @fleet.travelers }
}

pub data Position {
  id: VehicleId,
  front: Place,
  // The cells that it covers, from its back to its front. They may be in several lanes, and there
  // are fewer than its length while it's still driving in.
  cells: List<Place>,
  // How many cells it moved forward in the last tick.
  speed: Size,
}

// What happened in one tick. The simulation keeps no history, so save what you need.
pub data Report { trips: List<Trip>, jam_events: List<JamEvent> }

pub data BadRandomNumber { number: F64 }

pub BadRandomNumber is Shown {
  fn text(self) -> Text {
    "a random number has to be at least 0 and less than 1, not {@number}"
  }
}

pub data CellTaken { place: Place }

pub CellTaken is Shown {
  fn text(self) -> Text { "there's already a vehicle on {@place}" }
}

pub fn Simulation.new(take network: Network, jam_rule: JamRule = JamRule {}) -> Simulation {
  claim identical(result.network, old network) and result.signals.is_empty() and result.now == 0
  claim result.signs.is_empty() and result.fleet.next_id == 0
  claim result.counts() == Counts { arrived: 0, waiting: 0, traveling: 0, finished: 0 }

  Simulation { occupancy: Occupancy(network), flow: Flow(network), network, jam_rule }
}

// Puts a vehicle at the back of the queue for its first lane.
pub fn Simulation.arrive(edit self, take vehicle: Vehicle) -> ignorable VehicleId
    fails LayoutError {
  claim if fails { identical(self, old self) }
  claim if succeeds { @counts().arrived == (old self).counts().arrived + 1 }
  claim if succeeds {
    Int(result) == old @fleet.next_id and @fleet.next_id == Int(result) + 1
  }

  claim if succeeds { @fleet.is_waiting(result) }

  lane = @first_lane(vehicle)
  @fleet.enqueue(lane, vehicle, @now)
}

// Stands a vehicle in its first lane, with its front on this cell, and counts it as arrived. Any of
// it that doesn't fit behind that cell is still driving in from outside. One whose route needs a
// lower lane is refused on the road's last cell, where it would never drive.
pub fn Simulation.place(edit self, take vehicle: Vehicle, cell: Size) -> ignorable VehicleId
    fails LayoutError | CellTaken {
  claim if fails { identical(self, old self) }
  claim if succeeds { @counts().arrived == (old self).counts().arrived + 1 }
  claim if succeeds {
    Int(result) == old @fleet.next_id and @fleet.next_id == Int(result) + 1
  }

  claim if succeeds {
    @fleet.travelers.get(result) is some(traveler)
      and identical(traveler.vehicle, old vehicle)
      and (traveler.leg, traveler.speed) == (0, 0)
      and @snapshot().cells(result).last() is some(front)
      and starts_in(traveler.vehicle, front.lane)
      and front.cell == cell
  }

  // It covers as much of its length as fits, in a row behind its front.
  claim if succeeds {
    cells = @snapshot().cells(result)
    cells.size == min((old vehicle).length, cell + 1) and every at, place in cells {
      starts_in(old vehicle, place.lane) and place.cell + cells.size == cell + at + 1
    }
  }

  lane = @first_lane(vehicle)
  @network.check_place(lane.at(cell))
  back = max(cell + 1 - vehicle.length, 0)
  body = List.filled_by(cell + 1 - back, at => lane.at(back + at))
  if body.first_where(place => not @occupancy.is_free(place)) is some(place) {
    fail CellTaken { place }
  }

  if must_hold_back(@network, lane.at(cell), vehicle.route) {
    fail LayoutError.too_late_to_change_lanes(lane.at(cell))
  }

  length = vehicle.length
  id = @fleet.add_standing(vehicle, @now)
  @occupancy.drive_along(id, length, body)
  id
}

fn Simulation.first_lane(self, vehicle: Vehicle) -> Lane fails LayoutError {
  @network.check_route(vehicle.route)
  lane = vehicle.route[0].lane(vehicle.lane)
  @network.check_lane(lane)
  lane
}

// Takes away a waiting or traveling vehicle at once. It makes no trip, and no longer counts as
// arrived. If that ends its jam, the next tick reports the jam as cleared. Removing a traveling
// vehicle goes through all the others, so use `remove_all` for many.
pub fn Simulation.remove(edit self, id: VehicleId) fails NoSuchVehicle {
  claim succeeds == (old self).is_present(id)
  claim if fails { identical(self, old self) }
  claim if succeeds { @is_gone(id) and @fleet.has_all_but([id], old @fleet) }
  claim if succeeds { @counts().arrived == (old self).counts().arrived - 1 }
  claim every place in (old self).snapshot().cells(id) { @occupancy.is_vacant(place) }
  claim every other: VehicleId { other == id or leaves_alone(old self, self, other) }
  claim @counts().finished == (old self).counts().finished
  claim @now == old @now and identical(@flow, old @flow)

  @remove_all([id])
}

// Acts as removing each of these in turn, but goes through the traveling vehicles only once. If
// one would be refused, as a repeated id is, it fails with the first such id and removes nobody.
pub fn Simulation.remove_all(edit self, ids: [VehicleId]) fails NoSuchVehicle {
  claim succeeds == every at in 0..ids.size { not (old @fleet).would_refuse(ids, at) }
  claim if fails { identical(self, old self) }
  claim if succeeds { @fleet.has_all_but(ids, old @fleet) }
  claim if succeeds { @counts().arrived == (old self).counts().arrived - ids.size }
  claim if succeeds {
    every id in ids {
      @is_gone(id)
        and every place in (old self).snapshot().cells(id) { @occupancy.is_vacant(place) }
    }
  }

  claim every other: VehicleId { ids.has(other) or leaves_alone(old self, self, other) }
  claim @counts().finished == (old self).counts().finished
  claim @now == old @now and identical(@flow, old @flow)

  @fleet.remove_all(ids)
  traveling = ids.filter(id => @occupancy.has(id))
  @occupancy.remove_all(traveling)
  @jam_tracker.remove_all(traveling, @jam_rule)
}

// Sets the signal at the end of a lane, from the next tick on. Every lane starts out green.
pub fn Simulation.set_signal(edit self, lane: Lane, signal: Signal) fails LayoutError {
  claim if fails { identical(self, old self) }
  claim if succeeds { @signals.get(lane) == signal }
  claim every other: Lane {
    other == lane or @signals.get(other) == (old @signals).get(other)
  }

  @network.check_lane(lane)
  @signals[lane] = signal
}

// Says whether this lane's signal lets vehicles leave it in the next tick.
pub fn Simulation.is_green(self, lane: Lane) -> Bool fails LayoutError {
  claim if succeeds {
    result == (not @signals.has(lane) or @signals[lane].is_green(@now))
  }

  @network.check_lane(lane)
  @scene().is_green(lane)
}

// Sets or replaces the sign at the end of a lane, from the next tick on. With none, removes it.
pub fn Simulation.set_sign(edit self, lane: Lane, sign: Sign?) fails LayoutError {
  claim if fails { identical(self, old self) }
  claim if succeeds { @signs.get(lane) == sign }
  claim every other: Lane {
    other == lane or @signs.get(other) == (old @signs).get(other)
  }

  @network.check_lane(lane)
  if sign is some(posted) { @signs[lane] = posted } else { @signs.swap_remove(lane) }
}

// Runs one tick. `random` is called once for each traveling vehicle, in the order of `positions()`,
// and returns a number that's at least 0 and less than 1. The vehicle hesitates if that's below its
// `dawdle`.
pub fn Simulation.tick(edit self, random: fn(VehicleId) -> F64) -> ignorable Report
    fails BadRandomNumber {
  claim if fails { identical(self, old self) }
  claim @counts().arrived == (old self).counts().arrived
  claim if succeeds {
    @counts().finished == (old self).counts().finished + result.trips.size
  }

  claim if succeeds { @now == old @now + 1 and is_lawful_tick(old self, self) }
  claim if succeeds { names_those_who_left(old self, self, result.trips) }

  // The numbers are all drawn first, so that a bad one changes nothing.
  hesitations = @fleet.travelers.map((id, traveler) => {
    number = random(id)
    if not 0.0 <= number < 1.0 { fail BadRandomNumber { number } }
    number < traveler.vehicle.dawdle
  })

  @run_tick(hesitations)
}

pub fn Simulation.counts(self) -> Counts {
  claim result.arrived == result.waiting + result.traveling + result.finished
  claim result.arrived == @fleet.arrived and result.finished == @fleet.finished
  claim result.traveling == @fleet.travelers.size

  @fleet.counts()
}

// Returns how many vehicles have driven their fronts over the far edge of this cell so far.
pub fn Simulation.flow_count(self, place: Place) -> Int fails LayoutError {
  @network.check_place(place)
  @flow.count(place)
}

// Returns the jams that there are now, oldest first.
pub fn Simulation.jams(self) -> [Jam] { @jam_tracker.jams }

// Returns the traveling vehicles, in the order that they got on the road.
pub fn Simulation.positions(self) -> List<Position> {
  claim never panics
  claim result.size == @counts().traveling
  claim every at, position in result {
    position.id == @fleet.travelers.key_at(at) and @is_true_position(position)
  }

  @fleet.travelers.map((id, traveler) => @describe(id, traveler))
}

// Returns none unless the vehicle is traveling.
pub fn Simulation.position(self, id: VehicleId) -> Position? {
  claim never panics
  claim (result is not none) == @fleet.travelers.has(id)
  claim if result is some(position) { position.id == id and @is_true_position(position) }

  @describe(id, try @fleet.travelers.get(id))
}

spec fn Simulation.is_true_position(self, position: Position) -> Bool {
  position.cells == @snapshot().cells(position.id)
    and position.cells.last() == position.front
    and @fleet.travelers.get(position.id)?.speed == position.speed
}

fn Simulation.describe(self, id: VehicleId, traveler: Traveler) -> Position {
  Position { id, front: @occupancy.front(id), cells: @occupancy.body(id), speed: traveler.speed }
}

pub proof fn positions_never_overlap(simulation: Simulation, a: VehicleId, b: VehicleId) {
  require a != b
  claim if simulation.position(a) is some(first) and simulation.position(b) is some(second) {
    every place in first.cells { not second.cells.has(place) }
  }
}

pub proof fn listed_positions_never_overlap(simulation: Simulation) {
  claim every at, first in simulation.positions() {
    every second in simulation.positions()[..at] {
      every place in first.cells { not second.cells.has(place) }
    }
  }
}
