// A slow, plain version of the rules in README.md and NOTES.md, to compare the package with.

import random
import traffic {
  CellTaken, Counts, JamRule, Lane, LayoutError, Place, Report, RoadId, Simulation, Trip, Vehicle,
  VehicleId,
}
import ./worlds { World, random_world }

pub data Step { place: Place, leg: Int }

pub data Car {
  id: Int,
  vehicle: Vehicle,
  arrived_at: Int,
  entered_at: Int = 0,
  cells: List<Place> = [],
  leg: Int = 0,
  speed: Int = 1,
}

type Placing = accepted(Int) | taken(Place) | too_late(Place)

pub data Model {
  world: World,
  now: Int = 0,
  waiting: List<Car> = [],
  cars: List<Car> = [],
  finished: Int = 0,
  flow: Map<Place, Int> = Map(),
}

pub fn Car.front(self) -> Step { Step { place: @cells[@cells.size - 1], leg: @leg } }

fn Car.step_onto(edit self, step: Step) {
  @cells.push(step.place)
  if @cells.size > @vehicle.length { _ = @cells.remove(0) }
  @leg = step.leg
}

fn Car.trip(self, finished_at: Int) -> Trip {
  Trip { id: VehicleId(@id), arrived_at: @arrived_at, entered_at: @entered_at, finished_at }
}

pub fn Model.road(self, place: Place) -> worlds.Road { @world.roads[Int(place.lane.road)] }

fn Model.is_free(self, place: Place) -> Bool { not @cars.any(car => car.cells.has(place)) }

fn Model.is_green(self, lane: Lane) -> Bool {
  signal = @world.signals.get(lane) else return true
  :timed(cycle) = signal else return signal is :green
  period = cycle.green + cycle.red
  (@now + cycle.offset * (period - 1)) % period < cycle.green
}

fn Model.is_on_course(self, car: Car, lane: Lane, leg: Int) -> Bool {
  next = car.vehicle.route.get(leg + 1) else return true
  not @world.exits(lane, next).is_empty()
}

// Returns -1 or 1 if the route needs a lower or a higher lane, and otherwise 0.
fn Model.pull(self, car: Car, at: Step) -> Int {
  lane = at.place.lane
  for distance in 0..@road(at.place).lanes {
    for shift in [-distance, distance] {
      index = lane.index + shift
      if index >= 0 and @is_on_course(car, lane.road.lane(index), at.leg) { return shift.sign() }
    }
  }

  panic("no lane goes that way")
}

// Returns the merges along a track, each with the priority that the track has there.
fn Model.merges(self, track: [Step]) -> List<(Lane, Int)> {
  var found = List<(Lane, Int)>()
  for at in 1..track.size {
    into = track[at].place
    feeders = @world.junctions[into.lane]
    if into.cell == 0
        and feeders.size > 1
        and feeders.find(track[at - 1].place.lane) is some(rank) {
      found.push((into.lane, rank))
    }
  }

  found
}

// Returns none at the end of the route, or of a lane that doesn't go its way.
pub fn Model.next_step(self, car: Car, from: Step) -> Step? {
  Step { place, leg } = from
  if place.cell + 1 < @road(place).cells {
    return Step { place: place.lane.at(place.cell + 1), leg }
  }

  exits = @world.exits(place.lane, try car.vehicle.route.get(leg + 1))
  lane = exits.first_where(exit => @is_on_course(car, exit, leg + 1)) else try exits.first()
  Step { place: lane.at(0), leg: leg + 1 }
}

// Returns the room that it needs to take this step. Onto a marked road, that's its way from there
// until its length in unmarked cells.
fn Model.room(self, car: Car, entrance: Step) -> List<Step> {
  if entrance.place.cell > 0 or not @road(entrance.place).keep_clear { return [] }
  var way: List<Step> = [entrance]
  while way.count(step => not @road(step.place).keep_clear) < car.vehicle.length {
    way.push(@next_step(car, way[way.size - 1]) else break)
  }

  way
}

fn Model.others_on(self, car: Car, steps: [Step]) -> List<Car> {
  @cars.filter(other => other.id != car.id and steps.any(step => other.cells.has(step.place)))
}

// Returns its front and its way from there, until that first enters this lane.
fn Model.way_into(self, car: Car, lane: Lane) -> List<Step>? {
  var way: List<Step> = [car.front()]
  loop {
    step = try @next_step(car, way[way.size - 1])
    way.push(step)
    if step.place == lane.at(0) { return way }
  }
}

fn Model.is_rival(self, car: Car, signed: Lane, into: Lane, ticks: Int) -> Bool {
  way = @way_into(car, into) else return false
  distance = way.size - 1
  passed = way[..distance].filter(step => step.place.cell + 1 == @road(step.place).cells)
  feeders = @world.junctions[into]
  higher = feeders[..feeders.find(signed) else panic("the signed lane feeds it")]
  pace = min(min(car.speed + 1, car.vehicle.top_speed), @road(way[0].place).limit)
  needed = way[1..distance] + way[1..].flat_map(step => @room(car, step))

  higher.has(way[distance - 1].place.lane)
    and distance <= pace * ticks
    and passed.all(step => @is_green(step.place.lane))
    and passed[..passed.size - 1].all(step => not @world.signs.has(step.place.lane))
    and @others_on(car, needed).all(other => other.speed > 0)
}

fn Model.must_give_way(self, car: Car, from: Lane, onto: Place) -> Bool {
  if onto.cell > 0 { return false }
  match @world.signs.get(from) {
    none => false
    some(:give_way(gap) | :stop(gap)) => @cars.any(other => {
      other.id != car.id and @is_rival(other, from, onto.lane, gap + car.vehicle.caution)
    })
  }
}

// Returns the start and every step of a move at exactly this speed, or none if that isn't allowed.
fn Model.track(self, car: Car, start: Step, speed: Int) -> List<Step>? {
  var track: List<Step> = [start]
  for at in 0..speed {
    Step { place, leg } = track[at]
    last_cell = @road(place).cells - 1
    if place.cell + 1 == last_cell and @pull(car, track[at]) < 0 { return none }
    if place.cell == last_cell {
      if not @is_green(place.lane) { return none }
      has_stood = at == 0 and car.speed == 0
      if @world.signs.get(place.lane) is some(:stop(_)) and not has_stood { return none }
      if leg + 1 == car.vehicle.route.size { break }
    }

    track.push(try @next_step(car, track[at]))
  }

  if track[1..].any(step => not @is_free(step.place)) { return none }
  if track.any(step => speed > @road(step.place).limit) or @merges(track).size > 1 { return none }
  if not @others_on(car, track[1..].flat_map(step => @room(car, step))).is_empty() { return none }
  for at in 1..track.size {
    if @must_give_way(car, track[at - 1].place.lane, track[at].place) { return none }
  }

  track
}

fn Model.fastest(self, car: Car, start: Step) -> Int {
  var speed = min(car.speed + 1, car.vehicle.top_speed)
  while @track(car, start, speed) is none { speed -= 1 }
  speed
}

fn Model.safe_side(self, car: Car, shift: Int) -> Step? {
  front = car.front().place
  if not 0 <= front.lane.index + shift < @road(front).lanes { return none }
  side = front.lane.road.lane(front.lane.index + shift).at(front.cell)
  for other in @cars {
    var ahead = other.front().place
    for _ in 0..other.speed {
      ahead.cell += 1
      if not @is_free(ahead) { break }
      if ahead == side { return none }
    }
  }

  if @is_free(side) { Step { place: side, leg: car.leg } } else { none }
}

fn Model.lane_change(self, car: Car) -> Step? {
  if car.vehicle.dawdle == 1.0 and car.speed == 0 { return none }
  pull = @pull(car, car.front())
  if pull != 0 { return @safe_side(car, pull) }
  if not car.vehicle.overtakes { return none }
  sides = [1, -1].filter_map(shift => @safe_side(car, shift))
  better = sides.filter(side => {
    @is_on_course(car, side.place.lane, car.leg)
      and @fastest(car, side) > @fastest(car, car.front())
  })

  better.min_by(side => -@fastest(car, side))
}

fn Model.place(edit self, id: Int, vehicle: Vehicle, cell: Int) -> Placing {
  lane = vehicle.route[0].lane(vehicle.lane)
  var car = Car { id, vehicle, arrived_at: @now, entered_at: @now, speed: 0 }
  for at in 0..=cell { car.step_onto(Step { place: lane.at(at), leg: 0 }) }
  if car.cells.first_where(place => not @is_free(place)) is some(place) { return :taken(place) }
  front = car.front()
  if cell + 1 == @road(front.place).cells and @pull(car, front) < 0 {
    return :too_late(front.place)
  }

  @cars.push(car)
  :accepted(id)
}

fn Model.has(self, id: Int) -> Bool {
  @waiting.any(car => car.id == id) or @cars.any(car => car.id == id)
}

// Returns false if it's refused.
fn Model.remove(edit self, id: Int) -> Bool {
  if not @has(id) { return false }
  @waiting.retain(car => car.id != id)
  @cars.retain(car => car.id != id)
  true
}

fn Model.counts(self) -> Counts {
  (waiting, traveling) = (@waiting.size, @cars.size)
  Counts { arrived: waiting + traveling + @finished, waiting, traveling, finished: @finished }
}

fn Model.tick(edit self, numbers: [F64]) -> List<Trip> {
  for at in 0..@cars.size {
    if @lane_change(@cars[at]) is some(side) { @cars[at].step_onto(side) }
  }

  speeds =
    @cars.map(car => max(@fastest(car, car.front()) - Int(numbers[car.id] < car.vehicle.dawdle), 0))
  tracks = List.filled_by(@cars.size, at => {
    @track(@cars[at], @cars[at].front(), speeds[at]) else panic("a slower move is allowed too")
  })

  bids = tracks.flat_map(track => @merges(track))
  var used = @cars.flat_map(car => car.cells), finished = List<Int>()
  for at, track in tracks {
    var speed = speeds[at]
    for step in 1..track.size {
      merges = @merges(track[step - 1..step + 1])
      if merges.any(ours => bids.any(bid => bid.0 == ours.0 and bid.1 < ours.1)) {
        speed = step - 1
        break
      }

      // Nobody passes through anyone: a cell that's driven over has no other use in the tick.
      expect not used.has(track[step].place)
      used.push(track[step].place)
      @flow.increment(track[step - 1].place)
      @cars[at].step_onto(track[step])
    }

    @cars[at].speed = speed
    if speed >= track.size {
      @flow.increment(@cars[at].front().place)
      finished.push(@cars[at].id)
    }
  }

  @now += 1
  trips = @cars.filter(car => finished.has(car.id)).map(car => car.trip(@now))
  @cars.retain(car => not finished.has(car.id))
  @finished += trips.size
  for car in replace(edit @waiting, []) {
    entrance = car.vehicle.route[0].lane(car.vehicle.lane).at(0)
    if used.has(entrance) {
      @waiting.push(car)
    } else {
      @cars.push(Car { ..car, entered_at: @now, cells: [entrance] })
    }

    used.push(entrance)
  }

  trips
}

fn try_placing(edit sim: Simulation, vehicle: Vehicle, cell: Int) -> Placing {
  id = sim.place(vehicle, cell) catch e {
    return match e {
      CellTaken(taken) => :taken(taken.place)
      LayoutError(:too_late_to_change_lanes(place)) => :too_late(place)
      else => panic("the world's routes and cells are all valid")
    }
  }

  :accepted(Int(id))
}

// The package and the model side by side. Each method makes a call in both, and compares them.
pub data Trial {
  sim: Simulation,
  model: Model,
  rng: random.Rng,
  has_breakdowns: Bool,
  next_id: Int = 0,
}

pub fn Trial.new(seed: u64, jam_rule: JamRule = JamRule {}) -> Trial {
  var rng = random.new(seed)
  world = random_world(edit rng, seed % 2 == 0)
  Trial { sim: world.start(jam_rule), model: Model { world }, rng, has_breakdowns: seed % 3 == 0 }
}

fn Trial.random_vehicle(edit self) -> Vehicle {
  var vehicle = @model.world.random_vehicle(edit @rng)
  if @has_breakdowns and @rng.chance(0.1) { vehicle.dawdle = 1.0 }
  vehicle
}

fn Trial.place(edit self) {
  vehicle = @random_vehicle()
  cell = @model.world.random_cell(vehicle.route[0], edit @rng)
  placing = @model.place(@next_id, vehicle, cell)
  expect try_placing(edit @sim, vehicle, cell) == placing
  if placing is :accepted(_) { @next_id += 1 }
}

fn Trial.arrive(edit self) {
  vehicle = @random_vehicle()
  expect Int(@sim.arrive(vehicle)) == @next_id
  @model.waiting.push(Car { id: @next_id, vehicle, arrived_at: @model.now })
  @next_id += 1
}

// Picks a traveler, a waiting vehicle, or any id at all.
fn Trial.random_id(edit self) -> Int {
  if @rng.chance(0.7) and @rng.choice(@model.cars) is some(car) { return car.id }
  if @rng.chance(0.5) and @rng.choice(@model.waiting) is some(car) { return car.id }
  @rng.below(@next_id + 2) - 1
}

// Tries to remove one vehicle or a list of them, and returns those that were removed, in order.
pub fn Trial.remove(edit self) -> ignorable List<Int> {
  is_list = @rng.chance(0.3)
  numbers = List.filled_by(if is_list { @rng.below(7) } else { 1 }, _ => @random_id())
  var after = copy @model, expected: Int? = none, refused: Int? = none
  for number in numbers {
    if expected is none and not after.remove(number) { expected = number }
  }

  ids = numbers.map(number => VehicleId(number))
  {
    if is_list { @sim.remove_all(ids) } else { @sim.remove(ids[0]) }
  } catch e {
    refused = Int(e.id)
  }

  expect refused == expected
  if refused is none { @model = after }
  @compare()
  if refused is none { numbers } else { [] }
}

fn Trial.tick(edit self) -> Report {
  for lane, _ in @model.world.junctions { expect @sim.is_green(lane) == @model.is_green(lane) }

  // Eighths often equal a vehicle's `dawdle` exactly.
  numbers = List.filled_by(@next_id, _ => F64(@rng.below(8)) / 8.0)
  var asked = List<Int>()
  report = @sim.tick(id => {
    asked.push(Int(id))
    numbers[Int(id)]
  })

  expect asked == @model.cars.map(car => car.id)

  // A report names only those who were here when its tick began, and so nobody who was removed.
  named =
    report.trips.map(trip => trip.id) + report.jam_events.flat_map(event => event.jam.vehicles)
  expect named.all(id => @model.has(Int(id)))

  expect report.trips == @model.tick(numbers)
  @compare()
  report
}

fn Trial.compare(self) {
  seen = @sim.positions().map(position => (Int(position.id), position.cells, Int(position.speed)))
  expect seen == @model.cars.map(car => (car.id, car.cells, car.speed))
  expect @sim.counts() == @model.counts()
}

// Runs a tick, after some placings and arrivals, and perhaps a change of signal or sign.
pub fn Trial.step(edit self, placings: Int) -> ignorable Report {
  for _ in 0..placings { @place() }
  for _ in 0..@rng.below(3) { @arrive() }
  if @rng.chance(0.2) { @model.world.change_signal(edit @sim, edit @rng) }
  if @rng.chance(0.2) { @model.world.change_sign(edit @sim, edit @rng) }
  @tick()
}

test "the package agrees with the model on every tick" (seed: u64) {
  var trial = Trial(seed)
  placings_per_tick = each(0, 1)
  has_removals = each(false, true)
  for _ in 0..50 {
    trial.step(placings_per_tick)
    while has_removals and trial.rng.chance(0.4) { trial.remove() }
  }

  Trial { sim, model, .. } = trial
  for lane, _ in model.world.junctions {
    for cell in 0..model.road(lane.at(0)).cells {
      expect sim.flow_count(lane.at(cell)) == (model.flow.get(lane.at(cell)) else 0)
    }
  }
}

// Returns why a route can't be driven, which is for the first of its legs that can't.
fn route_fault(world: World, route: [RoadId]) -> LayoutError? {
  for leg in 1..route.size {
    (from, to) = (route[leg - 1], route[leg])
    lanes = List.filled_by(world.roads[Int(from)].lanes, index => from.lane(index))
    if lanes.all(lane => world.exits(lane, to).is_empty()) { return :not_joined(from, to) }
    if world.is_too_short(from, to) { return :too_short_to_change_lanes(from) }
  }

  none
}

test "a route is refused just when one of its legs can't be driven" (seed: u64) {
  var rng = random.new(seed)
  world = random_world(edit rng, true)
  var sim = world.start()
  for _ in 0..50 {
    route = List.filled_by(rng.between(1, 5), _ => RoadId(rng.below(world.roads.size)))
    var refusal: LayoutError? = none
    _ = sim.arrive(Vehicle { route }) catch e { refusal = e }
    expect refusal == route_fault(world, route)
  }
}
