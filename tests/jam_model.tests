// Works out the jams in the plain model, and checks the package's against them. Where NOTES.md
// leaves a choice, such as the front of a jam around a loop, any of the choices passes.

import random
import traffic { Jam, JamEvent, JamId, JamRule, Place }
import ./model { Car, Model, Trial }
import ./worlds { ring_world }

// A crawling vehicle up ahead, and the distance from front to front. `way` has the cells that lead
// there, through the gap and then that vehicle.
data Ahead { id: Int, distance: Int, way: List<Place> }

// `chain` has the vehicle itself, its leader, that one's leader and so on, with their distances.
data Crawler { car: Car, leader: Ahead?, chain: Map<Int, Int> }

// Crawlers whose chains meet, and the package's jam for them. Only a loop has several heads.
data Group { members: Map<Int, Crawler> = Map(), heads: List<Int>, is_loop: Bool, jam: Jam? = none }

fn is_crawling(model: Model, car: Car, rule: JamRule) -> Bool {
  car.speed <= rule.crawl_speed
    and car.speed != car.vehicle.top_speed
    and car.speed != model.road(car.front().place).limit
}

// Returns how far one of a vehicle's cells is behind its front. A step sideways doesn't count.
fn setback(car: Car, from: Int) -> Int {
  var rows = car.cells[from..].map(place => (place.lane.road, place.cell))
  rows.dedup()
  rows.size - 1
}

fn leader(model: Model, car: Car, rule: JamRule) -> Ahead? {
  var step = car.front(), gap = List<Place>()
  for distance in 1..=rule.max_gap + 1 {
    step = try model.next_step(car, step)
    for other in model.cars {
      touched = other.cells.find(step.place) else continue
      if not is_crawling(model, other, rule) { return none }
      way = gap + other.cells[touched..]
      return Ahead { id: other.id, distance: distance + setback(other, touched), way }
    }

    gap.push(step.place)
  }

  none
}

fn find_groups(model: Model, rule: JamRule) -> List<Group> {
  crawling = model.cars.filter(car => is_crawling(model, car, rule))
  leaders = Map.of(crawling, car => (car.id, leader(model, car, rule)))
  var groups = Map<List<Int>, Group>()
  for car in crawling {
    var chain = Map.of_pairs([(car.id, 0)]), last = car.id
    while leaders[last] is some(next) and not chain.has(next.id) {
      chain[next.id] = chain[last] + next.distance
      last = next.id
    }

    first_head = leaders[last]?.id else last
    heads = chain.keys().filter(id => chain[id] >= chain[first_head]).sorted()
    is_loop = leaders[last] is not none
    groups.get_or_insert(heads, Group { heads, is_loop }).members[car.id] = Crawler {
      car,
      leader: leaders[car.id],
      chain,
    }
  }

  groups.values()
}

fn Group.depth(self, id: Int) -> Int { @members[id].chain[@heads[0]] }

fn Group.reach(self, id: Int) -> Int { @depth(id) + setback(@members[id].car, 0) + 1 }

// Counts the different cells of road on the way from this vehicle's back to the group's front.
fn Group.length_from(self, id: Int) -> Int {
  var way = copy @members[id].car.cells, last = id
  while last != @heads[0] {
    next = @members[last].leader else panic("only a head has no leader")
    way.extend(next.way)
    last = next.id
  }

  Set.of(way.map(place => (place.lane.road, place.cell))).size
}

fn Group.id(self) -> JamId { @jam?.id else panic("the group should be a jam") }

fn Group.shared(self, other: Group) -> List<Int> {
  @members.keys().filter(id => other.members.has(id))
}

// Returns how far this group's front is behind an earlier jam's, by the shortest way that any
// vehicle that they share measures. A loop that isn't a jam gives an answer for each of its heads.
fn Group.drifts(self, earlier: Group) -> List<Int> {
  @heads.filter_map(head => {
    ways = @shared(earlier).map(id => {
      earlier.depth(id) - @members[id].car.speed - @members[id].chain[head]
    })

    ways.filter(way => ways.all(other => way.abs() <= other.abs())).max()
  })
}

// Checks that the jam is exactly one of the groups, and notes it there.
fn match_jam(edit groups: List<Group>, jam: Jam) {
  ids = jam.vehicles.map(id => Int(id))
  edit group =
    groups.first_where(group => group.heads.has(ids[0])) else panic("no group has that front")
  expect group.jam is none and ids.sorted() == group.members.keys().sorted()
  group.jam = jam
  group.heads = [ids[0]]

  expect ids.map(id => group.depth(id)).is_sorted()
  expect jam.front == group.members[ids[0]].car.front().place
  last = ids.first_where(id => group.members[id].car.cells[0] == jam.back)
    else panic("no vehicle has that back")
  expect group.reach(last) == ids.map(id => group.reach(id)).max()
  expect jam.length == group.length_from(last)
}

fn with_id(groups: [Group], id: JamId) -> Group? {
  groups.first_where(group => group.jam?.id == id)
}

// Says whether one part has at least as good a claim to a jam's id as another.
fn is_better_part(part: Group, rival: Group, jam: Group) -> Bool {
  (ours, theirs) = (part.shared(jam).size, rival.shared(jam).size)
  is_ahead = part.drifts(jam).any(drift => rival.drifts(jam).any(other => drift <= other))
  ours > theirs or (ours == theirs and is_ahead)
}

// Says whether one jam has at least as good a claim to a part as another.
fn is_better_jam(jam: Group, rival: Group, part: Group) -> Bool {
  (ours, theirs) = (jam.shared(part).size, rival.shared(part).size)
  ours > theirs or (ours == theirs and ours > 0 and Int(jam.id()) <= Int(rival.id()))
}

// A jam's id goes to a group that has some of its vehicles, unless either has a better match.
fn check_ids(earlier: [Group], groups: [Group]) {
  for jam in earlier {
    for part in groups.filter(group => not group.shared(jam).is_empty()) {
      jam_did_as_well = with_id(groups, jam.id()) is some(kept) and is_better_part(kept, part, jam)
      part_did_as_well = part.jam is some(own)
        and with_id(earlier, own.id) is some(source)
        and is_better_jam(source, jam, part)
      expect jam_did_as_well or part_did_as_well
    }
  }
}

// Says whether a vehicle that the jam lists ahead of all the kept ones is in one of the other jams.
fn is_led_from(jam: Jam, kept: [Int], others: [Group]) -> Bool {
  for id in jam.vehicles {
    if kept.has(Int(id)) { break }
    if others.any(other => other.members.has(Int(id))) { return true }
  }

  false
}

// `earlier` and `current` are all the jams before and after the tick.
fn check_continued(source: Group, group: Group, earlier: [Group], current: [Group]) {
  (some(was), some(jam)) = (source.jam, group.jam) else panic("both are jams")
  kept = group.shared(source)
  answers = kept.map(id => source.depth(id) - group.members[id].car.speed - group.depth(id))
  is_skipped = is_led_from(jam, kept, earlier)
    or is_led_from(was, kept, current)
    or source.is_loop
    or group.is_loop
    or answers.min() != answers.max()
  expect not kept.is_empty()
  expect jam.drift - was.drift == if is_skipped { 0 } else { answers[0] }
  expect jam.origin == was.origin and jam.formed_at == was.formed_at
  expect jam.peak == max(was.peak, jam.vehicles.size)
}

fn check_beginning(event: JamEvent, group: Group, earlier: [Group], now: Int) {
  jam = event.jam
  expect jam == group.jam and jam.formed_at == now and jam.origin == jam.front
  expect jam.drift == 0 and jam.peak == jam.vehicles.size
  if event.change is :split_from(id) {
    parent = with_id(earlier, id) else panic("it split from no jam")
    expect earlier.all(rival => is_better_jam(parent, rival, group))
  } else {
    expect event.change is :formed and earlier.all(other => other.shared(group).is_empty())
  }
}

fn check_ending(event: JamEvent, ended: Group, groups: [Group]) {
  expect event.jam == ended.jam
  if event.change is :merged_into(id) {
    heir = with_id(groups, id) else panic("it merged into no jam")
    expect groups.all(rival => is_better_part(heir, rival, ended))
  } else {
    expect event.change is :cleared and groups.all(other => other.shared(ended).is_empty())
  }
}

// The jams of the last tick, oldest first, and how many have ever begun. `towed` has those that
// removals have ended since.
data Watcher { rule: JamRule, earlier: List<Group> = [], begun: Int = 0, towed: List<Jam> = [] }

fn Watcher.remove(edit self, id: Int) {
  for edit jam in @towed { jam.vehicles.retain(other => Int(other) != id) }
  if @earlier.find_where(group => group.members.has(id)) is some(at) {
    was = @earlier[at].jam else panic("the group should be a jam")
    jam = Jam { ..was, vehicles: was.vehicles.filter(other => Int(other) != id) }
    if jam.vehicles.size >= 2 or (jam.vehicles.size == 1 and @rule.min_vehicles <= 1) {
      @earlier[at].jam = jam
      @earlier[at].members.swap_remove(id)
    } else {
      _ = @earlier.remove(at)
      @towed.push(jam)
    }
  }
}

fn Watcher.check(edit self, model: Model, jams: [Jam], events: [JamEvent]) {
  var groups = find_groups(model, @rule)
  groups.retain(group => group.members.size >= 2 or group.members.size >= @rule.min_vehicles)
  for jam in jams { match_jam(edit groups, jam) }
  expect groups.all(group => group.jam is not none or group.members.size < @rule.min_vehicles)
  expect every at in 1..jams.size { Int(jams[at - 1].id) < Int(jams[at].id) }
  check_ids(@earlier, groups)

  current = jams.filter_map(jam => with_id(groups, jam.id))
  var reported = 0
  for group in current {
    if with_id(@earlier, group.id()) is some(source) {
      check_continued(source, group, @earlier, current)
      continue
    }

    expect group.id() == JamId(@begun) and group.members.size >= @rule.min_vehicles
    check_beginning(events[reported], group, @earlier, model.now)
    @begun += 1
    reported += 1
  }

  for jam in replace(edit @towed, []) {
    expect events[reported] == JamEvent { change: :cleared, jam }
    reported += 1
  }

  for ended in @earlier.filter(jam => with_id(groups, jam.id()) is none) {
    check_ending(events[reported], ended, groups)
    reported += 1
  }

  expect reported == events.size
  @earlier = current
}

fn watch(take trial: Trial, rule: JamRule) {
  var watcher = Watcher { rule }
  has_removals = each(false, true)
  for now in 0..50 {
    report = trial.step(placings: if now % 10 == 0 { 15 } else { 0 })
    watcher.check(trial.model, trial.sim.jams(), report.jam_events)
    while has_removals and trial.rng.chance(0.5) {
      for id in trial.remove() { watcher.remove(id) }
      expect trial.sim.jams() == watcher.earlier.filter_map(group => group.jam)
    }
  }
}

test "jams agree with the model under the default rule" (seed: u64) {
  watch(Trial(seed), JamRule {})
}

type Small = Size where it <= 6

test "jams agree with the model under any rule" (
  seed: u64,
  crawl_speed: Small,
  max_gap: Small,
  min_vehicles: Small,
) {
  rule = JamRule { crawl_speed, max_gap, min_vehicles }
  watch(Trial(seed, rule), rule)
}

test "jams that wind around a ring of several lanes agree with the model" (seed: u64) {
  var rng = random.new(seed)
  world = ring_world(edit rng)
  watch(
    Trial { sim: world.start(), model: Model { world }, rng, has_breakdowns: false },
    JamRule {},
  )
}
