// Follows jams from tick to tick, and reports when each begins and ends.

import ./clusters { Cluster, JamRule }
import ./jam_pairing { ClusterIndex, Overlap, Pairing, Seat, Seats }
import ./membership { is_among }
import ./network { Place }
import ./occupancy { VehicleId }

// Jams are numbered from 0, in the order that they form.
pub type JamId = distinct Int

pub data Jam {
  id: JamId,
  formed_at: Int,
  // Where its front was when it formed.
  origin: Place,
  front: Place,
  // If it reaches back into several lanes, this is the end of the longest branch.
  back: Place,
  // The cells of road on the way from its back to its front, including both. Each counts once, and
  // cells side by side are one, however often that way passes them.
  length: Int,
  // How many cells its front has moved backward since it formed. It's negative for forward. It
  // leaves out the ticks in which the front jumped between jams or couldn't be measured, as around
  // a loop. So `origin` and `drift` don't give `front`.
  drift: Int,
  // From front to back.
  vehicles: List<VehicleId>,
  // The most vehicles that it has held at once.
  peak: Size,
}

// Each jam begins with `formed` or `split_from`, and ends with `cleared` or `merged_into`.
pub type JamChange = formed | split_from(JamId) | merged_into(JamId) | cleared

// A jam that has ended is given as it was one tick earlier, less any vehicles removed since.
pub data JamEvent { change: JamChange, jam: Jam }

internal type JamTracker {
  // Oldest first.
  pub readonly jams: List<Jam> = [],
  seats: Seats = Map(),
  next_id: Int = 0,
  // The ends of jams that removals have brought about since the last tick.
  unreported: List<JamEvent> = [],
}

internal fn JamTracker.new() -> JamTracker { JamTracker {} }

// Returns the jams that began, and then those that ended.
internal fn JamTracker.update(
  edit self,
  clusters: [Cluster],
  min_vehicles: Size,
  now: Int,
) -> List<JamEvent> {
  pairing = Pairing(@seats, clusters)
  started = @start_jams(clusters, pairing, min_vehicles, now)
  seats = seat_vehicles(clusters, pairing, started)
  events = list_events(@jams, pairing, started, replace(edit @unreported, []))

  @jams = @jams.filter_map(jam => {
    pair = try pairing.pairs.get(jam.id)
    continued(jam, clusters[pair.cluster_index], pair, before: @seats, after: seats)
  })

  for (_, jam) in started.into_list() { @jams.push(jam) }
  @seats = seats
  events
}

// Returns a new jam for each cluster that continues none, and is large enough to form one.
fn JamTracker.start_jams(
  edit self,
  clusters: [Cluster],
  pairing: Pairing,
  min_vehicles: Size,
  now: Int,
) -> Map<ClusterIndex, Jam> {
  var started = Map<ClusterIndex, Jam>()
  for index, cluster in clusters {
    if pairing.kept_ids.has(index) or cluster.members.size < min_vehicles { continue }
    started[index] = new_jam(JamId(@next_id), cluster, now)
    @next_id += 1
  }

  started
}

fn new_jam(id: JamId, cluster: Cluster, formed_at: Int) -> Jam {
  Jam {
    id,
    formed_at,
    origin: cluster.front,
    front: cluster.front,
    back: cluster.back,
    length: cluster.length,
    drift: 0,
    vehicles: cluster.members.map(member => member.id),
    peak: cluster.members.size,
  }
}

// Gives a seat to each member of the clusters that continue or start a jam.
fn seat_vehicles(clusters: [Cluster], pairing: Pairing, started: Map<ClusterIndex, Jam>) -> Seats {
  var seats = Seats()
  seats.reserve(clusters.sum(cluster => cluster.members.size))
  for index, cluster in clusters {
    jam_id = pairing.kept_ids.get(index) else started.get(index)?.id else continue
    for member in cluster.members {
      seats[member.id] = Seat { jam_id, depth: member.depth, is_in_loop: cluster.is_loop }
    }
  }

  seats
}

// Returns this tick's events. `earlier` has the jams of the last tick.
fn list_events(
  earlier: [Jam],
  pairing: Pairing,
  started: Map<ClusterIndex, Jam>,
  take unreported: List<JamEvent>,
) -> List<JamEvent> {
  var events = started.map((index, jam) => JamEvent { change: pairing.beginning(index), jam })
  events.append(unreported)
  for jam in earlier {
    if pairing.pairs.has(jam.id) { continue }
    events.push(JamEvent { change: pairing.ending(jam.id), jam })
  }

  events
}

// Returns the jam as it goes on in this cluster, given the seats before and after the tick.
fn continued(jam: Jam, cluster: Cluster, pair: Overlap, before: Seats, after: Seats) -> Jam {
  measured = new_jam(jam.id, cluster, jam.formed_at)

  // A front that came from another jam or went to one has jumped, which isn't drift.
  is_drift = not pair.is_ambiguous
    and first_jam(measured.vehicles, before) == jam.id
    and first_jam(jam.vehicles, after) == jam.id

  Jam {
    ..measured,
    origin: jam.origin,
    drift: if is_drift { jam.drift + pair.drift } else { jam.drift },
    peak: max(jam.peak, cluster.members.size),
  }
}

// Returns the jam of the first of these vehicles that has a seat.
fn first_jam(vehicles: [VehicleId], seats: Seats) -> JamId? {
  for id in vehicles {
    if seats.get(id) is some(seat) { return seat.jam_id }
  }

  none
}

// Takes these vehicles out of their jams, and ends any jam that's left too small. The others keep
// their depths, so the next tick measures drift from the front that the jam still shows.
internal fn JamTracker.remove_all(edit self, ids: [VehicleId], rule: JamRule) {
  if ids.is_empty() { return }
  var losses = Map<Size, Int>(), ended = Set<JamId>()
  for id in ids {
    seat = @seats.swap_remove(id) else continue
    at = @position(seat.jam_id)
    losses.increment(at)
    if not rule.can_last(@jams[at].vehicles.size - losses[at]) { ended.add(seat.jam_id) }
  }

  removed = Set.of(ids)
  for at, _ in losses { @jams[at].vehicles.retain(id => not is_among(id, removed)) }
  for edit event in @unreported { event.jam.vehicles.retain(id => not is_among(id, removed)) }
  if not ended.is_empty() { @end_early(ended) }
}

// Ends these jams, to be reported in the order that they were added to `ended`.
fn JamTracker.end_early(edit self, ended: Set<JamId>) {
  for jam_id in ended {
    jam = @jams[@position(jam_id)]
    for id in jam.vehicles { @seats.swap_remove(id) }
    @unreported.push(JamEvent { change: :cleared, jam })
  }

  @jams.retain(jam => not is_among(jam.id, ended))
}

// Returns where a present jam is in `jams`.
fn JamTracker.position(self, id: JamId) -> Size {
  @jams.partition_point(jam => Int(jam.id) < Int(id))
}
