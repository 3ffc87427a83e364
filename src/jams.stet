// Follows jams from tick to tick. A jam's vehicles keep changing, as they leave at the front and
// join at the back, so a cluster continues the jam that it shares the most vehicles with.

import ./clusters { Cluster, JamRule }
import ./membership { is_among }
import ./network { Place }
import ./occupancy { VehicleId }

// Jams are numbered from 0, in the order that they form.
pub type JamId = distinct Int

pub data Jam {
  id: JamId,
  formed_at: Int,
  // Where its front was when it formed.
  origin: Place,
  front: Place,
  // If it reaches back into several lanes, this is the end of the longest branch.
  back: Place,
  // The cells of road on the way from its back to its front, including both. Each counts once, and
  // cells side by side are one, however often that way passes them.
  length: Int,
  // How many cells its front has moved backward since it formed. It's negative for forward. It
  // leaves out the ticks in which the front jumped between jams or couldn't be measured, as around
  // a loop. So `origin` and `drift` don't give `front`.
  drift: Int,
  // From front to back.
  vehicles: List<VehicleId>,
  // The most vehicles that it has held at once.
  peak: Size,
}

// Each jam begins with `formed` or `split_from`, and ends with `cleared` or `merged_into`.
pub type JamChange = formed | split_from(JamId) | merged_into(JamId) | cleared

// A jam that has ended is given as it was one tick earlier, less any vehicles removed since.
pub data JamEvent { change: JamChange, jam: Jam }

// Where a vehicle was in the last tick.
data Seat { jam: JamId, depth: Int, is_in_loop: Bool }

// What a jam from the last tick has in common with a cluster. `drift` is how far the cluster's
// front is behind the jam's. It's ambiguous if the vehicles give different answers, or if either
// goes all the way around a loop, and then it only breaks ties.
data Overlap { jam: Size, cluster: Size, drift: Int, is_ambiguous: Bool, vehicles: Int = 0 }

internal type JamTracker {
  // Oldest first.
  pub readonly jams: List<Jam> = [],
  seats: Map<VehicleId, Seat> = Map(),
  next_id: Int = 0,
  // The ends of jams that removals have brought about since the last tick.
  unreported: List<JamEvent> = [],
}

internal fn JamTracker.new() -> JamTracker { JamTracker {} }

// Returns the jams that began, and then those that ended.
internal fn JamTracker.update(
  edit self,
  clusters: [Cluster],
  min_vehicles: Size,
  now: Int,
) -> List<JamEvent> {
  // Each jam and cluster gets its closest relative, and its best partner that's still unpaired.
  var parents = Map<Size, Size>(), heirs = Map<Size, Size>()
  var pairs = Map<Size, Overlap>(), paired_clusters = Set<Size>()
  for overlap in @overlaps(clusters) {
    _ = parents.get_or_insert(overlap.cluster, overlap.jam)
    _ = heirs.get_or_insert(overlap.jam, overlap.cluster)
    if pairs.has(overlap.jam) or paired_clusters.has(overlap.cluster) { continue }
    pairs[overlap.jam] = overlap
    paired_clusters.add(overlap.cluster)
  }

  // The new jams by cluster, oldest first.
  var current = Map<Size, Jam>(), events = List<JamEvent>()
  for at, jam in @jams {
    pair = pairs.get(at) else continue
    current[pair.cluster] = continued(jam, clusters[pair.cluster])
  }

  for at, cluster in clusters {
    if paired_clusters.has(at) or cluster.members.size < min_vehicles { continue }
    jam = new_jam(JamId(@next_id), cluster, now)
    @next_id += 1
    change: JamChange = if parents.get(at) is some(parent) {
      :split_from(@jams[parent].id)
    } else {
      :formed
    }

    events.push(JamEvent { change, jam })
    current[at] = jam
  }

  events.append(replace(edit @unreported, []))
  for at, jam in @jams {
    if pairs.has(at) { continue }
    change: JamChange = if heirs.get(at) is some(heir) {
      :merged_into(current[heir].id)
    } else {
      :cleared
    }

    events.push(JamEvent { change, jam })
  }

  // A front that came from another jam has jumped, which isn't drift.
  pairs.retain((at, pair) => {
    not pair.is_ambiguous and @first_jam(current[pair.cluster].vehicles) == at
  })

  earlier = replace(edit @jams, [])
  @remember(current, clusters)

  // So has a front that went to another jam.
  for at, pair in pairs {
    if @first_jam(earlier[at].vehicles) is some(heir) and @jams[heir].id == earlier[at].id {
      @jams[heir].drift += pair.drift
    }
  }

  events
}

// Takes these vehicles out of their jams, and ends any jam that's left too small. The others keep
// their depths, so the next tick measures drift from the front that the jam still shows.
internal fn JamTracker.remove_all(edit self, ids: [VehicleId], rule: JamRule) {
  if ids.is_empty() { return }
  var losses = Map<Size, Int>(), ended = Set<Size>()
  for id in ids {
    seat = @seats.swap_remove(id) else continue
    at = @position(seat.jam)
    losses.increment(at)
    if not rule.can_last(@jams[at].vehicles.size - losses[at]) { ended.add(at) }
  }

  removed = Set.of(ids)
  for at, _ in losses { @jams[at].vehicles.retain(id => not is_among(id, removed)) }
  for edit event in @unreported { event.jam.vehicles.retain(id => not is_among(id, removed)) }
  if not ended.is_empty() { @end_early(ended) }
}

// Ends the jams at these positions, to be reported in the order that they were added to `ended`.
fn JamTracker.end_early(edit self, ended: Set<Size>) {
  for at in ended {
    for id in @jams[at].vehicles { @seats.swap_remove(id) }
    @unreported.push(JamEvent { change: :cleared, jam: @jams[at] })
    @jams[at].vehicles.clear()
  }

  @jams.retain(jam => not jam.vehicles.is_empty())
}

// Returns where a present jam is in `jams`.
fn JamTracker.position(self, id: JamId) -> Size {
  @jams.partition_point(jam => Int(jam.id) < Int(id))
}

// Returns the jam of the first of these vehicles that's in one.
fn JamTracker.first_jam(self, vehicles: [VehicleId]) -> Size? {
  @position(@seats[try vehicles.first_where(id => @seats.has(id))].jam)
}

// Returns the largest overlap first. Ties go to the older jam, and then the cluster further ahead.
fn JamTracker.overlaps(self, clusters: [Cluster]) -> List<Overlap> {
  var found = Map<(JamId, Size), Overlap>()
  for at, cluster in clusters {
    for member in cluster.members {
      seat = @seats.get(member.id) else continue

      // Measuring both fronts from a vehicle works across junctions and around rings.
      drift = seat.depth - member.speed - member.depth
      is_ambiguous = seat.is_in_loop or cluster.is_loop
      edit overlap = found.get_or_insert_by((seat.jam, at), () => Overlap {
        jam: @position(seat.jam),
        cluster: at,
        drift,
        is_ambiguous,
      })

      overlap.vehicles += 1
      if drift != overlap.drift {
        overlap.is_ambiguous = true
        overlap.drift = shorter_way(overlap.drift, drift)
      }
    }
  }

  found.values().sorted_by(overlap => (-overlap.vehicles, overlap.jam, overlap.drift))
}

// When a jam on a loop closes up and breaks open elsewhere, the vehicles on either side of the
// break measure drifts that are a lap apart. The shorter says which part is further ahead.
fn shorter_way(a: Int, b: Int) -> Int {
  if (a.abs(), -a) <= (b.abs(), -b) { a } else { b }
}

fn JamTracker.remember(edit self, take current: Map<Size, Jam>, clusters: [Cluster]) {
  @jams.clear()
  @seats.clear()
  for (at, jam) in current.into_list() {
    for member in clusters[at].members {
      @seats[member.id] = Seat {
        jam: jam.id,
        depth: member.depth,
        is_in_loop: clusters[at].is_loop,
      }
    }

    @jams.push(jam)
  }
}

fn new_jam(id: JamId, cluster: Cluster, formed_at: Int) -> Jam {
  Jam {
    id,
    formed_at,
    origin: cluster.front,
    front: cluster.front,
    back: cluster.back,
    length: cluster.length,
    drift: 0,
    vehicles: cluster.members.map(member => member.id),
    peak: cluster.members.size,
  }
}

fn continued(jam: Jam, cluster: Cluster) -> Jam {
  Jam {
    ..new_jam(jam.id, cluster, jam.formed_at),
    origin: jam.origin,
    drift: jam.drift,
    peak: max(jam.peak, cluster.members.size),
  }
}
