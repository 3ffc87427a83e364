// Pairs the last tick's jams with this tick's clusters. A jam's vehicles keep changing, as they
// leave at the front and join at the back, so a cluster continues the jam that it shares the most
// vehicles with.

import ./clusters { Cluster }
import ./jams { JamChange, JamId }
import ./occupancy { VehicleId }

// A position in this tick's list of clusters.
internal type ClusterIndex = Size

// Where a vehicle is in its jam.
internal data Seat { jam_id: JamId, depth: Int, is_in_loop: Bool }

internal type Seats = Map<VehicleId, Seat>

// What a jam has in common with a cluster. `drift` is how far the cluster's front is behind the
// jam's. It's ambiguous if the vehicles give different answers, or if either goes all the way
// around a loop, and then it only breaks ties.
internal data Overlap {
  jam_id: JamId,
  cluster_index: ClusterIndex,
  drift: Int,
  is_ambiguous: Bool,
  vehicles: Int = 0,
}

internal type Pairing {
  // For each jam that goes on, its overlap with the cluster that continues it.
  pub readonly pairs: Map<JamId, Overlap> = Map(),
  // The same pairs, by cluster.
  pub readonly kept_ids: Map<ClusterIndex, JamId> = Map(),
  // The closest relative of each cluster and each jam, whether or not they're paired.
  parents: Map<ClusterIndex, JamId> = Map(),
  heirs: Map<JamId, ClusterIndex> = Map(),
}

// `seats` are those of the last tick.
internal fn Pairing.new(seats: Seats, clusters: [Cluster]) -> Pairing {
  var pairing = Pairing {}
  for overlap in find_overlaps(seats, clusters) {
    Overlap { jam_id, cluster_index, .. } = overlap
    _ = pairing.parents.get_or_insert(cluster_index, jam_id)
    _ = pairing.heirs.get_or_insert(jam_id, cluster_index)
    if pairing.pairs.has(jam_id) or pairing.kept_ids.has(cluster_index) { continue }
    pairing.pairs[jam_id] = overlap
    pairing.kept_ids[cluster_index] = jam_id
  }

  pairing
}

// Says how a jam began, for a cluster that has no pair.
internal fn Pairing.beginning(self, index: ClusterIndex) -> JamChange {
  if @parents.get(index) is some(parent) { :split_from(parent) } else { :formed }
}

// Says how a jam that has no pair ended. If it has an heir, another jam was paired with that first.
internal fn Pairing.ending(self, id: JamId) -> JamChange {
  if @heirs.get(id) is some(heir) { :merged_into(@kept_ids[heir]) } else { :cleared }
}

// Returns the largest overlap first. Ties go to the older jam, and then the cluster further ahead.
fn find_overlaps(seats: Seats, clusters: [Cluster]) -> List<Overlap> {
  var found = Map<(JamId, ClusterIndex), Overlap>()
  for cluster_index, cluster in clusters {
    for member in cluster.members {
      seat = seats.get(member.id) else continue

      // Measuring both fronts from a vehicle works across junctions and around rings.
      drift = seat.depth - member.speed - member.depth
      edit overlap = found.get_or_insert_by((seat.jam_id, cluster_index), () => Overlap {
        jam_id: seat.jam_id,
        cluster_index,
        drift,
        is_ambiguous: seat.is_in_loop or cluster.is_loop,
      })

      overlap.vehicles += 1
      if drift != overlap.drift {
        overlap.is_ambiguous = true
        overlap.drift = shorter_way(overlap.drift, drift)
      }
    }
  }

  found.values().sorted_by(overlap => (-overlap.vehicles, Int(overlap.jam_id), overlap.drift))
}

// When a jam on a loop closes up and breaks open elsewhere, the vehicles on either side of the
// break measure drifts that are a lap apart. The shorter says which part is further ahead.
fn shorter_way(a: Int, b: Int) -> Int {
  if (a.abs(), -a) <= (b.abs(), -b) { a } else { b }
}
