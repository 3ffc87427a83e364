// Counts the vehicles that drive forward out of each cell.

import ./network { Network, Place }

internal type Flow { counts: List<List<List<Int>>> }

internal fn Flow.new(network: Network) -> Flow { Flow { counts: network.cell_table(0) } }

internal fn Flow.count(self, place: Place) -> edit Int {
  @counts[Int(place.lane.road)][place.lane.index][place.cell]
}

internal fn Flow.record(edit self, place: Place) { @count(place) += 1 }
