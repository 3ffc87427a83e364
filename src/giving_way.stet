// Looks for the rivals of a driver at a sign.

import ./driving { Driver, Scene }
import ./network { Link }
import ./occupancy { VehicleId }
import ./rivals { is_rival }

internal fn has_rival(scene: Scene, waiting: VehicleId, link: Link, ticks: Int) -> Bool {
  scene.fleet.travelers.any((id, traveler) => {
    id != waiting and is_rival(scene, Driver(id, traveler, scene.occupancy), link, ticks)
  })
}
