// A vehicle as the user describes it, and what the user is told about vehicles.

import ./network { Positive, RoadId }
import ./occupancy { VehicleId }

pub type Chance = F64 where 0.0 <= it <= 1.0

pub data Vehicle {
  // The roads to drive, in order. Name a ring road once for each lap.
  route: List<RoadId>,
  // The lane that it starts in, on its first road.
  lane: Size = 0,
  // In cells.
  length: Positive = 1,
  // In cells per tick. By default, only the roads limit it.
  top_speed: Positive = Size.largest(),
  // How likely it is to hesitate in a tick. With 1, it's a breakdown once its speed is 0, and never
  // moves again, even sideways.
  dawdle: Chance = 0.25,
  // Whether it changes lanes to go faster. Either way, it does when its route needs it to.
  overtakes: Bool = true,
  // How many ticks it adds to the gap of each sign that it obeys.
  caution: Size = 0,
}

// A finished trip. Each time is the number of ticks that had been run by then.
pub data Trip { id: VehicleId, arrived_at: Int, entered_at: Int, finished_at: Int }

pub fn Trip.waiting_time(self) -> Int { @entered_at - @arrived_at }

pub fn Trip.travel_time(self) -> Int { @finished_at - @entered_at }

pub fn Trip.total_time(self) -> Int { @finished_at - @arrived_at }

// A removed vehicle is in none of these, not even `arrived`.
pub data Counts { arrived: Int, waiting: Int, traveling: Int, finished: Int }

pub data NoSuchVehicle { id: VehicleId }

pub NoSuchVehicle is Shown {
  fn text(self) -> Text { "there's no vehicle {Int(@id)} waiting or traveling" }
}
