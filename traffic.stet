// Traffic on lanes of cells, from four rules: speed up, brake, dawdle and advance.

pub module

import ./src/clusters
import ./src/jams
import ./src/network
import ./src/occupancy
import ./src/sign
import ./src/signal
import ./src/simulation
import ./src/vehicle

pub type Network = network.Network
pub type RoadId = network.RoadId
pub type Lane = network.Lane
pub type Place = network.Place
pub type Positive = network.Positive
pub type LayoutError = network.LayoutError
pub type Signal = signal.Signal
pub type Cycle = signal.Cycle
pub type Sign = sign.Sign

pub type Vehicle = vehicle.Vehicle
pub type VehicleId = occupancy.VehicleId
pub type Chance = vehicle.Chance
pub type Trip = vehicle.Trip
pub type Counts = vehicle.Counts
pub type NoSuchVehicle = vehicle.NoSuchVehicle

pub type Simulation = simulation.Simulation
pub type Position = simulation.Position
pub type Report = simulation.Report
pub type BadRandomNumber = simulation.BadRandomNumber
pub type CellTaken = simulation.CellTaken

pub type JamRule = clusters.JamRule
pub type Jam = jams.Jam
pub type JamId = jams.JamId
pub type JamEvent = jams.JamEvent
pub type JamChange = jams.JamChange
