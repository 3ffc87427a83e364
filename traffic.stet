// Traffic on lanes of cells, from four rules: speed up, brake, dawdle and advance.

pub module

import ./src/network

pub type Network = network.Network
pub type RoadId = network.RoadId
pub type Lane = network.Lane
pub type Place = network.Place
pub type Positive = network.Positive
pub type LayoutError = network.LayoutError
