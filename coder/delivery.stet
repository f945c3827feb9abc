// A list that a buyer has opened, and the questions that it answers. Each is a lookup, so none
// searches the shipment.

must only panic explicitly

import ./labels { Labels }

pub type Delivery {
  labelling: Labels,
  cartons: List<List<u64>>,
  positions: Map<u64, Size>,  // Which carton each shirt is in.
}

// Which carton something is in. Positions count from 0.
pub data Place { label: Text, position: Size }

// A carton's position, and its serial numbers in ascending order.
pub data Contents { position: Size, serials: [u64] }

pub fn index(take labelling: Labels, take cartons: List<List<u64>>) -> Delivery {
  var positions = Map<u64, Size>()
  positions.reserve(cartons.sum(carton => carton.size))
  for position, carton in cartons {
    for serial in carton { positions[serial] = position }
  }

  Delivery { labelling, cartons, positions }
}

// Returns the labels, in the cartons' order.
pub fn Delivery.labels(self) -> [Text] { @labelling.all }

// Returns none if no carton has this label.
pub fn Delivery.find_carton(self, label: Str) -> Contents? {
  from self

  position = try @labelling.position_of(label)
  Contents { position, serials: @cartons[position] }
}

// Returns none if the shirt isn't in the shipment.
pub fn Delivery.find_shirt(self, serial: u64) -> Place? {
  position = try @positions.get(serial)
  Place { label: @labelling.all[position], position }
}
