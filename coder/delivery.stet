// A list that a buyer has opened, and the questions that it answers. Each is a lookup, so none
// searches the shipment.

must only panic explicitly

import ./labels { Labels, Place }

pub type Delivery {
  labelling: Labels,
  cartons: List<List<u64>>,
  positions: Map<u64, Size>,  // Which carton each shirt is in.
}

// A carton's position, and its serial numbers in ascending order.
pub data Contents { position: Size, serials: [u64] }

pub fn index(take labelling: Labels, take cartons: List<List<u64>>) -> Delivery {
  var positions = Map<u64, Size>()
  positions.reserve(cartons.sum(carton => carton.size))
  for position, carton in cartons {
    for serial in carton { positions[serial] = position }
  }

  Delivery { labelling, cartons, positions }
}

// Returns the labels, in the cartons' order.
pub fn Delivery.labels(self) -> [Text] { @labelling.all }

// Returns none if no carton has this label.
pub fn Delivery.find_carton(self, label: Str) -> Contents? {
  from self

  position = try @labelling.position_of(label)
  Contents { position, serials: @cartons[position] }
}

// Returns none if the shirt isn't in the shipment.
pub fn Delivery.find_shirt(self, serial: u64) -> Place? {
  @labelling.place(try @positions.get(serial))
}

// How a carton's scans differ from the list. All three are in ascending order of serial number.
pub data Report {
  missing: List<u64> = [],          // Listed in this carton, and not scanned.
  misplaced: List<Misplaced> = [],  // Scanned, and listed in another carton.
  unknown: List<u64> = [],          // Scanned, and not in the shipment.
}

// The label is that of the carton that lists the shirt.
pub data Misplaced { serial: u64, label: Text }

pub fn Report.is_empty(self) -> Bool {
  @missing.is_empty() and @misplaced.is_empty() and @unknown.is_empty()
}

pub data UnknownLabel { label: Text }

pub UnknownLabel is Shown {
  fn text(self) -> Text { "no carton has the label \"{@label}\"" }
}

// Compares the tags that were scanned in a carton with the list. They may be in any order, and a
// tag that was read twice counts once.
pub fn Delivery.check(self, label: Str, scans: [u64]) -> Report fails UnknownLabel {
  carton = @find_carton(label) else fail UnknownLabel { label }
  scanned = Set.of(scans)
  var report = Report { missing: carton.serials.filter(serial => not scanned.has(serial)) }
  for serial in scanned.keys().sorted() {
    match @positions.get(serial) {
      none => report.unknown.push(serial)
      some(position) => if position != carton.position {
        report.misplaced.push(Misplaced { serial, label: @labelling.all[position] })
      }
    }
  }

  report
}
