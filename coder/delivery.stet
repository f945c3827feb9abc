// A list that a buyer has opened, and the questions that it answers. Each is a lookup, so none
// searches the shipment.

must only panic explicitly

import ./format { are_labels, is_ascending }
import ./labels { Labels }
import ./matching { Matcher, names }
import ./proofs/serial_counts { has_no_repeat, shirts_in }
import ./proofs/tidiness
import ./refusals { Place, place_in }

part proofs/delivery

pub type Delivery {
  labelling: Labels,
  matcher: Matcher,
  cartons: List<List<u64>>,
  positions: Map<u64, Size>,  // Which carton each shirt is in.
}
  claim @labelling.all.size == @cartons.size and locates_shirts(@positions, @cartons)
  claim @matcher.is_for(@labelling.all)

spec fn locates_shirts(positions: Map<u64, Size>, cartons: [List<u64>]) -> Bool {
  (every i in 0..cartons.size {
    every serial in cartons[i] { positions.get(serial) == i }
  }) and every serial, i in positions { i < cartons.size and cartons[i].has(serial) }
}

// The serial numbers in each carton.
pub spec fn Delivery.shipment(self) -> [List<u64>] { @cartons }

// A carton's position, and its serial numbers in ascending order.
pub data Contents { position: Size, serials: [u64] }

pub fn index(take labelling: Labels, take cartons: List<List<u64>>) -> Delivery {
  proved require labelling.all.size == cartons.size and has_no_repeat(shirts_in(cartons))
  proved require shirts_in(cartons).size <= 1 << 56
  claim result.labels() == old labelling.all and result.shipment() == old cartons
  claim never panics

  var positions = Map<u64, Size>()
  proof sizes_add_up(cartons)
  positions.reserve(cartons.sum(carton => carton.size))
  for position, carton in cartons {
    invariant locates_shirts(positions, cartons[..position])

    proof carton_is_new(cartons, position)
    for at, serial in carton {
      invariant locates_shirts(positions, cartons[..position] + [carton[..at]])

      positions[serial] = position
    }
  }

  matcher = Matcher.of(labelling)
  Delivery { labelling, matcher, cartons, positions }
}

// Returns the labels, in the cartons' order.
pub fn Delivery.labels(self) -> [Text] {
  claim are_labels(result) and result.size == @shipment().size

  @labelling.all
}

// The label's letters may be in any case. Returns none if no carton has it, or if several do and
// none is spelled exactly so.
pub fn Delivery.find_carton(self, label: Str) -> Contents? {
  from self

  claim (result is not none) == any i in 0..@labels().size { names(label, @labels(), i) }
  claim every i in 0..@labels().size {
    if names(label, @labels(), i) {
      result is some(found) and found.position == i and found.serials == @shipment()[i]
    }
  }

  claim never panics

  position = try @matcher.position_of(@labelling, label)
  Contents { position, serials: @cartons[position] }
}

// Returns none if the shirt isn't in the shipment.
pub fn Delivery.find_shirt(self, serial: u64) -> Place? {
  claim (result is not none) == any carton in @shipment() { carton.has(serial) }
  claim every i in 0..@labels().size {
    if @shipment()[i].has(serial) {
      result is some(place) and place.position == i and place.label == @labels()[i]
    }
  }

  claim never panics

  place_in(@labelling.all, try @positions.get(serial))
}

// How a carton's scans differ from the list. All three are in ascending order of serial number.
pub data Report {
  missing: List<u64> = [],          // Listed in this carton, and not scanned.
  misplaced: List<Misplaced> = [],  // Scanned, and listed in another carton.
  unknown: List<u64> = [],          // Scanned, and not in the shipment.
}

// The label is that of the carton that lists the shirt.
pub data Misplaced { serial: u64, label: Text }

pub fn Report.is_empty(self) -> Bool {
  @missing.is_empty() and @misplaced.is_empty() and @unknown.is_empty()
}

pub data UnknownLabel { label: Text }

pub UnknownLabel is Shown {
  fn text(self) -> Text { "no carton has the label \"{@label}\"" }
}

// Compares the tags that were scanned in a carton with the list. They may be in any order, and a
// tag that was read twice counts once. The carton is the one that `find_carton` finds.
pub fn Delivery.check(self, label: Str, scans: [u64]) -> Report fails UnknownLabel {
  claim succeeds == (@find_carton(label) is not none)
  claim if fails refusal { refusal.label == label }
  claim if @find_carton(label) is some(listed) {
    succeeds and @is_report(result, listed.serials, scans)
  }

  // It reports nothing just when the scanned tags are exactly the carton's.
  claim if @find_carton(label) is some(listed) {
    succeeds and result.is_empty() == have_same_tags(listed.serials, scans)
  }

  claim never panics

  carton = @find_carton(label) else fail UnknownLabel { label }
  scanned = Set.of(scans)
  tags = scanned.keys().sorted()
  prove is_ascending(tags)
  prove every tag: u64 { tags.has(tag) == scans.has(tag) }
  strays = tags.filter(tag => @positions.has(tag) and @positions[tag] != carton.position)
  prove every tag: u64 { @positions.has(tag) == @has_shirt(tag) }
  prove every tag: u64 {
    strays.has(tag) == (scans.has(tag) and @has_shirt(tag) and not carton.serials.has(tag))
  }

  report = Report {
    missing: carton.serials.filter(serial => not scanned.has(serial)),
    misplaced: strays.map(serial => Misplaced {
      serial,
      label: @labelling.all[@positions[serial]],
    }),
    unknown: tags.filter(tag => not @positions.has(tag)),
  }

  prove report.misplaced.map(shirt => shirt.serial) == strays
  prove @is_report(report, carton.serials, scans)
  proof reports_any_difference(self, report, carton.serials, scans)
  report
}

pub spec fn have_same_tags(a: [u64], b: [u64]) -> Bool {
  (every tag in a { b.has(tag) }) and every tag in b { a.has(tag) }
}

pub spec fn Delivery.is_report(self, report: Report, listed: [u64], scans: [u64]) -> Bool {
  report.missing == listed.filter(serial => not scans.has(serial))
    and @are_strays(report, listed, scans)
}

// Whether the report's other two lists have just the scans that aren't listed, once each.
pub spec fn Delivery.are_strays(self, report: Report, listed: [u64], scans: [u64]) -> Bool {
  misplaced = report.misplaced.map(shirt => shirt.serial)
  is_ascending(misplaced)
    and is_ascending(report.unknown)
    and (every tag: u64 {
      report.unknown.has(tag) == (scans.has(tag) and not @has_shirt(tag))
    })
    and (every tag: u64 {
      misplaced.has(tag) == (scans.has(tag) and @has_shirt(tag) and not listed.has(tag))
    })
    and every shirt in report.misplaced {
      every i in 0..@shipment().size {
        not @shipment()[i].has(shirt.serial) or @labels()[i] == shirt.label
      }
    }
}

pub spec fn Delivery.has_shirt(self, serial: u64) -> Bool {
  any carton in @shipment() { carton.has(serial) }
}
