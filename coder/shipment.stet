// Puts a shipment's shirts in order of serial number, which is also how a duplicate is found.

import ./runs { first_run_length }

// Cartons are named by their positions in the shipment, counting from 0.
pub type Duplicate =
  | in_two_cartons(serial: u64, first: Size, second: Size)
  | twice_in_one_carton(serial: u64, carton: Size)

pub Duplicate is Shown {
  fn text(self) -> Text {
    match self {
      :in_two_cartons(serial, first, second) =>
        "serial {serial} is in both carton {first} and carton {second}"
      :twice_in_one_carton(serial, carton) => "serial {serial} is listed twice in carton {carton}"
    }
  }
}

pub data Shipment {
  // Every serial number, strictly ascending.
  serials: List<u64>,

  // The positions in `serials` of the first carton's shirts, ascending, then the second's, and so
  // on.
  positions: List<u64>,
}

// Consecutive serial numbers in one carton. Sorting these is much less work than sorting shirts.
data Run { first: u64, length: Size, carton: Size }

pub fn Shipment.of(cartons: [List<u64>]) -> Shipment fails Duplicate {
  var runs = List<Run>(), next_slot = List<Size>(), shirts = 0
  for carton, serials in cartons {
    next_slot.push(shirts)
    shirts += serials.size
    var at = 0
    while at < serials.size {
      length = first_run_length(serials[at..])
      runs.push(Run { first: serials[at], length, carton })
      at += length
    }
  }

  // Flipping the top bit makes an Int that sorts as the u64 does.
  runs.sort_by_int(run => Int.wrap(run.first ^ (1 << 63)))

  var serials = List.filled(shirts, u64(0)), positions = List.filled(shirts, u64(0)), position = 0
  for run in runs {
    if position > 0 and run.first <= serials[position - 1] { fail duplicate(cartons, run.first) }

    slot = next_slot[run.carton]
    for i in 0..run.length {
      serials[position + i] = run.first + u64(i)
      positions[slot + i] = u64(position + i)
    }

    next_slot[run.carton] += run.length
    position += run.length
  }

  Shipment { serials, positions }
}

// Says where a repeated serial number is listed.
fn duplicate(cartons: [List<u64>], serial: u64) -> Duplicate {
  // No carton is blamed for a number that it doesn't list, and two that share one are never passed
  // off as one.
  claim match result {
    :in_two_cartons(named, a, b) =>
      named == serial and a < b < cartons.size and cartons[a].has(serial) and cartons[b].has(serial)
    :twice_in_one_carton(named, only) => named == serial
      and only < cartons.size
      and every i in 0..cartons.size { cartons[i].has(serial) == (i == only) }
  }

  first =
    cartons.find_where(carton => carton.has(serial)) else panic("the serial came from a carton")
  for second in first + 1..cartons.size {
    if cartons[second].has(serial) { return :in_two_cartons(serial, first, second) }
  }

  :twice_in_one_carton(serial, first)
}
