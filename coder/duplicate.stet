// Says which number a shipment repeats, and where. This only runs once a shipment is being refused.

import sorted/numbers
import ./proofs/serial_counts { shirts_in }

// Cartons are named by their positions in the shipment, counting from 0.
pub type Duplicate =
  | in_two_cartons(serial: u64, first: Size, second: Size)
  | twice_in_one_carton(serial: u64, carton: Size)

pub Duplicate is Shown {
  fn text(self) -> Text {
    match self {
      :in_two_cartons(serial, first, second) =>
        "serial {serial} is in both carton {first} and carton {second}"
      :twice_in_one_carton(serial, carton) => "serial {serial} is listed twice in carton {carton}"
    }
  }
}

pub spec fn is_repeated(cartons: [List<u64>], serial: u64) -> Bool {
  shirts_in(cartons).count_of(serial) > 1
}

// Whether this is the one right refusal of these cartons.
pub spec fn Duplicate.describes(self, cartons: [List<u64>]) -> Bool {
  match self {
    :in_two_cartons(serial, first, second) => is_lowest_repeat(cartons, serial)
      and first < second < cartons.size
      and every i in 0..=second { cartons[i].has(serial) == (i == first or i == second) }
    :twice_in_one_carton(serial, only) => is_lowest_repeat(cartons, serial)
      and only < cartons.size
      and cartons[only].count_of(serial) > 1
      and every i in 0..cartons.size { cartons[i].has(serial) == (i == only) }
  }
}

spec fn is_lowest_repeat(cartons: [List<u64>], serial: u64) -> Bool {
  is_repeated(cartons, serial)
    and every other: u64 { other >= serial or not is_repeated(cartons, other) }
}

// Some number has to be repeated.
pub fn Duplicate.of(cartons: [List<u64>]) -> Duplicate {
  claim result.describes(cartons)
  claim terminates

  serial = lowest_repeat(cartons)
  first =
    cartons.find_where(carton => carton.has(serial)) else panic("the serial came from a carton")
  for second in first + 1..cartons.size {
    if cartons[second].has(serial) { return :in_two_cartons(serial, first, second) }
  }

  proof only_holder_has_all(cartons, serial, first)
  :twice_in_one_carton(serial, first)
}

fn lowest_repeat(cartons: [List<u64>]) -> u64 {
  claim is_lowest_repeat(cartons, result)

  var serials = cartons.flatten()
  numbers.sort_u64s(edit serials)

  for i in 1..serials.size {
    if serials[i] == serials[i - 1] {
      proof first_tie_is_lowest(serials, i)
      return serials[i]
    }
  }

  panic("a number is repeated")
}

proof fn first_tie_is_lowest(sorted: [u64], at: Int) {
  require every i in 1..sorted.size { sorted[i - 1] <= sorted[i] }
  require 1 <= at < sorted.size, sorted[at - 1] == sorted[at]
  require every i in 1..at { sorted[i - 1] < sorted[i] }

  claim sorted.count_of(sorted[at]) > 1
  claim every other: u64 { other >= sorted[at] or sorted.count_of(other) <= 1 }
}

proof fn only_holder_has_all(cartons: [List<u64>], serial: u64, only: Int) {
  require 0 <= only < cartons.size
  require every i in 0..cartons.size { i == only or not cartons[i].has(serial) }

  claim shirts_in(cartons).count_of(serial) == cartons[only].count_of(serial)
}
