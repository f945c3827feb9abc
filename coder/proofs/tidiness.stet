// Why sorting each carton of a shipment that repeats no number keeps its shirts, and makes it what
// format.stet calls tidy.

import sorted/numbers { sorted_copy }
import ../format { count_below, is_ascending, is_tidy, sorted_each }
import ./serial_counts { has_no_repeat, shirts_in }

pub proof fn index_is_count(serials: [u64], at: Int) {
  require is_ascending(serials), 0 <= at < serials.size

  claim count_below(serials, serials[at]) == at
}

pub proof fn parts_have_no_repeat(a: [u64], b: [u64]) {
  require has_no_repeat(a + b)

  claim has_no_repeat(a) and has_no_repeat(b) and every serial in a { not b.has(serial) }
}

pub proof fn sorting_ascends(serials: [u64]) {
  require has_no_repeat(serials)

  spec sorted = sorted_copy(serials)
  claim is_ascending(sorted) and is_permutation(sorted, serials) and sorted.size == serials.size
  claim every at in 0..sorted.size { count_below(serials, sorted[at]) == at }

  prove every j in 0..sorted.size {
    every i in 0..j { sorted[i] < sorted[j] }
  } by {
    parts_have_no_repeat(sorted[..j], sorted[j..])
  }

  prove every at in 0..sorted.size { count_below(serials, sorted[at]) == at } by {
    index_is_count(sorted, at)
    order_keeps_count(sorted, serials, sorted[at])
  }
}

pub proof fn order_keeps_count(a: [u64], b: [u64], serial: Int) {
  require is_permutation(a, b)

  claim count_below(a, serial) == count_below(b, serial)
}

pub proof fn shirts_split(cartons: [List<u64>], at: Int) {
  require 0 <= at <= cartons.size

  claim shirts_in(cartons) == shirts_in(cartons[..at]) + shirts_in(cartons[at..])
  claim at == cartons.size or shirts_in(cartons[at..]) == cartons[at] + shirts_in(cartons[at + 1..])
  claim at == cartons.size or shirts_in(cartons[..at + 1]) == shirts_in(cartons[..at]) + cartons[at]
}

pub proof fn sorting_keeps_shirts(cartons: [List<u64>], from: Int) {
  require 0 <= from <= cartons.size

  claim is_permutation(shirts_in(sorted_each(cartons)[from..]), shirts_in(cartons[from..]))

  permutation_flat_map(sorted_each(cartons)[from..], cartons[from..], carton => carton)
}

pub proof fn carton_has_no_repeat(cartons: [List<u64>], at: Int) {
  require has_no_repeat(shirts_in(cartons)), 0 <= at < cartons.size

  claim has_no_repeat(cartons[at]) and has_no_repeat(shirts_in(cartons[at..]))
}

pub proof fn sorting_tidies(cartons: [List<u64>]) {
  require has_no_repeat(shirts_in(cartons)), shirts_in(cartons).size <= 1 << 56

  spec sorted = sorted_each(cartons)
  claim is_tidy(sorted) and is_permutation(shirts_in(sorted), shirts_in(cartons))
  claim shirts_in(sorted).size == shirts_in(cartons).size

  sorting_keeps_shirts(cartons, 0)

  prove every at in 0..cartons.size { is_ascending(sorted[at]) } by {
    carton_has_no_repeat(cartons, at)
    sorting_ascends(cartons[at])
  }
}
