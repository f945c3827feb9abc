// The words in which claims count serial numbers, and how those counts relate to counts of bits.

import ../codes { lowest_bits }

pub const serial_limit: i128 = 1 << 64

pub spec fn shirts_in(cartons: [List<u64>]) -> [u64] { cartons.flat_map(carton => carton) }

pub spec fn is_within(cartons: [List<u64>], limit: Int) -> Bool {
  shirts_in(cartons).size <= limit and cartons.size <= limit
}

pub spec fn lists(serials: [u64], number: Int) -> Bool {
  0 <= number < serial_limit and serials.has(u64(number))
}

// How many different numbers below this one are in the list. For a listed number, that's its rank.
pub spec fn rank_in(serials: [u64], number: Int) -> Int {
  decreases max(number, 0)
  claim 0 <= result <= max(number, 0)

  if number <= 0 {
    0
  } else {
    rank_in(serials, number - 1) + Int(lists(serials, number - 1))
  }
}

// Whether `numbers` has each of the list's numbers once, in ascending order.
pub spec fn is_set_of(numbers: [Int], serials: [u64]) -> Bool {
  numbers.size == rank_in(serials, serial_limit) and every serial in serials {
    numbers.get(rank_in(serials, serial)) is some(n) and n == serial
  }
}

pub spec fn has_no_repeat(serials: [u64]) -> Bool {
  opaque
  every serial: u64 { serials.count_of(serial) <= 1 }
}

// How many of the lowest `width` bits are set.
pub spec fn ones_below(bits: u64, width: Int) -> Int {
  decreases max(width, 0)
  claim 0 <= result <= max(width, 0)

  if width <= 0 { 0 } else { ones_below(bits, width - 1) + Int(has_bit(bits, width - 1)) }
}

pub proof fn counts_ones(bits: u64, width: Int) {
  require 0 <= width <= 64
  decreases width

  claim lowest_bits(bits, width).count_ones() == ones_below(bits, width)
  claim width < 64 or bits.count_ones() == ones_below(bits, 64)

  if width > 0 {
    counts_ones(bits, width - 1)
    counts_one_more(bits, width - 1)
  }
}

proof fn counts_one_more(bits: u64, k: Int) {
  require 0 <= k < 64

  claim lowest_bits(bits, k + 1).count_ones()
    == lowest_bits(bits, k).count_ones() + Int(has_bit(bits, k)) by bits
}

pub proof fn ones_rise(bits: u64, low: Int, high: Int) {
  require 0 <= low <= high
  decreases high

  claim ones_below(bits, low) <= ones_below(bits, high) <= ones_below(bits, low) + high - low
  claim low == high or not has_bit(bits, low) or ones_below(bits, low) < ones_below(bits, high)

  if low < high { ones_rise(bits, low, high - 1) }
}

pub proof fn ranks_rise(serials: [u64], low: Int, high: Int) {
  require 0 <= low <= high
  decreases high

  claim rank_in(serials, low) <= rank_in(serials, high) <= rank_in(serials, low) + high - low
  claim low == high or not lists(serials, low) or rank_in(serials, low) < rank_in(serials, high)

  if low < high { ranks_rise(serials, low, high - 1) }
}

pub proof fn gap_keeps_rank(serials: [u64], low: Int, high: Int) {
  require 0 <= low <= high, every number in low..high { not lists(serials, number) }
  decreases high

  claim rank_in(serials, high) == rank_in(serials, low)

  if low < high { gap_keeps_rank(serials, low, high - 1) }
}

pub proof fn ones_stay(bits: u64, low: Int, high: Int) {
  require 0 <= low <= high, every k in low..high { not has_bit(bits, k) }
  decreases high

  claim ones_below(bits, high) == ones_below(bits, low)

  if low < high { ones_stay(bits, low, high - 1) }
}

pub spec fn share_nothing(a: [u64], b: [u64]) -> Bool {
  every serial in a { not b.has(serial) }
}

pub proof fn ranks_add_up(a: [u64], b: [u64], number: Int) {
  require share_nothing(a, b)
  decreases max(number, 0)

  claim rank_in(a + b, number) == rank_in(a, number) + rank_in(b, number)

  if number > 0 { ranks_add_up(a, b, number - 1) }
}

// Whether bit k says if the list has number `64 * key + k`.
pub spec fn are_bits_of(serials: [u64], key: Int, bits: u64) -> Bool {
  key >= 0 and every k in 0..64 { has_bit(bits, k) == lists(serials, 64 * key + k) }
}

pub proof fn rank_in_word(serials: [u64], key: Int, bits: u64, k: Int) {
  require are_bits_of(serials, key, bits), 0 <= k <= 64
  decreases k

  claim rank_in(serials, 64 * key + k) == rank_in(serials, 64 * key) + ones_below(bits, k)

  if k > 0 { rank_in_word(serials, key, bits, k - 1) }
}

// A list has fewer different numbers than items just when it repeats one.
pub proof fn repeat_lowers_count(serials: [u64]) {
  claim rank_in(serials, serial_limit) <= serials.size
  claim (rank_in(serials, serial_limit) == serials.size) == has_no_repeat(serials)

  rank_is_at_most_count(serials, serial_limit)
}

pub proof fn rank_is_at_most_count(serials: [u64], number: Int) {
  require 0 <= number <= serial_limit
  decreases number

  claim rank_in(serials, number) <= serials.count(serial => serial < number)
  claim (rank_in(serials, number) == serials.count(serial => serial < number))
    == every serial: u64 { serial >= number or serials.count_of(serial) <= 1 }

  if number > 0 { rank_is_at_most_count(serials, number - 1) }
}
