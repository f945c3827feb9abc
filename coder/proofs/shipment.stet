// Why a merged set has just the shipment's numbers, and so why counting its bits finds a repeat.

part of shipment

spec fn have_same_numbers(all: [Word], serials: [u64]) -> Bool {
  every serial: u64 { has_serial(all, serial) == serials.has(serial) }
}

proof fn joined_words(a: [Word], in_a: [u64], b: [Word], in_b: [u64]) {
  require have_same_numbers(a, in_a), hold(b, in_b)

  claim have_same_numbers(a + b, in_a + in_b)
}

proof fn one_more_part(all: [Word], parts: [Part], at: Int) {
  require 0 <= at < parts.size, parts[at].is_filled()
  require have_same_numbers(all, shirts_in(cartons_in(parts[..at])))

  claim have_same_numbers(all + parts[at].set, shirts_in(cartons_in(parts[..at + 1])))

  joined_words(all, shirts_in(cartons_in(parts[..at])), parts[at].set, shirts_in(parts[at].cartons))
}

proof fn merged_words_hold_all(all: [Word], ends: [Size], cartons: [List<u64>], set: [Word]) {
  require hold_each(all, ends, cartons), in_order(set)
  require every serial: u64 { has_serial(set, serial) == has_serial(all, serial) }

  claim hold(set, shirts_in(cartons))

  first_words_have(all, ends, cartons, cartons.size)
}

proof fn first_words_have(all: [Word], ends: [Size], cartons: [List<u64>], count: Int) {
  require hold_each(all, ends, cartons), 0 <= count <= cartons.size
  decreases count

  claim have_same_numbers(all[..words.start_of(ends, count)], shirts_in(cartons[..count]))

  if count > 0 {
    (start, end) = (words.start_of(ends, count - 1), ends[count - 1])
    first_words_have(all, ends, cartons, count - 1)
    joined_words(all[..start], shirts_in(cartons[..count - 1]), all[start..end], cartons[count - 1])
  }
}

// Counting bits.

pub proof fn word_has_all_its_bits(set: [Word], serials: [u64], at: Int) {
  require hold(set, serials), 0 <= at < set.size

  claim serial_counts.are_bits_of(serials, set[at].key, set[at].bits)
}

// The first `count` words have the numbers below any key between theirs and the others'.
pub proof fn rank_of_key(set: [Word], serials: [u64], count: Int, key: Int) {
  require hold(set, serials), 0 <= count <= set.size, key >= 0
  require count == 0 or set[count - 1].key < key, count == set.size or key <= set[count].key
  decreases count

  claim rank_in(serials, 64 * key) == bits_in(set[..count])

  start = if count == 0 { 0 } else { 64 * set[count - 1].key + 64 }
  prove every number in start..64 * key { not serial_counts.lists(serials, number) }

  if count > 0 {
    last = set[count - 1]
    rank_of_key(set, serials, count - 1, last.key)
    word_has_all_its_bits(set, serials, count - 1)
    serial_counts.rank_in_word(serials, last.key, last.bits, 64)
    counts_ones(last.bits, 64)
  }
}

proof fn counts_shirts(set: [Word], serials: [u64]) {
  require hold(set, serials)

  claim bits_in(set) == rank_in(serials, serial_limit)

  rank_of_key(set, serials, set.size, 1 << 58)
}

// Merging by marks. Each word has a place in the set, which is its key's rank.

spec fn paged(pages: Marks, key: Int) -> Int { 64 * pages.rank(key / 64) + key % 64 }

spec fn are_places(given: [Word], places: [Int], count: Int) -> Bool {
  opaque
  places.size == given.size
    and (every place in places { 0 <= place < count })
    and (every place in 0..count { places.has(place) })
    and every i in 0..given.size {
      every j in 0..given.size { (given[i].key < given[j].key) == (places[i] < places[j]) }
    }
}

proof fn pages_keep_order(pages: Marks, keys: Marks, a: Int, b: Int) {
  require 0 <= a < b, pages.has(a / 64), keys.has(paged(pages, a))

  claim keys.rank(paged(pages, a)) < keys.rank(paged(pages, b))
}

proof fn every_rank_is_taken(keys: Marks, limit: Int, rank: Int) {
  require 0 <= rank < keys.rank(limit)
  decreases max(limit, 0)

  claim any number in 0..limit { keys.has(number) and keys.rank(number) == rank }

  if rank < keys.rank(limit - 1) { every_rank_is_taken(keys, limit - 1, rank) }
}

proof fn places_follow_keys(given: [Word], lowest: Int, pages: Marks, keys: Marks, places: [Int]) {
  require places.size == given.size
  require every i in 0..given.size {
    given[i].key >= lowest
      and pages.has((given[i].key - lowest) / 64)
      and keys.has(paged(pages, given[i].key - lowest))
      and places[i] == keys.rank(paged(pages, given[i].key - lowest))
  }

  require every number in 0..keys.room() {
    if keys.has(number) {
      any i in 0..given.size { paged(pages, given[i].key - lowest) == number }
    }
  }

  claim are_places(given, places, keys.size)

  marks.size_is_last_rank(keys)
  prove every i in 0..given.size { places[i] < keys.size } by {
    marks.keeps_order(keys, paged(pages, given[i].key - lowest), keys.room())
  }

  prove every place in 0..keys.size { places.has(place) } by {
    every_rank_is_taken(keys, keys.room(), place)
  }

  prove every i in 0..given.size {
    every j in 0..given.size { given[i].key >= given[j].key or places[i] < places[j] }
  } by {
    pages_keep_order(pages, keys, given[i].key - lowest, given[j].key - lowest)
  }
}

spec fn has_placed(set: [Word], given: [Word], places: [Int], count: Int) -> Bool {
  count <= given.size == places.size
    and (every i in 0..count {
      0 <= places[i] < set.size and set[places[i]].key == given[i].key
    })
    and every place in 0..set.size {
      every k in 0..64 {
        has_bit(set[place].bits, k)
          == any i in 0..count { places[i] == place and has_bit(given[i].bits, k) }
      }
    }
}

proof fn one_more_placed(set: [Word], given: [Word], places: [Int], at: Int) {
  require are_places(given, places, set.size),
    0 <= at < given.size,
    has_placed(set, given, places, at)

  claim 0 <= places[at] < set.size
    and has_placed(
      set.with_item_at(places[at], Word {
        key: given[at].key,
        bits: set[places[at]].bits | given[at].bits,
      }),
      given,
      places,
      at + 1,
    )
}

proof fn all_placed(set: [Word], given: [Word], places: [Int], indexed: [Word]) {
  require are_places(given, places, set.size), has_placed(set, given, places, given.size)
  require indexed.size == given.size
  require every i in 0..given.size {
    indexed[i].key == places[i] and indexed[i].bits == given[i].bits
  }

  claim is_merge(given, indexed, set)
}

// Merging by sorting.

spec fn visits_in_order(given: [Word], indexes: [Int]) -> Bool {
  (every index in indexes { 0 <= index < given.size })
    and (every index in 0..given.size { indexes.has(index) })
    and every at in 1..indexes.size { given[indexes[at - 1]].key <= given[indexes[at]].key }
}

spec fn has_merged(given: [Word], indexes: [Int], count: Int, all: [Word], set: [Word]) -> Bool {
  visits_in_order(given, indexes)
    and 0 <= count <= indexes.size
    and all.size == given.size
    and in_order(set)
    and (if count == 0 { set.size == 0 } else { set.last()?.key == given[indexes[count - 1]].key })
    and (every i in 0..all.size { all[i].bits == given[i].bits })
    and (every at in 0..count { set.get(all[indexes[at]].key)?.key == given[indexes[at]].key })
    and every serial: u64 {
      has_serial(set, serial) == any at in 0..count { given[indexes[at]].has(serial) }
    }
}

proof fn one_more_merged(
  given: [Word],
  indexes: [Int],
  at: Int,
  all: [Word],
  set: [Word],
  new_all: [Word],
  new_set: [Word],
) {
  require at < indexes.size, has_merged(given, indexes, at, all, set)

  spec word = given[indexes[at]]

  require new_set
    == if set.last() is some(last) and last.key == word.key {
      set.with_item_at(set.size - 1, Word { key: word.key, bits: last.bits | word.bits })
    } else {
      set + [word]
    }

  require new_all.size == all.size,
    every i in 0..all.size {
      new_all[i].bits == all[i].bits
        and new_all[i].key == if i == indexes[at] { new_set.size - 1 } else { all[i].key }
    }

  claim has_merged(given, indexes, at + 1, new_all, new_set)
}

proof fn all_merged(given: [Word], indexes: [Int], all: [Word], set: [Word]) {
  require has_merged(given, indexes, indexes.size, all, set)

  claim is_merge(given, all, set)
}

// Turning the set into runs.

spec fn word_start(set: [Word], at: Int) -> Int {
  if 0 <= at < set.size { 64 * set[at].key } else { serial_limit }
}

spec fn starts_run(serials: [u64], number: Int) -> Bool {
  lists(serials, number) and not lists(serials, number - 1)
}

// Whether the runs have the numbers below `limit`.
spec fn are_runs_below(runs: [Run], serials: [u64], limit: Int) -> Bool {
  opaque
  count = rank_in(serials, limit)
  0 <= limit <= serial_limit
    and are_runs(runs, count)
    and (runs.size == 0
      or if lists(serials, limit - 1) {
        runs[runs.size - 1].skipped + count == limit
      } else {
        runs[runs.size - 1].skipped + count < limit
      })
    and every number in 0..limit {
      if lists(serials, number) {
        rank_in(serials, number) < count
          and rank_in(serials, number) + skipped_at(runs, rank_in(serials, number)) == number
      }
    }
}

proof fn no_new_run(runs: [Run], serials: [u64], low: Int, high: Int) {
  require are_runs_below(runs, serials, low), low <= high <= serial_limit
  require every number in low..high { not starts_run(serials, number) }
  decreases high - low

  claim are_runs_below(runs, serials, high)

  if low < high { no_new_run(runs, serials, low, high - 1) }
}

proof fn run_adds_its_first_number(runs: [Run], serials: [u64], number: Int, run: Run) {
  require are_runs_below(runs, serials, number), starts_run(serials, number)
  require run.start == rank_in(serials, number), run.start + run.skipped == number

  claim are_runs_below(runs + [run], serials, number + 1)
}

proof fn start_of_runs(set: [Word], serials: [u64]) {
  require hold(set, serials)

  claim are_runs_below([], serials, word_start(set, 0))
  claim rank_in(serials, word_start(set, 0)) == 0 and not lists(serials, word_start(set, 0) - 1)
}

spec fn are_starts_from(serials: [u64], key: Int, from: Int, starts: u64) -> Bool {
  0 <= from <= 64 and every k in 0..64 {
    has_bit(starts, k) == (k >= from and starts_run(serials, 64 * key + k))
  }
}

proof fn takes_lowest_start(runs: [Run], serials: [u64], key: Int, from: Int, starts: u64) {
  require are_runs_below(runs, serials, 64 * key + from),
    are_starts_from(serials, key, from, starts)
  require starts != 0

  spec bit = starts.trailing_zeros()
  claim bit < 64
    and starts_run(serials, 64 * key + bit)
    and are_runs_below(runs, serials, 64 * key + bit)
  claim are_starts_from(serials, key, bit + 1, starts & (starts - 1))
    and starts & (starts - 1) < starts

  prove every k in 0..64 {
    (k >= bit or not has_bit(starts, k))
      and has_bit(starts & (starts - 1), k) == (k > bit and has_bit(starts, k))
  } by bits

  no_new_run(runs, serials, 64 * key + from, 64 * key + bit)
}

proof fn end_of_word(runs: [Run], set: [Word], serials: [u64], at: Int, from: Int) {
  require hold(set, serials), 0 <= at < set.size
  require are_runs_below(runs, serials, 64 * set[at].key + from)
  require are_starts_from(serials, set[at].key, from, 0)

  spec (key, bits, next) = (set[at].key, set[at].bits, word_start(set, at + 1))
  claim are_runs_below(runs, serials, next)
  claim rank_in(serials, next) == rank_in(serials, 64 * key) + bits.count_ones()
  claim lists(serials, next - 1) == (next == 64 * (key + Int(bits >> 63)))

  no_new_run(runs, serials, 64 * key + from, next)
  serial_counts.gap_keeps_rank(serials, 64 * key + 64, next)
  serial_counts.rank_in_word(serials, key, bits, 64)
}
