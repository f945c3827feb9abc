// Why a merged set has just the shipment's numbers, and so why counting its bits finds a repeat.

part of shipment

spec fn have_same_numbers(all: [Word], serials: [u64]) -> Bool {
  every serial: u64 { has_serial(all, serial) == serials.has(serial) }
}

proof fn joined_words(a: [Word], in_a: [u64], b: [Word], in_b: [u64]) {
  require have_same_numbers(a, in_a), hold(b, in_b)

  claim have_same_numbers(a + b, in_a + in_b)

  prove every serial: u64 { has_serial(a + b, serial) == (in_a + in_b).has(serial) } by {
    words.has_serial_join(a, b, serial)
  }
}

proof fn one_more_part(all: [Word], parts: [Part], at: Int) {
  require 0 <= at < parts.size, parts[at].is_filled()
  require have_same_numbers(all, shirts_in(cartons_in(parts[..at])))

  claim have_same_numbers(all + parts[at].set, shirts_in(cartons_in(parts[..at + 1])))

  prove cartons_in(parts[..at + 1]) == cartons_in(parts[..at]) + parts[at].cartons

  flat_map_join(cartons_in(parts[..at]), parts[at].cartons, carton => carton)
  joined_words(all, shirts_in(cartons_in(parts[..at])), parts[at].set, shirts_in(parts[at].cartons))
}

proof fn merged_words_hold_all(all: [Word], ends: [Size], cartons: [List<u64>], set: [Word]) {
  require hold_each(all, ends, cartons), in_order(set)
  require every serial: u64 { has_serial(set, serial) == has_serial(all, serial) }

  claim hold(set, shirts_in(cartons))

  first_words_have(all, ends, cartons, cartons.size)
  prove all[..all.size] == all and cartons[..cartons.size] == cartons
}

proof fn first_words_have(all: [Word], ends: [Size], cartons: [List<u64>], count: Int) {
  require hold_each(all, ends, cartons), 0 <= count <= cartons.size
  decreases count

  claim have_same_numbers(all[..words.start_of(ends, count)], shirts_in(cartons[..count]))

  if count > 0 {
    (start, end) = (words.start_of(ends, count - 1), ends[count - 1])
    first_words_have(all, ends, cartons, count - 1)
    joined_words(all[..start], shirts_in(cartons[..count - 1]), all[start..end], cartons[count - 1])
    prove all[..start] + all[start..end] == all[..end]
    prove shirts_in(cartons[..count]) == shirts_in(cartons[..count - 1]) + cartons[count - 1]
  }
}

// Counting bits.

pub proof fn word_has_all_its_bits(set: [Word], serials: [u64], at: Int) {
  require hold(set, serials), 0 <= at < set.size

  claim counting.are_bits_of(serials, set[at].key, set[at].bits)

  prove every k in 0..64 {
    has_bit(set[at].bits, k) == counting.lists(serials, 64 * set[at].key + k)
  } by {
    serial = u64(64 * set[at].key + k)
    prove serial / 64 == set[at].key and serial % 64 == k
    prove has_serial(set, serial) == set[at].has(serial)
  }
}

// The first `count` words have the numbers below any key between theirs and the others'.
pub proof fn rank_of_key(set: [Word], serials: [u64], count: Int, key: Int) {
  require hold(set, serials), 0 <= count <= set.size, key >= 0
  require count == 0 or set[count - 1].key < key, count == set.size or key <= set[count].key
  decreases count

  claim rank_in(serials, 64 * key) == bits_in(set[..count])

  start = if count == 0 { 0 } else { 64 * set[count - 1].key + 64 }
  prove every number in start..64 * key { not counting.lists(serials, number) } by {
    if number < serial_limit { prove not has_serial(set, u64(number)) }
  }

  counting.gap_keeps_rank(serials, start, 64 * key)
  if count > 0 {
    last = set[count - 1]
    rank_of_key(set, serials, count - 1, last.key)
    word_has_all_its_bits(set, serials, count - 1)
    counting.rank_in_word(serials, last.key, last.bits, 64)
    counts_ones(last.bits, 64)
  }
}

proof fn counts_shirts(set: [Word], serials: [u64]) {
  require hold(set, serials)

  claim bits_in(set) == rank_in(serials, serial_limit)

  rank_of_key(set, serials, set.size, 1 << 58)
}

// Merging by marks. Each word has a place in the set, which is its key's rank.

spec fn paged(pages: Marks, key: Int) -> Int { 64 * pages.rank(key / 64) + key % 64 }

spec fn are_places(given: [Word], places: [Int], count: Int) -> Bool {
  opaque
  places.size == given.size
    and (every place in places { 0 <= place < count })
    and (every place in 0..count { places.has(place) })
    and every i in 0..given.size {
      every j in 0..given.size { (given[i].key < given[j].key) == (places[i] < places[j]) }
    }
}

proof fn pages_keep_order(pages: Marks, keys: Marks, a: Int, b: Int) {
  require 0 <= a < b, pages.has(a / 64), keys.has(paged(pages, a))

  claim keys.rank(paged(pages, a)) < keys.rank(paged(pages, b))

  marks.keeps_order(pages, a / 64, b / 64)
  marks.keeps_order(keys, paged(pages, a), paged(pages, b))
}

proof fn every_rank_is_taken(keys: Marks, limit: Int, rank: Int) {
  require 0 <= rank < keys.rank(limit)
  decreases max(limit, 0)

  claim any number in 0..limit { keys.has(number) and keys.rank(number) == rank }

  if rank < keys.rank(limit - 1) { every_rank_is_taken(keys, limit - 1, rank) }
}

proof fn places_follow_keys(given: [Word], lowest: Int, pages: Marks, keys: Marks, places: [Int]) {
  require places.size == given.size
  require every i in 0..given.size {
    given[i].key >= lowest
      and pages.has((given[i].key - lowest) / 64)
      and keys.has(paged(pages, given[i].key - lowest))
      and places[i] == keys.rank(paged(pages, given[i].key - lowest))
  }

  require every number in 0..keys.room() {
    if keys.has(number) {
      any i in 0..given.size { paged(pages, given[i].key - lowest) == number }
    }
  }

  claim are_places(given, places, keys.size)

  marks.size_is_last_rank(keys)
  prove every i in 0..given.size { places[i] < keys.size } by {
    marks.keeps_order(keys, paged(pages, given[i].key - lowest), keys.room())
  }

  prove every place in 0..keys.size { places.has(place) } by {
    every_rank_is_taken(keys, keys.room(), place)
  }

  prove every i in 0..given.size {
    every j in 0..given.size { given[i].key >= given[j].key or places[i] < places[j] }
  } by {
    pages_keep_order(pages, keys, given[i].key - lowest, given[j].key - lowest)
  }
}

spec fn has_placed(set: [Word], given: [Word], places: [Int], count: Int) -> Bool {
  count <= given.size == places.size
    and (every i in 0..count {
      0 <= places[i] < set.size and set[places[i]].key == given[i].key
    })
    and every place in 0..set.size {
      every k in 0..64 {
        has_bit(set[place].bits, k)
          == any i in 0..count { places[i] == place and has_bit(given[i].bits, k) }
      }
    }
}

proof fn bits_of_union(a: u64, b: u64) {
  claim every k in 0..64 { has_bit(a | b, k) == (has_bit(a, k) or has_bit(b, k)) } by bits
}

proof fn one_more_placed(set: [Word], given: [Word], places: [Int], at: Int) {
  require are_places(given, places, set.size),
    0 <= at < given.size,
    has_placed(set, given, places, at)

  claim 0 <= places[at] < set.size
    and has_placed(
      set.with_item_at(places[at], Word {
        key: given[at].key,
        bits: set[places[at]].bits | given[at].bits,
      }),
      given,
      places,
      at + 1,
    )

  bits_of_union(set[places[at]].bits, given[at].bits)
}

proof fn all_placed(set: [Word], given: [Word], places: [Int], indexed: [Word]) {
  require are_places(given, places, set.size), has_placed(set, given, places, given.size)
  require indexed.size == given.size
  require every i in 0..given.size {
    indexed[i].key == places[i] and indexed[i].bits == given[i].bits
  }

  claim is_merge(given, indexed, set)

  prove in_order(set)
  prove every serial: u64 { has_serial(set, serial) == has_serial(given, serial) }
}

// Merging by sorting.

spec fn visits_in_order(given: [Word], indexes: [Int]) -> Bool {
  (every index in indexes { 0 <= index < given.size })
    and (every index in 0..given.size { indexes.has(index) })
    and every at in 1..indexes.size { given[indexes[at - 1]].key <= given[indexes[at]].key }
}

spec fn has_merged(given: [Word], indexes: [Int], count: Int, all: [Word], set: [Word]) -> Bool {
  visits_in_order(given, indexes)
    and 0 <= count <= indexes.size
    and all.size == given.size
    and in_order(set)
    and (if count == 0 { set.size == 0 } else { set.last()?.key == given[indexes[count - 1]].key })
    and (every i in 0..all.size { all[i].bits == given[i].bits })
    and (every at in 0..count { set.get(all[indexes[at]].key)?.key == given[indexes[at]].key })
    and every serial: u64 {
      has_serial(set, serial) == any at in 0..count { given[indexes[at]].has(serial) }
    }
}

proof fn one_more_merged(
  given: [Word],
  indexes: [Int],
  at: Int,
  all: [Word],
  set: [Word],
  new_all: [Word],
  new_set: [Word],
) {
  require at < indexes.size, has_merged(given, indexes, at, all, set)

  spec word = given[indexes[at]]

  require new_set
    == if set.last() is some(last) and last.key == word.key {
      set.with_item_at(set.size - 1, Word { key: word.key, bits: last.bits | word.bits })
    } else {
      set + [word]
    }

  require new_all.size == all.size,
    every i in 0..all.size {
      new_all[i].bits == all[i].bits
        and new_all[i].key == if i == indexes[at] { new_set.size - 1 } else { all[i].key }
    }

  claim has_merged(given, indexes, at + 1, new_all, new_set)

  if set.last() is some(last) { bits_of_union(last.bits, word.bits) }
  prove every serial: u64 {
    has_serial(new_set, serial) == (has_serial(set, serial) or word.has(serial))
  } by {
    prove every i in 0..set.size { not set[i].has(serial) or new_set[i].has(serial) }
    prove not word.has(serial) or new_set[new_set.size - 1].has(serial)
  }
}

proof fn all_merged(given: [Word], indexes: [Int], all: [Word], set: [Word]) {
  require has_merged(given, indexes, indexes.size, all, set)

  claim is_merge(given, all, set)

  prove every i in 0..given.size { set.get(all[i].key)?.key == given[i].key }
}

// Turning the set into runs.

spec fn word_start(set: [Word], at: Int) -> Int {
  if 0 <= at < set.size { 64 * set[at].key } else { serial_limit }
}

spec fn starts_run(serials: [u64], number: Int) -> Bool {
  lists(serials, number) and not lists(serials, number - 1)
}

// Whether the runs have the numbers below `limit`.
spec fn are_runs_below(runs: [Run], serials: [u64], limit: Int) -> Bool {
  opaque
  count = rank_in(serials, limit)
  0 <= limit <= serial_limit
    and are_runs(runs, count)
    and (runs.size == 0
      or if lists(serials, limit - 1) {
        runs[runs.size - 1].skipped + count == limit
      } else {
        runs[runs.size - 1].skipped + count < limit
      })
    and every number in 0..limit {
      if lists(serials, number) {
        rank_in(serials, number) < count
          and rank_in(serials, number) + skipped_at(runs, rank_in(serials, number)) == number
      }
    }
}

proof fn no_new_run(runs: [Run], serials: [u64], low: Int, high: Int) {
  require are_runs_below(runs, serials, low), low <= high <= serial_limit
  require every number in low..high { not starts_run(serials, number) }
  decreases high - low

  claim are_runs_below(runs, serials, high)

  if low < high {
    no_new_run(runs, serials, low, high - 1)
    prove not starts_run(serials, high - 1)
    unfold are_runs_below(runs, serials, high - 1)
    unfold are_runs_below(runs, serials, high)
  }
}

proof fn one_more_run(runs: [Run], serials: [u64], number: Int, run: Run) {
  require are_runs_below(runs, serials, number), starts_run(serials, number)
  require run.start == rank_in(serials, number), run.start + run.skipped == number

  claim are_runs_below(runs + [run], serials, number + 1)

  prove every i: Int {
    skipped_at(runs + [run], i)
      == if i < run.start { skipped_at(runs, i) } else { Int(run.skipped) }
  }

  unfold are_runs_below(runs, serials, number)
  unfold are_runs_below(runs + [run], serials, number + 1)
}

proof fn nothing_between(set: [Word], serials: [u64], at: Int) {
  require hold(set, serials), 0 <= at <= set.size

  spec from = if at == 0 { 0 } else { 64 * set[at - 1].key + 64 }
  claim from <= word_start(set, at)
  claim every number in from..word_start(set, at) { not lists(serials, number) }

  prove every number in from..word_start(set, at) { not lists(serials, number) } by {
    prove not has_serial(set, u64(number))
  }
}

proof fn start_of_runs(set: [Word], serials: [u64]) {
  require hold(set, serials)

  claim are_runs_below([], serials, word_start(set, 0))
  claim rank_in(serials, word_start(set, 0)) == 0 and not lists(serials, word_start(set, 0) - 1)

  nothing_between(set, serials, 0)
  counting.gap_keeps_rank(serials, 0, word_start(set, 0))
}

spec fn are_starts_from(serials: [u64], key: Int, from: Int, starts: u64) -> Bool {
  0 <= from <= 64 and every k in 0..64 {
    has_bit(starts, k) == (k >= from and starts_run(serials, 64 * key + k))
  }
}

proof fn finds_starts(serials: [u64], key: Int, bits: u64, continues: Bool, starts: u64) {
  require counting.are_bits_of(serials, key, bits), continues == lists(serials, 64 * key - 1)
  require starts == bits & ~((bits <<% 1) | u64(continues))

  claim are_starts_from(serials, key, 0, starts)

  prove every k in 0..64 {
    has_bit(starts, k)
      == (has_bit(bits, k) and not if k == 0 { continues } else { has_bit(bits, k - 1) })
  } by bits
}

proof fn takes_lowest_start(runs: [Run], serials: [u64], key: Int, from: Int, starts: u64) {
  require are_runs_below(runs, serials, 64 * key + from),
    are_starts_from(serials, key, from, starts)
  require starts != 0

  spec bit = starts.trailing_zeros()
  claim bit < 64
    and starts_run(serials, 64 * key + bit)
    and are_runs_below(runs, serials, 64 * key + bit)
  claim are_starts_from(serials, key, bit + 1, starts & (starts - 1))
    and starts & (starts - 1) < starts

  prove bit < 64 and has_bit(starts, bit) and starts & (starts - 1) < starts by bits
  prove every k in 0..64 {
    (k >= bit or not has_bit(starts, k))
      and has_bit(starts & (starts - 1), k) == (k > bit and has_bit(starts, k))
  } by bits

  prove every number in 64 * key + from..64 * key + bit { not starts_run(serials, number) } by {
    prove not has_bit(starts, number - 64 * key)
  }

  no_new_run(runs, serials, 64 * key + from, 64 * key + bit)
}

proof fn end_of_word(runs: [Run], set: [Word], serials: [u64], at: Int, from: Int) {
  require hold(set, serials), 0 <= at < set.size
  require are_runs_below(runs, serials, 64 * set[at].key + from)
  require are_starts_from(serials, set[at].key, from, 0)

  spec (key, bits, next) = (set[at].key, set[at].bits, word_start(set, at + 1))
  claim are_runs_below(runs, serials, next)
  claim rank_in(serials, next) == rank_in(serials, 64 * key) + bits.count_ones()
  claim lists(serials, next - 1) == (next == 64 * (key + Int(bits >> 63)))

  nothing_between(set, serials, at + 1)
  word_has_all_its_bits(set, serials, at)
  zero_has_no_bits()
  prove every number in 64 * key + from..next { not starts_run(serials, number) } by {
    prove not has_bit(0, number - 64 * key)
  }

  no_new_run(runs, serials, 64 * key + from, next)
  counting.gap_keeps_rank(serials, 64 * key + 64, next)
  counting.rank_in_word(serials, key, bits, 64)
  counts_ones(bits, 64)
  prove Int(bits >> 63) == Int(has_bit(bits, 63))
}

proof fn end_of_runs(runs: [Run], serials: [u64]) {
  require are_runs_below(runs, serials, serial_limit)

  claim are_runs(runs, rank_in(serials, serial_limit))
  claim every serial in serials {
    rank_in(serials, serial) < rank_in(serials, serial_limit)
      and rank_in(serials, serial) + skipped_at(runs, rank_in(serials, serial)) == serial
  }
}
