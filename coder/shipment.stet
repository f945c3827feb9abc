// Puts a shipment's shirts in order of serial number, which is also how a duplicate is found.

import ./ascending { Ascending, Run, are_runs, skipped_at }
import ./codes { lowest_bits }
import ./duplicate { Duplicate }
import ./marks { Marks }
import ./proofs/serial_counts {
  counts_ones, has_no_repeat, is_set_of, lists, rank_in, repeat_lowers_count, serial_limit,
  shirts_in,
}
import ./words { Word, has_serial, hold, hold_each, in_order }

part proofs/shipment

// The cartons, in parts that can be worked on side by side.
pub type Shipment {
  pub readonly cartons: [List<u64>],
  pub readonly shirts: Size,
  pub readonly parts: List<Part>,
}
  claim @shirts == shirts_in(@cartons).size and cartons_in(@parts) == @cartons
  claim every part in @parts { part.is_filled() and not part.has_repeat }

pub spec fn cartons_in(parts: [Part]) -> [List<u64>] { parts.flat_map(part => part.cartons) }

pub data Part {
  cartons: [List<u64>],
  shirts: Size,
  has_repeat: Bool = false,
  set: List<Word> = [],  // The part's serial numbers, in order of key.

  // The first carton's words, then the second's, and so on. Each has its index in `set` for a key.
  words: List<Word> = [],
  ends: List<Size> = [],  // Where each carton's words end.
}

// How many shirts its last carton has.
pub fn Part.last_size(self) -> Size { @cartons[@cartons.size - 1].size }

pub spec fn Part.is_filled(self) -> Bool {
  serials = shirts_in(@cartons)
  @cartons.size > 0
    and @shirts == serials.size
    and @has_repeat == not has_no_repeat(serials)
    and hold(@set, serials)
    and (every word in @words { word.key < @set.size })
    and hold_each(with_keys(@words, @set), @ends, @cartons)
}

// Turns each word's index in the set back into its key.
pub spec fn with_keys(words: [Word], set: [Word]) -> [Word] {
  words.map(word => Word { key: set.get(word.key)?.key else 0, bits: word.bits })
}

// Each part has to go through all the later ones, so there aren't many.
const max_parts = 8
const min_part_shirts = 20_000

// This only finds a number that's repeated within a part. `serials` finds the others.
pub fn Shipment.of(cartons: [List<u64>], part_shirts: Size = min_part_shirts) -> Shipment
    fails Duplicate {
  claim if succeeds { result.cartons == cartons }
  claim if fails refusal { refusal.describes(cartons) }

  shirts = cartons.sum(carton => carton.size)
  part_count = (shirts / part_shirts).clamp(1, max_parts)
  part_size = max(cartons.size.ceil_div(part_count), 1)

  // Each thread's heap stays as large as it has ever been, so the largest lists come from this one.
  var parts = List<Part>()
  for group in cartons.chunks(part_size) {
    invariant cartons_in(parts) + _rest.remaining().flat_map(rest => rest) == cartons
    invariant every part in parts {
      part.cartons.size > 0 and part.shirts == shirts_in(part.cartons).size
    }

    parts.push(Part.with_room_for(group))
  }

  parts.parallel_each((at, edit part) => {
    invariant every i in 0..at { parts[i].is_filled() }

    part.fill()
  })

  if parts.any(part => part.has_repeat) { fail Duplicate.of(cartons) }

  Shipment { cartons, shirts, parts }
}

// This is only tuning, since a list that's too short grows. A made-up plant's cartons have about 26
// shirts to a word, and assorted ones 12, so this leaves room for both.
const shirts_per_word = 10

fn Part.with_room_for(cartons: [List<u64>]) -> Part {
  claim result.cartons == cartons and result.shirts == shirts_in(cartons).size

  shirts = cartons.sum(carton => carton.size)
  var part = Part { cartons, shirts }
  part.words.reserve_exact(shirts / shirts_per_word)
  part.ends.reserve_exact(cartons.size)
  part
}

fn Part.fill(edit self) {
  claim @cartons == old @cartons and @shirts == old @shirts
  claim if @cartons.size > 0 and @shirts == shirts_in(@cartons).size { @is_filled() }
  claim terminates

  // The lists grow in variables, so that cores don't write to neighboring memory.
  var all = @words.take(), ends = @ends.take()
  words.add_cartons(edit all, @cartons, edit ends)
  spec keyed = all
  @set = merge(edit all)
  proof {
    merged_words_hold_all(keyed, ends, @cartons, @set)
    counts_shirts(@set, shirts_in(@cartons))
    repeat_lowers_count(shirts_in(@cartons))
  }

  @has_repeat = count_shirts(@set) < @shirts
  (@words, @ends) = (all, ends)
}

simd fn count_shirts(set: [Word]) -> Int {
  claim result == bits_in(set)

  set.sum(word => word.bits.count_ones())
}

pub spec fn bits_in(words: [Word]) -> Int { words.sum(word => word.bits.count_ones()) }

// Returns every serial number.
pub fn Shipment.serials(self) -> Ascending fails Duplicate {
  claim succeeds == has_no_repeat(shirts_in(@cartons))
  claim if succeeds { is_set_of(result.numbers(), shirts_in(@cartons)) }
  claim if fails refusal { refusal.describes(@cartons) }

  if @parts is [only] { return runs_of(only.set, proof_only(shirts_in(@cartons))) }

  serials = runs_of(@set(), proof_only(shirts_in(@cartons)))
  proof repeat_lowers_count(shirts_in(@cartons))
  if serials.count < @shirts { fail Duplicate.of(@cartons) }
  serials
}

fn Shipment.set(self) -> List<Word> {
  claim hold(result, shirts_in(@cartons))

  var all = List<Word>()
  all.reserve_exact(@parts.sum(part => part.set.size))
  for at, part in @parts {
    proof one_more_part(all, @parts, at)
    all.extend(part.set)
  }

  merge(edit all)
}

// Whether `set` is the union of the given words, and `indexed` says where each of them is in it.
spec fn is_merge(given: [Word], indexed: [Word], set: [Word]) -> Bool {
  in_order(set)
    and (every serial: u64 { has_serial(set, serial) == has_serial(given, serial) })
    and (every word in indexed { word.key < set.size })
    and with_keys(indexed, set) == given
}

// Marking takes time and memory for every page between the lowest key and the highest, so it needs
// some limit. This value is only tuning, and keeps the pages' Marks to about two blocks a word.
const max_pages_per_word = 128

// Returns the union of the words, in order of key, and replaces each one's key with its index
// there.
simd fn merge(edit all: [Word]) -> List<Word> {
  claim is_merge(old all, all, result)

  if all.is_empty() { return [] }
  var lowest = Int.max_value(), highest = 0
  for at, word in all {
    invariant every i in 0..at { lowest <= all[i].key <= highest }

    lowest = min(lowest, word.key)
    highest = max(highest, word.key)
  }

  // Marking the keys is much quicker than sorting them, unless they're very far apart. A plant's
  // ranges are apart too, so keys are marked in pages of 64, and empty pages are left out.
  page_limit = (highest - lowest) / 64 + 1
  if page_limit / max_pages_per_word > all.size { return merge_by_sorting(edit all) }
  pages = Marks.of(all, page_limit, word => (word.key - lowest) / 64)
  proof marks.size_is_last_rank(pages)
  prove every word in all { pages.rank((word.key - lowest) / 64) < pages.size } by {
    marks.keeps_order(pages, (word.key - lowest) / 64, pages.room())
  }

  keys = Marks.of(all, 64 * pages.size, word => in_pages(pages, word.key - lowest))

  spec given = all
  spec places = given.map(word => keys.rank(paged(pages, word.key - lowest)))
  proof places_follow_keys(given, lowest, pages, keys, places)

  var set = List.filled(keys.size, Word { key: 0, bits: 0 })
  for at, edit word in all {
    // The set has the bits of the words so far, each at its key's rank.
    invariant has_placed(set, given, places, at)

    index = keys.count_below(in_pages(pages, word.key - lowest))
    proof one_more_placed(set, given, places, at)
    set[index] = Word { key: word.key, bits: set[index].bits | word.bits }
    word.key = index
  }

  proof all_placed(set, given, places, all)
  set
}

inline fn in_pages(pages: Marks, key: Size) -> Size {
  claim result == paged(pages, key)

  64 * pages.count_below(key / 64) + key % 64
}

fn merge_by_sorting(edit all: [Word]) -> List<Word> {
  claim is_merge(old all, all, result)

  spec given = all
  var order = List.filled_by(all.size, i => (all[i].key, i)), set = List<Word>()
  order.sort_by_int(((key, _)) => key)
  spec indexes = order.map(pair => pair.1)
  for at, (key, i) in order {
    // The set has the words that have been visited, and each of those has its index.
    invariant has_merged(given, indexes, at, all, set)

    spec (all_before, set_before) = (all, set)
    if set.last()?.key != key { set.push(Word { key, bits: 0 }) }
    set[set.size - 1].bits |= all[i].bits
    all[i].key = set.size - 1
    proof one_more_merged(given, indexes, at, all_before, set_before, all, set)
  }

  proof all_merged(given, indexes, all, set)
  set
}

simd fn runs_of(set: [Word], serials: ProofOnly<List<u64>>) -> Ascending {
  proved require hold(set, serials)
  claim is_set_of(result.numbers(), serials)

  var runs = List<Run>(), count = 0, continues_at = -1
  runs.reserve_exact(set.sum(word => (word.bits & ~(word.bits <<% 1)).count_ones()))
  proof start_of_runs(set, serials)
  for at, word in set {
    invariant are_runs_below(runs, serials, word_start(set, at))
    invariant count == rank_in(serials, word_start(set, at))
    invariant at == set.size
      or (set[at].key == continues_at) == lists(serials, 64 * set[at].key - 1)

    (key, bits) = (word.key, word.bits)
    proof word_has_all_its_bits(set, serials, at)
    var starts = bits & ~((bits <<% 1) | u64(key == continues_at))
    spec var done = 0
    while starts != 0 {
      // The runs have the numbers below bit `done`, and `starts` marks where the others start.
      invariant are_runs_below(runs, serials, 64 * key + done)
        and are_starts_from(serials, key, done, starts)
      decreases starts

      bit = starts.trailing_zeros()
      proof {
        takes_lowest_start(runs, serials, key, done, starts)
        counts_ones(bits, bit)
        serial_counts.rank_in_word(serials, key, bits, bit)
      }

      start = count + lowest_bits(bits, bit).count_ones()
      spec before = runs
      runs.push(Run { start, skipped: 64 * u64(key) + u64(bit) - u64(start) })
      proof run_adds_its_first_number(before, serials, 64 * key + bit, runs[runs.size - 1])
      starts &= starts - 1
      spec done = bit + 1
    }

    proof end_of_word(runs, set, serials, at, done)
    count += bits.count_ones()
    continues_at = key + Int(bits >> 63)
  }

  Ascending.of_runs(runs, count)
}
