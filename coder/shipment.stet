// Puts a shipment's shirts in order of serial number, which is also how a duplicate is found.

import ./ascending { Ascending, Run }
import ./codes { lowest_bits }
import ./duplicate { Duplicate }
import ./marks { Marks }
import ./words { Word }

// The cartons, in parts that can be worked on side by side.
pub data Shipment { cartons: [List<u64>], shirts: Size, parts: List<Part> }

pub data Part {
  shirts: Size,
  last_size: Size,  // How many shirts its last carton has.
  has_repeat: Bool = false,
  set: List<Word> = [],  // The part's serial numbers, in order of key.

  // The first carton's words, then the second's, and so on. Each has its index in `set` for a key.
  words: List<Word> = [],
  ends: List<Size> = [],  // Where each carton's words end.
}

// Each part has to go through all the later ones, so there aren't many.
const max_parts = 8
const min_part_shirts = 20_000

// This only finds a number that's repeated within a part. `serials` finds the others.
pub fn Shipment.of(cartons: [List<u64>], part_shirts: Size = min_part_shirts) -> Shipment
    fails Duplicate {
  shirts = cartons.sum(carton => carton.size)
  part_count = (shirts / part_shirts).clamp(1, max_parts)
  groups = cartons.chunks(max(cartons.size.ceil_div(part_count), 1)).list()

  // Each thread's heap stays as large as it has ever been, so the largest lists come from this one.
  var parts = groups.map(group => Part.with_room_for(group))
  parts.parallel_each((i, edit part) => part.fill(groups[i]))
  if parts.any(part => part.has_repeat) { fail Duplicate.of(cartons) }

  Shipment { cartons, shirts, parts }
}

fn Part.with_room_for(cartons: [List<u64>]) -> Part {
  shirts = cartons.sum(carton => carton.size)
  var part = Part { shirts, last_size: cartons[cartons.size - 1].size }
  part.words.reserve_exact(shirts / 10)
  part.ends.reserve_exact(cartons.size)
  part
}

fn Part.fill(edit self, cartons: [List<u64>]) {
  // The lists grow in variables, so that cores don't write to neighboring memory.
  var all = @words.take(), ends = @ends.take()
  words.add_cartons(edit all, cartons, edit ends)
  @set = merge(edit all)
  @has_repeat = count_shirts(@set) < @shirts
  (@words, @ends) = (all, ends)
}

simd fn count_shirts(set: [Word]) -> Int { set.sum(word => word.bits.count_ones()) }

// Returns every serial number.
pub fn Shipment.serials(self) -> Ascending fails Duplicate {
  if @parts is [only] { return runs_of(only.set) }

  serials = runs_of(@set())
  if serials.count < @shirts { fail Duplicate.of(@cartons) }
  serials
}

fn Shipment.set(self) -> List<Word> {
  var all = List<Word>()
  all.reserve_exact(@parts.sum(part => part.set.size))
  for part in @parts { all.extend(part.set) }
  merge(edit all)
}

// Returns the union of the words, in order of key, and replaces each one's key with its index
// there.
simd fn merge(edit all: [Word]) -> List<Word> {
  if all.is_empty() { return [] }
  var lowest = Int.max_value(), highest = 0
  for word in all {
    lowest = min(lowest, word.key)
    highest = max(highest, word.key)
  }

  // Marking the keys is much quicker than sorting them, unless they're very far apart. A plant's
  // ranges are apart too, so keys are marked in pages of 64, and empty pages are left out.
  page_limit = (highest - lowest) / 64 + 1
  if page_limit / 128 > all.size { return merge_by_sorting(edit all) }
  pages = Marks.of(all, page_limit, word => (word.key - lowest) / 64)
  keys = Marks.of(all, 64 * pages.size, word => in_pages(pages, word.key - lowest))

  var set = List.filled(keys.size, Word { key: 0, bits: 0 })
  for edit word in all {
    index = keys.count_below(in_pages(pages, word.key - lowest))
    set[index] = Word { key: word.key, bits: set[index].bits | word.bits }
    word.key = index
  }

  set
}

inline fn in_pages(pages: Marks, key: Size) -> Size { 64 * pages.count_below(key / 64) + key % 64 }

fn merge_by_sorting(edit all: [Word]) -> List<Word> {
  var order = List.filled_by(all.size, i => (all[i].key, i)), set = List<Word>()
  order.sort_by_int(((key, _)) => key)
  for (key, i) in order {
    if set.last()?.key != key { set.push(Word { key, bits: 0 }) }
    set[set.size - 1].bits |= all[i].bits
    all[i].key = set.size - 1
  }

  set
}

simd fn runs_of(set: [Word]) -> Ascending {
  var runs = List<Run>(), count = 0, continues_at = -1
  runs.reserve_exact(set.sum(word => (word.bits & ~(word.bits <<% 1)).count_ones()))
  for word in set {
    (key, bits) = (word.key, word.bits)
    var starts = bits & ~((bits <<% 1) | u64(key == continues_at))
    while starts != 0 {
      bit = starts.trailing_zeros()
      start = count + lowest_bits(bits, bit).count_ones()
      runs.push(Run { start, skipped: 64 * u64(key) + u64(bit) - u64(start) })
      starts &= starts - 1
    }

    count += bits.count_ones()
    continues_at = key + Int(bits >> 63)
  }

  Ascending { runs, count }
}
