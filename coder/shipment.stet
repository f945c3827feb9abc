// Puts a shipment's shirts in order of serial number, which is also how a duplicate is found.

import parallel
import sorted/numbers
import ./ascending { Ascending, Run }
import ./codes { lowest_bits }
import ./marks { Marks }
import ./words { Carton, Word }

// Cartons are named by their positions in the shipment, counting from 0.
pub type Duplicate =
  | in_two_cartons(serial: u64, first: Size, second: Size)
  | twice_in_one_carton(serial: u64, carton: Size)

pub Duplicate is Shown {
  fn text(self) -> Text {
    match self {
      :in_two_cartons(serial, first, second) =>
        "serial {serial} is in both carton {first} and carton {second}"
      :twice_in_one_carton(serial, carton) => "serial {serial} is listed twice in carton {carton}"
    }
  }
}

pub data Shipment {
  shirts: Size,
  set: List<Word>,  // Every serial number, in order of key.
  parts: List<Part>,
}

// Some neighboring cartons.
pub data Part {
  shirts: Size,
  cartons: List<Carton>,

  // The first carton's words, then the second's, and so on. Each one's key is an index in `set`.
  words: List<Word>,

  // Their union, in order. Each one's key is an index in the shipment's set.
  set: List<Word>,
}

// Each part has a counting tree of its own to set up, so there aren't many.
const max_parts = 7
const min_part_shirts = 20_000

pub fn Shipment.of(cartons: [List<u64>], part_shirts: Size = min_part_shirts) -> Shipment
    fails Duplicate {
  shirts = cartons.sum(carton => carton.size)
  part_count = (shirts / part_shirts).clamp(1, max_parts)
  groups = cartons.chunks(max(cartons.size.ceil_div(part_count), 1)).list()
  var parts = parallel.map(groups, group => Part.of(group))

  var all = List<Word>()
  all.reserve_exact(parts.sum(part => part.set.size))
  for part in parts { all.extend(part.set) }
  set = merge(edit all)
  var at = 0
  for edit part in parts {
    size = part.set.size
    part.set.copy_from(all[at..at + size])
    at += size
  }

  if count_shirts(set) < shirts { fail duplicate(cartons, lowest_repeat(cartons)) }
  Shipment { shirts, set, parts }
}

simd fn count_shirts(set: [Word]) -> Int { set.sum(word => word.bits.count_ones()) }

fn Part.of(cartons: [List<u64>]) -> Part {
  var all = List<Word>(), ends = List<Carton>()
  words.add_cartons(edit all, cartons, edit ends)
  set = merge(edit all)
  Part { shirts: ends.sum(carton => carton.size), cartons: ends, words: all, set }
}

pub fn Part.last_size(self) -> Size { @cartons[@cartons.size - 1].size }

// Returns the set's bits, without the shirts that are in parts before this one.
pub fn Shipment.bits_from(self, first_part: Size) -> List<u64> {
  var bits = List.filled(@set.size, u64(0))
  for part in @parts[first_part..] {
    for word in part.set { bits[Size(word.key)] |= word.bits }
  }

  bits
}

// Returns the union of the words, in order of key, and replaces each one's key with its index
// there.
simd fn merge(edit all: [Word]) -> List<Word> {
  if all.is_empty() { return [] }
  var lowest = u64.max_value(), highest = u64(0)
  for word in all {
    lowest = min(lowest, word.key)
    highest = max(highest, word.key)
  }

  // Marking the keys is much quicker than sorting them, unless they're very far apart.
  if (highest - lowest) / 256 > u64(all.size) { return merge_by_sorting(edit all) }

  marks = Marks.of(all, Size(highest - lowest) + 1, word => Size(word.key - lowest))
  var set = List.filled(marks.size, Word { key: 0, bits: 0 })
  for edit word in all {
    index = marks.count_below(Size(word.key - lowest))
    set[index] = Word { key: word.key, bits: set[index].bits | word.bits }
    word.key = u64(index)
  }

  set
}

fn merge_by_sorting(edit all: [Word]) -> List<Word> {
  var order = List.filled_by(all.size, i => (all[i].key, i)), set = List<Word>()
  order.sort_by_int(((key, _)) => Int(key))
  for (key, i) in order {
    if set.last()?.key != key { set.push(Word { key, bits: 0 }) }
    set[set.size - 1].bits |= all[i].bits
    all[i].key = u64(set.size - 1)
  }

  set
}

pub simd fn Shipment.serials(self) -> Ascending {
  var runs = List<Run>(), count = 0, continues_at = u64.max_value()
  for word in @set {
    (key, bits) = (word.key, word.bits)
    var starts = bits & ~((bits <<% 1) | u64(key == continues_at))
    while starts != 0 {
      bit = starts.trailing_zeros()
      start = count + lowest_bits(bits, bit).count_ones()
      runs.push(Run { start, skipped: 64 * key + u64(bit) - u64(start) })
      starts &= starts - 1
    }

    count += bits.count_ones()
    continues_at = key + (bits >> 63)
  }

  Ascending { runs, count }
}

fn lowest_repeat(cartons: [List<u64>]) -> u64 {
  var serials = cartons.flatten()
  numbers.sort_u64s(edit serials)
  for i in 1..serials.size {
    if serials[i] == serials[i - 1] { return serials[i] }
  }

  panic("a number is repeated")
}

// Says where a repeated serial number is listed.
fn duplicate(cartons: [List<u64>], serial: u64) -> Duplicate {
  // No carton is blamed for a number that it doesn't list, and two that share one are never passed
  // off as one.
  claim match result {
    :in_two_cartons(named, a, b) =>
      named == serial and a < b < cartons.size and cartons[a].has(serial) and cartons[b].has(serial)
    :twice_in_one_carton(named, only) => named == serial
      and only < cartons.size
      and every i in 0..cartons.size { cartons[i].has(serial) == (i == only) }
  }

  first =
    cartons.find_where(carton => carton.has(serial)) else panic("the serial came from a carton")
  for second in first + 1..cartons.size {
    if cartons[second].has(serial) { return :in_two_cartons(serial, first, second) }
  }

  :twice_in_one_carton(serial, first)
}
