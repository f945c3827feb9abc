// Turns a carton's serial numbers, in any order, into a few words of bits. This is the only part of
// the encoder that looks at each shirt.

import cpu/simd512
import sorted/numbers

// Bit k stands for serial number `64 * key + k`.
pub data Word { key: Int, bits: u64 }

const lanes = 16
const max_rows = 16

// Adds each carton's words in order of key, and where they end. A repeated number has one bit.
pub simd fn add_cartons(edit words: List<Word>, cartons: [List<u64>], edit ends: List<Size>) {
  simd512.enable()

  var rows = [[u32(0); lanes]; max_rows], sorted = List<u64>()
  for i, carton in cartons {
    if cartons.get(i + 2) is some(soon) {
      for at in 0..min(soon.size, lanes * max_rows) by 8 { soon.prefetch(at) }
    }

    start = words.size
    fits_rows = lanes <= carton.size <= lanes * max_rows
    if not (fits_rows and add_clustered(edit words, carton, edit rows)) {
      words.truncate(start)
      add_any(edit words, carton, edit sorted)
    }

    ends.push(words.size)
  }
}

// Finds one word in each vector pass over the carton, so the order of its numbers doesn't matter.
// Gives up, and returns false, if they're so scattered that sorting them would be quicker.
inline fn add_clustered(
  edit words: List<Word>,
  carton: [u64],
  edit rows: [[u32; lanes]; max_rows],
) -> Bool {
  require lanes <= carton.size <= lanes * max_rows

  // The rows hold the numbers' low halves. The last may overlap the one before, which does no harm.
  row_count = (carton.size + lanes - 1) / lanes
  first = carton[0]
  var differences = [u64(0); lanes], lowest = [u32.max_value(); lanes]
  for row in 0..row_count {
    at = min(lanes * row, carton.size - lanes)
    for k in 0..lanes { differences[k] |= carton[at + k] ^ first }
    for k in 0..lanes { rows[row][k] = u32.wrap(carton[at + k]) }
    for k in 0..lanes { lowest[k] = min(lowest[k], rows[row][k]) }
  }

  var difference = u64(0)
  for k in 0..lanes { difference |= differences[k] }
  if difference >> 32 != 0 { return false }

  var next = least(lowest)
  for _ in 0..4 * row_count {
    // A number below `base` wraps around to a large offset, so it sets no bit, and is only the
    // least of `beyond` if there's no later word.
    base = next & ~u32(63)
    var low = [u32(0); lanes], high = [u32(0); lanes], beyond = [u32.max_value(); lanes]
    for row in 0..row_count {
      for k in 0..lanes {
        low[k] |= bit_at(rows[row][k] -% base)
        high[k] |= bit_at(rows[row][k] -% (base +% 32))
        beyond[k] = min(beyond[k], rows[row][k] -% (base +% 64))
      }
    }

    key = Int(((first >> 32) << 26) | u64(base >> 6))
    words.push(Word { key, bits: u64(union(low)) | (u64(union(high)) << 32) })
    next = least(beyond) +% base +% 64
    if next <= base | 63 { return true }
  }

  false
}

inline fn bit_at(offset: u32) -> u32 {
  if offset < 32 { u32(1) << Int(offset & 31) } else { 0 }
}

inline fn least(row: [u32; lanes]) -> u32 {
  var result = u32.max_value()
  for k in 0..lanes { result = min(result, row[k]) }
  result
}

inline fn union(row: [u32; lanes]) -> u32 {
  var result = u32(0)
  for k in 0..lanes { result |= row[k] }
  result
}

fn add_any(edit words: List<Word>, carton: [u64], edit sorted: List<u64>) {
  if carton.is_sorted() { return add_sorted(edit words, carton) }

  sorted.clear()
  sorted.extend(carton)
  numbers.sort_u64s(edit sorted)
  add_sorted(edit words, sorted)
}

fn add_sorted(edit words: List<Word>, serials: [u64]) {
  var at = 0
  while at < serials.size {
    key = serials[at] / 64
    var bits = u64(1) << (serials[at] % 64)
    at += 1
    while at < serials.size and serials[at] / 64 == key {
      bits |= u64(1) << (serials[at] % 64)
      at += 1
    }

    words.push(Word { key: Int(key), bits })
  }
}
