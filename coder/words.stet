// Turns a carton's serial numbers, in any order, into a few words of bits. This is the only part of
// the encoder that looks at each shirt.

import cpu/simd512
import sorted/numbers

part proofs/words

pub type Key = Int where 0 <= it < 1 << 58

// Bit k stands for serial number `64 * key + k`.
pub data Word { key: Key, bits: u64 }

pub spec fn Word.has(self, serial: u64) -> Bool {
  serial / 64 == @key and has_bit(@bits, serial % 64)
}

pub spec fn has_serial(words: [Word], serial: u64) -> Bool {
  any i in 0..words.size { words[i].has(serial) }
}

pub spec fn in_order(words: [Word]) -> Bool {
  every j in 0..words.size {
    every i in 0..j { words[i].key < words[j].key }
  }
}

// Whether the words are in order of key, and have just these numbers.
pub spec fn hold(words: [Word], serials: [u64]) -> Bool {
  opaque
  in_order(words) and every serial: u64 { has_serial(words, serial) == serials.has(serial) }
}

// Whether each carton is held by the words between the end before and its own.
pub spec fn hold_each(words: [Word], ends: [Size], cartons: [List<u64>]) -> Bool {
  ends.size == cartons.size
    and start_of(ends, ends.size) == words.size
    and every i in 0..ends.size {
      start_of(ends, i) <= ends[i] <= words.size
        and hold(words[start_of(ends, i)..ends[i]], cartons[i])
    }
}

pub spec fn start_of(ends: [Size], carton: Int) -> Int {
  if 0 < carton <= ends.size { ends[carton - 1] } else { 0 }
}

const lanes = 16
const max_rows = 16

type Row = [u32; lanes]
type Rows = [Row; max_rows]

// Fills the lists with each carton's words, and where they end. A repeated number has one bit.
pub simd fn add_cartons(edit words: List<Word>, cartons: [List<u64>], edit ends: List<Size>) {
  claim hold_each(words, ends, cartons)

  simd512.enable()

  words.clear()
  ends.clear()
  var rows = [[u32(0); lanes]; max_rows], sorted = List<u64>()
  for i, carton in cartons {
    if cartons.get(i + 2) is some(soon) {
      for at in 0..min(soon.size, lanes * max_rows) by 8 { soon.prefetch(at) }
    }

    start = words.size
    fits_rows = lanes <= carton.size <= lanes * max_rows
    if not (fits_rows and add_clustered(edit words, carton, edit rows)) {
      words.truncate(start)
      add_any(edit words, carton, edit sorted)
    }

    ends.push(words.size)
  }
}

// A carton with more words than this for each row is sorted instead. This is only tuning, since
// both ways find the same words.
const max_passes_per_row = 4

// Finds one word in each vector pass over the carton, so the order of its numbers doesn't matter.
// Gives up, and returns false, if they're so scattered that sorting them would be quicker.
inline fn add_clustered(edit words: List<Word>, carton: [u64], edit rows: Rows) -> Bool {
  require lanes <= carton.size <= lanes * max_rows
  claim (old words).is_prefix_of(words)
  claim if result { hold(words[old words.size..], carton) }

  row_count = (carton.size + lanes - 1) / lanes
  var next = load_rows(carton, row_count, edit rows) else return false
  top = carton[0] >> 32
  spec start = words.size
  for _ in 0..max_passes_per_row * row_count {
    invariant hold_below(words[start..], carton, key_of(top, next))

    base = next & ~u32(63)
    (bits, beyond) = scan_rows(rows, row_count, base)
    spec first = next
    words.push(Word { key: key_of(top, base), bits })
    next = beyond +% base +% 64
    proof scan_finds_word(carton, rows, row_count, top, first, base, bits, beyond, next)

    if next <= base | 63 { return true }
  }

  false
}

// Returns the key of the number that has these two halves.
inline fn key_of(top: u64, low: u32) -> Key {
  require top < 1 << 32
  claim result == top * (1 << 26) + low / 64

  Int((top << 26) | u64(low >> 6))
}

// Fills the rows with the numbers' low halves, and returns the least. The last row may overlap the
// one before, which does no harm. Returns none unless the numbers all have the same top half.
inline fn load_rows(carton: [u64], row_count: Size, edit rows: Rows) -> u32? {
  require lanes <= carton.size, row_count <= max_rows
  proved require row_count == (carton.size + lanes - 1) / lanes
  claim if result is some(least) {
    are_rows_of(rows, row_count, carton) and every serial in carton {
      serial >> 32 == carton[0] >> 32 and least <= u32.wrap(serial)
    }
  }

  first = carton[0]
  var differences = [u64(0); lanes], lowest = [u32.max_value(); lanes]
  for row in 0..row_count {
    invariant every r in 0..row {
      every k in 0..lanes {
        lowest[k] <= rows[r][k]
          and (differences[k] >> 32 != 0 or carton[row_start(carton, r) + k] >> 32 == first >> 32)
      }
    }

    at = min(lanes * row, carton.size - lanes)
    for k in 0..lanes { differences[k] |= carton[at + k] ^ first }
    for k in 0..lanes { rows[row][k] = u32.wrap(carton[at + k]) }
    for k in 0..lanes { lowest[k] = min(lowest[k], rows[row][k]) }
  }

  var difference = u64(0)
  for k in 0..lanes {
    invariant difference >> 32 != 0 or every j in 0..k { differences[j] >> 32 == 0 }

    difference |= differences[k]
  }

  if difference >> 32 != 0 { return none }
  proof rows_have_all(rows, row_count, carton)

  least(lowest)
}

// Returns the bits of the word that starts at `base`, and how far past its end the next number is.
//
// A number below `base` wraps around to a large offset, so it sets no bit, and is only the least
// of `beyond` if there's no later word.
inline fn scan_rows(rows: Rows, row_count: Size, base: u32) -> (u64, u32) {
  require row_count <= max_rows
  claim is_scan(rows, row_count, base, result.0, result.1)

  var low = [u32(0); lanes], high = [u32(0); lanes], beyond = [u32.max_value(); lanes]
  for row in 0..row_count {
    invariant every k in 0..lanes { is_lane_scan(rows, row, k, base, low[k], high[k], beyond[k]) }

    for k in 0..lanes {
      invariant every j in 0..k {
        is_lane_scan(rows, row + 1, j, base, low[j], high[j], beyond[j])
      }

      proof lane_step(rows, row, k, base, low[k], high[k], beyond[k])
      low[k] |= bit_at(rows[row][k] -% base)
      high[k] |= bit_at(rows[row][k] -% (base +% 32))
      beyond[k] = min(beyond[k], rows[row][k] -% (base +% 64))
    }
  }

  proof lanes_join(rows, row_count, base, low, high, beyond, union(low), union(high), least(beyond))
  (u64(union(low)) | (u64(union(high)) << 32), least(beyond))
}

inline fn bit_at(offset: u32) -> u32 {
  if offset < 32 { u32(1) << Int(offset & 31) } else { 0 }
}

inline fn least(row: Row) -> u32 {
  claim every k in 0..lanes { result <= row[k] }

  var lowest = u32.max_value()
  for k in 0..lanes { lowest = min(lowest, row[k]) }
  lowest
}

inline fn union(row: Row) -> u32 {
  claim is_union(row, lanes, result)

  var bits = u32(0)
  for k in 0..lanes { bits |= row[k] }

  bits
}

fn add_any(edit words: List<Word>, carton: [u64], edit sorted: List<u64>) {
  claim (old words).is_prefix_of(words) and hold(words[old words.size..], carton)

  if carton.is_sorted() { return add_sorted(edit words, carton) }

  sorted.clear()
  sorted.extend(carton)
  numbers.sort_u64s(edit sorted)
  add_sorted(edit words, sorted)
}

fn add_sorted(edit words: List<Word>, serials: [u64]) {
  proved require serials.is_sorted()
  claim (old words).is_prefix_of(words) and hold(words[old words.size..], serials)

  spec start = words.size
  var at = 0
  while at < serials.size {
    invariant hold_below(words[start..], serials, key_at(serials, at))
    invariant every i in 0..at { serials[i] / 64 < key_at(serials, at) }

    spec first = at
    key = serials[at] / 64
    var bits = u64(1) << (serials[at] % 64)
    at += 1
    while at < serials.size and serials[at] / 64 == key {
      invariant every k in 0..64 {
        has_bit(bits, k) == any i in first..at { serials[i] % 64 == k }
      }

      bits |= u64(1) << (serials[at] % 64)
      at += 1
    }

    words.push(Word { key: Int(key), bits })
  }
}
