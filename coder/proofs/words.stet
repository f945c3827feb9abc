// Why a carton's words have just its numbers. Both ways of finding them add one word at a time.

part of words

const key_limit = 1 << 58

// Whether the words hold the numbers whose keys are below `limit`.
spec fn hold_below(words: [Word], serials: [u64], limit: Int) -> Bool {
  opaque
  in_order(words) and (every word in words { word.key < limit }) and every serial: u64 {
    has_serial(words, serial) == (serials.has(serial) and serial / 64 < limit)
  }
}

// Whether this is the only word that the numbers have from its key until `limit`.
spec fn is_next_word(serials: [u64], word: Word, limit: Int) -> Bool {
  word.key < limit and every serial: u64 {
    word.has(serial) == (serials.has(serial) and word.key <= serial / 64 < limit)
  }
}

spec fn key_at(serials: [u64], at: Int) -> Int {
  if 0 <= at < serials.size { serials[at] / 64 } else { key_limit }
}

// The rest is about the vector passes.

spec fn row_start(carton: [u64], row: Int) -> Int { min(lanes * row, carton.size - lanes) }

spec fn are_rows_of(rows: Rows, count: Int, carton: [u64]) -> Bool {
  lanes <= carton.size and count <= max_rows and every r in 0..count {
    every k in 0..lanes { rows[r][k] == u32.wrap(carton[row_start(carton, r) + k]) }
  }
}

spec fn lane_of(carton: [u64], i: Int) -> Int { i - row_start(carton, i / lanes) }

proof fn rows_have_all(rows: Rows, count: Int, carton: [u64]) {
  require are_rows_of(rows, count, carton), count == (carton.size + lanes - 1) / lanes

  claim every i in 0..carton.size {
    i / lanes < count
      and 0 <= lane_of(carton, i) < lanes
      and rows[i / lanes][lane_of(carton, i)] == u32.wrap(carton[i])
  }
}

spec fn is_union(row: Row, count: Int, bits: u32) -> Bool {
  count <= lanes and every b in 0..32 {
    has_bit32(bits, b) == any k in 0..count { has_bit32(row[k], b) }
  }
}

// What one lane knows after some rows.
spec fn is_lane_scan(
  rows: Rows,
  count: Int,
  k: Int,
  base: u32,
  low: u32,
  high: u32,
  beyond: u32,
) -> Bool {
  opaque
  count <= max_rows
    and 0 <= k < lanes
    and (every b in 0..32 {
      has_bit32(low, b) == any r in 0..count { rows[r][k] -% base == b }
    })
    and (every b in 0..32 {
      has_bit32(high, b) == any r in 0..count { rows[r][k] -% base == b + 32 }
    })
    and every r in 0..count { beyond <= rows[r][k] -% (base +% 64) }
}

proof fn lane_step(rows: Rows, row: Int, k: Int, base: u32, low: u32, high: u32, beyond: u32) {
  require 0 <= row < max_rows, 0 <= k < lanes, is_lane_scan(rows, row, k, base, low, high, beyond)

  claim is_lane_scan(
    rows,
    row + 1,
    k,
    base,
    low | bit_at(rows[row][k] -% base),
    high | bit_at(rows[row][k] -% (base +% 32)),
    min(beyond, rows[row][k] -% (base +% 64)),
  )
}

// What all the lanes know after all the rows.
spec fn is_scan(rows: Rows, count: Int, base: u32, bits: u64, beyond: u32) -> Bool {
  opaque
  count <= max_rows
    and (every b in 0..64 {
      has_bit(bits, b) == any r in 0..count {
        any k in 0..lanes { rows[r][k] -% base == b }
      }
    })
    and every r in 0..count {
      every k in 0..lanes { beyond <= rows[r][k] -% (base +% 64) }
    }
}

proof fn lanes_join(
  rows: Rows,
  count: Int,
  base: u32,
  lows: Row,
  highs: Row,
  beyonds: Row,
  low: u32,
  high: u32,
  beyond: u32,
) {
  require every k in 0..lanes {
    is_lane_scan(rows, count, k, base, lows[k], highs[k], beyonds[k])
  }

  require is_union(lows, lanes, low), is_union(highs, lanes, high)
  require every k in 0..lanes { beyond <= beyonds[k] }

  claim is_scan(rows, count, base, u64(low) | (u64(high) << 32), beyond)
}

spec fn key_after(top: u64, base: u32, next: u32) -> Int {
  if next <= base | 63 { key_limit } else { top * (1 << 26) + next / 64 }
}

proof fn scan_finds_word(
  carton: [u64],
  rows: Rows,
  count: Int,
  top: u64,
  first: u32,
  base: u32,
  bits: u64,
  beyond: u32,
  next: u32,
) {
  require are_rows_of(rows, count, carton), count == (carton.size + lanes - 1) / lanes
  require top < 1 << 32, every serial in carton { serial >> 32 == top }
  require base == first & ~u32(63),
    is_scan(rows, count, base, bits, beyond),
    next == beyond +% base +% 64

  claim key_of(top, base) == key_of(top, first)
  claim is_next_word(carton, Word { key: key_of(top, base), bits }, key_after(top, base, next))

  rows_have_all(rows, count, carton)
}
