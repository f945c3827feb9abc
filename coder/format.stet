// The format as spec functions, which is what the claims mean by a code. Nothing here runs, and it
// shares nothing with the code that it judges. codes.stet, runs.stet and interpolative.stet
// describe each code in words.

pub spec fn binary(value: u64, width: Int) -> [Bool] {
  opaque

  claim result.size == max(width, 0)
  claim every k in 0..width { result[k] == has_bit(value, k) }

  range_list(0, max(width, 0)).map(k => has_bit(value, k))
}

pub spec fn bounded_code(value: Int, most: Int) -> [Bool] {
  opaque
  if 0 <= value <= most < 1 << 64 {
    binary(u64(value), bounded_size(u64(value), u64(most)))
  } else {
    []
  }
}

pub spec fn bounded_size(value: u64, most: u64) -> Int {
  if most == 0 { return 0 }
  short = most.bit_width() - 1
  if value | (u64(1) << short) > most { short } else { short + 1 }
}

pub spec fn open_code(value: Int) -> [Bool] {
  opaque
  if not (0 <= value < 1 << 64) { return [] }
  width = u64(value).bit_width()
  zeros = u64(width + 1).bit_width() - 1
  binary(0, zeros) + [true] + binary(u64(width + 1), zeros) + binary(u64(value), width - 1)
}

pub spec fn bits_of(bytes: [u8]) -> [Bool] {
  opaque

  claim result.size == 8 * bytes.size
  claim every at in 0..8 * bytes.size { result[at] == has_bit(bytes[at / 8], at % 8) }

  range_list(0, 8 * bytes.size).map(at => has_bit(bytes[at / 8], at % 8))
}

// Whether a stream has this code at this position.
pub spec fn is_at(stream: [Bool], at: Int, code: [Bool]) -> Bool {
  opaque

  claim not result or (0 <= at and at + code.size <= stream.size)

  0 <= at
    and at + code.size <= stream.size
    and every k in 0..code.size { stream[at + k] == code[k] }
}

pub proof fn is_at_join(stream: [Bool], at: Int, a: [Bool], b: [Bool]) {
  about is_at(stream, at, a + b)
  claim is_at(stream, at, a + b) == (is_at(stream, at, a) and is_at(stream, at + a.size, b))

  prove every k in 0..a.size { (a + b)[k] == a[k] }
  prove every k in 0..b.size { (a + b)[a.size + k] == b[k] }
}

// Whether a stream is these bits, and then zeros up to a whole byte.
pub spec fn is_padded(stream: [Bool], bits: [Bool]) -> Bool {
  bits.is_prefix_of(stream)
    and stream.size < bits.size + 8
    and every at in bits.size..stream.size { not stream[at] }
}
