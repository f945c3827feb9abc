// Why the words that are stored and loaded have the bits that the format says.

part of codes

spec fn bytes_of(input: Reader) -> [u8] {
  var end = input
  end.skip(input.remaining()) catch _ { return [] }
  end.bytes_read()
}

proof fn buffer_has_bits(word: u64, bytes: [u8], at: Int) {
  require at >= 0, low_bits.is_buffer_at(word, bytes, at, 64 - at % 8)

  claim shows(bits_of(bytes), at, word, peek_width)

  prove every k in 0..peek_width { Int(has_bit(word, k)) == low_bits.bit_at(bytes, at + k) }
}

proof fn peek_shows(input: Reader) {
  claim shows(stream(input), input.position, input.peek(), peek_width)

  buffer_has_bits(input.peek(), bytes_of(input), input.position)
}

pub proof fn shows_binary(stream: [Bool], at: Int, word: u64, value: u64, width: Width) {
  require shows(stream, at, word, width), is_at(stream, at, binary(value, width))

  claim lowest_bits(word ^ value, width) == 0
}

pub proof fn binary_splits(value: u64, low: Int, high: Int) {
  require 0 <= low < 64, 0 <= high, low + high <= 64

  claim binary(value, low + high) == binary(value, low) + binary(value >> low, high)
}

// Whether `bytes` starts with these bits, and zeros fill the byte that `last_byte` is a copy of.
spec fn are_stored(bits: [Bool], bytes: [u8], last_byte: u64) -> Bool {
  bits.size <= 8 * bytes.size
    and (every at in 0..bits.size { bits[at] == has_bit(bytes[at / 8], at % 8) })
    and (every k in bits.size % 8..64 { not has_bit(last_byte, k) })
    and (bits.size % 8 == 0 or bytes[bits.size / 8] == last_byte)
}

proof fn stores_more(
  bits: [Bool],
  bytes: [u8],
  last_byte: u64,
  value: u64,
  width: Width,
  word: u64,
  stored: [u8],
) {
  spec (at, used) = (bits.size / 8, bits.size % 8)

  require are_stored(bits, bytes, last_byte), width <= max_short_width
  require word == last_byte | (lowest_bits(value, width) <<% used)
  require stored.size == bytes.size >= at + 8, every i in 0..at { stored[i] == bytes[i] }
  require every k in 0..8 { stored[at + k] == u8.wrap(word >> (8 * k)) }

  claim are_stored(bits + binary(value, width), stored, word >> ((used + width) & whole_bytes_mask))

  whole = (used + width) & whole_bytes_mask

  prove every k in 0..64 { k < 8 or not has_bit(word >> whole, k) }
}

pub proof fn first_byte_is_written(bytes: [u8], byte: u8, code: [Bool]) {
  require is_padded(bits_of(bytes), binary(byte, 8) + code)

  claim bytes.size > 0 and bytes[0] == byte and format.ends_with(bits_of(bytes[1..]), 0, code)

  prove every at in 0..8 * bytes.size - 8 { bits_of(bytes[1..])[at] == bits_of(bytes)[at + 8] }
}

proof fn width_is_size(value: u64, most: u64) {
  require value <= most

  claim bounded_width(value, most) == bounded_size(value, most) by bits
}

// Whatever follows a bounded number's code, the reader finds the width and the value that the
// writer had.
pub proof fn bounded_reads_back(value: u64, most: u64, upcoming: u64) {
  require value <= most
  require lowest_bits(upcoming ^ value, bounded_width(value, most)) == 0

  claim bounded_width(upcoming, most) == bounded_width(value, most)
  claim lowest_bits(upcoming, bounded_width(upcoming, most)) == value

  width = bounded_width(value, most)
  prove lowest_bits(value, width) == value by bits
  agree_below(upcoming, value, width, width)
  if most > 0 { agree_below(upcoming, value, width, most.bit_width() - 1) }
}

proof fn agree_below(a: u64, b: u64, width: Width, narrower: Width) {
  require narrower <= width, lowest_bits(a ^ b, width) == 0

  claim lowest_bits(a, narrower) == lowest_bits(b, narrower) by bits
}

proof fn finds_bounded(stream: [Bool], at: Int, upcoming: u64, value: u64, most: u64) {
  require value <= most, shows(stream, at, upcoming, most.bit_width())
  require is_at(stream, at, bounded_code(value, most))

  claim bounded_width(upcoming, most) == bounded_code(value, most).size
  claim lowest_bits(upcoming, bounded_width(upcoming, most)) == value

  width_is_size(value, most)
  bounded_reads_back(value, most, upcoming)
}

spec fn zeros_for(value: u64) -> Int {
  claim 0 <= result <= max_zeros

  u64(value.bit_width() + 1).bit_width() - 1
}

spec fn head_of(value: u64) -> u64 {
  ((lowest_bits(u64(value.bit_width() + 1), zeros_for(value)) <<% 1) | 1) <<% zeros_for(value)
}

proof fn open_in_words(value: u64, width: Int, zeros: Int, head: u64) {
  require width == value.bit_width(), zeros == zeros_for(value), head == head_of(value)

  claim open_code(value) == binary(head, 2 * zeros + 1) + binary(value, width - 1)
  claim width > max_narrow_width
    or open_code(value) == binary(head | (value <<% (2 * zeros + 1)), 2 * zeros + max(width, 1))

  prefix = u64(width + 1)

  prove binary(head, 2 * zeros + 1) == binary(0, zeros) + [true] + binary(prefix, zeros)
}

// What the first `peek_width` bits of an open number's code tell its reader.
spec fn starts_open(stream: [Bool], at: Int, upcoming: u64, value: u64) -> Bool {
  (zeros, width) = (zeros_for(value), value.bit_width())
  upcoming.trailing_zeros() == zeros
    and (1 << zeros) + Int(lowest_bits(upcoming >> (zeros + 1), zeros)) - 1 == width
    and open_code(value).size == 2 * zeros + max(width, 1)
    and if width <= max_narrow_width {
      lowest_bits((upcoming >> (2 * zeros + 1)) | ((u64(1) << width) >> 1), width) == value
    } else {
      is_at(stream, at + 2 * zeros + 1, binary(value, width - 1))
    }
}

proof fn finds_open(stream: [Bool], at: Int, upcoming: u64, value: u64) {
  require shows(stream, at, upcoming, peek_width), is_at(stream, at, open_code(value))

  claim starts_open(stream, at, upcoming, value)

  (zeros, width, head) = (zeros_for(value), value.bit_width(), head_of(value))
  open_in_words(value, width, zeros, head)
  format.is_at_join(stream, at, binary(head, 2 * zeros + 1), binary(value, width - 1))
  reads_head(upcoming, value)
  if width <= max_narrow_width {
    shows_binary(
      stream,
      at,
      upcoming,
      head | (value <<% (2 * zeros + 1)),
      2 * zeros + max(width, 1),
    )
    reads_narrow(upcoming, value, zeros, width, head)
  }
}

proof fn reads_head(upcoming: u64, value: u64) {
  spec zeros = zeros_for(value)

  require lowest_bits(upcoming ^ head_of(value), 2 * zeros + 1) == 0

  claim upcoming.trailing_zeros() == zeros by bits
  claim (1 << zeros) + Int(lowest_bits(upcoming >> (zeros + 1), zeros)) - 1
    == value.bit_width() by bits
  claim head_of(value) >> (2 * zeros + 1) == 0 by bits
}

proof fn reads_narrow(upcoming: u64, value: u64, zeros: Int, width: Int, head: u64) {
  require 0 <= zeros <= max_zeros,
    width == value.bit_width(),
    width <= max_narrow_width,
    head >> (2 * zeros + 1) == 0
  require lowest_bits(upcoming ^ (head | (value <<% (2 * zeros + 1))), 2 * zeros + max(width, 1))
    == 0

  claim lowest_bits((upcoming >> (2 * zeros + 1)) | ((u64(1) << width) >> 1), width)
    == value by bits
}

proof fn finds_wide(stream: [Bool], at: Int, rest: u64, value: u64, width: Int) {
  require width == value.bit_width(), width > 0
  require shows(stream, at, rest, width - 1), is_at(stream, at, binary(value, width - 1))

  claim (u64(1) << (width - 1)) | lowest_bits(rest, width - 1) == value

  shows_binary(stream, at, rest, value, width - 1)
}
