// The two ways that a single number is written. Bits fill each byte from its lowest bit up, and a
// number's lowest bit comes first.
//
// A *bounded* number is one that the reader knows to be in 0..=most. It takes as many bits as
// `most` has, but its top bit is left out when a 1 there would exceed `most` (truncated binary). So
// a number that can only be 0 takes no bits, and those in the middle of the range get the short
// codes.
//
// An *open* number has no known bound, and takes fewer bits the smaller it is (Elias delta). Say
// that it's w bits wide, and that w + 1 is k + 1 bits wide. It's written as k zeros, a one, the low
// k bits of w + 1, and then the number without its top bit.

import cursor/low_bits { Reader }

// The bits don't describe any shipment.
pub data Malformed {}

type Width = Int where 0 <= it <= 64

// Where bits go. A coding is measured by the same code that writes it, so the two can't disagree.
pub trait Output {
  // Takes the lowest `width` bits of `value`.
  put_bits(edit self, value: u64, width: Width)
}

// Unlike cursor's writer, this one stores eight bytes for each number, and so has no branch that's
// hard to predict.
pub type Writer {
  pub readonly size: Size = 0,  // In bits.
  bytes: List<u8> = [],
  last_byte: u64 = 0,  // The bits that don't yet fill a byte.
}

pub fn Writer.new() -> Writer { Writer {} }

pub Writer is Output {
  inline fn put_bits(edit self, value: u64, width: Width) {
    if width <= 56 {
      @put_short(value, width)
    } else {
      @put_short(value, 32)
      @put_short(value >> 32, width - 32)
    }
  }
}

inline fn Writer.put_short(edit self, value: u64, width: Width) {
  require width <= 56

  at = @size / 8
  if at + 8 > @bytes.size { @bytes.grow_to(at + 256, 0) }

  word = @last_byte | (lowest_bits(value, width) <<% (@size % 8))
  @bytes.store_le64(at, word)
  @last_byte = word >> ((@size % 8 + width) & 56)
  @size += width
}

pub fn Writer.append(edit self, other: Writer) {
  @bytes.grow_to((@size + other.size) / 8 + 8, 0)
  for bit in 0..other.size by 56 {
    @put_short(low_bits.peek_at(other.bytes, bit), min(other.size - bit, 56))
  }
}

// Takes back all but the first `size` bits.
pub inline fn Writer.truncate(edit self, size: Size) {
  require size < @size

  @size = size
  @last_byte = lowest_bits(u64(@bytes[size / 8]), size % 8)
  @bytes[size / 8] = u8(@last_byte)
}

// Returns the bits, padded with zeros to a whole byte.
pub fn Writer.finish(take self) -> List<u8> {
  @bytes.truncate(@size.ceil_div(8))
  @bytes
}

// An Output that only counts its bits.
pub data Meter { bits: Int = 0 }

pub Meter is Output {
  inline fn put_bits(edit self, _value: u64, width: Width) { @bits += width }
}

pub inline fn put_flag<O: Output>(edit output: O, flag: Bool) { output.put_bits(u64(flag), 1) }

pub inline fn read_flag(edit input: Reader) -> Bool { input.unsigned(1) == 1 }

pub inline fn put_bounded<O: Output>(edit output: O, value: u64, most: u64) {
  require value <= most

  output.put_bits(value, bounded_width(value, most))
}

pub inline fn read_bounded(edit input: Reader, most: u64) -> u64 {
  // No bits, however damaged, give a number that's out of bounds.
  claim if succeeds { result <= most }

  upcoming = peek(input, most.bit_width())
  width = bounded_width(upcoming, most)
  input.skip(width)
  lowest_bits(upcoming, width)
}

// Returns the width of the bounded number that `bits` starts with.
inline fn bounded_width(bits: u64, most: u64) -> Width {
  claim lowest_bits(bits, result) <= most by bits

  if most == 0 { return 0 }
  short = most.bit_width() - 1
  with_top_bit = lowest_bits(bits, short) | (u64(1) << short)
  short + Int(with_top_bit <= most)
}

// Whatever follows a bounded number's code, the reader finds the width and the value that the
// writer had.
pub proof fn bounded_reads_back(value: u64, most: u64, upcoming: u64) {
  require value <= most
  require lowest_bits(upcoming ^ value, bounded_width(value, most)) == 0

  claim bounded_width(upcoming, most) == bounded_width(value, most)
  claim lowest_bits(upcoming, bounded_width(upcoming, most)) == value

  width = bounded_width(value, most)
  prove lowest_bits(value, width) == value by bits
  agree_below(upcoming, value, width, width)
  if most > 0 { agree_below(upcoming, value, width, most.bit_width() - 1) }
}

proof fn agree_below(a: u64, b: u64, width: Width, narrower: Width) {
  require narrower <= width, lowest_bits(a ^ b, width) == 0

  claim lowest_bits(a, narrower) == lowest_bits(b, narrower) by bits
}

pub inline fn put_open<O: Output>(edit output: O, value: u64) {
  width = value.bit_width()
  prefix = u64(width + 1)
  zeros = prefix.bit_width() - 1
  head = ((lowest_bits(prefix, zeros) << 1) | 1) << zeros
  if width <= 44 {
    output.put_bits(head | (value <<% (2 * zeros + 1)), 2 * zeros + max(width, 1))
  } else {
    output.put_bits(head, 2 * zeros + 1)
    output.put_bits(value, width - 1)
  }
}

pub inline fn read_open(edit input: Reader) -> u64 {
  // The widest number has 64 bits, and its code starts with six zeros.
  upcoming = input.peek()
  zeros = upcoming.trailing_zeros()
  if zeros > 6 { fail Malformed {} }
  width = (1 << zeros) + Int(lowest_bits(upcoming >> (zeros + 1), zeros)) - 1
  if width > 64 { fail Malformed {} }
  if width <= 44 {
    input.skip(2 * zeros + max(width, 1))
    return lowest_bits((upcoming >> (2 * zeros + 1)) | ((u64(1) << width) >> 1), width)
  }

  input.skip(2 * zeros + 1)
  rest = lowest_bits(peek(input, width - 1), width - 1)
  input.skip(width - 1)
  (u64(1) << (width - 1)) | rest
}

// Returns the upcoming bits, of which at least `width` are valid. A Reader's own peek gives
// only 57.
inline fn peek(input: Reader, width: Width) -> u64 {
  if width <= 57 { return input.peek() }

  var ahead = input
  ahead.skip(32)
  lowest_bits(input.peek(), 32) | (ahead.peek() <<% 32)
}

pub inline fn lowest_bits(bits: u64, width: Width) -> u64 {
  if width == 64 { bits } else { bits & ((u64(1) << width) - 1) }
}
