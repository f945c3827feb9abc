// The two ways that a single number is written. Bits fill each byte from its lowest bit up, and a
// number's lowest bit comes first.
//
// A *bounded* number is one that the reader knows to be in 0..=most. It takes as many bits as
// `most` has, but its top bit is left out when a 1 there would exceed `most` (truncated binary). So
// a number that can only be 0 takes no bits, and those in the middle of the range get the short
// codes.
//
// An *open* number has no known bound, and takes fewer bits the smaller it is (Elias delta). Say
// that it's w bits wide, and that w + 1 is k + 1 bits wide. It's written as k zeros, a one, the low
// k bits of w + 1, and then the number without its top bit.

import cursor/low_bits { Reader }
import ./format { binary, bits_of, bounded_code, bounded_size, is_at, is_padded, open_code }

part proofs/codes

// The bits don't describe any shipment.
pub data Malformed {}

type Width = Int where 0 <= it <= 64

// These are limits that must hold, and none is a matter of tuning.

// A word that's loaded at a byte may start with 7 bits that have already been read.
const peek_width = 64 - 7

// The most bits that a Writer stores at once. They follow up to 7 from the last byte, and the total
// has to stay below 64, since the word is then shifted by its whole bytes.
const max_short_width = 63 - 7

// Rounds a number of bits that's below 64 down to a multiple of 8.
const whole_bytes_mask = 0b11_1000

// The widest open number has 64 bits, and its code starts with this many zeros.
const max_zeros = 6

// An open number's code has two bits for each of those zeros, besides its own width. Up to this
// width, it's sure to fit in one store and one peek. A wider one has the same code, in two steps.
const max_narrow_width = max_short_width - 2 * max_zeros

// Where bits go. A coding is measured by the same code that writes it, so the two can't disagree.
pub trait Output {
  // All the bits that it has taken.
  spec written(self) -> [Bool]

  // Takes the lowest `width` bits of `value`.
  put_bits(edit self, value: u64, width: Width) {
    claim @written() == (old self).written() + binary(value, width)
  }
}

// Unlike cursor's writer, this one stores eight bytes for each number, and so has no branch that's
// hard to predict.
pub type Writer {
  pub readonly size: Size = 0,  // In bits.
  bytes: List<u8> = [],
  last_byte: u64 = 0,  // The bits that don't yet fill a byte.
  bits: ProofOnly<List<Bool>> = proof_only([]),
}
  claim @size == @bits.size and are_stored(@bits, @bytes, @last_byte)

pub fn Writer.new() -> Writer {
  claim result.written() == []

  Writer {}
}

pub Writer is Output {
  spec fn written(self) -> [Bool] { @bits }

  inline fn put_bits(edit self, value: u64, width: Width) {
    if width <= max_short_width {
      @put_short(value, width)
    } else {
      @put_short(value, 32)
      @put_short(value >> 32, width - 32)
    }
  }
}

inline fn Writer.put_short(edit self, value: u64, width: Width) {
  require width <= max_short_width
  claim @bits == old @bits + binary(value, width)

  at = @size / 8

  // Any size from `at + 8` up would do. The rest only saves growing again soon.
  if at + 8 > @bytes.size { @bytes.grow_to(at + 256, 0) }

  spec grown = @bytes
  word = @last_byte | (lowest_bits(value, width) <<% (@size % 8))
  @bytes.store_le64(at, word)
  proof stores_more(@bits, grown, @last_byte, value, width, word, @bytes)
  @last_byte = word >> ((@size % 8 + width) & whole_bytes_mask)
  @size += width
  @bits = proof_only(@bits + binary(value, width))
}

pub fn Writer.append(edit self, other: Writer) {
  claim @written() == (old self).written() + other.written()

  @bytes.grow_to((@size + other.size) / 8 + 8, 0)
  for piece in 0..other.size.ceil_div(max_short_width) {
    invariant @bits == old @bits + other.bits[..min(max_short_width * piece, other.size)]

    bit = max_short_width * piece
    width = min(other.size - bit, max_short_width)
    word = low_bits.peek_at(other.bytes, bit)
    prove binary(word, width) == other.bits[bit..bit + width]
    @put_short(word, width)
  }
}

// Takes back all but the first `size` bits.
pub inline fn Writer.truncate(edit self, size: Size) {
  require size < @size
  claim @written() == (old self).written()[..size]

  @size = size
  @bits = proof_only(@bits[..size])
  @last_byte = lowest_bits(u64(@bytes[size / 8]), size % 8)
  @bytes[size / 8] = u8(@last_byte)
}

// Returns the bits, padded with zeros to a whole byte.
pub fn Writer.finish(take self) -> List<u8> {
  claim is_padded(bits_of(result), @written())

  var bytes = take @bytes
  bytes.truncate(@size.ceil_div(8))
  bytes
}

// An Output that only counts its bits.
pub type Meter { pub readonly bits: Int = 0, counted: ProofOnly<List<Bool>> = proof_only([]) }
  claim @bits == @counted.size

pub inline fn Meter.new() -> Meter {
  claim result.written() == []

  Meter {}
}

pub Meter is Output {
  spec fn written(self) -> [Bool] { @counted }

  inline fn put_bits(edit self, value: u64, width: Width) {
    @bits += width
    @counted = proof_only(@counted + binary(value, width))
  }
}

// All the bits of a Reader's bytes, including those that it has passed.
pub spec fn stream(input: Reader) -> [Bool] {
  opaque

  claim result.size == input.position + input.remaining()

  bits_of(bytes_of(input))
}

pub spec fn is_next(input: Reader, code: [Bool]) -> Bool {
  is_at(stream(input), input.position, code)
}

pub spec fn moves_on(before: Reader, after: Reader) -> Bool {
  stream(after) == stream(before) and before.position <= after.position
}

// Whether a reader moved past just this code.
pub spec fn passed(before: Reader, after: Reader, code: [Bool]) -> Bool {
  after.position == before.position + code.size
}

pub inline fn put_flag<O: Output>(edit output: O, flag: Bool) {
  claim output.written() == (old output).written() + [flag]

  output.put_bits(u64(flag), 1)
}

pub inline fn read_flag(edit input: Reader) -> Bool {
  claim moves_on(old input, input)
  claim if succeeds { input.position == old input.position + 1 }
  claim if is_next(old input, [true]) { succeeds and result }
  claim if is_next(old input, [false]) { succeeds and not result }

  upcoming = peek(input, 1)
  skip(edit input, 1)
  upcoming & 1 == 1
}

pub inline fn put_bounded<O: Output>(edit output: O, value: u64, most: u64) {
  require value <= most
  claim output.written() == (old output).written() + bounded_code(value, most)

  proof width_is_size(value, most)
  output.put_bits(value, bounded_width(value, most))
}

pub inline fn read_bounded(edit input: Reader, most: u64) -> u64 {
  // No bits, however damaged, give a number that's out of bounds.
  claim if succeeds { result <= most }
  claim moves_on(old input, input)
    and if succeeds and most > 0 { input.position > old input.position }
  claim every value: u64 {
    if value <= most and is_next(old input, bounded_code(value, most)) {
      succeeds and result == value and passed(old input, input, bounded_code(value, most))
    }
  }

  upcoming = peek(input, most.bit_width())
  width = bounded_width(upcoming, most)
  prove every value: u64 {
    if value <= most and is_next(input, bounded_code(value, most)) {
      width == bounded_code(value, most).size and lowest_bits(upcoming, width) == value
    }
  } by {
    finds_bounded(stream(input), input.position, upcoming, value, most)
  }

  skip(edit input, width)
  lowest_bits(upcoming, width)
}

// Returns the width of the bounded number that `bits` starts with.
inline fn bounded_width(bits: u64, most: u64) -> Width {
  claim lowest_bits(bits, result) <= most by bits

  if most == 0 { return 0 }
  short = most.bit_width() - 1
  with_top_bit = lowest_bits(bits, short) | (u64(1) << short)
  short + Int(with_top_bit <= most)
}

pub inline fn put_open<O: Output>(edit output: O, value: u64) {
  claim output.written() == (old output).written() + open_code(value)

  width = value.bit_width()
  prefix = u64(width + 1)
  zeros = prefix.bit_width() - 1
  head = ((lowest_bits(prefix, zeros) << 1) | 1) << zeros
  proof open_in_words(value, width, zeros, head)
  if width <= max_narrow_width {
    output.put_bits(head | (value <<% (2 * zeros + 1)), 2 * zeros + max(width, 1))
  } else {
    output.put_bits(head, 2 * zeros + 1)
    output.put_bits(value, width - 1)
  }
}

pub inline fn read_open(edit input: Reader) -> u64 {
  claim moves_on(old input, input)
  claim every value: u64 {
    if is_next(old input, open_code(value)) {
      succeeds and result == value and passed(old input, input, open_code(value))
    }
  }

  upcoming = peek(input, peek_width)
  prove every value: u64 {
    if is_next(input, open_code(value)) {
      starts_open(stream(input), input.position, upcoming, value)
    }
  } by {
    finds_open(stream(input), input.position, upcoming, value)
  }

  zeros = upcoming.trailing_zeros()
  if zeros > max_zeros { fail Malformed {} }
  width = (1 << zeros) + Int(lowest_bits(upcoming >> (zeros + 1), zeros)) - 1
  if width > 64 { fail Malformed {} }
  if width <= max_narrow_width {
    skip(edit input, 2 * zeros + max(width, 1))
    return lowest_bits((upcoming >> (2 * zeros + 1)) | ((u64(1) << width) >> 1), width)
  }

  skip(edit input, 2 * zeros + 1)
  rest = peek(input, width - 1)
  prove every value: u64 {
    if value.bit_width() == width and is_next(input, binary(value, width - 1)) {
      (u64(1) << (width - 1)) | lowest_bits(rest, width - 1) == value
    }
  } by {
    finds_wide(stream(input), input.position, rest, value, width)
  }

  skip(edit input, width - 1)
  (u64(1) << (width - 1)) | lowest_bits(rest, width - 1)
}

// Returns the upcoming bits, of which at least `width` are valid. A Reader's own peek gives
// only `peek_width`.
pub inline fn peek(input: Reader, width: Width) -> u64 {
  claim if succeeds { shows(stream(input), input.position, result, width) }
  claim if width <= peek_width or input.remaining() >= 32 { succeeds }

  proof peek_shows(input)
  if width <= peek_width { return input.peek() }

  var ahead = input
  skip(edit ahead, 32)
  lowest_bits(input.peek(), 32) | (ahead.peek() <<% 32)
}

// Whether the lowest bits of a word are a stream's from this position, as far as it goes.
pub spec fn shows(stream: [Bool], at: Int, word: u64, width: Int) -> Bool {
  at >= 0 and every k in 0..width { at + k >= stream.size or has_bit(word, k) == stream[at + k] }
}

// Whether all that's left is zeros that fill the last byte.
pub fn is_at_end(input: Reader) -> Bool {
  claim result == format.is_padding(stream(input), input.position)
  claim never panics

  if input.remaining() >= 8 { return false }
  proof peek_shows(input)

  lowest_bits(input.peek(), input.remaining()) == 0
}

pub inline fn skip(edit input: Reader, width: Size) {
  claim moves_on(old input, input) and succeeds == (width <= (old input).remaining())
  claim if succeeds { input.position == old input.position + width }

  input.skip(width)
}

pub inline fn lowest_bits(bits: u64, width: Width) -> u64 {
  if width == 64 { bits } else { bits & ((u64(1) << width) - 1) }
}
