import cursor
import ./helpers { packed, written }

fn bounded(value: u64, most: u64) -> Text {
  written((edit out) => put_bounded(edit out, value, most))
}

test bounded {
  0, 0 => ""
  1, 1 => "1"
  0, 4 => "000"
  1, 4 => "10"
  2, 4 => "01"
  3, 4 => "11"
  4, 4 => "001"
}

fn open(value: u64) -> Text { written((edit out) => put_open(edit out, value)) }

test open {
  0 => "1"
  1 => "010"
  2 => "0110"
  3 => "0111"
  6 => "0010001"
}

test "numbers of every width read back from every bit of a byte, and are measured exactly" {
  for width in 1..=64 {
    top = u64(1) << (width - 1)
    for most in [top, top + top / 3, top + (top - 1)] {
      for value in [0, most / 3, top - 1, top, most] {
        for offset in 0..8 { expect_round_trip(offset, value, most) }
      }
    }
  }
}

test "any number reads back" (a: u64, b: u64) { expect_round_trip(3, min(a, b), max(a, b)) }

fn expect_round_trip(offset: Int, value: u64, most: u64) {
  var writer = Writer.new(), meter = Meter.new()
  writer.put_bits(u64.max_value(), offset)
  put_bounded(edit writer, value, most)
  put_open(edit writer, value)
  put_bounded(edit meter, value, most)
  put_open(edit meter, value)

  bytes = writer.finish()
  var input = low_bits.reader(bytes)
  input.skip(offset)
  expect read_bounded(edit input, most) == value
  expect read_open(edit input) == value
  expect input.position == offset + meter.bits
}

fn open_from(bits: Str) -> u64 {
  bytes = packed(bits)
  var input = low_bits.reader(bytes)
  read_open(edit input)
}

test "an open number that's wider than 64 bits, or cut short, is refused" {
  expect open_from("000000 1 100000" + "1".repeat(63)) == u64.max_value()
  expect open_from("000000 1 010000" + "1".repeat(64)) fails Malformed {}
  expect open_from("0000000 1" + "0".repeat(200)) fails Malformed {}
  expect open_from("000000 1 100000" + "1".repeat(40)) fails cursor.Error { .. }
}

test "bits that are taken back leave no trace" {
  for kept in 0..20 {
    var writer = Writer.new()
    writer.put_bits(u64.max_value(), 20)
    writer.truncate(kept)
    expect (copy writer).finish() == packed("1".repeat(kept))
    writer.put_bits(0b100, 3)
    expect writer.finish() == packed("1".repeat(kept) + "001")
  }
}

test "appended bits follow at once, whatever the two sizes are" {
  for first in 0..10 {
    for second in [0, 1, 55, 56, 57, 64, 200] {
      var other = Writer.new()
      for i in 0..second { put_flag(edit other, i % 3 == 0) }
      expect written((edit out) => {
        out.put_bits(u64.max_value(), first)
        out.append(other)
        put_flag(edit out, true)
      }) == "1".repeat(first) + "100".repeat(second)[..second] + "1"
    }
  }
}
