import cursor/low_bits { Writer }
import ./helpers { packed, written }

test "a list, worked by hand" {
  // In 0..=9, 4 is the middle number, with 3 of the 7 spare values below it. Then 3 has all 3 below
  // it, and 7 has 2 of the other 4.
  expect written((edit out) => put(edit out, [3, 4, 7], 0, 7)) == "110" + "11" + "01"
}

test "numbers that fill their range take no bits" {
  bundle = List.filled_by(500, i => u64(7000 + i))
  expect written((edit out) => put(edit out, bundle, 7000, 0)) == ""
}

fn round_trip(numbers: [u64]) -> List<u64> {
  var writer = Writer.new()
  put_set(edit writer, numbers)
  bytes = writer.finish()
  var input = low_bits.reader(bytes)
  read_set(edit input, numbers.size)
}

test "every set of ten neighbors reads back, at both ends of a u64" {
  for base in [0, u64.max_value() - 9] {
    for members in 0..1 << 10 {
      var numbers = List<u64>()
      for i in 0..10 {
        if (members >> i) & 1 == 1 { numbers.push(base + u64(i)) }
      }

      expect round_trip(numbers) == numbers
    }
  }
}

test "any set reads back" (members: Set<u64>) {
  numbers = members.keys().sorted()
  expect round_trip(numbers) == numbers
}

test "a set may span every u64" {
  numbers: List<u64> = [0, 1, 1 << 63, u64.max_value() - 1, u64.max_value()]
  expect round_trip(numbers) == numbers
}

test "a set that would pass the largest u64 is refused" {
  // The lowest number is the largest u64, and none are missing after it.
  bytes = packed("000000 1 100000" + "1".repeat(63) + " 1")
  var input = low_bits.reader(bytes)
  expect read_set(edit input, 2) fails Malformed {}
}
