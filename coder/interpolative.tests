import cursor/low_bits
import ./codes { Meter }
import ./helpers { ascending_of, numbers_of, packed, written }

test "interpolative coding, worked by hand" {
  // In 0..=9, 4 is the middle number, with 3 of the 7 spare values below it. Then 3 has all 3 below
  // it, and 7 has 2 of the other 4.
  expect written((edit out) => put(edit out, ascending_of([3, 4, 7]), 7)) == "110" + "11" + "01"
}

test "numbers that fill their range take no bits" {
  bundle = List.filled_by(500, i => u64(i))
  expect written((edit out) => put(edit out, ascending_of(bundle), 0)) == ""
}

fn round_trip(numbers: [u64]) -> List<u64> {
  var writer = Writer.new()
  put_set(edit writer, ascending_of(numbers))
  bytes = writer.finish()
  var input = low_bits.reader(bytes)
  numbers_of(read_set(edit input, numbers.size))
}

test "every set of ten neighbors reads back, at both ends of a u64" {
  for base in [0, u64.max_value() - 9] {
    for members in 0..1 << 10 {
      var numbers = List<u64>()
      for i in 0..10 {
        if (members >> i) & 1 == 1 { numbers.push(base + u64(i)) }
      }

      expect round_trip(numbers) == numbers
    }
  }
}

test "any set reads back" (members: Set<u64>) {
  numbers = members.keys().sorted()
  expect round_trip(numbers) == numbers
}

test "a set may span every u64" {
  numbers: List<u64> = [0, 1, 1 << 63, u64.max_value() - 1, u64.max_value()]
  expect round_trip(numbers) == numbers
}

test "a set that would pass the largest u64 is refused" {
  // The lowest number is the largest u64, and none are missing after it.
  bytes = packed("000000 1 100000" + "1".repeat(63) + " 1")
  var input = low_bits.reader(bytes)
  expect read_set(edit input, 2) fails Malformed {}
}

test "a range that lacks one value reads back, wherever that is, with and without the table" {
  for count in 1..short_count + 4 {
    for gap in 0..=count {
      numbers = List.filled_by(count, i => u64(i + Int(i >= gap)))
      expect round_trip(numbers) == numbers
    }
  }
}

// Each pair is the width of a gap, and the length less 1 of the run that follows it.
test "least_bits is never more than the real size" (shape: List<(u8, u8)>, last_gap: u32) {
  var numbers = Ascending.new(), skipped = u64(0)
  for (width, length) in shape {
    skipped += (u64(1) << (width % 24)) - u64(width / 128)
    numbers.add(skipped + u64(numbers.count), 1 + Int(length % 40))
  }

  for spare in [skipped, skipped + u64(last_gap)] {
    var meter = Meter.new()
    put(edit meter, numbers, spare)
    expect least_bits(numbers, spare) <= meter.bits
  }
}

test "the size of a job changes nothing" (members: Set<u16>, job_size: u8) {
  numbers = ascending_of(members.keys().sorted().map(member => u64(member)))
  in_jobs = written((edit out) => put_set(edit out, numbers, 1 + Int(job_size % 4)))
  expect in_jobs == written((edit out) => put_set(edit out, numbers))
}

test "the most numbers that a list can have, with a gap waiting at every depth, read back" {
  count = 1 << 56
  var numbers = Ascending.new()
  for depth in 0..=56 {
    numbers.add(u64(numbers.count + 2 * depth + 2), (1 << depth) - numbers.count)
  }

  bits = written((edit out) => put(edit out, numbers, 200))
  bytes = packed(bits)
  var input = low_bits.reader(bytes)
  expect read(edit input, count, 200) == numbers
}
