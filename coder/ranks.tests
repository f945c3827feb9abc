import cursor/low_bits
import ./helpers { ascending_of, packed, ranks_in, written }

fn bits_of(ranks: [u64], limit: Size) -> Text {
  written((edit out) => put(edit out, ascending_of(ranks), limit))
}

test "the next 72 shirts off the line take three bits, as a run" {
  expect bits_of(List.filled_by(72, i => u64(i)), 1_000_000) == "1" + "11"
}

test "scattered shirts use interpolative coding" {
  expect bits_of([3, 4, 7], 10) == "0" + "1101101"
}

test "the last carton takes one bit, since it has all that's left" {
  expect bits_of([0, 1, 2], 3) == "0"
}

test "a tie goes to run coding" { expect bits_of([0], 2) == "1" + "1" }

test "every carton of up to ten shirts uses the smaller coding, and reads back" {
  for limit in 1..=10 {
    for members in 1..1 << limit {
      var ranks = List<u64>()
      for i in 0..limit {
        if (members >> i) & 1 == 1 { ranks.push(u64(i)) }
      }

      spare = u64(limit - ranks.size)
      as_runs = written((edit out) => runs.put(edit out, ascending_of(ranks)))
      as_interpolative =
        written((edit out) => interpolative.put(edit out, ascending_of(ranks), spare))
      bits = bits_of(ranks, limit)
      expect bits.size == 1 + min(as_runs.size, as_interpolative.size)

      bytes = packed(bits)
      var input = low_bits.reader(bytes), found = List<Stretch>()
      read(edit input, ranks.size, limit, edit found)
      expect ranks_in(found) == ascending_of(ranks) and input.position == bits.size
    }
  }
}
