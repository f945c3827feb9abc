import ./helpers { ascending_of, numbers_of, packed, ranks_in, written }

test "run coding, worked by hand" {
  expect written((edit out) => put(edit out, ascending_of([0, 1, 2, 3]))) == "1" + "1"

  // Three ranks from 2, and then a stray that's one above the earliest that it could be.
  expect written((edit out) => put(edit out, ascending_of([2, 3, 4, 7])))
    == "0110" + "0" + "01" + "010"
}

fn ranks_from(bits: Str, count: Size, limit: Size) -> List<u64> {
  bytes = packed(bits)
  var input = low_bits.reader(bytes), runs = List<Stretch>()
  read(edit input, count, limit - count, edit runs)
  numbers_of(ranks_in(runs))
}

test "any ranks read back, and are refused if the limit is one too low" (members: Set<u8>) {
  ranks = members.keys().sorted().map(rank => u64(rank))
  highest = ranks.last() else return
  bits = written((edit out) => put(edit out, ascending_of(ranks)))
  expect ranks_from(bits, ranks.size, Int(highest) + 1) == ranks
  expect ranks_from(bits, ranks.size, Int(highest)) fails Malformed {}
}

test "a gap as wide as a u64 is refused" {
  expect ranks_from("000000 1 100000" + "1".repeat(63), 1, 10) fails Malformed {}
}
