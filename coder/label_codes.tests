import cursor/low_bits
import ./helpers { packed, written }

fn read_from(bits: Str, count: Size) -> List<Text> {
  bytes = packed(bits)
  var input = low_bits.reader(bytes)
  read(edit input, count).all
}

// These are spelled out, with one character, which is 25 or 33 above a space.
const nine = "0 00000 000000 1001100"
const letter_a = "0 00000 000000 100001"

test "the labels' format, worked by hand" {
  bits = [nine, "1", "0 00101", letter_a].join("")
  labelling = Labels.of(["9", "10", "30", "A"])
  expect written((edit output) => put(edit output, labelling)) == bits.replace(" ", "")
  expect read_from(bits, 4) == labelling.all
}

test "a step needs a number to add to" {
  expect read_from("1", 1) fails Malformed {}
  expect read_from(letter_a + "1", 2) fails Malformed {}
}

test "a label that's read twice is refused, however each was written" {
  ten = "0 00000 100000 1000100 0000100"
  expect read_from(ten + nine, 2) == ["10", "9"]
  expect read_from(ten + nine + "1", 3) fails Malformed {}
  expect read_from(nine + nine, 2) fails Malformed {}
}

test "a step can't make a label too long" {
  (longest, shorter) = (Labels.of(["9".repeat(48)]), Labels.of(["9".repeat(47)]))
  expect read_from(written((edit output) => put(edit output, longest)) + "1", 2) fails Malformed {}
  expect read_from(written((edit output) => put(edit output, shorter)) + "1", 2)[1]
    == "1" + "0".repeat(47)
}
