import ./ascending { Ascending }
import ./codes { Writer }
import ./stretches { Stretch }

// Returns what `put` writes as 0s and 1s, in the order that they're read.
pub fn written(put: fn(edit Writer)) -> Text {
  var writer = Writer.new()
  put(edit writer)
  size = writer.size
  bytes = writer.finish()
  List.filled_by(size, at => "{(bytes[at / 8] >> (at % 8)) & 1}").join("")
}

// Packs 0s and 1s into bytes. Spaces are only there for the person who reads the test.
pub fn packed(bits: Str) -> List<u8> {
  digits = bits.replace(" ", "")
  var bytes = List.filled(digits.size.ceil_div(8), u8(0))
  for at, digit in digits.bytes {
    if digit == '1' { bytes[at / 8] |= u8(1) << (at % 8) }
  }

  bytes
}

pub fn ascending_of(numbers: [u64]) -> Ascending {
  var list = Ascending.new()
  for number in numbers { list.add(number, 1) }
  list
}

pub fn numbers_of(list: Ascending) -> List<u64> {
  var numbers = List<u64>()
  for i, run in list.runs {
    for index in run.start..list.end_of(i) { numbers.push(u64(index) + run.skipped) }
  }

  numbers
}

pub fn ranks_in(runs: [Stretch]) -> Ascending {
  var ranks = Ascending.new()
  for run in runs { ranks.add(u64(run.first + ranks.count), run.length) }
  ranks
}
