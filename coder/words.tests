import random

fn expect_words(carton: List<u64>) {
  var bits_of = Map<u64, u64>()
  for serial in carton.sorted() {
    bits_of.get_or_insert(serial / 64, 0) |= u64(1) << (serial % 64)
  }

  var words = List<Word>(), ends = List<Size>()
  add_cartons(edit words, [carton], edit ends)
  expect words == bits_of.map((key, bits) => Word { key: Int(key), bits })
  expect ends == [words.size]
}

test "any carton's words have just its numbers" (carton: List<u64>) { expect_words(carton) }

test "tight and loose cartons of awkward sizes get the right words, at the ends of a u32 or u64" {
  var rng = random.new(1)
  for size in [0, 1, 15, 16, 17, 72, 255, 256, 257] {
    for spread in [1, 64, 300, 3000, 100_000] {
      for centre in [0, 1 << 31, 1 << 32, 40_000_000, u64.max_value()] {
        for shift in [0, spread / 2, spread - 1] {
          expect_words(List.filled_by(size, _ => centre +% u64.wrap(rng.below(spread) - shift)))
        }
      }
    }
  }
}

test "a stray whose low half is like the others' is told apart, wherever it's listed" {
  for at in 0..40 {
    expect_words(List.filled_by(40, i => u64(i) + if i == at { 1 << 32 } else { 0 }))
  }
}
