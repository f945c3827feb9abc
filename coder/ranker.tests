import random
import ./helpers { ascending_of }

// Tests don't keep the lists that are only for proofs.
fn unlisted() -> ProofOnly<List<u64>> { proof_only([]) }

test "ranks leave out the shirts of earlier cartons, but not those of the same one" {
  var ranker = Ranker.new([Word { key: 0, bits: 0b111111 }], unlisted())
  var first = Ascending.new()
  var second = Ascending.new()
  ranker.assign(0, 0b000110, edit first)
  ranker.assign(0, 0b101001, edit second)
  expect first == ascending_of([1, 2]) and second == ascending_of([0, 1, 3])
}

test "a later part's shirts count, whether or not they share a word with this one's" {
  words = [Word { key: 1, bits: 0b1101 }, Word { key: 5, bits: 0b1 }]
  var ranker = Ranker.new(words, unlisted()), ranks = Ascending.new()
  ranker.add_later(
    words,
    [Word { key: 0, bits: 0b11 }, Word { key: 1, bits: 0b10 }, Word { key: 9, bits: 1 }],
    unlisted(),
  )
  ranker.add_later(words, [Word { key: 3, bits: 0b111 }], unlisted())
  ranker.assign(0, 0b1101, edit ranks)
  ranker.assign(1, 0b1, edit ranks)
  expect ranks == ascending_of([2, 4, 5, 9])
}

// Empties a tree, a random carton at a time, beside a list of the bits that are left.
fn expect_same_as_list(word_count: Size, seed: u8, level_limit: Size = max_levels) {
  var rng = random.new(seed), left = List<Int>()
  words = List.filled_by(word_count, _ => [u64.max_value(), rng.next(), 1][rng.below(3)])
  for bit in 0..64 * word_count {
    if (words[bit / 64] >> (bit % 64)) & 1 == 1 { left.push(bit) }
  }

  var ranker = Ranker.new(
    List.filled_by(word_count, key => Word { key, bits: words[key] }),
    unlisted(),
    level_limit,
  )
  while not left.is_empty() {
    // A carton takes some or all of a stretch of what's left, which may empty whole nodes.
    from = rng.below(left.size)
    to = from + 1 + rng.below(left.size - from)
    one_in = [1, 1, 2, 100][rng.below(4)]

    var expected = List<u64>()
    var carton = Map<Int, u64>()
    var kept = List<Int>()
    var ranks = Ascending.new()
    for rank, bit in left {
      if from <= rank < to and rng.below(one_in) == 0 {
        expected.push(u64(rank))
        carton.get_or_insert(bit / 64, 0) |= u64(1) << (bit % 64)
      } else {
        kept.push(bit)
      }
    }

    for index, shirts in carton { ranker.assign(index, shirts, edit ranks) }
    expect ranks == ascending_of(expected)
    left = kept
  }
}

test "the encoder's tree agrees with a plain list" (word_count: u8, seed: u8) {
  expect_same_as_list(Int(word_count % 24), seed)
}

test "the encoder's tree agrees with a plain list at the sizes where it gains a level" {
  for full in [1, 16, 16 * 16, 16 * 16 * 16] {
    for word_count in [full - 1, full, full + 1] { expect_same_as_list(word_count, 1) }
  }
}

test "several of the encoder's trees together agree with a plain list" (seed: u8) {
  expect_same_as_list(40, seed, level_limit: seed % 2)
}
