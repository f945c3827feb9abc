import random

test "find_one finds each set bit" (word: u64) {
  var rank = 0
  for position in 0..64 {
    if (word >> position) & 1 == 0 { continue }
    expect find_one(word, rank) == position
    rank += 1
  }
}

// Empties a tree, a random carton at a time, beside a list of the positions left.
fn expect_same_as_list(shirts: Size, seed: u8) {
  var rng = random.new(seed), left = List.filled_by(shirts, i => u64(i))
  var decoder = Unassigned.new(shirts)
  while not left.is_empty() {
    // A carton takes some or all of a stretch of what's left, which may empty whole nodes.
    from = rng.below(left.size)
    to = from + 1 + rng.below(left.size - from)
    one_in = [1, 1, 2, 100][rng.below(4)]

    var ranks = List<u64>(), positions = List<u64>(), kept = List<u64>()
    for rank, position in left {
      if from <= rank < to and rng.below(one_in) == 0 {
        ranks.push(u64(rank))
        positions.push(position)
      } else {
        kept.push(position)
      }
    }

    var carton = copy ranks
    decoder.assign_ranks(edit carton)
    expect carton == positions
    left = kept
    expect decoder.size == left.size
  }
}

test "the tree agrees with a plain list" (shirts: u8, seed: u8) {
  expect_same_as_list(5 * Int(shirts), seed)
}

test "the tree agrees with a plain list at the sizes where it gains a level" {
  for full in [64, 64 * 16, 64 * 16 * 16, 64 * 16 * 16 * 16] {
    for shirts in [full - 1, full, full + 1] { expect_same_as_list(shirts, 1) }
  }
}
