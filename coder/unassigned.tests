import random

test "a shirt's rank leaves out those that are assigned, and a stretch stops at one" {
  var unassigned = Unassigned.new(6)
  expect unassigned.assign(1, 2) == Stretch { position: 1, length: 2 }
  expect unassigned.assign(0, 4) == Stretch { position: 0, length: 1 }
  expect unassigned.assign(0, 4) == Stretch { position: 3, length: 3 }
}

// Empties a tree, a random carton at a time, beside a list of the positions left. Returns its
// height.
fn expect_same_as_list(shirts: Size, seed: u8) -> Size {
  var rng = random.new(seed), left = List.filled_by(shirts, i => i)
  var unassigned = Unassigned.new(shirts)
  while not left.is_empty() {
    // A carton takes some or all of a stretch of what's left, which may empty whole nodes.
    from = rng.below(left.size)
    to = from + 1 + rng.below(left.size - from)
    one_in = [1, 2, 2, 100][rng.below(4)]

    var kept = copy left[..from], at = from
    while at < to {
      if rng.below(one_in) > 0 {
        kept.push(left[at])
        at += 1
        continue
      }

      most = min([1, 1, 1, 5][rng.below(4)], to - at)
      stretch = unassigned.assign(kept.size, most)
      expect 1 <= stretch.length <= most
      expect left[at..at + stretch.length]
        == List.filled_by(stretch.length, i => stretch.position + i)
      at += stretch.length
    }

    kept.extend(left[to..])
    left = kept
  }

  unassigned.height
}

test "the tree agrees with a plain list" (shirts: u8, seed: u8) {
  _ = expect_same_as_list(5 * Int(shirts), seed)
}

test "the tree agrees with a plain list when it has many levels" {
  expect expect_same_as_list(200_000, 1) >= 3
}
