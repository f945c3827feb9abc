import random

test "a shirt's rank leaves out those that are assigned" {
  var unassigned = Unassigned.new(6)
  expect unassigned.assign([Stretch { first: 1, length: 2 }, Stretch { first: 0, length: 4 }]) == [
    Stretch { first: 1, length: 2 },
    Stretch { first: 0, length: 1 },
    Stretch { first: 3, length: 3 },
  ]
}

// Assigns every shirt, a random carton at a time, beside a list of the positions that are left.
fn expect_same_as_list(edit unassigned: Unassigned, shirts: Size, seed: u8) {
  var rng = random.new(seed), left = List.filled_by(shirts, i => i)
  while not left.is_empty() {
    // A carton takes some or all of a stretch of what's left, which may empty whole nodes.
    from = rng.below(left.size)
    to = from + 1 + rng.below(left.size - from)
    one_in = [1, 2, 2, 100][rng.below(4)]

    var kept = copy left[..from], taken = List<Int>(), runs = List<Stretch>(), at = from
    while at < to {
      length = min([1, 1, 1, 5][rng.below(4)], to - at)
      if rng.below(one_in) == 0 {
        runs.push(Stretch { first: kept.size, length })
        taken.extend(left[at..at + length])
      } else {
        kept.extend(left[at..at + length])
      }

      at += length
    }

    stretches = unassigned.assign(runs)
    expect stretches.flat_map(each => List.filled_by(each.length, i => each.first + i)) == taken
    kept.extend(left[to..])
    left = kept
  }
}

test "the decoder's tree agrees with a plain list" (shirts: u8, seed: u8) {
  var unassigned = Unassigned.new(5 * Int(shirts))
  expect_same_as_list(edit unassigned, 5 * Int(shirts), seed)
}

test "the decoder's tree agrees with a plain list when it has many levels" {
  var unassigned = Unassigned.new(100_000)
  expect_same_as_list(edit unassigned, 100_000, 1)
  expect unassigned.trees[0].height >= 3
}

test "several of the decoder's trees together agree with a plain list" (tree_size: u8, seed: u8) {
  var unassigned = Unassigned.new(600, tree_size: 1 + Int(tree_size))
  expect_same_as_list(edit unassigned, 600, seed)
}

test "a shipment may have more shirts than a u32 can count" {
  var unassigned = Unassigned.new(1 << 33)
  stretches = unassigned.assign([
    Stretch { first: 5, length: (1 << 33) - 6 },
    Stretch { first: 5, length: 1 },
  ])
  expect stretches.sum(each => each.length) == (1 << 33) - 5
  expect stretches.last() == Stretch { first: (1 << 33) - 1, length: 1 }
}
