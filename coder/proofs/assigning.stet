// Why taking runs out of the trees, a stretch at a time, is the same as picking from a plain list.

part of unassigned

spec fn left_in(trees: [Tree]) -> [Int] { trees.flat_map(tree => tree.shape.left) }

// Whether `items[from..to]` were added to the stretches, and the rest are `left`.
spec fn has_taken(
  items: [Int],
  from: Int,
  to: Int,
  left: [Int],
  before: [Stretch],
  after: [Stretch],
) -> Bool {
  0 <= from <= to <= items.size
    and left == items[..from] + items[to..]
    and before.is_prefix_of(after)
    and (none_is_empty(after) or not none_is_empty(before))
    and positions_of(after) == positions_of(before) + items[from..to]
}

proof fn takes_more(
  items: [Int],
  from: Int,
  to: Int,
  left: [Int],
  before: [Stretch],
  after: [Stretch],
  next: Stretch,
) {
  require has_taken(items, from, to, left, before, after), 0 < next.length <= left.size - from
  require every i in 0..next.length { left[from + i] == next.first + i }

  claim has_taken(
    items,
    from,
    to + next.length,
    left[..from] + left[from + next.length..],
    before,
    after + [next],
  )
}

proof fn takes_join(
  a: [Int],
  b: [Int],
  from: Int,
  to: Int,
  left_a: [Int],
  left_b: [Int],
  first: [Stretch],
  second: [Stretch],
  third: [Stretch],
) {
  require 0 <= from <= to, has_taken(a, min(from, a.size), min(to, a.size), left_a, first, second)
  require has_taken(
    b,
    (from - a.size).clamp(0, b.size),
    (to - a.size).clamp(0, b.size),
    left_b,
    second,
    third,
  )

  claim has_taken(
    a + b,
    min(from, a.size + b.size),
    min(to, a.size + b.size),
    left_a + left_b,
    first,
    third,
  )
}

proof fn first_picks(runs: [Stretch], i: Int) {
  require 0 <= i < runs.size

  claim picks_of(runs[..i + 1])
    == picks_of(runs[..i]) + stretches.repeated(runs[i].first, runs[i].length)
  claim picks_of(runs[..i + 1]).is_prefix_of(picks_of(runs))

  prove runs[..i + 1][..i] == runs[..i] and runs[..i + 1] + runs[i + 1..] == runs
}

proof fn run_fits(items: [Int], runs: [Stretch], i: Int) {
  require 0 <= i < runs.size, runs[i].length > 0, can_pick(picks_of(runs), items.size)

  claim runs[i].first + runs[i].length <= unpicked(items, picks_of(runs[..i])).size

  first_picks(runs, i)
}

proof fn one_more_assigned(
  items: [Int],
  runs: [Stretch],
  i: Int,
  left: [Int],
  before: [Stretch],
  new_left: [Int],
  after: [Stretch],
) {
  require 0 <= i < runs.size, has_assigned(items, runs[..i], left, before)
  require has_taken(left, runs[i].first, runs[i].first + runs[i].length, new_left, before, after)

  claim has_assigned(items, runs[..i + 1], new_left, after)

  stretches.picking_goes_on(
    items,
    picks_of(runs[..i]),
    stretches.repeated(runs[i].first, runs[i].length),
  )
  stretches.run_picks_neighbors(left, runs[i].first, runs[i].length)
  stretches.prefix_keeps_cuts(before, after)
}
