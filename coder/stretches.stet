// The decoder's unit of work. A stretch is of ranks at first, and then of positions.

pub data Stretch { first: Size, length: Size }

pub spec fn total(stretches: [Stretch]) -> Int { stretches.sum(stretch => stretch.length) }

pub spec fn none_is_empty(stretches: [Stretch]) -> Bool {
  every stretch in stretches { stretch.length > 0 }
}

// A shirt's *pick* is its rank when shirts are assigned one at a time. Each takes the place of the
// one before it, so a run of consecutive ranks is the same pick again and again.
pub spec fn picks_of(runs: [Stretch]) -> [Int] {
  claim result.size == total(runs)

  last = runs.last() else return []
  picks_of(runs[..runs.size - 1]) + repeated(last.first, last.length)
}

pub spec fn repeated(pick: Int, count: Int) -> [Int] {
  opaque

  claim result.size == max(count, 0) and every i in 0..count { result[i] == pick }

  range_list(0, max(count, 0)).map(_ => pick)
}

pub proof fn picks_join(a: [Stretch], b: [Stretch]) {
  claim picks_of(a + b) == picks_of(a) + picks_of(b)

  if b.size > 0 { picks_join(a, b[..b.size - 1]) }
}

// Whether these are the runs of `count` ranks, in a range that has `spare` other values.
pub spec fn are_ranks(runs: [Stretch], count: Int, spare: Int) -> Bool {
  none_is_empty(runs)
    and total(runs) == count
    and every pick in picks_of(runs) { 0 <= pick <= spare }
}

pub proof fn run_adds_its_picks(runs: [Stretch], start: Int, run: Stretch) {
  require 0 <= start <= runs.size

  claim (runs + [run])[start..] == runs[start..] + [run]
  claim picks_of(runs[start..] + [run]) == picks_of(runs[start..]) + repeated(run.first, run.length)
}

pub spec fn positions_of(stretches: [Stretch]) -> [Int] {
  claim result.size == total(stretches)

  last = stretches.last() else return []
  positions_of(stretches[..stretches.size - 1]) + range_list(last.first, last.first + last.length)
}

// Whether some of the first stretches have just this many shirts, so that a carton can end there.
pub spec fn has_cut(stretches: [Stretch], shirts: Int) -> Bool {
  claim not result or 0 <= shirts <= total(stretches)

  shirts == total(stretches)
    or stretches.size > 0 and has_cut(stretches[..stretches.size - 1], shirts)
}

pub spec fn has_cuts_of(stretches: [Stretch], other: [Stretch]) -> Bool {
  every shirts in 0..total(other) + 1 { not has_cut(other, shirts) or has_cut(stretches, shirts) }
}

pub proof fn prefix_keeps_cuts(prefix: [Stretch], stretches: [Stretch]) {
  require prefix.is_prefix_of(stretches)
  decreases stretches.size

  claim has_cuts_of(stretches, prefix)

  if prefix.size < stretches.size { prefix_keeps_cuts(prefix, stretches[..stretches.size - 1]) }
}

// Whether the stretches are those of cartons of these sizes, one carton after another.
pub spec fn are_divided(stretches: [Stretch], sizes: [Size]) -> Bool {
  none_is_empty(stretches)
    and total(stretches) == sizes.sum()
    and every i in 0..sizes.size { has_cut(stretches, sizes[..i + 1].sum()) }
}

pub proof fn cut_is_not_crossed(stretches: [Stretch], count: Int, cut: Int) {
  require 0 <= count <= stretches.size, has_cut(stretches, cut), total(stretches[..count]) < cut
  decreases stretches.size

  claim count < stretches.size and total(stretches[..count + 1]) <= cut

  if cut < total(stretches) and count < stretches.size {
    cut_is_not_crossed(stretches[..stretches.size - 1], count, cut)
  }
}

pub proof fn positions_join(a: [Stretch], b: [Stretch]) {
  claim positions_of(a + b) == positions_of(a) + positions_of(b)

  if b.size > 0 { positions_join(a, b[..b.size - 1]) }
}

// Whether each pick is the rank of a shirt, when there are this many at first.
pub spec fn can_pick(picks: [Int], shirts: Int) -> Bool {
  every i in 0..picks.size { 0 <= picks[i] < shirts - i }
}

// The plain meaning of picks: each takes one item out of a list. These are the items that are left,
pub spec fn unpicked(items: [Int], picks: [Int]) -> [Int] {
  claim not can_pick(picks, items.size) or result.size == items.size - picks.size

  pick = picks.last() else return items
  left = unpicked(items, picks[..picks.size - 1])
  if 0 <= pick < left.size { left[..pick] + left[pick + 1..] } else { left }
}

// and these are the ones that were taken.
pub spec fn picked(items: [Int], picks: [Int]) -> [Int] {
  claim result.size == picks.size

  pick = picks.last() else return []
  earlier = picks[..picks.size - 1]
  picked(items, earlier) + [unpicked(items, earlier).get(pick) else 0]
}

pub proof fn picking_goes_on(items: [Int], a: [Int], b: [Int]) {
  decreases b.size

  claim unpicked(items, a + b) == unpicked(unpicked(items, a), b)
  claim picked(items, a + b) == picked(items, a) + picked(unpicked(items, a), b)

  if b.size > 0 { picking_goes_on(items, a, b[..b.size - 1]) }
}

pub proof fn run_picks_neighbors(items: [Int], first: Int, length: Int) {
  require 0 <= first, 0 <= length, first + length <= items.size
  decreases length

  claim unpicked(items, repeated(first, length)) == items[..first] + items[first + length..]
  claim picked(items, repeated(first, length)) == items[first..first + length]

  if length > 0 { run_picks_neighbors(items, first, length - 1) }
}
