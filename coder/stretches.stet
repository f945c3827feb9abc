// The decoder's unit of work. A stretch is of ranks at first, and then of positions.

pub data Stretch { first: Size, length: Size }

pub spec fn total(stretches: [Stretch]) -> Int { stretches.sum(stretch => stretch.length) }

pub spec fn none_is_empty(stretches: [Stretch]) -> Bool {
  every stretch in stretches { stretch.length > 0 }
}

// A shirt's *pick* is its rank when shirts are assigned one at a time. Each takes the place of the
// one before it, so a run of consecutive ranks is the same pick again and again.
pub spec fn picks_of(runs: [Stretch]) -> [Int] {
  claim result.size == total(runs)

  last = runs.last() else return []
  picks_of(runs[..runs.size - 1]) + repeated(last.first, last.length)
}

pub spec fn repeated(pick: Int, count: Int) -> [Int] {
  opaque

  claim result.size == max(count, 0) and every i in 0..count { result[i] == pick }

  range_list(0, max(count, 0)).map(_ => pick)
}

pub proof fn picks_join(a: [Stretch], b: [Stretch]) {
  claim picks_of(a + b) == picks_of(a) + picks_of(b)

  if b.size > 0 {
    picks_join(a, b[..b.size - 1])
    prove (a + b)[..a.size + b.size - 1] == a + b[..b.size - 1]
  }
}

// Whether these are the runs of `count` ranks, in a range that has `spare` other values.
pub spec fn are_ranks(runs: [Stretch], count: Int, spare: Int) -> Bool {
  none_is_empty(runs)
    and total(runs) == count
    and every pick in picks_of(runs) { 0 <= pick <= spare }
}

pub proof fn one_more_run(runs: [Stretch], start: Int, run: Stretch) {
  require 0 <= start <= runs.size

  claim (runs + [run])[start..] == runs[start..] + [run]
  claim picks_of(runs[start..] + [run]) == picks_of(runs[start..]) + repeated(run.first, run.length)
}
