// Why the walk over a range's halves visits them in order, and stays within its bounds.

part of interpolative

spec fn Span.end(self) -> Int { @from + @count }

spec fn Span.can_split(self, below: u64) -> Bool {
  @count > 0 and below <= @spare and @end() <= 1 << 56
}

spec fn Span.lower(self, below: u64) -> Span {
  Span { from: @from, count: @count / 2, spare: below }
}

spec fn Span.upper(self, below: u64) -> Span {
  require @can_split(below)

  Span { from: @from + @count / 2 + 1, count: @count - @count / 2 - 1, spare: @spare - below }
}

// The half that's visited next.
spec fn Span.next(self, below: u64) -> Span {
  require @can_split(below)

  if below > 0 { @lower(below) } else { @upper(below) }
}

// The halves that are left waiting then.
spec fn Span.leaves(self, below: u64, waiting: [Span]) -> [Span] {
  require @can_split(below)

  if 0 < below < @spare { waiting + [@upper(below)] } else { waiting }
}

// Whether these spans follow index `after` in order, ending by `end`, and have this many spare
// values.
spec fn are_waiting(waiting: [Span], after: Int, end: Int, spare: Int) -> Bool {
  claim not result or (after <= end and spare >= 0)

  next = waiting.last() else return after <= end and spare == 0
  after < next.from
    and next.spare > 0
    and is_small(next.count, waiting.size - 1)
    and are_waiting(waiting[..waiting.size - 1], next.end(), end, spare - next.spare)
}

spec fn is_small(count: Size, depth: Int) -> Bool {
  0 <= depth <= max_waiting and u64(count) >> (max_waiting - depth) == 0
}

// `passed` is how many of the whole range's spare values are below this span.
spec fn is_walk(whole: Span, span: Span, waiting: [Span], passed: Int) -> Bool {
  whole.end() <= 1 << 56
    and whole.from <= span.from
    and passed >= 0
    and (span.spare > 0 or whole.spare == 0 and waiting.size == 0)
    and is_small(span.count, waiting.size)
    and are_waiting(waiting, span.end(), whole.end(), whole.spare - passed - span.spare)
}

proof fn walk_descends(whole: Span, span: Span, waiting: [Span], passed: Int, below: u64) {
  require is_walk(whole, span, waiting, passed), span.count > 0, span.spare > 0, below <= span.spare

  claim span.can_split(below) and waiting.size < max_waiting
  claim is_walk(whole, span.next(below), span.leaves(below, waiting), passed)
}

proof fn walk_moves_on(whole: Span, span: Span, waiting: [Span], passed: Int) {
  require is_walk(whole, span, waiting, passed)

  claim span.end() <= whole.end() and passed + span.spare <= whole.spare
  claim if waiting.last() is some(next) {
    span.end() < next.from
      and is_walk(whole, next, waiting[..waiting.size - 1], passed + span.spare)
  } else {
    passed + span.spare == whole.spare
  }
}

// Whether a first run is followed by one for each of some gaps, which are before index `limit`.
spec fn has_gaps(runs: [Run], whole: Span, limit: Int, first: Int, last: Int) -> Bool {
  runs.size > 0
    and runs[0].start == 0
    and runs[0].skipped == first
    and runs[runs.size - 1].skipped == last
    and (every j in 1..runs.size {
      whole.from <= runs[j].start < limit and first < runs[j].skipped
    })
    and every j in 1..runs.size {
      every i in 1..j {
        runs[i].start < runs[j].start and runs[i].skipped < runs[j].skipped
      }
    }
}

proof fn lone_gap_is_inside(count: Size, bits: Size) {
  require count < short_count, bits < short_count

  claim lone_gaps.gaps[count * short_count + bits] == lone_gap(count, bits) <= count
}
