// Why the walk, and the tables for lone gaps, give the code that format.stet defines.

part of interpolative

// Whether the span's bounds are those that its two neighbors in the range give it.
spec fn Span.is_in(self, range: Range, skipped: Int) -> Bool {
  range.is_valid()
    and @end() <= range.numbers.size
    and range.skipped(@from - 1) == skipped
    and range.skipped(@end()) == skipped + @spare
}

spec fn Span.code(self, range: Range) -> [Bool] { range.span_code(@from, @count) }

proof fn code_splits(range: Range, span: Span, skipped: Int, below: u64) {
  require span.is_in(range, skipped), span.count > 0, span.spare > 0
  require below == range.skipped(span.from + span.count / 2) - skipped

  claim span.can_split(below)
  claim span.lower(below).is_in(range, skipped) and span.upper(below).is_in(range, skipped + below)
  claim span.code(range)
    == bounded_code(below, span.spare)
      + span.lower(below).code(range)
      + span.upper(below).code(range)
}

spec fn wait_in(range: Range, waiting: [Span], skipped: Int, end: Int) -> Bool {
  next = waiting.last() else return range.skipped(end) == skipped
  next.is_in(range, skipped)
    and wait_in(range, waiting[..waiting.size - 1], skipped + next.spare, end)
}

spec fn is_walk_in(range: Range, whole: Span, span: Span, waiting: [Span], skipped: Int) -> Bool {
  span.is_in(range, skipped) and wait_in(range, waiting, skipped + span.spare, whole.end())
}

spec fn waiting_code(range: Range, waiting: [Span]) -> [Bool] {
  next = waiting.last() else return []
  next.code(range) + waiting_code(range, waiting[..waiting.size - 1])
}

spec fn code_to_come(range: Range, span: Span, waiting: [Span]) -> [Bool] {
  span.code(range) + waiting_code(range, waiting)
}

proof fn code_descends(
  range: Range,
  whole: Span,
  span: Span,
  waiting: [Span],
  skipped: Int,
  below: u64,
) {
  require is_walk_in(range, whole, span, waiting, skipped), span.count > 0, span.spare > 0
  require below == range.skipped(span.from + span.count / 2) - skipped

  claim span.can_split(below)
  claim is_walk_in(range, whole, span.next(below), span.leaves(below, waiting), skipped)
  claim code_to_come(range, span, waiting)
    == bounded_code(below, span.spare)
      + code_to_come(range, span.next(below), span.leaves(below, waiting))
}

proof fn code_moves_on(range: Range, whole: Span, span: Span, waiting: [Span], skipped: Int) {
  require is_walk_in(range, whole, span, waiting, skipped)

  claim if waiting.last() is some(next) {
    is_walk_in(range, whole, next, waiting[..waiting.size - 1], skipped + span.spare)
      and code_to_come(range, span, waiting)
        == span.code(range) + code_to_come(range, next, waiting[..waiting.size - 1])
  } else {
    code_to_come(range, span, waiting) == span.code(range)
      and range.skipped(whole.end()) == skipped + span.spare
  }
}

// The encoder finds each middle number from the runs.

spec fn is_gap(range: Range, index: Int) -> Bool { range.skipped(index - 1) < range.skipped(index) }

// Whether there's a run for each number from index `first` to `last` that follows a gap.
spec fn are_gaps(runs: [Run], range: Range, first: Int, last: Int) -> Bool {
  opaque

  claim not result or rise(runs)
  claim not result or every run in runs {
    first <= run.start <= last and run.skipped == range.skipped(run.start)
  }

  rise(runs)
    and (every run in runs {
      first <= run.start <= last
        and run.start < range.numbers.size
        and is_gap(range, run.start)
        and run.skipped == range.skipped(run.start)
    })
    and every index in first..min(last + 1, range.numbers.size) {
      if is_gap(range, index) {
        any run in runs { run.start == index }
      }
    }
}

proof fn no_gap_between(range: Range, low: Int, high: Int) {
  require range.is_valid(),
    low <= high,
    every index in low + 1..high + 1 { not is_gap(range, index) }
  decreases high - low

  claim range.skipped(low) == range.skipped(high)

  if low < high { no_gap_between(range, low, high - 1) }
}

proof fn change_starts_run(runs: [Run], index: Int) {
  require skipped_at(runs, index - 1) != skipped_at(runs, index)

  claim any run in runs { run.start == index }
}

proof fn runs_follow_gaps(numbers: Ascending, spare: u64, first_run: Int, first: Int, last: Int) {
  require numbers.least_spare() <= spare, 0 <= first <= 1, last >= numbers.count - 1
  require first_run == if first == 1 { 1 } else { Int(numbers.runs.first()?.skipped == 0) }
  require first_run <= numbers.runs.size

  spec range = numbers.within(spare)
  claim range.is_valid() and are_gaps(numbers.runs[first_run..], range, first, last)

  ascending.fits_range(numbers, spare)
  prove every run in first_run..numbers.runs.size { is_gap(range, numbers.runs[run].start) } by {
    ascending.runs_are_whole(numbers, run)
  }

  prove every index in first..numbers.count {
    if is_gap(range, index) {
      any run in numbers.runs[first_run..] { run.start == index }
    }
  } by {
    if index > 0 { change_starts_run(numbers.runs, index) }
  }
}

proof fn gaps_skip(runs: [Run], range: Range, first: Int, later: Int, last: Int) {
  require are_gaps(runs, range, first, last), range.is_valid()
  require first <= later, range.skipped(first - 1) == range.skipped(later - 1)

  claim are_gaps(runs, range, later, last)

  prove every run in runs { run.start >= later }
}

proof fn gaps_split(runs: [Run], range: Range, first: Int, middle: Int, last: Int, started: Int) {
  require are_gaps(runs, range, first, last), range.is_valid()
  require first <= middle <= last, middle < range.numbers.size, 0 <= started <= runs.size
  require every i in 0..runs.size { (i < started) == (runs[i].start <= middle) }

  claim are_gaps(runs[..started], range, first, middle)
    and are_gaps(runs[started..], range, middle + 1, last)
  claim range.skipped(middle)
    == if started > 0 { Int(runs[started - 1].skipped) } else { range.skipped(first - 1) }

  no_gap_between(range, if started > 0 { runs[started - 1].start } else { first - 1 }, middle)
}

// Lone gaps.

// Whether all the span's spare values are above the first `gap` of its numbers, and below the rest.
spec fn Span.has_gap_at(self, range: Range, gap: Int) -> Bool {
  0 <= gap <= @count
    and range.skipped(@from + gap - 1) == range.skipped(@from - 1)
    and range.skipped(@from + gap) == range.skipped(@end())
}

proof fn first_run_is_gap(
  runs: [Run],
  range: Range,
  span: Span,
  skipped: Int,
  last: Int,
  gap: Int,
) {
  require are_gaps(runs, range, span.from, last), span.is_in(range, skipped), span.end() <= last
  require span.spare > 0, span.count == 0 or span.spare == 1
  require gap == if runs.first() is some(run) { run.start - span.from } else { span.count }

  claim span.has_gap_at(range, gap)
  claim span.end() == range.numbers.size
    or runs.size > 0 and are_gaps(runs[1..], range, span.end() + 1, last)
}

spec fn lone_bits(count: Size, gap: Size) -> [Bool] {
  require gap <= count < short_count

  binary(lone_gap_code(count, gap), lone_gap_width(count, lone_gap_code(count, gap)))
}

proof fn lone_gap_is_coded(range: Range, span: Span, skipped: Int, gap: Size) {
  require span.is_in(range, skipped), span.has_gap_at(range, gap)
  require span.count == 0 or span.spare == 1, span.count < short_count
  decreases span.count

  claim lone_gaps.codes[span.count * short_count + gap] == lone_gap_code(span.count, gap)
  claim span.code(range) == lone_bits(span.count, gap)

  if span.count > 0 {
    (half, code) = (span.count / 2, u64(lone_gap_code(span.count, gap)))
    below = u64(gap <= half)
    if gap <= half {
      range.skipped_rises(span.from + gap, span.from + half)
      range.skipped_rises(span.from + half, span.end())
    }

    code_splits(range, span, skipped, below)
    (next, next_gap) = (span.next(below), if gap <= half { gap } else { gap - half - 1 })
    lone_gap_is_coded(range, next, skipped, next_gap)
    lone_code_starts(span.count, gap, next.count, next_gap)
    codes.binary_splits(code, 1, lone_gap_width(span.count, code) - 1)
    prove bounded_code(below, 1) == binary(code, 1)
    prove span.code(range) == bounded_code(below, 1) + next.code(range)
  }
}

proof fn lone_code_starts(count: Size, gap: Size, next_count: Size, next_gap: Size) {
  require gap <= count, 0 < count < short_count
  require next_count == if gap <= count / 2 { count / 2 } else { count - count / 2 - 1 }
  require next_gap == if gap <= count / 2 { gap } else { gap - count / 2 - 1 }

  spec (code, rest) = (u64(lone_gap_code(count, gap)), u64(lone_gap_code(next_count, next_gap)))
  claim has_bit(code, 0) == (gap <= count / 2) and code >> 1 == rest by bits
  claim 1 <= lone_gap_width(count, code) <= 7 by bits
  claim lone_gap_width(count, code) == 1 + lone_gap_width(next_count, rest) by bits
}
