// Why reading a range's interpolative coding gives its numbers back.

part of interpolative

spec fn is_coded(range: Range, whole: Span, skipped: Int, start: Reader) -> Bool {
  whole.is_in(range, skipped) and is_next(start, whole.code(range))
}

// Whether the runs have the range's numbers at these indexes.
spec fn agree(runs: [Run], range: Range, from: Int, to: Int) -> Bool {
  every i in from..to { skipped_at(runs, i) == range.skipped(i) }
}

// Whether the runs have all that's before `span`, and the code of the rest is at `at`.
spec fn has_read(
  range: Range,
  whole: Span,
  start: Reader,
  at: Int,
  span: Span,
  waiting: [Span],
  skipped: Int,
  runs: [Run],
) -> Bool {
  rest = code_to_come(range, span, waiting)
  is_walk_in(range, whole, span, waiting, skipped)
    and is_at(stream(start), at, rest)
    and at + rest.size == start.position + whole.code(range).size
    and agree(runs, range, whole.from, span.from)
}

// The same, once a span is done.
spec fn has_read_gap(
  range: Range,
  whole: Span,
  start: Reader,
  at: Int,
  waiting: [Span],
  runs: [Run],
  skipped: Int,
) -> Bool {
  at <= stream(start).size
    and if waiting.last() is some(next) {
      has_read(range, whole, start, at, next, waiting[..waiting.size - 1], skipped, runs)
    } else {
      at == start.position + whole.code(range).size
        and agree(runs, range, whole.from, whole.end() + 1)
    }
}

proof fn last_run_goes_on(runs: [Run], range: Range, first: Int, from: Int, to: Int) {
  require range.is_valid(), agree(runs, range, first, from), runs.size > 0

  spec last = runs[runs.size - 1]

  require last.start <= from,
    last.skipped <= range.skipped(from),
    range.skipped(to - 1) <= last.skipped

  claim agree(runs, range, first, to)
}

// Whether the middle number's code is at `at`, and the walk is right once it has been read.
spec fn reads_middle(
  range: Range,
  whole: Span,
  start: Reader,
  at: Int,
  span: Span,
  waiting: [Span],
  skipped: Int,
  runs: [Run],
) -> Bool {
  spare = range.skipped(span.from + span.count / 2) - skipped
  if not (0 <= spare <= span.spare and span.can_split(u64(spare))) { return false }
  (below, code) = (u64(spare), bounded_code(u64(spare), span.spare))
  is_at(stream(start), at, code)
    and has_read(
      range,
      whole,
      start,
      at + code.size,
      span.next(below),
      span.leaves(below, waiting),
      skipped,
      runs,
    )
}

proof fn middle_is_next(
  range: Range,
  whole: Span,
  start: Reader,
  at: Int,
  span: Span,
  waiting: [Span],
  skipped: Int,
  runs: [Run],
) {
  require has_read(range, whole, start, at, span, waiting, skipped, runs),
    span.count > 0,
    span.spare > 0
  require runs.last() is some(last) and last.start <= span.from and last.skipped == skipped

  claim reads_middle(range, whole, start, at, span, waiting, skipped, runs)

  middle = span.from + span.count / 2
  below = u64(range.skipped(middle) - skipped)
  code_descends(range, whole, span, waiting, skipped, below)
  if below == 0 {
    last_run_goes_on(runs, range, whole.from, span.from, middle + 1)
  }
}

// Where a span's one gap is.
spec fn gap_in(range: Range, from: Int, count: Size) -> Size {
  decreases count
  claim result <= count
  claim result == 0 or range.skipped(from + result - 1) != range.skipped(from + count) or count == 0

  if count == 0 or range.skipped(from + count - 1) != range.skipped(from + count) {
    count
  } else {
    gap_in(range, from, count - 1)
  }
}

proof fn gap_is_found(range: Range, from: Int, count: Size) {
  decreases count

  claim range.skipped(from + gap_in(range, from, count)) == range.skipped(from + count)

  if count > 0 { gap_is_found(range, from, count - 1) }
}

spec fn gap_of_bits(count: Int, bits: u64) -> Int {
  decreases max(count, 0)
  claim 0 <= result <= max(count, 0)

  if count <= 0 { return 0 }
  if has_bit(bits, 0) {
    gap_of_bits(count / 2, bits >> 1)
  } else {
    count / 2 + 1 + gap_of_bits(count - count / 2 - 1, bits >> 1)
  }
}

proof fn lone_gap_reads_back(count: Size, gap: Size, upcoming: u64) {
  require gap <= count < short_count

  spec code = u64(lone_gap_code(count, gap))

  require codes.lowest_bits(upcoming ^ code, lone_gap_width(count, code)) == 0

  claim lone_gap_width(count, upcoming) == lone_gap_width(count, code)
  claim lone_gap(count, Int(upcoming % short_count)) == gap

  same_start_same_width(count, code, upcoming)
  bits_lead_to_gap(count, gap, upcoming % short_count)
}

proof fn same_start_same_width(count: Size, code: u64, upcoming: u64) {
  require count < short_count, codes.lowest_bits(upcoming ^ code, lone_gap_width(count, code)) == 0

  claim lone_gap_width(count, upcoming) == lone_gap_width(count, code) by bits
}

proof fn bits_lead_to_gap(count: Size, gap: Size, upcoming: u64) {
  require gap <= count < short_count

  spec code = u64(lone_gap_code(count, gap))

  require codes.lowest_bits(upcoming ^ code, lone_gap_width(count, code)) == 0
  decreases count

  claim gap_of_bits(count, upcoming) == gap

  if count > 0 {
    half = count / 2
    (next_count, next_gap) = if gap <= half {
      (half, gap)
    } else {
      (count - half - 1, gap - half - 1)
    }

    lone_code_starts(count, gap, next_count, next_gap)
    first_bit_agrees(upcoming, code, lone_gap_width(count, code))
    bits_lead_to_gap(next_count, next_gap, upcoming >> 1)
  }
}

proof fn first_bit_agrees(a: u64, b: u64, width: Int) {
  require 1 <= width <= 7, codes.lowest_bits(a ^ b, width) == 0

  claim has_bit(a, 0) == has_bit(b, 0)
    and codes.lowest_bits((a >> 1) ^ (b >> 1), width - 1) == 0 by bits
}

proof fn reads_lone_gap(
  range: Range,
  whole: Span,
  start: Reader,
  at: Int,
  span: Span,
  waiting: [Span],
  skipped: Int,
  runs: [Run],
  upcoming: u64,
  run: Run,
) {
  require has_read(range, whole, start, at, span, waiting, skipped, runs)
  require span.count == 0 or span.spare == 1, span.count < short_count
  require runs.last() is some(last) and last.start <= span.from and last.skipped == skipped
  require codes.shows(stream(start), at, upcoming, 7), run.skipped == skipped + span.spare
  require run.start == span.from + lone_gap(span.count, Int(upcoming % short_count))

  claim has_read_gap(
    range,
    whole,
    start,
    at + lone_gap_width(span.count, upcoming),
    waiting,
    runs + [run],
    run.skipped,
  )

  gap = gap_in(range, span.from, span.count)
  gap_is_found(range, span.from, span.count)
  range.skipped_rises(span.from - 1, span.from)
  range.skipped_rises(span.from - 1, span.from + gap - 1)
  range.skipped_rises(span.from + gap - 1, span.end())
  lone_gap_is_coded(range, span, skipped, gap)
  code = u64(lone_gap_code(span.count, gap))
  codes.shows_binary(stream(start), at, upcoming, code, lone_gap_width(span.count, code))
  lone_gap_reads_back(span.count, gap, upcoming)

  last_run_goes_on(runs, range, whole.from, span.from, run.start)
  prove agree(runs + [run], range, whole.from, run.start)
}

proof fn first_run_is_unused(runs: [Run]) {
  require runs.size > 1, runs[1].start == 0

  claim every i in 0..1 << 56 { skipped_at(runs[1..], i) == skipped_at(runs, i) }

  if runs.size > 2 { first_run_is_unused(runs[..runs.size - 1]) }
}
