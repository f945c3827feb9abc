// Why `least_bits` is never more than the size of the interpolative coding.
//
// Gap i is the one below the number at index i, so a span of `count` numbers has `count + 1` gaps.
// Each wide gap has a *share* of a span's code, and the shares never add up to more than the code.

part of interpolative

spec fn log2(number: Int) -> Int {
  claim -1 <= result < 64

  if 0 <= number < 1 << 64 { u64(number).bit_width() - 1 } else { -1 }
}

spec fn gap_size(range: Range, gap: Int) -> Int { range.skipped(gap) - range.skipped(gap - 1) }

spec fn is_wide_gap(range: Range, gap: Int) -> Bool { gap_size(range, gap) > range.numbers.size }

// The last wide gap before this one. If there's none, it's too far back for any span to reach.
spec fn last_wide(range: Range, gap: Int) -> Int {
  decreases max(gap, 0)
  claim -2 * range.numbers.size - 2 <= result < max(gap, 0)

  if gap <= 0 { return -2 * range.numbers.size - 2 }
  if is_wide_gap(range, gap - 1) { gap - 1 } else { last_wide(range, gap - 1) }
}

// In how many of the span's ranges, itself included, this gap is sure to be the first wide one.
spec fn own_ranges_of(range: Range, from: Int, count: Int, gap: Int) -> Int {
  before = last_wide(range, gap)
  if before < from { log2(count + 1) } else { log2(gap - before + 1) - 1 }
}

spec fn share(range: Range, from: Int, count: Int, gap: Int) -> Int {
  opaque
  if is_wide_gap(range, gap) {
    own_ranges_of(range, from, count, gap) * log2(gap_size(range, gap))
  } else {
    0
  }
}

// The total of the shares of the span's gaps before `limit`.
spec fn shares(range: Range, from: Int, count: Int, limit: Int) -> Int {
  decreases max(limit - from, 0)

  if limit <= from {
    0
  } else {
    shares(range, from, count, limit - 1) + share(range, from, count, limit - 1)
  }
}

spec fn is_span(range: Range, from: Int, count: Int) -> Bool {
  range.is_valid() and 0 <= from and 0 <= count and from + count <= range.numbers.size
}

spec fn spare_in(range: Range, from: Int, count: Int) -> Int {
  range.skipped(from + count) - range.skipped(from - 1)
}

proof fn gap_fits_span(range: Range, from: Int, count: Int, gap: Int) {
  require is_span(range, from, count), from <= gap <= from + count

  claim 0 <= gap_size(range, gap) <= spare_in(range, from, count) < 1 << 64

  range.skipped_rises(from - 1, gap - 1)
}

// A gap has as large a share of its half, apart from the span's first wide gap, which the middle
// number's code pays for.
proof fn share_of_half(
  range: Range,
  from: Int,
  count: Int,
  half_from: Int,
  half_count: Int,
  gap: Int,
) {
  require is_span(range, from, count),
    from <= half_from <= gap <= half_from + half_count <= from + count
  require half_count + 1 >= (count + 1) / 2

  spec is_first = is_wide_gap(range, gap) and last_wide(range, gap) < from
  claim share(range, from, count, gap)
    <= share(range, half_from, half_count, gap)
      + if is_first { log2(spare_in(range, from, count)) } else { 0 }

  if is_wide_gap(range, gap) { gap_fits_span(range, from, count, gap) }
}

proof fn shares_split(range: Range, from: Int, count: Int, limit: Int) {
  require is_span(range, from, count), count > 0, from <= limit <= from + count + 1
  decreases limit - from

  spec (upper, upper_count) = (from + count / 2 + 1, count - count / 2 - 1)
  claim shares(range, from, count, limit)
    <= shares(range, from, count / 2, min(limit, upper))
      + shares(range, upper, upper_count, limit)
      + if last_wide(range, limit) >= from { log2(spare_in(range, from, count)) } else { 0 }

  if limit > from {
    shares_split(range, from, count, limit - 1)
    if limit <= upper {
      share_of_half(range, from, count, from, count / 2, limit - 1)
    } else {
      share_of_half(range, from, count, upper, upper_count, limit - 1)
    }
  }
}

proof fn shares_fit_code(range: Range, from: Int, count: Int) {
  require is_span(range, from, count)
  decreases count

  claim shares(range, from, count, from + count + 1) <= range.span_code(from, count).size

  (middle, spare) = (from + count / 2, spare_in(range, from, count))
  if count == 0 {} else if spare == 0 {} else {
    range.skipped_rises(from - 1, middle)
    range.skipped_rises(middle, from + count)
    shares_split(range, from, count, from + count + 1)
    shares_fit_code(range, from, count / 2)
    shares_fit_code(range, middle + 1, count - count / 2 - 1)
  }
}

// The loop only visits the gaps that start a run, and the last one. The others are empty.

spec fn gaps_seen(numbers: Ascending, runs: Int) -> Int {
  if runs <= 0 { 0 } else { (numbers.runs.get(runs - 1)?.start else numbers.count) + 1 }
}

proof fn empty_gaps(range: Range, low: Int, high: Int) {
  require 0 <= low <= high, every gap in low..high { gap_size(range, gap) == 0 }
  decreases high - low

  claim range.skipped(high - 1) == range.skipped(low - 1)
    and last_wide(range, high) == last_wide(range, low)
  claim shares(range, 0, range.numbers.size, high) == shares(range, 0, range.numbers.size, low)

  if low < high { empty_gaps(range, low, high - 1) }
}

proof fn next_gap(numbers: Ascending, spare: u64, run: Int) {
  require numbers.least_spare() <= spare, 0 <= run <= numbers.runs.size

  spec (range, count) = (numbers.within(spare), numbers.count)
  spec (seen, gap) = (gaps_seen(numbers, run), gaps_seen(numbers, run + 1) - 1)
  spec own = max(min(log2(gap - last_wide(range, gap) + 1) - 1, log2(count + 1)), 0)
  claim range.skipped(gap) == (numbers.runs.get(run)?.skipped else spare)
  claim range.skipped(gap - 1) == range.skipped(seen - 1)
    and last_wide(range, gap) == last_wide(range, seen)
  claim shares(range, 0, count, gap + 1)
    == shares(range, 0, count, seen)
      + if is_wide_gap(range, gap) { own * log2(gap_size(range, gap)) } else { 0 }

  if run > 0 { ascending.runs_are_whole(numbers, run - 1) }
  empty_gaps(range, seen, gap)
  before = last_wide(range, gap)
  prove before >= 0 or before == -2 * count - 2

  prove own == own_ranges_of(range, 0, count, gap)
}
