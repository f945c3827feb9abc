// Why reading a range's run coding gives its numbers back.

part of runs

spec fn is_coded(range: Range, count: Int, spare: Int, start: Reader) -> Bool {
  range.has_shape(count, spare) and is_next(start, run_code(range.numbers, 0))
}

// Whether some whole runs have been read, and the code of the rest is at `at`.
spec fn has_read(range: Range, start: Reader, at: Int, picks: [Int], least_skipped: Int) -> Bool {
  rest = run_code(range.numbers, picks.size)
  picks.is_prefix_of(range.picks())
    and is_at(stream(start), at, rest)
    and at + rest.size == start.position + run_code(range.numbers, 0).size
    and least_skipped == if picks.size == 0 { 0 } else { range.skipped(picks.size - 1) + 1 }
    and (picks.size == range.numbers.size or least_skipped <= range.skipped(picks.size))
}

// Whether each field of the run from index `from` is where the reader looks for it.
spec fn is_run_at(range: Range, stream: [Bool], at: Int, from: Int, least_skipped: Int) -> Bool {
  if not (0 <= from < range.numbers.size) { return false }
  (left, length) = (range.numbers.size - from, run_end(range.numbers, from) - from)
  gap = range.skipped(from) - least_skipped
  0 <= gap < 1 << 64
    and left <= 1 << 56
    and range.skipped(from) <= range.spare
    and is_at(stream, at, open_code(u64(gap)))
    and (left == 1 or is_at(stream, at + open_code(gap).size, [length == left]))
    and (length == left
      or is_at(stream, at + open_code(gap).size + 1, bounded_code(u64(length - 1), left - 2)))
}

proof fn next_run(range: Range, start: Reader, at: Int, picks: [Int], least_skipped: Int) {
  require range.is_valid(),
    has_read(range, start, at, picks, least_skipped),
    picks.size < range.numbers.size

  claim is_run_at(range, stream(start), at, picks.size, least_skipped)

  range.skipped_rises(picks.size - 1, picks.size)
}

proof fn run_is_read(
  range: Range,
  start: Reader,
  at: Int,
  picks: [Int],
  least_skipped: Int,
  end: Int,
  skipped: Int,
  length: Int,
) {
  require range.is_valid(),
    has_read(range, start, at, picks, least_skipped),
    picks.size < range.numbers.size
  require skipped == range.skipped(picks.size),
    picks.size + length == run_end(range.numbers, picks.size)

  spec left = range.numbers.size - picks.size

  require end
    == at
      + open_code(skipped - least_skipped).size
      + Int(left > 1)
      + if length < left { bounded_code(length - 1, left - 2).size } else { 0 }

  claim has_read(range, start, end, picks + repeated(skipped, length), skipped + 1)

  prove (picks + repeated(skipped, length)).is_prefix_of(range.picks())
}
