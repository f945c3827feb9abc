// Binary interpolative coding (Moffat and Stuiver) of numbers that are strictly ascending.
//
// The reader knows how many numbers there are, and a range that holds them. That range is given by
// how many values are `skipped` below it and how many `spare` values it has, which are the ones
// that aren't among the numbers. The middle number is written first, as how many spare values are
// below it, which is a bounded number. That gives each half a narrower range, and the halves
// follow, lower first. A range with no spare values takes no bits, so an unbroken bundle is free.

import parallel
import cursor/low_bits { Reader }
import ./ascending { Ascending, Run, rise, skipped_at }
import ./codes {
  Malformed, Output, Writer, is_next, moves_on, passed, peek, skip, stream, put_bounded, put_open,
  read_bounded, read_open,
}
import ./format { Range, binary, bounded_code, is_at, set_code, tight_range }

part proofs/spans, proofs/span_codes, proofs/span_reading, proofs/least_bits

// The `count` numbers from index `from`, and how many spare values their range has.
data Span { from: Size, count: Size, spare: u64 }

// Whether the range's spare values are all in one gap, whose code is in a table.
inline fn Span.is_one_gap(self) -> Bool {
  claim result == (@count == 0 or (@spare == 1 and @count < short_count))

  // This is only for speed. It's one comparison, where `or` and `and` could each add a branch
  // that's hard to predict. The bound is `short_count` if one value is spare, and otherwise 1.
  @count < 1 + (short_count - 1) * Int(@spare == 1)
}

// The upper halves that have spare values, and are still to be coded. Each is at most half the size
// of the one before.
const max_waiting = 57

type Waiting = [Span; max_waiting]

inline fn none_waiting() -> Waiting { [Span { from: 0, count: 0, spare: 0 }; max_waiting] }

inline fn Span.middle(self) -> Size { @from + @count / 2 }

// `below` is how many spare values are below the middle number.
inline fn Span.halves(self, below: u64) -> (Span, Span) {
  lower = Span { from: @from, count: @count / 2, spare: below }
  (lower, Span { from: @middle() + 1, count: @count - lower.count - 1, spare: @spare - below })
}

// Moves on to the first half that has spare values. It's hard to predict which that is, so this
// takes no branch, and the coders don't use recursion.
inline fn Span.descend(edit self, below: u64, edit waiting: Waiting, edit depth: Size) {
  require depth < max_waiting
  claim depth <= max_waiting
    and if (old self).can_split(below) {
      self == (old self).next(below)
        and waiting[..depth] == (old self).leaves(below, (old waiting)[..old depth])
    }

  (lower, upper) = @halves(below)
  waiting[depth] = upper
  depth += Int((below > 0) & (upper.spare > 0))
  @from = if below > 0 { lower.from } else { upper.from }
  @count = if below > 0 { lower.count } else { upper.count }
  @spare = if below > 0 { lower.spare } else { upper.spare }
}

// Writes numbers whose range starts at 0.
pub inline fn put<O: Output>(edit output: O, numbers: Ascending, spare: u64) {
  require numbers.least_spare() <= spare
  claim output.written() == (old output).written() + numbers.within(spare).interpolative_code()

  // The first run follows no gap if it starts the range.
  first = Int(numbers.runs.first()?.skipped == 0)
  proof runs_follow_gaps(numbers, spare, first, 0, numbers.count)
  whole = Span { from: 0, count: numbers.count, spare }
  put_span(edit output, numbers.runs[first..], whole, 0, proof_only(numbers.within(spare)))
}

// `runs` are those that follow a gap in the range.
simd fn put_span<O: Output>(
  edit output: O,
  runs: [Run],
  whole: Span,
  skipped_before: u64,
  range: ProofOnly<Range>,
) {
  proved require whole.is_in(range, skipped_before)
    and are_gaps(runs, range, whole.from, whole.end())
  claim output.written() == (old output).written() + whole.code(range)
  claim terminates

  var span = whole, skipped = skipped_before, rest = runs, waiting = none_waiting(), depth: Size = 0
  while span.spare > 0 {
    // The spans to come are in order, and `rest` has a run for each of their gaps.
    invariant depth <= max_waiting
      and is_walk(whole, span, waiting[..depth], skipped - skipped_before)
      and are_gaps(rest, range, span.from, whole.end())
    invariant is_walk_in(range, whole, span, waiting[..depth], skipped)
    invariant output.written() + code_to_come(range, span, waiting[..depth])
      == (old output).written() + whole.code(range)
    decreases (whole.end() - span.from, span.count)

    proof walk_moves_on(whole, span, waiting[..depth], skipped - skipped_before)
    if span.is_one_gap() {
      gap = if rest.first() is some(run) { run.start - span.from } else { span.count }
      proof {
        first_run_is_gap(rest, range, span, skipped, whole.end(), gap)
        lone_gap_is_coded(range, span, skipped, gap)
        code_moves_on(range, whole, span, waiting[..depth], skipped)
      }

      code = u64(lone_gaps.codes[span.count * short_count + gap])
      output.put_bits(code, lone_gap_width(span.count, code))
      if depth == 0 { return }
      proof gaps_skip(rest[1..], range, span.end() + 1, waiting[depth - 1].from, whole.end())
      skipped += span.spare
      rest = rest[1..]
      depth -= 1
      span = copy waiting[depth]
    } else {
      started = count_started(rest, span.middle())
      below = if started > 0 { rest[started - 1].skipped - skipped } else { 0 }
      proof {
        gaps_split(rest, range, span.from, span.middle(), whole.end(), started)
        walk_descends(whole, span, waiting[..depth], skipped - skipped_before, below)
        code_descends(range, whole, span, waiting[..depth], skipped, below)
        gaps_skip(rest, range, span.from, span.next(below).from, whole.end())
      }

      put_bounded(edit output, below, span.spare)
      span.descend(below, edit waiting, edit depth)
    }
  }
}

// Returns how many of the runs start at or before `index`, which is nearly always a few.
inline fn count_started(runs: [Run], index: Size) -> Size {
  proved require rise(runs)
  claim result <= runs.size and every i in 0..runs.size { (i < result) == (runs[i].start <= index) }

  if runs.size > 8 and runs[8].start > index {
    var count = 0
    for k in 0..8 { count += Int(runs[k].start <= index) }

    return count
  }

  var limit = 16
  while limit < runs.size and runs[limit].start <= index { limit *= 2 }
  runs.first_items(limit).partition_point(run => run.start <= index)
}

// Returns a size that `put` can't beat, which is far less work than measuring it.
//
// A gap of spare values is in one range at each depth, and such a range's middle number takes at
// least log2(gap) bits. A range that's too short to reach back to the gap before isn't shared with
// that one, so nothing is counted twice. Narrow gaps are ignored, as they'd only hide wide ones.
pub inline fn least_bits(numbers: Ascending, spare: u64) -> Int {
  require numbers.least_spare() <= spare
  claim result <= numbers.within(spare).interpolative_code().size

  spec range = numbers.within(spare)
  proof {
    ascending.fits_range(numbers, spare)
    shares_fit_code(range, 0, numbers.count)
  }

  depth = (numbers.count + 1).bit_width() - 1
  var bits = 0, skipped = u64(0), last_counted = out_of_reach(numbers.count)
  for i in 0..numbers.runs.size + 1 {
    spec seen = gaps_seen(numbers, i)

    invariant skipped == range.skipped(seen - 1) and last_counted == last_wide(range, seen)
    invariant bits == shares(range, 0, numbers.count, seen)

    proof next_gap(numbers, spare, i)
    run = numbers.runs.get(i) else Run { start: numbers.count, skipped: spare }
    gap = run.skipped - skipped
    is_wide = gap > u64(numbers.count)
    own_ranges = min((run.start - last_counted + 1).bit_width() - 2, depth)
    bits += Int(is_wide) * max(own_ranges, 0) * (gap.bit_width() - 1)
    last_counted = if is_wide { run.start } else { last_counted }
    skipped = run.skipped
  }

  bits
}

// Where `least_bits` takes the gap before the first one to be. A gap gets one range fewer than log2
// of its distance from the one before, so from here even a gap at index 0 gets one at every depth.
// This isn't tuning: the proof's `last_wide` has to start at the same index.
inline fn out_of_reach(count: Size) -> Int { -2 * (count + 1) }

// Reads `count` numbers whose range starts at 0. The whole range has to fit in a u64.
internal fn read(edit input: Reader, count: Size, spare: u64) -> Ascending {
  proved require count > 0 and count + spare <= 1 << 64
  claim moves_on(old input, input)
  claim if succeeds { result.count == count and result.least_spare() <= spare }
  claim every range: Range {
    if range.has_shape(count, spare) and is_next(old input, range.interpolative_code()) {
      succeeds
        and passed(old input, input, range.interpolative_code())
        and result.within(spare) == range
    }
  }

  claim never panics
  claim terminates

  var runs: List<Run> = [Run { start: 0, skipped: 0 }]
  read_span(edit input, edit runs, Span { from: 0, count, spare }, 0)

  // A gap at either end of the range leaves a run with no numbers.
  if runs.get(1)?.start == 0 {
    proof first_run_is_unused(runs)
    runs.remove(0)
  }

  if runs.last()?.start == count { runs.pop() }
  Ascending.of_runs(runs, count)
}

// Adds a run for each gap.
simd fn read_span(edit input: Reader, edit runs: List<Run>, whole: Span, skipped_before: u64) {
  proved require runs == [Run { start: 0, skipped: skipped_before }]
  proved require whole.end() <= 1 << 56 and skipped_before + whole.spare < 1 << 64
  claim if succeeds {
    has_gaps(runs, whole, whole.end() + 1, skipped_before, skipped_before + whole.spare)
  }

  claim moves_on(old input, input)
  claim every range: Range {
    if is_coded(range, whole, skipped_before, old input) {
      succeeds
        and passed(old input, input, whole.code(range))
        and agree(runs, range, whole.from, whole.end() + 1)
    }
  }

  claim never panics
  claim terminates

  spec start = input
  var span = whole, skipped = skipped_before, waiting = none_waiting(), depth: Size = 0
  while span.spare > 0 {
    invariant is_walk(whole, span, waiting[..depth], skipped - skipped_before)
    invariant has_gaps(runs, whole, span.from, skipped_before, skipped)
    invariant every range: Range {
      if is_coded(range, whole, skipped_before, start) {
        has_read(range, whole, start, input.position, span, waiting[..depth], skipped, runs)
      }
    }

    decreases (input.remaining(), depth)

    spec (at, stack, before) = (input.position, waiting[..depth], runs)
    proof walk_moves_on(whole, span, stack, skipped - skipped_before)
    if span.is_one_gap() {
      upcoming = peek(input, 7)
      width = lone_gap_width(span.count, upcoming)
      proof lone_gap_is_inside(span.count, Int(upcoming % short_count))
      gap = lone_gaps.gaps[span.count * short_count + Int(upcoming % short_count)]
      run = Run { start: span.from + gap, skipped: skipped + span.spare }
      prove every range: Range {
        if is_coded(range, whole, skipped_before, start) {
          has_read_gap(range, whole, start, at + width, stack, before + [run], run.skipped)
        }
      } by {
        reads_lone_gap(range, whole, start, at, span, stack, skipped, before, upcoming, run)
      }

      skip(edit input, width)
      skipped = run.skipped
      runs.push(run)
      if depth == 0 { return }
      depth -= 1
      span = copy waiting[depth]
    } else {
      prove every range: Range {
        if is_coded(range, whole, skipped_before, start) {
          reads_middle(range, whole, start, at, span, stack, skipped, runs)
        }
      } by {
        middle_is_next(range, whole, start, at, span, stack, skipped, runs)
      }

      below = read_bounded(edit input, span.spare)
      proof walk_descends(whole, span, stack, skipped - skipped_before, below)
      span.descend(below, edit waiting, edit depth)
    }
  }

  prove every range: Range {
    if is_coded(range, whole, skipped_before, start) {
      agree(runs, range, whole.from, whole.end() + 1)
    }
  } by {
    last_run_goes_on(runs, range, whole.from, whole.from, whole.end() + 1)
  }
}

// Writes numbers whose range the reader doesn't know. Two open numbers give the lowest, and how
// many values are missing between it and the highest. Those two numbers are the bounds for the
// rest.
pub fn put_set(edit output: Writer, numbers: Ascending, job_size: Size = runs_in_job) {
  claim output.written() == (old output).written() + set_code(numbers.numbers())

  proof ascending.fits_range(numbers, numbers.least_spare())
  low = numbers.runs.first()?.skipped else return
  put_open(edit output, low)
  if numbers.count == 1 { return }

  high = numbers.runs[numbers.runs.size - 1].skipped
  put_open(edit output, high - low)
  inside = Span { from: 1, count: numbers.count - 2, spare: high - low }
  proof runs_follow_gaps(numbers, high, 1, 1, numbers.count - 1)
  range: ProofOnly<Range> = proof_only(numbers.within(high))
  put_in_jobs(
    edit output,
    Job { runs: numbers.runs[1..], span: inside, skipped: low, range },
    job_size,
  )
}

const runs_in_job = 8000

// A span, and the runs that follow its gaps.
type Job { runs: [Run], span: Span, skipped: u64, range: ProofOnly<Range> }
  claim @span.is_in(@range, @skipped) and are_gaps(@runs, @range, @span.from, @span.end())

// Does what `put_span` does, with the halves of a large range side by side.
fn put_in_jobs(edit output: Writer, job: Job, job_size: Size) {
  require job_size > 0
  claim output.written() == (old output).written() + job.span.code(job.range)
  claim terminates
  decreases job.span.count

  Job { runs, span, skipped, range } = job
  if runs.size <= job_size { return put_span(edit output, runs, span, skipped, range) }
  started = count_started(runs, span.middle())
  below = if started > 0 { runs[started - 1].skipped - skipped } else { 0 }
  proof gaps_split(runs, range, span.from, span.middle(), span.end(), started)

  put_bounded(edit output, below, span.spare)

  (lower_span, upper_span) = span.halves(below)
  lower = Job { runs: runs[..started], span: lower_span, skipped, range }
  upper = Job { runs: runs[started..], span: upper_span, skipped: skipped + below, range }

  // allow(deep-input): Each call halves the list.
  (_, rest) = parallel.both_complete(
    () => put_in_jobs(edit output, lower, job_size),
    () => {
      var piece = Writer.new()
      put_in_jobs(edit piece, upper, job_size)
      piece
    },
  )

  output.append(rest)
}

pub fn read_set(edit input: Reader, count: Size) -> Ascending {
  claim moves_on(old input, input) and if succeeds { result.count == count }
  claim every range: Range {
    if is_set(range, count) and is_next(old input, set_code(range.numbers)) {
      succeeds
        and passed(old input, input, set_code(range.numbers))
        and result.numbers() == range.numbers
    }
  }

  claim never panics
  claim terminates

  if count == 0 { return Ascending.new() }

  low = read_open(edit input)
  var runs: List<Run> = [Run { start: 0, skipped: low }]
  if count > 1 {
    spare = read_open(edit input)
    if i128(low) + i128(spare) + count - 1 > u64.max_value() { fail Malformed {} }
    read_span(edit input, edit runs, Span { from: 1, count: count - 2, spare }, low)
  }

  proof ascending.in_run(runs, 0, 0)
  Ascending.of_runs(runs, count)
}

// Whether the range ends with the last of its numbers, which is a u64.
pub spec fn is_set(range: Range, count: Int) -> Bool {
  range.is_valid()
    and range.numbers.size == count
    and range == tight_range(range.numbers)
    and range.spare + count <= 1 << 64
}

// Most of a shipment's code is for short ranges that lack just one value, a reject. Each of their
// middle numbers takes one bit, which is set if that gap is below it, so a table has the whole
// code.
const short_count = 128

const entries = short_count * short_count

type LoneGaps {
  // Entry `count * short_count + gap` is the code for `count` numbers, of which `gap` are below the
  // gap.
  codes: List<u8>,

  // Entry `count * short_count + bits` is the gap for the code that those bits start with.
  gaps: List<u8>,
}
  claim @codes.size == entries and @gaps.size == entries
  claim every i in 0..entries { @codes[i] == lone_gap_code(i / short_count, i % short_count) }
  claim every i in 0..entries { @gaps[i] == lone_gap(i / short_count, i % short_count) }

const lone_gaps: LoneGaps = LoneGaps.new()

fn LoneGaps.new() -> LoneGaps {
  LoneGaps {
    codes: List.filled_by(entries, i => lone_gap_code(i / short_count, i % short_count)),
    gaps: List.filled_by(entries, i => lone_gap(i / short_count, i % short_count)),
  }
}

fn lone_gap(count: Size, bits: Size) -> u8 {
  require count < short_count
  claim result == gap_of_bits(count, u64(bits))

  var from = 0, to = count
  for bit in 0..7 {
    invariant 0 <= from <= to <= count and to - from < short_count >> bit
    invariant from + gap_of_bits(to - from, u64(bits) >> bit) == gap_of_bits(count, u64(bits))

    if from == to { break }
    middle = from + (to - from) / 2
    if (bits >> bit) & 1 == 1 { to = middle } else { from = middle + 1 }
  }

  u8(from)
}

fn lone_gap_code(count: Size, gap: Size) -> u8 {
  var code = u8(0), from = 0, to = count
  for bit in 0..7 {
    if from == to { break }
    middle = from + (to - from) / 2
    if gap <= middle {
      code |= u8(1) << bit
      to = middle
    } else {
      from = middle + 1
    }
  }

  code
}

// Returns the width of the code that `bits` starts with. The gap has `count + 1` places to be in,
// and each bit halves that, rounding up if it's set, until there's one.
inline fn lone_gap_width(count: Size, bits: u64) -> Size {
  require count < short_count
  claim result <= 7 and (result == 0) == (count == 0) by bits

  places = count + 1
  short = places.bit_width() - 1
  short - 1 + ((places + Int(bits & ((u64(1) << short) - 1))) >> short)
}
