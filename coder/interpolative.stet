// Binary interpolative coding (Moffat and Stuiver) of numbers that are strictly ascending.
//
// The reader knows how many numbers there are, and a range that holds them. That range is given as
// its `low` end and how many `spare` values it has, which are the ones that aren't among the
// numbers. The middle number is written first, as how many spare values are below it, which is a
// bounded number. That gives each half a narrower range, and the halves follow, lower first. A
// range with no spare values takes no bits, so an unbroken bundle is free.

import cursor/low_bits { Reader }
import ./ascending { Ascending, Run }
import ./codes { Malformed, Output, put_bounded, put_open, read_bounded, read_open }

// Writes numbers whose range starts at 0.
pub inline fn put<O: Output>(edit output: O, numbers: Ascending, spare: u64) {
  put_part(edit output, numbers.runs, Part { from: 0, to: numbers.count, low: 0, high: spare })
}

// The numbers at indexes `from..to`. Their range's spare values are those after the first `low`
// that the whole list skips, up to the first `high`.
data Part { from: Size, to: Size, low: u64, high: u64 }

// `runs` are those that start at indexes `from..=to`.
simd fn put_part<O: Output>(edit output: O, runs: [Run], part: Part) {
  var from = part.from, low = part.low, rest = runs
  while from < part.to and low < part.high {
    count = part.to - from
    if part.high - low == 1 and count < short_count {
      gap = if rest.last() is some(run) and run.skipped > low { run.start - from } else { count }
      code = lone_gap_codes[count * short_count + gap]
      output.put_bits(u64(code), lone_gap_width(count, u64(code)))
      return
    }

    middle = from + count / 2
    split = rest.partition_point(run => run.start <= middle)
    skipped = if split > 0 { rest[split - 1].skipped } else { low }
    put_bounded(edit output, skipped - low, part.high - low)

    // allow(deep-input): Each call halves the list.
    if skipped > low {
      put_part(edit output, rest[..split], Part { from, to: middle, low, high: skipped })
    }

    from = middle + 1
    low = skipped
    rest = rest[split..]
  }
}

// Returns a size that `put` can't beat, which is far less work than measuring it.
//
// A gap of spare values is in one range at each depth, and such a range's middle number takes at
// least log2(gap) bits. A range that's too short to reach back to the gap before isn't shared with
// that one, so nothing is counted twice. Narrow gaps are ignored, as they'd only hide wide ones.
pub inline fn least_bits(numbers: Ascending, spare: u64) -> Int {
  depth = (numbers.count + 1).bit_width() - 1
  var bits = 0, skipped = u64(0), last_counted = -2 * numbers.count - 2
  for i in 0..=numbers.runs.size {
    run = numbers.runs.get(i) else Run { start: numbers.count, skipped: spare }
    gap = run.skipped - skipped
    is_wide = gap > u64(numbers.count)
    own_ranges = min((run.start - last_counted + 1).bit_width() - 2, depth)
    bits += Int(is_wide) * max(own_ranges, 0) * (gap.bit_width() - 1)
    last_counted = if is_wide { run.start } else { last_counted }
    skipped = run.skipped
  }

  bits
}

// Reads `count` numbers whose range starts at 0. The whole range has to fit in a u64.
pub fn read(edit input: Reader, count: Size, spare: u64) -> Ascending {
  var runs: List<Run> = [Run { start: 0, skipped: 0 }]
  read_part(edit input, edit runs, Part { from: 0, to: count, low: 0, high: spare })

  // A gap at either end of the range leaves a run with no numbers.
  if runs.get(1)?.start == 0 { runs.remove(0) }
  if runs.last()?.start == count { runs.pop() }
  Ascending { runs, count }
}

// Adds a run for each gap.
simd fn read_part(edit input: Reader, edit runs: List<Run>, part: Part) {
  var from = part.from, low = part.low
  while low < part.high {
    count = part.to - from
    if part.high - low == 1 and count < short_count {
      upcoming = input.peek()
      input.skip(lone_gap_width(count, upcoming))
      gap = lone_gaps[count * short_count + Int(upcoming % short_count)]
      runs.push(Run { start: from + gap, skipped: part.high })
      return
    }

    if count == 0 {
      runs.push(Run { start: from, skipped: part.high })
      return
    }

    middle = from + count / 2
    skipped = low + read_bounded(edit input, part.high - low)

    // allow(deep-input): Each call halves the list.
    if skipped > low {
      read_part(edit input, edit runs, Part { from, to: middle, low, high: skipped })
    }

    from = middle + 1
    low = skipped
  }
}

// Writes numbers whose range the reader doesn't know. Two open numbers give the lowest, and how
// many values are missing between it and the highest. Those two numbers are the bounds for the
// rest.
pub fn put_set<O: Output>(edit output: O, numbers: Ascending) {
  low = numbers.runs.first()?.skipped else return
  put_open(edit output, low)
  if numbers.count == 1 { return }

  high = numbers.runs[numbers.runs.size - 1].skipped
  put_open(edit output, high - low)
  put_part(edit output, numbers.runs[1..], Part { from: 1, to: numbers.count - 1, low, high })
}

pub fn read_set(edit input: Reader, count: Size) -> Ascending {
  if count == 0 { return Ascending {} }
  low = read_open(edit input)
  var runs: List<Run> = [Run { start: 0, skipped: low }]
  if count > 1 {
    spare = read_open(edit input)
    if i128(low) + i128(spare) + count - 1 > u64.max_value() { fail Malformed {} }
    read_part(edit input, edit runs, Part { from: 1, to: count - 1, low, high: low + spare })
  }

  Ascending { runs, count }
}

// Most of a shipment's code is for short ranges that lack just one value, a reject. Each of their
// middle numbers takes one bit, which is set if that gap is below it, so a table has the whole
// code.
const short_count = 128

// Entry `count * short_count + gap` is the code for `count` numbers, of which `gap` are below the
// gap.
const lone_gap_codes: List<u8> = List.filled_by(short_count * short_count, i => {
  lone_gap_code(i / short_count, i % short_count)
})

// Entry `count * short_count + bits` is the gap for the code that those bits start with.
const lone_gaps: List<u8> =
  List.filled_by(short_count * short_count, i => { lone_gap(i / short_count, i % short_count) })

fn lone_gap(count: Size, bits: Size) -> u8 {
  var from = 0, to = count
  for bit in 0..7 {
    if from == to { break }
    middle = from + (to - from) / 2
    if (bits >> bit) & 1 == 1 { to = middle } else { from = middle + 1 }
  }

  u8(from)
}

fn lone_gap_code(count: Size, gap: Size) -> u8 {
  var code = u8(0), from = 0, to = count
  for bit in 0..7 {
    if from == to { break }
    middle = from + (to - from) / 2
    if gap <= middle {
      code |= u8(1) << bit
      to = middle
    } else {
      from = middle + 1
    }
  }

  code
}

// Returns the width of the code that `bits` starts with. The gap has `count + 1` places to be in,
// and each bit halves that, rounding up if it's set, until there's one.
inline fn lone_gap_width(count: Size, bits: u64) -> Int {
  require count < short_count

  places = count + 1
  short = places.bit_width() - 1
  short - 1 + ((places + Int(bits & ((u64(1) << short) - 1))) >> short)
}
