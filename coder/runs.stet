// Run coding of ranks that are strictly ascending. The reader knows how many there are, and each
// run of consecutive ranks is written as:
//
//   open     how far it starts above the lowest rank that it could. That's 0 for the first run, and
//            otherwise leaves a gap of one after the run before
//   1 bit    whether it has all the ranks that are left. This is omitted if only one is
//   bounded  its length less 1, unless it has all that are left

import cursor/low_bits { Reader }
import ./ascending { Ascending }
import ./codes {
  Malformed, Output, is_next, moves_on, passed, stream, put_bounded, put_flag, put_open,
  read_bounded, read_flag, read_open,
}
import ./format { Range, bounded_code, is_at, open_code, run_code, run_end }
import ./stretches { Stretch, are_ranks, picks_of, repeated }

part proofs/runs

pub inline fn put<O: Output>(edit output: O, ranks: Ascending) {
  claim output.written() == (old output).written() + run_code(ranks.numbers(), 0)

  spec numbers = ranks.numbers()
  var least_skipped = u64(0)
  for i, run in ranks.runs {
    spec from = ranks.runs.get(i)?.start else ranks.count

    invariant output.written() + run_code(numbers, from)
      == (old output).written() + run_code(numbers, 0)
    invariant from == ranks.count
      or least_skipped == if from == 0 { 0 } else { numbers[from - 1] + 2 - from }

    proof ascending.runs_are_whole(ranks, i)
    left = ranks.count - run.start
    put_open(edit output, run.skipped - least_skipped)
    if i == ranks.runs.size - 1 {
      output.put_bits(1, Int(left > 1))
      return
    }

    put_flag(edit output, false)
    put_bounded(edit output, u64(ranks.end_of(i) - run.start - 1), u64(left - 2))
    least_skipped = run.skipped + 1
  }
}

// Adds a stretch for each run, with how many ranks are skipped below it. Fails if that's ever more
// than `spare`.
pub inline fn read(edit input: Reader, count: Size, spare: Int, edit runs: List<Stretch>) {
  require -1 <= spare <= 1 << 56
  claim moves_on(old input, input)
  claim if succeeds {
    (old runs).is_prefix_of(runs) and are_ranks(runs[old runs.size..], count, spare)
  }

  claim every range: Range {
    if range.has_shape(count, spare) and is_next(old input, run_code(range.numbers, 0)) {
      succeeds
        and passed(old input, input, run_code(range.numbers, 0))
        and picks_of(runs[old runs.size..]) == range.picks()
    }
  }

  claim never panics
  claim terminates

  spec (start, first) = (input, runs.size)
  var left = count, least_skipped = 0
  while left > 0 {
    invariant moves_on(start, input) and 0 <= least_skipped <= spare + 1 and left <= count
    invariant (old runs).is_prefix_of(runs) and are_ranks(runs[first..], count - left, spare)
    invariant every range: Range {
      if is_coded(range, count, spare, start) {
        has_read(range, start, input.position, picks_of(runs[first..]), least_skipped)
      }
    }

    spec (at, picks) = (input.position, picks_of(runs[first..]))
    prove every range: Range {
      if is_coded(range, count, spare, start) {
        is_run_at(range, stream(start), at, count - left, least_skipped)
      }
    } by {
      next_run(range, start, at, picks, least_skipped)
    }

    gap = read_open(edit input)
    if i128(gap) > spare - least_skipped { fail Malformed {} }
    skipped = least_skipped + Int(gap)
    is_last = left == 1 or read_flag(edit input)
    length = if is_last { left } else { Int(read_bounded(edit input, u64(left - 2))) + 1 }

    prove every range: Range {
      if is_coded(range, count, spare, start) {
        has_read(range, start, input.position, picks + repeated(skipped, length), skipped + 1)
      }
    } by {
      run_is_read(range, start, at, picks, least_skipped, input.position, skipped, length)
    }

    runs.push(Stretch { first: skipped, length })
    least_skipped = skipped + 1
    left -= length
  }
}
