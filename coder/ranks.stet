// A carton's ranks, in whichever coding is smaller. One bit says which, and is set for run coding.
// An empty carton has no ranks, and takes no bits here.

import cursor/low_bits { Reader }
import ./ascending { Ascending }
import ./codes { Meter, Writer, is_next, moves_on, passed, put_flag, read_flag }
import ./format { Range, run_code }
import ./interpolative
import ./runs
import ./stretches { Stretch, are_ranks, picks_of }

// The ranks have to be below `limit`.
pub inline fn put(edit output: Writer, ranks: Ascending, limit: Size) {
  require ranks.count <= limit, ranks.least_spare() <= limit - ranks.count

  // Each carton uses the smaller of run coding and interpolative coding.
  spec range = ranks.within(limit - ranks.count)
  claim output.written() == (old output).written() + range.smaller_code()
  claim ranks.count == 0
    or output.size - old output.size
      == 1 + min(run_code(range.numbers, 0).size, range.interpolative_code().size)

  if ranks.count == 0 { return }
  spare = u64(limit - ranks.count)

  // Run coding nearly always wins, so it's written first, and taken back if it loses.
  start = output.size
  put_flag(edit output, true)
  runs.put(edit output, ranks)
  as_runs = output.size - start - 1
  if as_runs <= interpolative.least_bits(ranks, spare) { return }

  var as_interpolative = Meter.new()
  interpolative.put(edit as_interpolative, ranks, spare)
  if as_runs <= as_interpolative.bits { return }

  output.truncate(start)
  put_flag(edit output, false)
  interpolative.put(edit output, ranks, spare)
}

// Reads `count` ranks that are below `limit`, and adds a stretch for each run. That starts at the
// run's rank once the lower runs are assigned.
pub inline fn read(edit input: Reader, count: Size, limit: Size, edit found: List<Stretch>) {
  require count <= limit
  claim moves_on(old input, input)
  claim if succeeds {
    (old found).is_prefix_of(found) and are_ranks(found[old found.size..], count, limit - count)
  }

  claim every range: Range {
    if range.has_shape(count, limit - count) and is_next(old input, range.smaller_code()) {
      succeeds
        and passed(old input, input, range.smaller_code())
        and picks_of(found[old found.size..]) == range.picks()
    }
  }

  claim never panics
  claim terminates

  if count == 0 { return }
  if read_flag(edit input) {
    return runs.read(edit input, count, limit - count, edit found)
  }

  add_runs(
    interpolative.read(edit input, count, u64(limit - count)),
    proof_only(limit - count),
    edit found,
  )
}

inline fn add_runs(ranks: Ascending, spare: ProofOnly<Size>, edit found: List<Stretch>) {
  proved require ranks.least_spare() <= spare
  claim (old found).is_prefix_of(found) and are_ranks(found[old found.size..], ranks.count, spare)
  claim picks_of(found[old found.size..]) == ranks.within(spare).picks()
  claim never panics

  spec (first, picks) = (found.size, ranks.within(spare).picks())
  for i, run in ranks.runs {
    spec done = ranks.runs.get(i)?.start else ranks.count

    invariant picks_of(found[first..]) == picks[..done]

    proof ascending.runs_are_whole(ranks, i)
    stretch = Stretch { first: Size(run.skipped), length: ranks.end_of(i) - run.start }
    found.push(stretch)
  }
}
