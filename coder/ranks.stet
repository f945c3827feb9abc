// A carton's ranks, in whichever coding is smaller. One bit says which, and is set for run coding.
// An empty carton has no ranks, and takes no bits here.

import cursor/low_bits { Reader }
import ./ascending { Ascending }
import ./codes { Meter, Writer, put_flag, read_flag }
import ./interpolative
import ./runs

// The ranks have to be below `limit`.
pub inline fn put(edit output: Writer, ranks: Ascending, limit: Size) {
  require ranks.count <= limit, ranks.least_spare() <= limit - ranks.count

  // Each carton uses the smaller of run coding and interpolative coding.
  claim output.written()
    == (old output).written() + ranks.within(limit - ranks.count).smaller_code()

  if ranks.count == 0 { return }
  spare = u64(limit - ranks.count)

  // Run coding nearly always wins, so it's written first, and taken back if it loses.
  start = output.size
  put_flag(edit output, true)
  runs.put(edit output, ranks)
  as_runs = output.size - start - 1
  if as_runs <= interpolative.least_bits(ranks, spare) { return }

  var as_interpolative = Meter.new()
  interpolative.put(edit as_interpolative, ranks, spare)
  if as_runs <= as_interpolative.bits { return }

  output.truncate(start)
  put_flag(edit output, false)
  interpolative.put(edit output, ranks, spare)
}

// Reads `count` ranks that are below `limit`. For each run in turn, passes `add` how many ranks
// are skipped below it, and its length. The first is the run's rank once the lower runs are
// assigned.
pub inline fn read(edit input: Reader, count: Size, limit: Size, add: fn(Size, Size)) {
  require count <= limit

  if count == 0 { return }
  if read_flag(edit input) { return runs.read(edit input, count, limit - count, add) }

  ranks = interpolative.read(edit input, count, u64(limit - count))
  for i, run in ranks.runs { add(Size(run.skipped), ranks.end_of(i) - run.start) }
}
