// A carton's ranks, in whichever coding is smaller. One bit says which, and is set for run coding.
// An empty carton has no ranks, and takes no bits here.

import cursor/low_bits { Reader }
import ./ascending { Ascending }
import ./codes { Meter, Writer, put_flag, read_flag }
import ./interpolative
import ./runs

// The ranks have to be below `limit`.
pub inline fn put(edit output: Writer, ranks: Ascending, limit: Size) {
  require ranks.count <= limit

  if ranks.count == 0 { return }
  spare = u64(limit - ranks.count)

  // Run coding nearly always wins, so it's written first, and taken back if it loses.
  start = output.size
  put_flag(edit output, true)
  runs.put(edit output, ranks)
  as_runs = output.size - start - 1
  if as_runs <= interpolative.least_bits(ranks, spare) { return }

  var as_interpolative = Meter {}
  interpolative.put(edit as_interpolative, ranks, spare)
  if as_runs <= as_interpolative.bits { return }

  output.truncate(start)
  put_flag(edit output, false)
  interpolative.put(edit output, ranks, spare)
}

// Fills `ranks` with numbers that are strictly ascending, and below `limit`.
pub fn read(edit input: Reader, edit ranks: [u64], limit: Size) {
  require ranks.size <= limit

  if ranks.is_empty() { return }
  if read_flag(edit input) {
    runs.read(edit input, edit ranks, limit)
  } else {
    interpolative.read(edit input, edit ranks, 0, u64(limit - ranks.size))
  }
}
