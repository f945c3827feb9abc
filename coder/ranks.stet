// A carton's ranks, in whichever coding is smaller. One bit says which, and is set for run coding.
// An empty carton has no ranks, and takes no bits here.

import cursor/low_bits { Reader, Writer }
import ./codes { Meter, put_flag, read_flag }
import ./interpolative
import ./runs

// The ranks have to be strictly ascending, and below `limit`.
pub fn put(edit output: Writer, ranks: [u64], limit: Size) {
  require ranks.size <= limit

  if ranks.is_empty() { return }
  spare = u64(limit - ranks.size)

  var as_runs = Meter {}, as_interpolative = Meter {}
  runs.put(edit as_runs, ranks)
  interpolative.put(edit as_interpolative, ranks, 0, spare)

  uses_runs = as_runs.bits <= as_interpolative.bits
  put_flag(edit output, uses_runs)
  if uses_runs {
    runs.put(edit output, ranks)
  } else {
    interpolative.put(edit output, ranks, 0, spare)
  }
}

// Fills `ranks` with numbers that are strictly ascending, and below `limit`.
pub fn read(edit input: Reader, edit ranks: [u64], limit: Size) {
  require ranks.size <= limit

  if ranks.is_empty() { return }
  if read_flag(edit input) {
    runs.read(edit input, edit ranks, limit)
  } else {
    interpolative.read(edit input, edit ranks, 0, u64(limit - ranks.size))
  }
}
