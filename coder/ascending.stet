// Strictly ascending numbers, held as runs of consecutive ones. Serial numbers and ranks both come
// in long runs, so the coders work a run at a time and never visit each shirt.

// From index `start` until the next run's, each number is its own index plus `skipped`. So
// `skipped` is how many lower values aren't in the list, and it rises from each run to the next.
pub data Run { start: Size, skipped: u64 }

pub data Ascending { runs: List<Run> = [], count: Size = 0 }

pub fn Ascending.of(numbers: [u64]) -> Ascending {
  var list = Ascending {}
  for number in numbers { list.add(number, 1) }
  list
}

pub inline fn Ascending.clear(edit self) {
  @runs.clear()
  @count = 0
}

// Adds `length` consecutive numbers, which have to be above all the others.
pub inline fn Ascending.add(edit self, first: u64, length: Size) {
  require length > 0

  skipped = first - u64(@count)
  joins_last = @runs.last() is some(last) and last.skipped == skipped

  // Whether it joins the last run is hard to predict, so this takes no branch.
  @runs.push(Run { start: @count, skipped })
  @runs.truncate(@runs.size - Int(joins_last))
  @count += length
}

// Returns the index after the last number of a run.
pub inline fn Ascending.end_of(self, run: Size) -> Size {
  if run + 1 < @runs.size { @runs[run + 1].start } else { @count }
}
