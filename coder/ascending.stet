// Strictly ascending numbers, held as runs of consecutive ones. Serial numbers and ranks both come
// in long runs, so the coders work a run at a time and never visit each shirt.

import ./format { Range }

// From index `start` until the next run's, each number is its own index plus `skipped`. So
// `skipped` is how many lower values aren't in the list, and it rises from each run to the next.
pub data Run { start: Size, skipped: u64 }

pub type Ascending { pub readonly runs: List<Run> = [], pub readonly count: Size = 0 }
  claim are_runs(@runs, @count)

pub spec fn are_runs(runs: [Run], count: Int) -> Bool {
  rise(runs)
    and if runs.size == 0 {
      count == 0
    } else {
      runs[0].start == 0
        and runs[runs.size - 1].start < count
        and runs[runs.size - 1].skipped + count <= 1 << 64
    }
}

pub spec fn rise(runs: [Run]) -> Bool {
  every j in 0..runs.size {
    every i in 0..j {
      runs[i].start < runs[j].start and runs[i].skipped < runs[j].skipped
    }
  }
}

// The numbers that the runs stand for.
pub spec fn Ascending.numbers(self) -> [Int] {
  opaque

  claim result.size == @count
  claim every i in 0..@count { result[i] == i + skipped_at(@runs, i) }

  range_list(0, @count).map(i => i + skipped_at(@runs, i))
}

// What the last run to start at or before this index has skipped.
pub spec fn skipped_at(runs: [Run], index: Int) -> Int {
  claim result >= 0

  last = runs.last() else return 0
  if last.start <= index { last.skipped } else { skipped_at(runs[..runs.size - 1], index) }
}

// A run's numbers are consecutive, and it's as long as it can be.
pub proof fn runs_are_whole(list: Ascending, run: Size) {
  require run < list.runs.size

  spec (start, end, numbers) = (list.runs[run].start, list.end_of(run), list.numbers())
  claim start < end <= list.count
  claim every i in start..end { numbers[i] == list.runs[run].skipped + i }
  claim start == 0 or numbers[start - 1] + 1 < numbers[start]
  claim end == list.count or numbers[end - 1] + 1 < numbers[end]
}

pub proof fn in_run(runs: [Run], run: Int, index: Int) {
  require rise(runs), 0 <= run < runs.size, runs[run].start <= index
  require run + 1 == runs.size or index < runs[run + 1].start

  claim skipped_at(runs, index) == runs[run].skipped

  if run + 1 < runs.size { in_run(runs[..runs.size - 1], run, index) }
}

pub proof fn skipped_rises(runs: [Run], low: Int, high: Int) {
  require rise(runs), low <= high

  claim skipped_at(runs, low) <= skipped_at(runs, high)
  claim runs.size == 0 or skipped_at(runs, high) <= runs[runs.size - 1].skipped

  if runs.size > 0 { skipped_rises(runs[..runs.size - 1], low, high) }
}

// The numbers, in a range that has this many other values.
pub spec fn Ascending.within(self, spare: Int) -> Range { Range { numbers: @numbers(), spare } }

// The least `spare` of a range that has room for them.
pub inline fn Ascending.least_spare(self) -> u64 { @runs.last()?.skipped else 0 }

pub proof fn fits_range(list: Ascending, spare: u64) {
  require list.least_spare() <= spare

  spec range = list.within(spare)
  claim range.is_valid()
  claim every i in 0..list.count { range.skipped(i) == skipped_at(list.runs, i) }
  claim every run in list.runs { range.skipped(run.start) == run.skipped }
  claim list.count == 0 or range.skipped(list.count - 1) == list.least_spare()

  prove every i in 0..list.count + 1 { range.skipped(i - 1) <= range.skipped(i) } by {
    skipped_rises(list.runs, i - 1, i)
  }

  prove every run in 0..list.runs.size {
    range.skipped(list.runs[run].start) == list.runs[run].skipped
  }
}

pub fn Ascending.new() -> Ascending { Ascending {} }

internal inline fn Ascending.of_runs(take runs: List<Run>, count: Size) -> Ascending {
  proved require are_runs(runs, count)
  claim result.runs == runs and result.count == count

  Ascending { runs, count }
}

pub inline fn Ascending.clear(edit self) {
  claim @count == 0

  @runs.clear()
  @count = 0
}

// Adds `length` consecutive numbers, which have to be above all the others.
pub inline fn Ascending.add(edit self, first: u64, length: Size) {
  require length > 0, u64(length - 1) <= u64.max_value() - first
  claim @numbers() == (old self).numbers() + range_list(first, first + length)

  skipped = first - u64(@count)
  if @runs.last() is some(last) and skipped < last.skipped { panic("the numbers ascend") }
  joins_last = @runs.last() is some(last) and last.skipped == skipped

  // Whether it joins the last run is hard to predict, so this takes no branch.
  @runs.push(Run { start: @count, skipped })
  @runs.truncate(@runs.size - Int(joins_last))
  @count += length
}

// Returns the index after the last number of a run.
pub inline fn Ascending.end_of(self, run: Size) -> Size {
  if run + 1 < @runs.size { @runs[run + 1].start } else { @count }
}
