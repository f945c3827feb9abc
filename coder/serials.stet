// Turns positions in a shipment into serial numbers. This is the only part of the decoder that
// looks at each shirt.

must only panic explicitly

import cpu/simd512
import ./ascending { Ascending }
import ./marks { Marks }
import ./proofs/serial_counts { shirts_in }
import ./stretches { Stretch, are_divided, positions_of, total }

pub type Serials { pub readonly set: Ascending, starts: Marks }
  claim @set.count < @starts.room()
  claim every position in 0..@starts.room() {
    @starts.has(position) == any run in @set.runs { run.start == position }
  }

pub simd fn Serials.new(take set: Ascending) -> Serials {
  claim identical(result.set, set)
  claim never panics

  starts = Marks.of(set.runs, set.count, run => run.start)
  Serials { set, starts }
}

// Whether the cartons have these sizes, and between them the numbers at these positions.
pub spec fn are_listed(
  cartons: [List<u64>],
  sizes: [Size],
  numbers: [Int],
  positions: [Int],
) -> Bool {
  cartons.size == sizes.size
    and (every i in 0..sizes.size { cartons[i].size == sizes[i] })
    and are_at(shirts_in(cartons), numbers, positions)
}

pub spec fn are_at(serials: [u64], numbers: [Int], positions: [Int]) -> Bool {
  serials.size == positions.size and every i in 0..serials.size {
    0 <= positions[i] < numbers.size and serials[i] == numbers[positions[i]]
  }
}

pub proof fn are_at_join(a: [u64], at_a: [Int], b: [u64], at_b: [Int], numbers: [Int]) {
  require are_at(a, numbers, at_a), are_at(b, numbers, at_b)

  claim are_at(a + b, numbers, at_a + at_b)
}

// This many numbers are written at once, and any that are too many are overwritten by the next.
const step = 32

// Returns cartons of these sizes. The first has the first few stretches, and so on.
internal simd fn Serials.list(self, sizes: [Size], placed: [Stretch]) -> List<List<u64>> {
  proved require are_divided(placed, sizes)
  proved require every position in positions_of(placed) { position < @set.count }
  claim are_listed(result, sizes, @set.numbers(), positions_of(placed))
  claim never panics
  claim terminates

  simd512.enable()

  spec numbers = @set.numbers()
  var cartons = List<List<u64>>(), scratch = List<u64>(), next = 0
  cartons.reserve_exact(sizes.size)
  for done, size in sizes {
    invariant 0 <= next <= placed.size and total(placed[..next]) == sizes[..done].sum()
    invariant are_listed(cartons, sizes[..done], numbers, positions_of(placed[..next]))

    // The carton's memory is fetched while its numbers are worked out.
    var carton = List<u64>()
    carton.reserve_exact(size)
    for line in 0..min(size, 256) by 8 { carton.prefetch(line) }

    if scratch.size < size + step { scratch.grow_to(size + step, 0) }
    spec first = next
    var at = 0
    while at < size {
      invariant first <= next <= placed.size and 0 <= at <= size and size + step <= scratch.size
      invariant are_at(scratch[..at], numbers, positions_of(placed[first..next]))

      proof {
        stretches.cut_is_not_crossed(placed, next, sizes[..done + 1].sum())
        stretch_is_inside(placed, next, @set.count)
      }

      stretch = placed[next]
      @write(stretch, edit scratch[at..])

      at += stretch.length
      next += 1
    }

    for copied, serial in scratch[..size] {
      invariant carton == scratch[..copied]

      carton.push(serial)
    }

    proof {
      stretches.positions_join(placed[..first], placed[first..next])
      prove placed[..first] + placed[first..next] == placed[..next]
      are_at_join(
        shirts_in(cartons),
        positions_of(placed[..first]),
        carton,
        positions_of(placed[first..next]),
        numbers,
      )
    }

    cartons.push(carton)
  }

  prove next == placed.size
  cartons
}

inline fn Serials.write(self, stretch: Stretch, edit out: [u64]) {
  spec end = stretch.first + stretch.length
  proved require stretch.first < end <= @set.count and stretch.length + step <= out.size
  claim every i in 0..stretch.length { out[i] == @set.numbers()[stretch.first + i] }
  claim never panics
  claim terminates

  proof finds_run(self, stretch.first)
  var run = @starts.count_below(stretch.first + 1) - 1, at: Size = 0
  while at < stretch.length {
    invariant run >= 0 and (at >= stretch.length or @has_in_run(run, stretch.first + at))
    decreases stretch.length - at

    proof ascending.runs_are_whole(@set, run)
    first = u64(stretch.first + at) + @set.runs[run].skipped
    edit block = out[at..at + step]
    for k in 0..step { block[k] = first +% u64(k) }

    run_end = @set.end_of(run) - stretch.first
    at = min(at + step, run_end)
    run += Int(at == run_end)
  }
}

spec fn Serials.has_in_run(self, run: Int, position: Int) -> Bool {
  0 <= run < @set.runs.size
    and @set.runs[run].start <= position
    and position < (@set.runs.get(run + 1)?.start else @set.count)
}

proof fn finds_run(serials: Serials, position: Int) {
  require 0 <= position < serials.set.count
  decreases position

  claim serials.has_in_run(serials.starts.rank(position + 1) - 1, position)

  if position > 0 { finds_run(serials, position - 1) }
}

proof fn stretch_is_inside(placed: [Stretch], at: Int, count: Int) {
  require 0 <= at < placed.size, placed[at].length > 0
  require every position in positions_of(placed) { position < count }

  claim placed[at].first + placed[at].length <= count

  stretches.positions_join(placed[..at + 1], placed[at + 1..])
  prove positions_of(placed)[total(placed[..at + 1]) - 1]
    == placed[at].first + placed[at].length - 1
}
