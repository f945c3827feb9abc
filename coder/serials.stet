// Turns positions in a shipment into serial numbers. This is the only part of the decoder that
// looks at each shirt.

import cpu/simd512
import ./ascending { Ascending }
import ./marks { Marks }
import ./stretches { Stretch }

pub type Serials { set: Ascending, starts: Marks }

pub simd fn Serials.new(take set: Ascending) -> Serials {
  starts = Marks.of(set.runs, set.count, run => run.start)
  Serials { set, starts }
}

// This many numbers are written at once, and any that are too many are overwritten by the next.
const step = 32

// Returns cartons of these sizes. The first has the first few stretches, and so on.
pub simd fn Serials.list(self, sizes: [Size], stretches: [Stretch]) -> List<List<u64>> {
  simd512.enable()

  var cartons = List<List<u64>>(), scratch = List<u64>(), next = 0
  cartons.reserve_exact(sizes.size)
  for size in sizes {
    // The carton's memory is fetched while its numbers are worked out.
    var carton = List<u64>()
    carton.reserve_exact(size)
    for line in 0..min(size, 256) by 8 { carton.prefetch(line) }

    if scratch.size < size + step { scratch.grow_to(size + step, 0) }
    var at = 0
    while at < size {
      @write(stretches[next], edit scratch[at..])
      at += stretches[next].length
      next += 1
    }

    for serial in scratch[..size] { carton.push(serial) }
    cartons.push(carton)
  }

  cartons
}

inline fn Serials.write(self, stretch: Stretch, edit out: [u64]) {
  var run = @starts.count_below(stretch.first + 1) - 1, at: Size = 0
  while at < stretch.length {
    first = u64(stretch.first + at) + @set.runs[run].skipped
    edit block = out[at..at + step]
    for k in 0..step { block[k] = first +% u64(k) }

    run_end = @set.end_of(run) - stretch.first
    at = min(at + step, run_end)
    run += Int(at == run_end)
  }
}
