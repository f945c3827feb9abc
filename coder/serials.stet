// Turns positions in a shipment into serial numbers. This is the only part of the decoder that
// looks at each shirt.

import cpu/simd512
import ./ascending { Ascending }
import ./marks { Marks }
import ./unassigned { Stretch }

// Some cartons. The first has the first few stretches, which add up to its size, and so on.
pub data Batch { sizes: List<Size> = [], stretches: List<Stretch> = [] }

pub type Serials { set: Ascending, starts: Marks }

pub simd fn Serials.new(take set: Ascending) -> Serials {
  starts = Marks.of(set.runs, set.count, run => run.start)
  Serials { set, starts }
}

// This many numbers are written at once, and any too many are overwritten by the next.
const step = 32

// Adds the batch's cartons to the list.
pub simd fn Serials.list(self, batch: Batch, edit cartons: List<List<u64>>) {
  simd512.enable()

  var scratch = List<u64>(), next = 0
  for size in batch.sizes {
    if scratch.size < size + step { scratch.grow_to(size + step, 0) }
    var at = 0
    while at < size {
      stretch = batch.stretches[next]
      next += 1
      var position = stretch.position
      end = position + stretch.length
      var run = @starts.count_below(position + 1) - 1
      while position < end {
        run_end = @set.end_of(run)
        length = min(min(end, run_end) - position, step)
        first = u64(position) +% @set.runs[run].skipped
        edit out = scratch[at..at + step]
        for k in 0..step { out[k] = first +% u64(k) }
        at += length
        position += length
        run += Int(position == run_end)
      }
    }

    cartons.push(copy scratch[..size])
  }
}
