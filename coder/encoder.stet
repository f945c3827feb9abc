// Writes a shipment's set and its cartons, which framing.stet describes.
//
// The set and each part of the shipment are coded on their own, side by side, and then joined.

import parallel
import cpu/simd512
import sorted/numbers { sorted_copy }
import ./ascending { Ascending }
import ./codes { Writer, put_flag, put_open }
import ./duplicate { Duplicate }
import ./format {
  body_code, carton_code, cartons_code, ranks_of, set_code, set_of, size_of, sorted_each,
}
import ./interpolative
import ./proofs/serial_counts { has_no_repeat, is_set_of, rank_in, share_nothing, shirts_in }
import ./proofs/tidiness
import ./ranker { Model, Ranker, are_ranks_in }
import ./ranks
import ./shipment { Part, Shipment, cartons_in, with_keys }
import ./words { hold, start_of }

part proofs/encoder

pub fn put(edit output: Writer, shipment: Shipment) fails Duplicate {
  claim succeeds == has_no_repeat(shirts_in(shipment.cartons))
  claim if succeeds {
    output.written() == (old output).written() + body_code(sorted_each(shipment.cartons))
  }

  claim if fails refusal { refusal.describes(shipment.cartons) }

  proof jobs_code_all(shipment)
  if shipment.parts.size <= 1 {
    for job in 0..shipment.parts.size + 1 {
      invariant job == 0 or has_no_repeat(shirts_in(shipment.cartons))
      invariant output.written() == (old output).written() + jobs_code(shipment, job)

      put_job(edit output, shipment, job)
    }

    return
  }

  pieces = parallel.filled_by(shipment.parts.size + 1, job => piece_of(shipment, job))
  for job, piece in pieces {
    invariant job == 0 or has_no_repeat(shirts_in(shipment.cartons))
    invariant output.written() == (old output).written() + jobs_code(shipment, job)

    match piece {
      :written(bits) => output.append(bits)
      :refused(refusal) => fail refusal
    }
  }
}

// A refusal is a result here, since a proof can't follow a failure out of a parallel loop.
type Piece = written(Writer) | refused(Duplicate)

fn piece_of(shipment: Shipment, job: Size) -> Piece {
  spec repeats_nothing = has_no_repeat(shirts_in(shipment.cartons))
  claim match result {
    :written(bits) => if repeats_nothing {
      bits.written() == job_code(shipment, job)
    } else {
      job > 0
    }
    :refused(refusal) => not repeats_nothing and refusal.describes(shipment.cartons)
  }

  var piece = Writer.new()
  put_job(edit piece, shipment, job) catch refusal { return :refused(refusal) }
  :written(piece)
}

fn put_job(edit output: Writer, shipment: Shipment, job: Size) fails Duplicate {
  spec repeats_nothing = has_no_repeat(shirts_in(shipment.cartons))
  claim succeeds == (job > 0 or repeats_nothing)
  claim if repeats_nothing {
    output.written() == (old output).written() + job_code(shipment, job)
  }

  claim if fails refusal { refusal.describes(shipment.cartons) }
  claim terminates

  if job == 0 {
    serials = shipment.serials()
    proof set_is_sorted(shipment.cartons, serials.numbers())
    interpolative.put_set(edit output, serials)
  } else {
    put_part(edit output, shipment, job - 1)
  }
}

simd fn put_part(edit output: Writer, shipment: Shipment, index: Size) {
  require index < shipment.parts.size
  spec repeats_nothing = has_no_repeat(shirts_in(shipment.cartons))
  claim if repeats_nothing {
    output.written() == (old output).written() + job_code(shipment, index + 1)
  }

  simd512.enable()

  part = shipment.parts[index]
  spec (all, first) = (shipment.cartons, first_carton(shipment, index))
  (fresh, shirts) = ranker_for(shipment, index)
  var ranker = fresh, limit = shirts
  spec later = ranker.model.later
  proof part_is_in_place(shipment, index)

  var previous_size = if index > 0 { shipment.parts[index - 1].last_size() } else { 0 }
  var ranked = Ascending.new(), start = 0
  for at, end in part.ends {
    invariant start == start_of(part.ends, at)
      and ranker.model.words == part.set
      and ranker.model.later == later
    invariant not repeats_nothing
      or ranker.is_right() and ranker.model.owns(shirts_in(part.cartons[at..]))
    invariant not repeats_nothing
      or limit == shirts_in(all[first + at..]).size
        and previous_size == size_of(all, first + at - 1)
    invariant not repeats_nothing
      or output.written()
        == (old output).written() + cartons_between(sorted_each(all), first, first + at)

    spec rest = shirts_in(part.cartons[at + 1..])
    proof if repeats_nothing { carton_is_next(shipment, index, at) }
    ranker.assign_carton(
      part.words[start..end],
      edit ranked,
      proof_only(part.cartons[at]),
      proof_only(rest),
    )
    proof if repeats_nothing { ranks_are_sorted(all, first + at, ranked.numbers()) }
    start = end

    put_carton(edit output, ranked, limit, previous_size)
    limit -= ranked.count
    previous_size = ranked.count
  }
}

// Returns a part's tree, and how many shirts are unassigned when the part starts.
inline fn ranker_for(shipment: Shipment, index: Size) -> (Ranker, Size) {
  require index < shipment.parts.size
  spec own = shirts_in(shipment.parts[index].cartons)
  spec later = shirts_in(cartons_in(shipment.parts[index + 1..]))
  spec repeats_nothing = has_no_repeat(shirts_in(shipment.cartons))
  claim result.0.model == Model { words: shipment.parts[index].set, own, later }
  claim result.1 == own.size + later.size and (result.0.is_right() or not repeats_nothing)

  part = shipment.parts[index]
  var tree = Ranker.new(part.set, proof_only(own)), limit = part.shirts
  for other in index + 1..shipment.parts.size {
    proof part_is_new(shipment, index, other)
    tree.add_later(
      part.set,
      shipment.parts[other].set,
      proof_only(shirts_in(shipment.parts[other].cartons)),
    )
    limit += shipment.parts[other].shirts
  }

  (tree, limit)
}

inline fn put_carton(edit output: Writer, ranked: Ascending, limit: Size, previous_size: Size) {
  spec ranks_code = ranked.within(limit - ranked.count).smaller_code()
  claim output.written()
    == (old output).written()
      + if ranked.count == previous_size {
        [true] + ranks_code
      } else {
        [false] + format.open_code(ranked.count) + ranks_code
      }

  put_flag(edit output, ranked.count == previous_size)
  if ranked.count != previous_size { put_open(edit output, u64(ranked.count)) }
  ranks.put(edit output, ranked, limit)
}
