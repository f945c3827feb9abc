// Writes a shipment's set and its cartons, which cartons.stet describes.
//
// The set and each part of the shipment are coded on their own, side by side, and then joined.

import parallel
import cpu/simd512
import ./ascending { Ascending }
import ./codes { Writer, put_flag, put_open }
import ./counting { has_no_repeat, shirts_in }
import ./duplicate { Duplicate }
import ./interpolative
import ./ranker { Ranker }
import ./ranks
import ./shipment { Shipment }

pub fn put(edit output: Writer, shipment: Shipment) fails Duplicate {
  claim succeeds == has_no_repeat(shirts_in(shipment.cartons))
  claim if fails refusal { refusal.describes(shipment.cartons) }

  if shipment.parts.size <= 1 {
    for job in 0..=shipment.parts.size { put_job(edit output, shipment, job) }
    return
  }

  pieces = parallel.filled_by(shipment.parts.size + 1, job => piece_of(shipment, job))
  for at, piece in pieces {
    invariant at == 0 or has_no_repeat(shirts_in(shipment.cartons))

    match piece {
      :written(bits) => output.append(bits)
      :refused(refusal) => fail refusal
    }
  }
}

// A refusal is a result here, since a proof can't follow a failure out of a parallel loop.
type Piece = written(Writer) | refused(Duplicate)

fn piece_of(shipment: Shipment, job: Size) -> Piece {
  claim (result is :written(_)) == (job > 0 or has_no_repeat(shirts_in(shipment.cartons)))
  claim if result is :refused(refusal) { refusal.describes(shipment.cartons) }

  var piece = Writer.new()
  put_job(edit piece, shipment, job) catch refusal { return :refused(refusal) }
  :written(piece)
}

fn put_job(edit output: Writer, shipment: Shipment, job: Size) fails Duplicate {
  claim succeeds == (job > 0 or has_no_repeat(shirts_in(shipment.cartons)))
  claim if fails refusal { refusal.describes(shipment.cartons) }

  if job == 0 {
    interpolative.put_set(edit output, shipment.serials())
  } else {
    put_part(edit output, shipment, job - 1)
  }
}

simd fn put_part(edit output: Writer, shipment: Shipment, index: Size) {
  simd512.enable()

  part = shipment.parts[index]
  var ranker = Ranker.new(part.set, proof_only(shirts_in(part.cartons))), limit = part.shirts
  for other in shipment.parts[index + 1..] {
    ranker.add_later(part.set, other.set, proof_only(shirts_in(other.cartons)))
    limit += other.shirts
  }

  var previous_size = if index > 0 { shipment.parts[index - 1].last_size() } else { 0 }
  var ranked = Ascending.new(), start = 0
  for end in part.ends {
    ranker.assign_carton(part.words[start..end], edit ranked, proof_only([]), proof_only([]))
    start = end

    put_flag(edit output, ranked.count == previous_size)
    if ranked.count != previous_size { put_open(edit output, u64(ranked.count)) }
    ranks.put(edit output, ranked, limit)
    limit -= ranked.count
    previous_size = ranked.count
  }
}
