// Writes a shipment's set and its cartons, which cartons.stet describes.
//
// The set and each part of the shipment are coded on their own, side by side, and then joined.

import parallel
import cpu/simd512
import ./ascending { Ascending }
import ./codes { Writer, put_flag, put_open }
import ./interpolative
import ./ranker { Ranker }
import ./ranks
import ./shipment { Shipment }

pub fn put(edit output: Writer, shipment: Shipment) {
  if shipment.parts.size <= 1 {
    for job in 0..=shipment.parts.size { put_job(edit output, shipment, job) }
    return
  }

  pieces = parallel.filled_by(shipment.parts.size + 1, job => {
    var piece = Writer.new()
    put_job(edit piece, shipment, job)
    piece
  })

  for piece in pieces { output.append(piece) }
}

fn put_job(edit output: Writer, shipment: Shipment, job: Size) {
  if job == 0 {
    interpolative.put_set(edit output, shipment.serials())
  } else {
    put_part(edit output, shipment, job - 1)
  }
}

simd fn put_part(edit output: Writer, shipment: Shipment, index: Size) {
  simd512.enable()

  part = shipment.parts[index]
  var ranker = Ranker.new(shipment.bits_from(index)), ranked = Ascending {}, start = 0
  var limit = shipment.parts[index..].sum(each => each.shirts)
  var previous_size = if index == 0 { 0 } else { shipment.parts[index - 1].last_size() }
  for carton in part.cartons {
    put_flag(edit output, carton.size == previous_size)
    if carton.size != previous_size { put_open(edit output, u64(carton.size)) }

    ranked.runs.clear()
    ranked.count = 0
    for word in part.words[start..carton.end] {
      ranker.assign(Size(part.set[Size(word.key)].key), word.bits, edit ranked)
    }

    ranks.put(edit output, ranked, limit)
    start = carton.end
    limit -= carton.size
    previous_size = carton.size
  }
}
