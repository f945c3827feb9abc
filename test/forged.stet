// Compares `decode` with the plain decoder, on forged lists that are several waves long. Only a
// built program runs the decoder's stages on different cores, since a test runs them in turn.

import cartons
import random
import ../demo/plant { Plant }
import ./plain { Bits, plain_decode, sealed, stream_of }
import ./support { Failed, in_cartons }

const max_shirts = 40_000
const forgeries = 60

// Returns none if the list is refused as malformed.
fn outcome(decode: fn() -> List<List<u64>> fails cartons.Unreadable) -> List<List<u64>>? {
  decode() catch :malformed { return none }
}

fn compare(shape: Str, shipment: [List<u64>]) {
  stream = stream_of(cartons.encode(shipment))
  var rng = random.new(1), accepted = 0
  for round in 0..forgeries {
    // The faults are spread over the whole list, so that each wave has some.
    at = (round + 1) * stream.size / (forgeries + 1) + rng.below(64)
    var forged: Bits = copy stream
    if round % 6 == 5 { forged.truncate(at / 8 * 8) } else { forged[at] = not forged[at] }

    expected = outcome(() => plain_decode(forged, max_shirts))
    if outcome(() => cartons.decode(sealed(forged), max_shirts)) != expected {
      fail Failed { shape, reason: "the decoders differ, with a fault at bit {at}" }
    }

    accepted += Int(expected is not none)
  }

  Console.print("{shape}: {accepted} of {forgeries} forged lists were read, and the rest refused")
  if accepted == 0 or accepted == forgeries { fail Failed { shape, reason: "all ended alike" } }
}

// A wave has about 4,000 runs of ranks, and each of these has four times that or more.
fn main() {
  compare("small cartons", Plant { carton_size: 2, rework_rate: 0.3 }.ship(24_000, 1))
  compare("assorted cartons", Plant { carton_size: 6 }.ship_assorted(24_000, 1))

  var rng = random.new(1), serials = Plant {}.ship(20_000, 1).flatten()
  rng.shuffle(edit serials)
  compare("shirts dealt at random", in_cartons(serials, 9))
}
