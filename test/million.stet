// Codes a million shirts, spread among cartons in several ways, and prints the sizes and times.

import cartons
import random
import ../demo/plant { Plant }

const shirts = 1_000_000

// This is far more than any of these takes, and far less than a scan for each shirt or carton
// would.
const time_limit = 10s

data Failed { shape: Text, reason: Text }

fn measure(shape: Str, shipment: [List<u64>]) {
  start = Clock.monotonic()
  bytes = cartons.encode(shipment)
  encoded = Clock.monotonic()
  decoded = cartons.decode(bytes, max_shirts: shirts)
  end = Clock.monotonic()

  bits = (8.0 * F64(bytes.size) / F64(shirts)).to_fixed(2)
  times = "encode {(encoded - start).ms()} ms, decode {(end - encoded).ms()} ms"
  Console.print("{shape}: {bytes.size} bytes, {bits} bits a shirt, {times}")

  if decoded != shipment.map(carton => carton.sorted()) {
    fail Failed { shape, reason: "wrong serial numbers" }
  }

  if end - start > time_limit { fail Failed { shape, reason: "too slow" } }
}

fn in_cartons(serials: [u64], carton_size: Size) -> List<List<u64>> {
  serials.chunks(carton_size).map(carton => copy carton)
}

fn main() {
  var rng = random.new(1), shipment = Plant {}.ship(shirts, 1)
  measure("a plant's shipment", shipment)

  for edit carton in shipment { rng.shuffle(edit carton) }
  measure("the same, scanned in any order", shipment)

  var serials = shipment.flat_map(carton => carton)
  rng.shuffle(edit serials)
  measure("shirts dealt at random", in_cartons(serials, 72))
  measure("one shirt to a carton", in_cartons(serials, 1))
  measure("one carton", in_cartons(serials, shirts))
  measure("random 64-bit numbers", in_cartons(List.filled_by(shirts, _ => rng.next()), 72))
}
