// Codes a million shirts, spread among cartons in several ways, and prints the sizes and times.
// The checksums are those that the package's first version wrote, so the bytes haven't changed.

import cartons
import random
import ../demo/plant { Plant, scanned }

const shirts = 1_000_000

// This is far more than any of these takes, and far less than a scan for each shirt or carton
// would.
const time_limit = 10s

data Failed { shape: Text, reason: Text }

fn measure(shape: Str, checksum: u32, shipment: [List<u64>]) {
  start = Clock.monotonic()
  bytes = cartons.encode(shipment)
  encoded = Clock.monotonic()
  decoded = cartons.decode(bytes, max_shirts: shirts)
  end = Clock.monotonic()

  bits = (8.0 * F64(bytes.size) / F64(shirts)).to_fixed(2)
  times = "encode {(encoded - start).ms()} ms, decode {(end - encoded).ms()} ms"
  Console.print("{shape}: {bytes.size} bytes, {bits} bits a shirt, {times}")

  if decoded != shipment.map(carton => carton.sorted()) {
    fail Failed { shape, reason: "wrong serial numbers" }
  }

  if bytes.le32(bytes.size - 4) != checksum { fail Failed { shape, reason: "wrong bytes" } }
  if end - start > time_limit { fail Failed { shape, reason: "too slow" } }
}

fn in_cartons(serials: [u64], carton_size: Size) -> List<List<u64>> {
  serials.chunks(carton_size).map(carton => copy carton)
}

fn main() {
  shipment = Plant {}.ship(shirts, 1)
  measure("a plant's shipment", 0x685c_5131, shipment)
  measure("the same, scanned in any order", 0x685c_5131, scanned(shipment, 1))
  measure("eight lines", 0x77fb_670c, Plant {}.ship_from_lines(shirts, 8, 1))
  measure("assorted cartons", 0xe286_8cb2, scanned(Plant {}.ship_assorted(shirts, 1), 1))

  var rng = random.new(1), serials = shipment.flat_map(carton => carton)
  rng.shuffle(edit serials)
  measure("shirts dealt at random", 0x8d9a_4949, in_cartons(serials, 72))
  measure("one shirt to a carton", 0x4fb5_7971, in_cartons(serials, 1))
  measure("one carton", 0x58eb_c73f, in_cartons(serials, shirts))
  measure(
    "random 64-bit numbers",
    0x82df_39ef,
    in_cartons(List.filled_by(shirts, _ => rng.next()), 72),
  )
}
