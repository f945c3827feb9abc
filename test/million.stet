// Codes a million shirts, spread among cartons in several ways, and prints the sizes and times.
// The checksums are those that the package's first version wrote, so the bytes haven't changed.

import cartons
import random
import ../demo/plant { Plant, scanned }

const shirts = 1_000_000

// This is far more than any of these takes, and far less than a scan for each shirt or carton
// would.
const time_limit = 10s

data Failed { shape: Text, reason: Text }

fn measure(shape: Str, checksum: u32, shipment: [List<u64>]) {
  start = Clock.monotonic()
  bytes = cartons.encode(shipment)
  encoded = Clock.monotonic()
  decoded = cartons.decode(bytes, max_shirts: shirts)
  end = Clock.monotonic()

  bits = (8.0 * F64(bytes.size) / F64(shirts)).to_fixed(2)
  times = "encode {in_ms(encoded - start)}, decode {in_ms(end - encoded)}"
  Console.print("{shape}: {bytes.size} bytes, {bits} bits a shirt, {times}")

  if decoded != shipment.map(carton => carton.sorted()) {
    fail Failed { shape, reason: "wrong serial numbers" }
  }

  if bytes.le32(bytes.size - 4) != checksum { fail Failed { shape, reason: "wrong bytes" } }
  if end - start > time_limit { fail Failed { shape, reason: "too slow" } }
}

fn in_ms(time: Duration) -> Text { "{(1000.0 * time.float_seconds()).to_fixed(1)} ms" }

fn in_cartons(serials: [u64], carton_size: Size) -> List<List<u64>> {
  serials.chunks(carton_size).map(carton => copy carton)
}

// The two cartons are far apart, so different cores look at them.
fn check_refusal(take shipment: List<List<u64>>) {
  serial = shipment[100][5]
  shipment[12_000].push(serial)
  _ = cartons.encode(shipment) catch duplicate {
    if duplicate == :in_two_cartons(serial, 100, 12_000) { return }
  }

  fail Failed { shape: "a repeated number", reason: "not refused, or the wrong cartons named" }
}

fn main() {
  shipment = Plant {}.ship(shirts, 1)
  measure("a plant's shipment", 0x685c_5131, shipment)
  check_refusal(shipment)
  measure("the same, scanned in any order", 0x685c_5131, scanned(shipment, 1))
  measure("eight lines", 0x77fb_670c, Plant {}.ship_from_lines(shirts, 8, 1))
  measure("assorted cartons", 0xe286_8cb2, scanned(Plant {}.ship_assorted(shirts, 1), 1))

  var rng = random.new(1), serials = shipment.flat_map(carton => carton)
  rng.shuffle(edit serials)
  measure("shirts dealt at random", 0x8d9a_4949, in_cartons(serials, 72))
  measure("one shirt to a carton", 0x4fb5_7971, in_cartons(serials, 1))
  measure("one carton", 0x58eb_c73f, in_cartons(serials, shirts))
  measure(
    "random 64-bit numbers",
    0x82df_39ef,
    in_cartons(List.filled_by(shirts, _ => rng.next()), 72),
  )
}
