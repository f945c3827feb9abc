// Codes a million shirts, spread among cartons in several ways, and prints the sizes and times.
// The checksums are those that the package's first version wrote, so the bytes haven't changed.
// test/million.sh builds and runs this.

import cartons
import random
import ../demo/plant { Plant, scanned }
import ./support { Failed, in_cartons }

const shirts = 1_000_000

// The quickest try counts, so that a busy moment doesn't fail the script.
const min_tries = 3
const max_tries = 20

fn time_of<E>(work: fn() fails E) -> Duration {
  start = Clock.monotonic()
  work()
  Clock.monotonic() - start
}

// A fixed job that shares no code with the package, so that the budgets suit any machine.
fn yardstick() -> Duration {
  var rng = random.new(1), numbers = List.filled_by(100_000, _ => rng.next())
  time_of(() => numbers.sort())
}

// `budget` is how many yardsticks a round trip may take. Each is about twice what one core needs.
fn measure(shape: Str, checksum: u32, budget: Int, shipment: [List<u64>]) {
  var bytes = cartons.encode(shipment), decoded = cartons.decode(bytes, max_shirts: shirts)
  if decoded != shipment.map(carton => carton.sorted()) {
    fail Failed { shape, reason: "wrong serial numbers" }
  }

  if bytes.le32(bytes.size - 4) != checksum { fail Failed { shape, reason: "wrong bytes" } }

  var unit = 1h, encoding = 1h, decoding = 1h
  for tries in 1..=max_tries {
    decoded.clear()
    unit = min(unit, yardstick())
    encoding = min(encoding, time_of(() => { bytes = cartons.encode(shipment) }))
    decoding = min(decoding, time_of(() => { decoded = cartons.decode(bytes, max_shirts: shirts) }))
    if tries >= min_tries and encoding + decoding <= unit * budget { break }
  }

  bits = (8.0 * F64(bytes.size) / F64(shirts)).to_fixed(2)
  times = "encode {in_ms(encoding)}, decode {in_ms(decoding)}, yardstick {in_ms(unit)}"
  Console.print("{shape}: {bytes.size} bytes, {bits} bits a shirt, {times}")
  if encoding + decoding > unit * budget { fail Failed { shape, reason: "too slow" } }
}

fn in_ms(time: Duration) -> Text { "{(1000.0 * time.float_seconds()).to_fixed(1)} ms" }

// The two cartons are far apart, so different cores look at them.
fn check_refusal(take shipment: List<List<u64>>) {
  serial = shipment[100][5]
  shipment[12_000].push(serial)
  _ = cartons.encode(shipment) catch duplicate {
    if duplicate == :in_two_cartons(serial, 100, 12_000) { return }
  }

  fail Failed { shape: "a repeated number", reason: "not refused, or the wrong cartons named" }
}

pub fn measure_all() {
  shipment = Plant {}.ship(shirts, 1)
  measure("a plant's shipment", 0x685c_5131, 14, shipment)
  check_refusal(shipment)
  measure("the same, scanned in any order", 0x685c_5131, 14, scanned(shipment, 1))
  measure("eight lines", 0x77fb_670c, 13, Plant {}.ship_from_lines(shirts, 8, 1))
  measure("assorted cartons", 0xe286_8cb2, 20, scanned(Plant {}.ship_assorted(shirts, 1), 1))

  var rng = random.new(1), serials = shipment.flat_map(carton => carton)
  rng.shuffle(edit serials)
  measure("shirts dealt at random", 0x8d9a_4949, 400, in_cartons(serials, 72))
  measure("one shirt to a carton", 0x4fb5_7971, 500, in_cartons(serials, 1))
  measure("one carton", 0x58eb_c73f, 40, in_cartons(serials, shirts))

  scattered = List.filled_by(shirts, _ => rng.next())
  measure("random 64-bit numbers", 0x82df_39ef, 650, in_cartons(scattered, 72))
}
