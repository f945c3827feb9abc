// The load that the package is tuned on. Six shipments of a million shirts are each encoded and
// then decoded, 30 times. The sizes go to standard output, and the times to the log.

import cartons
import ../demo/plant { Plant, scanned }

const shirts = 1_000_000
const rounds = 30

data Shipment {
  name: Text,
  cartons: List<List<u64>>,
  coded_size: Size = 0,
  encoding: List<Duration> = [],
  decoding: List<Duration> = [],
}

fn Shipment.round_trip(edit self) {
  start = Clock.monotonic()
  bytes = cartons.encode(@cartons)
  encoded = Clock.monotonic()
  decoded = cartons.decode(bytes, max_shirts: shirts).sum(carton => carton.size)
  @decoding.push(Clock.monotonic() - encoded)
  @encoding.push(encoded - start)
  @coded_size = bytes.size
  if decoded != shirts { panic("a shirt was lost") }
}

fn median(times: [Duration]) -> Int { times.sorted()[times.size / 2].micros() }

fn main() {
  plant = Plant {}
  var shipments: List<Shipment> = [
    Shipment { name: "one line", cartons: plant.ship(shirts, 1) },
    Shipment { name: "one line, scanned", cartons: scanned(plant.ship(shirts, 2), 2) },
    Shipment { name: "eight lines", cartons: plant.ship_from_lines(shirts, 8, 3) },
    Shipment {
      name: "eight lines, scanned",
      cartons: scanned(plant.ship_from_lines(shirts, 8, 4), 4),
    },
    Shipment { name: "assorted", cartons: plant.ship_assorted(shirts, 5) },
    Shipment { name: "assorted, scanned", cartons: scanned(plant.ship_assorted(shirts, 6), 6) },
  ]

  start = Clock.monotonic()
  for _ in 0..rounds {
    for edit shipment in shipments { shipment.round_trip() }
  }

  Log.line("all {rounds} rounds: {(Clock.monotonic() - start).ms()} ms")
  for shipment in shipments {
    Console.print("{shipment.name}: {shipment.coded_size} bytes")
    (encode, decode) = (median(shipment.encoding), median(shipment.decoding))
    Log.line("{shipment.name}: encode {encode} us, decode {decode} us")
  }
}
