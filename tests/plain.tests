// Compares the package with the plain encoder and decoder. A round trip would still pass if encode
// and decode had the same mistake, or if a carton used the larger coding.

import ../demo/plant { Plant, scanned }

fn expect_same_as_plain(shipment: [List<u64>]) {
  bytes = plain_encode(shipment)
  expect cartons.encode(shipment) == bytes
  expect cartons.decode(bytes) == shipment.map(carton => carton.sorted())
}

test "every way to pack or reject six shirts, with three cartons" {
  for choices in 0..1 << 12 {
    var shipment = List.filled(3, List<u64>())
    for shirt in 0..6 {
      carton = (choices >> (2 * shirt)) & 3
      if carton < 3 { shipment[carton].push(u64(shirt)) }
    }

    expect_same_as_plain(shipment)
  }
}

test "any numbers in any cartons" (carton_of: Map<u64, u8>) {
  var shipment = List.filled(4, List<u64>())
  for serial, carton in carton_of { shipment[carton % 4].push(serial) }
  expect_same_as_plain(shipment)
}

test "a plant's shipments, from a tidy line to a chaotic one" {
  for carton_size in [1, 12, 72, 500] {
    for seed, rework_rate in [0.0, 0.01, 0.2, 0.9] {
      expect_same_as_plain(Plant { carton_size, rework_rate }.ship(1200, seed))
    }
  }
}

test "shipments from several lines, and assorted ones, as packed and as scanned" {
  set_time_limit(120s)

  for seed, carton_size in [6, 18, 72, 300] {
    plant = Plant { carton_size }
    for shipment in [plant.ship_from_lines(900, 8, seed), plant.ship_assorted(900, seed)] {
      expect_same_as_plain(shipment)
      expect_same_as_plain(scanned(shipment, seed))
    }
  }
}

// The stream has to be whole bytes.
fn expect_read_as_plain(stream: Bits) {
  expected = plain_decode(stream, 500) catch reason {
    expect cartons.decode(sealed(stream), max_shirts: 500) fails reason
    return
  }

  expect cartons.decode(sealed(stream), max_shirts: 500) == expected
}

test "any stream is read or refused as the plain decoder does" (bytes: List<u8>) {
  expect_read_as_plain(stream_of(concat([[1], bytes, [0; 4]])))
}

test "and so is a real one with any bit flipped, or cut short anywhere" {
  set_time_limit(120s)

  for seed, rework_rate in [0.02, 0.5] {
    plant = Plant { carton_size: 18, reject_rate: 0.05, rework_rate }
    stream = stream_of(plain_encode(plant.ship_assorted(100, seed)))
    for at in 0..stream.size {
      var forged = copy stream
      forged[at] = not forged[at]
      expect_read_as_plain(forged)
      if at % 8 == 0 { expect_read_as_plain(copy stream[..at]) }
    }
  }
}
