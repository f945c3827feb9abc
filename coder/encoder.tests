import ./helpers { written }
import ../demo/plant { Plant, scanned }

fn expect_same_in_parts(cartons: [List<u64>]) {
  whole = written((edit out) => put(edit out, Shipment.of(cartons)))
  for part_shirts in [1, 7, 150, 300] {
    expect written((edit out) => put(edit out, Shipment.of(cartons, part_shirts))) == whole
  }
}

test "the number of parts changes nothing in any shipment" (carton_of: Map<u64, u8>) {
  var cartons = List.filled(9, List<u64>())
  for serial, carton in carton_of { cartons[carton % 9].push(serial) }
  expect_same_in_parts(cartons)
}

test "the number of parts changes nothing in a plant's shipments" {
  plant = Plant { carton_size: 18, rework_rate: 0.1 }
  expect_same_in_parts(plant.ship_from_lines(600, 8, 1))
  expect_same_in_parts(scanned(plant.ship_assorted(600, 1), 1))
}

fn put_in_parts(cartons: [List<u64>]) {
  var output = Writer.new()
  put(edit output, Shipment.of(cartons, part_shirts: 1))
}

// With so few numbers, most shipments repeat one.
type Tag = u64 where it < 200

test "a repeat is refused in the same words, however the shipment is divided" (
  tags: List<List<Tag>>,
) {
  cartons = tags.map(carton => carton.map(tag => u64(tag)))
  _ = Shipment.of(cartons) catch duplicate {
    expect put_in_parts(cartons) fails duplicate
    return
  }

  expect_same_in_parts(cartons)
}
