import cursor/low_bits
import ../cartons
import ../demo/plant { Plant }

fn read_in_batches(stream: [u8], batch_size: Size) -> List<List<u64>> {
  var input = low_bits.reader(stream)
  carton_count = read_open(edit input)
  shirts = read_open(edit input)
  read(input, carton_count, Size(shirts), batch_size)
}

test "the size of a batch changes nothing, and a fault in the last one is still found" {
  shipment = Plant { carton_size: 18, rework_rate: 0.1 }.ship_assorted(600, 1) + [[], []]
  bytes = cartons.encode(shipment)
  stream = bytes[1..bytes.size - 4]
  for batch_size in [1, 2, 9, 30, 1000] {
    expect read_in_batches(stream, batch_size) == shipment.map(carton => carton.sorted())
    expect read_in_batches(concat([stream, [0]]), batch_size) fails Malformed {}
    expect read_in_batches(stream[..stream.size - 1], batch_size) fails
  }
}
