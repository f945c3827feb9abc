import cursor/low_bits
import ../cartons
import ../demo/plant { Plant }
import ../test/plain
import ../test/support { for_each_fault }

fn read_in_batches(stream: [u8], batch_size: Size) -> List<List<u64>> {
  var input = low_bits.reader(stream)
  carton_count = read_open(edit input)
  shirts = read_open(edit input)
  read(input, carton_count, Size(shirts), batch_size)
}

test "the size of a batch changes nothing, and a fault in the last one is still found" {
  shipment = Plant { carton_size: 18, rework_rate: 0.1 }.ship_assorted(600, 1) + [[], []]
  bytes = cartons.encode(shipment)
  stream = bytes[1..bytes.size - 4]
  for batch_size in [1, 2, 9, 30, 1000] {
    expect read_in_batches(stream, batch_size) == shipment.map(carton => carton.sorted())
    expect read_in_batches(concat([stream, [0]]), batch_size) fails Malformed {}
    expect read_in_batches(stream[..stream.size - 1], batch_size) fails
  }
}

fn expect_read_as_plain(stream: plain.Bits) {
  bytes = plain.sealed(stream)
  decoded = read_in_batches(bytes[1..bytes.size - 4], 1) catch _ {
    expect plain.plain_decode(stream, 1000) fails :malformed
    return
  }

  expect plain.plain_decode(stream, 1000) == decoded
}

test "a list of many waves, with any bit flipped or cut short, is read as the plain decoder does" {
  set_time_limit(120s)

  shipment = Plant { carton_size: 2, rework_rate: 0.3 }.ship(120, 1)
  expect shipment.size > 4 * batches_in_wave
  stream = plain.stream_of(cartons.encode(shipment))

  // The first three bytes have the counts, which `read` is given.
  for_each_fault(stream, first: 24, forged => expect_read_as_plain(forged))
}
