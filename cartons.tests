import ./test/plain { bits_of, sealed }
import ./test/support { written_by_hand }

test "the format, worked by hand" {
  parts = [
    "0110 0010010",  // There are 2 cartons and 5 shirts.
    "00110010 010",  // The lowest number is 10, and one is missing between it and the highest.
    "0 1",           // In 11..=14, the missing one isn't below 12, and is below 14.
    "0 0110",        // The first carton has 2 shirts,
    "1 1 1",         // which are a run that starts at rank 0.
    "0 0111",        // The second has 3,
    "0",             // which are all that are left.
  ]

  bytes = written_by_hand(parts.join(""))
  expect encode([[10, 11], [12, 14, 15]]) == bytes
  expect decode(bytes) == [[10, 11], [12, 14, 15]]
}

test "a carton's numbers may be in any order, and come back ascending" {
  expect decode(encode([[9, 3, 4], [8, 1]])) == [[3, 4, 9], [1, 8]]
}

test "a carton may be empty, and so may a shipment" {
  expect decode(encode([])) == []
  expect decode(encode([[], []])) == [[], []]
  expect decode(encode([[], [7], [], []])) == [[], [7], [], []]
}

test "a serial number is any u64" {
  top = u64.max_value()
  expect decode(encode([[0, top], [1 << 63], [top - 1]])) == [[0, top], [1 << 63], [top - 1]]
}

test "each carton decodes to exactly its own numbers" (carton_of: Map<u64, u8>) {
  var cartons = List.filled(5, List<u64>())
  for serial, carton in carton_of { cartons[carton % 5].push(serial) }
  expect decode(encode(cartons)) == cartons.map(carton => carton.sorted())
}

test "a carton of the next shirts takes four bits, or six while a lower shirt is in rework" {
  line = List.filled_by(100, carton => List.filled_by(12, i => u64(100 + 12 * carton + i)))

  // Both lengths have headers of the same size, so the difference is that of eight cartons.
  expect encode(line).size - encode(line[..92]).size == 4
  expect encode(line + [[99]]).size - encode(line[..92] + [[99]]).size == 6
}

test "a number in two cartons is refused, with both named" {
  expect encode([[1, 2], [3, 4], [5, 2]]) fails :in_two_cartons(2, 0, 2)
}

const sample: List<List<u64>> = [
  [100, 101, 102, 103, 140],
  [104, 106, 107, 108, 109],
  [],
  [90, 120, 7000],
  [110, 130],
]

test "a list with any bit flipped, or any bytes lost or added at its end, is refused" {
  bytes = encode(sample)
  for bit in 0..8 * bytes.size {
    var flipped = copy bytes
    flipped[bit / 8] ^= u8(1) << (bit % 8)
    expect decode(flipped) fails :damaged
  }

  for size in 0..bytes.size { expect decode(bytes[..size]) fails :damaged }
  expect decode(concat([bytes, [0]])) fails :damaged
}

test "a later format isn't taken for this one" {
  var bytes: List<u8> = [3, 0b11]
  bytes.put_le32(crc.crc32(0, bytes))
  expect decode(bytes) fails :unknown_format(3)
}

test "max_shirts is the most that a list may have" {
  bytes = encode(sample)
  expect decode(bytes, max_shirts: 15) == sample
  expect decode(bytes, max_shirts: 14) fails :too_many_shirts(15, 14)
}

test "a few bytes that describe a trillion shirts are refused before they take any memory" {
  // There's one carton, and 2^40 shirts that start at 0 and have none missing.
  forged = written_by_hand("010" + "00000 1 01010" + "0".repeat(40) + "1 1")
  expect decode(forged, max_shirts: 1_000_000) fails :too_many_shirts(1_099_511_627_776, 1_000_000)
}

test "max_shirts also stops a flood of empty cartons, which take a bit each" {
  flood = encode(List.filled(80_000, List<u64>()))
  expect decode(flood, max_shirts: 1000) fails :too_many_cartons(80_000, 1000)
}

test "a list is read just when neither its shirts nor its cartons are more than max_shirts" {
  (shirts, empty_cartons, limit) = (each(0..5), each(0..5), each(0..7))
  shipment = [List.filled_by(shirts, i => u64(i))] + List.filled(empty_cartons, List<u64>())
  bytes = encode(shipment)
  if shirts > limit {
    expect decode(bytes, max_shirts: limit) fails :too_many_shirts(u64(shirts), limit)
  } else if shipment.size > limit {
    expect decode(bytes, max_shirts: limit) fails :too_many_cartons(u64(shipment.size), limit)
  } else {
    expect decode(bytes, max_shirts: limit) == shipment
  }
}

test "a list with a right checksum is refused if it doesn't add up" {
  // There's one carton and one shirt, whose number is 0.
  header = "010 010 1"
  expect decode(written_by_hand(header + "0 010 0")) == [[0]]

  for carton in [
    "1",                      // It's empty, so the shirt is in no carton.
    "0 0110 0",               // It has two shirts.
    "0 010 1 010",            // Its shirt has rank 1.
    "0 010 0 1",              // The padding isn't zero.
    "0 010 0 0000 00000000",  // There's a byte left over.
    "",
  ] {
    expect decode(written_by_hand(header + carton)) fails :malformed
  }
}

// Anyone can work out a checksum, so this is what holds whatever the stream has in it.
fn expect_refused_or_sound(stream: [u8]) {
  cartons = decode(sealed(bits_of(stream)), max_shirts: 1000) catch e {
    expect e is :malformed | :too_many_shirts(_, _) | :too_many_cartons(_, _)
    return
  }

  serials = cartons.flat_map(carton => carton)
  expect cartons.size <= 1000 and serials.size <= 1000 and Set.of(serials).size == serials.size
  expect cartons.all(carton => carton.is_sorted())
}

test "a forged list never puts a shirt in two cartons" (stream: List<u8>) {
  expect_refused_or_sound(stream)
}

test "nor does a real list with any byte changed and its checksum mended" {
  bytes = encode(sample)
  stream = bytes[1..bytes.size - 4]
  for at in 0..stream.size {
    expect decode(sealed(bits_of(stream[..at]))) fails :malformed
    for byte in 0..256 {
      var forged = copy stream
      forged[at] = u8(byte)
      expect_refused_or_sound(forged)
    }
  }
}

fn message(reason: Unreadable) -> Text { "{reason}" }

test message {
  :damaged                 => "the carton list is damaged: its checksum doesn't match"
  :unknown_format(3)       => "the carton list is in format 3, and only 1 and 2 are known"
  :malformed               => "the carton list doesn't describe a shipment"
  :too_many_shirts(15, 14) => "the carton list has 15 shirts, and max_shirts is 14"
  :too_many_cartons(5, 4)  => "the carton list has 5 cartons, and max_shirts allows only 4"
}
