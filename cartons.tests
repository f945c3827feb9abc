// Coding and decoding a shipment without labels. The other tests of the calls are in test/.

import ./test/support { written_by_hand }

test "the format, worked by hand" {
  parts = [
    "0110 0010010",  // There are 2 cartons and 5 shirts.
    "00110010 010",  // The lowest number is 10, and one is missing between it and the highest.
    "0 1",           // In 11..=14, the missing one isn't below 12, and is below 14.
    "0 0110",        // The first carton has 2 shirts,
    "1 1 1",         // which are a run that starts at rank 0.
    "0 0111",        // The second has 3,
    "0",             // which are all that are left.
  ]

  bytes = written_by_hand(parts.join(""))
  expect encode([[10, 11], [12, 14, 15]]) == bytes
  expect decode(bytes) == [[10, 11], [12, 14, 15]]
}

test "a carton's numbers may be in any order, and come back ascending" {
  expect decode(encode([[9, 3, 4], [8, 1]])) == [[3, 4, 9], [1, 8]]
}

test "a carton may be empty, and so may a shipment" {
  expect decode(encode([])) == []
  expect decode(encode([[], []])) == [[], []]
  expect decode(encode([[], [7], [], []])) == [[], [7], [], []]
}

test "a serial number is any u64" {
  top = u64.max_value()
  expect decode(encode([[0, top], [1 << 63], [top - 1]])) == [[0, top], [1 << 63], [top - 1]]
}

test "each carton decodes to exactly its own numbers" (carton_of: Map<u64, u8>) {
  var cartons = List.filled(5, List<u64>())
  for serial, carton in carton_of { cartons[carton % 5].push(serial) }
  expect decode(encode(cartons)) == cartons.map(carton => carton.sorted())
}

test "a carton of the next shirts takes four bits, or six while a lower shirt is in rework" {
  line = List.filled_by(100, carton => List.filled_by(12, i => u64(100 + 12 * carton + i)))

  // Both lengths have headers of the same size, so the difference is that of eight cartons.
  expect encode(line).size - encode(line[..92]).size == 4
  expect encode(line + [[99]]).size - encode(line[..92] + [[99]]).size == 6
}

test "a number in two cartons is refused, with both named" {
  expect encode([[1, 2], [3, 4], [5, 2]]) fails :in_two_cartons(2, 0, 2)
}
