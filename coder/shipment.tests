import ./helpers { ascending_of }

test "each carton's words say where they are in the set, whether the numbers are near or far" {
  for far in [u64(1000), 1_000_000, 1 << 63] {
    shipment = Shipment.of([[12, 10, 11], [], [far + 1, 3, far]])
    expect shipment.serials() == ascending_of([3, 10, 11, 12, far, far + 1])
    part = shipment.parts[0]
    expect part.ends == [1, 1, 3]
    expect part.words.map(word => word.key) == [0, 0, 1]
    expect part.words.map(word => word.bits) == [0b111 << 10, 1 << 3, u64(0b11) << (far % 64)]
  }
}

test "a run of serial numbers carries on into the next word, and no further" {
  serials: List<u64> = [62, 63, 64, 127, 192, 193, 256, u64.max_value()]
  expect Shipment.of([serials]).serials() == ascending_of(serials)
}

test "a number in two cartons is refused, with both named" {
  expect Shipment.of([[1], [5, 6, 7], [2], [7, 8]]) fails :in_two_cartons(7, 1, 3)
  expect Shipment.of([[6], [4, 5, 6, 7, 8]]) fails :in_two_cartons(6, 0, 1)
  expect "{Duplicate.in_two_cartons(7, 1, 3)}" == "serial 7 is in both carton 1 and carton 3"
}

test "a number that's twice in one carton is refused" {
  expect Shipment.of([[1], [5, 6, 5]]) fails :twice_in_one_carton(5, 1)
  expect "{Duplicate.twice_in_one_carton(5, 1)}" == "serial 5 is listed twice in carton 1"
}

test "a repeat inside a carton doesn't hide the other carton that has the number" {
  expect Shipment.of([[5, 5], [5]]) fails :in_two_cartons(5, 0, 1)
}

// With so few numbers, most shipments repeat one.
type Tag = u64 where it < 16

test "the lowest repeated number is refused, and nothing else is" (tags: List<List<Tag>>) {
  cartons = tags.map(carton => carton.map(tag => u64(tag)))
  for serial in u64(0)..16 {
    var holders = List<Size>()
    for i, carton in cartons {
      if carton.has(serial) { holders.push(i) }
    }

    if holders is [first, second, ..] {
      expect Shipment.of(cartons) fails Duplicate.in_two_cartons(serial, first, second)
      return
    }

    if holders is [only] and cartons[only].count(each => each == serial) > 1 {
      expect Shipment.of(cartons) fails Duplicate.twice_in_one_carton(serial, only)
      return
    }
  }

  expect Shipment.of(cartons) succeeds
}

test "the parts' numbers are merged, and a repeat between parts is found" {
  shipment = Shipment.of([[1, 64], [0, 130], [65]], part_shirts: 1)
  expect shipment.parts.map(part => part.set.map(word => word.key)) == [[0, 1], [0, 2], [1]]
  expect shipment.serials() == ascending_of([0, 1, 64, 65, 130])
  expect Shipment.of([[1, 64], [0, 130], [64]], part_shirts: 1).serials() fails :in_two_cartons(
    64,
    0,
    2,
  )
}
