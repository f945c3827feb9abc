// Labels and receiving, as a plant and a buyer see them.

import cartons { Contents, Misplaced, Place, Report, UnknownLabel, encode, open }

test "a list without labels keeps its bytes, and opens with the positions for labels" {
  bytes = encode([[1000, 1002, 1004], [1005, 1006, 1001]])
  expect bytes == [0x01, 0x46, 0xc4, 0xa1, 0x57, 0x7c, 0x0e, 0x08, 0x2e, 0x99, 0x06]

  delivery = open(bytes)
  expect delivery.labels() == ["0", "1"]
  expect delivery.find_carton("1") == Contents { position: 1, serials: [1001, 1005, 1006] }
  expect delivery.find_shirt(1005) == Place { label: "1", position: 1 }
  expect delivery.find_shirt(1003) is none
  for label in ["01", "+1", "1 ", "2", ""] { expect delivery.find_carton(label) is none }
}

test "opening a list without labels has decoding's limit and refusals" {
  bytes = encode([[1, 2], [], [], []])
  expect open(bytes, max_shirts: 4).labels() == ["0", "1", "2", "3"]
  expect open(bytes, max_shirts: 3) fails :too_many_cartons(4, 3)
  expect open(bytes, max_shirts: 1) fails :too_many_shirts(2, 1)
  expect open(bytes[1..]) fails :damaged
}

test "a check sorts every set of scans into missing, misplaced and unknown" {
  // Each of the tags 0 to 5 is scanned or not, from the highest down, and then all are read again.
  delivery = open(encode([[4, 1], [2], [], [5]]))
  holder_of: List<Text> = ["", "0", "1", "", "0", "3"]
  for choices in 0..1 << 6 {
    tags = List.filled_by(6, tag => u64(tag)).filter(tag => (choices >> Int(tag)) & 1 == 1)
    for label in delivery.labels() {
      var expected = Report {}
      for at, holder in holder_of {
        serial = u64(at)
        if not tags.has(serial) {
          if holder == label { expected.missing.push(serial) }
        } else if holder == "" {
          expected.unknown.push(serial)
        } else if holder != label {
          expected.misplaced.push(Misplaced { serial, label: holder })
        }
      }

      report = delivery.check(label, tags.reversed() + tags)
      expect report == expected
      expect report.is_empty() == (delivery.find_carton(label)?.serials == tags[..])
    }
  }
}

test "a check of an unknown label is refused, and names it" {
  expect open(encode([[1]])).check("00", [1]) fails UnknownLabel { label: "00" }
  expect "{UnknownLabel { label: "CTN 7" }}" == "no carton has the label \"CTN 7\""
}
