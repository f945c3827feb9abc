// Labels and receiving, as a plant and a buyer see them.

import cartons {
  Carton, decode, encode_labelled, Contents, Misplaced, Place, Report, UnknownLabel, encode, open,
}
import codec
import ./plain { plain_encode }
import ./support { one_shirt_each }

fn labelled(pairs: [(Text, List<u64>)]) -> List<Carton> {
  pairs.map(((label, serials)) => Carton { label, serials })
}

const sample =
  labelled([("CTN-0099", [1004, 1000, 1002]), ("CTN-0100", [1005, 1006, 1001]), ("CTN 7", [])])

test "a buyer finds a carton by its label, and a shirt by its number" {
  delivery = open(encode_labelled(sample))
  expect delivery.labels() == ["CTN-0099", "CTN-0100", "CTN 7"]
  expect delivery.find_carton("CTN-0100") == Contents { position: 1, serials: [1001, 1005, 1006] }
  expect delivery.find_carton("CTN 7") == Contents { position: 2, serials: [] }
  for label in ["CTN-100", "1", "CTN 7 "] { expect delivery.find_carton(label) is none }

  expect delivery.find_shirt(1001) == Place { label: "CTN-0100", position: 1 }
  for serial in [999, 1003, 1007] { expect delivery.find_shirt(u64(serial)) is none }
}

test "plain decoding gives a labelled list's cartons" {
  expect decode(encode_labelled(sample)) == [[1000, 1002, 1004], [1001, 1005, 1006], []]
}

test "a check names what's missing, misplaced and unknown, and changes no later answer" {
  delivery = open(encode_labelled(sample))
  expect delivery.check("CTN-0099", [1002, 1006, 1003, 1000, 1002, 77, 1006]) == Report {
    missing: [1004],
    misplaced: [Misplaced { serial: 1006, label: "CTN-0100" }],
    unknown: [77, 1003],
  }

  expect delivery.check("CTN-0099", [1004, 1002, 1000, 1000]) == Report {}
  expect delivery.check("CTN-0099", []) == Report { missing: [1000, 1002, 1004] }
  expect delivery.check("CTN-0101", []) fails UnknownLabel { label: "CTN-0101" }
}

test "labels that look like numbers come back exactly" {
  labels: List<Text> = [
    "7",
    "008",
    "9",
    "10",
    "010",
    "18446744073709551615",
    "18446744073709551616",
    "9".repeat(48),
    " ",
  ]

  delivery = open(encode_labelled(one_shirt_each(labels)))
  expect delivery.labels() == labels
  for position, label in labels {
    expect delivery.find_carton(label) == Contents { position, serials: [u64(position + 1)] }
    expect delivery.find_shirt(u64(position + 1)) == Place { label, position }
  }
}

test "a bad label is refused before a repeated label, and that before a repeated number" {
  shipment = labelled([("A", [1]), ("B", [2]), ("B", [3]), ("A", [1])])
  expect encode_labelled(shipment) fails :label_on_two_cartons("B", 1, 2)
  for label in ["", "x".repeat(49), "\t", "é"] {
    expect encode_labelled(shipment + [Carton { label, serials: [] }]) fails :bad_label(4)
  }
}

test "a repeated number's cartons are named by label and position" {
  (a, b, c) = (
    Place { label: "A", position: 0 },
    Place { label: "B", position: 1 },
    Place { label: "C", position: 2 },
  )
  shipment = labelled([("A", [5, 9]), ("B", [9, 3]), ("C", [3])])
  expect encode_labelled(shipment) fails :in_two_cartons(3, b, c)
  expect encode_labelled(labelled([("A", [4, 4])])) fails :twice_in_one_carton(4, a)
}

test "a labelled shipment may have no cartons" {
  expect open(encode_labelled([])).labels().is_empty()
}

test "opening a labelled list has decoding's limit" {
  bytes = encode_labelled(sample)
  expect open(bytes, max_shirts: 6).labels().size == 3
  expect open(bytes, max_shirts: 5) fails :too_many_shirts(6, 5)

  empties = encode_labelled(labelled([("A", []), ("B", []), ("C", [])]))
  expect open(empties, max_shirts: 3).labels() == ["A", "B", "C"]
  expect open(empties, max_shirts: 2) fails :too_many_cartons(3, 2)
}

test "a labelled list with any bit flipped, or its end lost, is refused as damaged" {
  bytes = encode_labelled(sample)
  for bit in 0..8 * bytes.size {
    var flipped = copy bytes
    flipped[bit / 8] ^= u8(1) << (bit % 8)
    expect open(flipped) fails :damaged
  }

  for size in 0..bytes.size { expect open(bytes[..size]) fails :damaged }
}

test "a list without labels keeps its bytes, and opens with the positions for labels" {
  bytes = encode([[1000, 1002, 1004], [1005, 1006, 1001]])
  expect bytes == [0x01, 0x46, 0xc4, 0xa1, 0x57, 0x7c, 0x0e, 0x08, 0x2e, 0x99, 0x06]

  delivery = open(bytes)
  expect delivery.labels() == ["0", "1"]
  expect delivery.find_carton("1") == Contents { position: 1, serials: [1001, 1005, 1006] }
  expect delivery.find_shirt(1005) == Place { label: "1", position: 1 }
  expect delivery.find_shirt(1003) is none
  for label in ["01", "+1", "1 ", "2", ""] { expect delivery.find_carton(label) is none }
}

test "opening a list without labels has decoding's limit and refusals" {
  bytes = encode([[1, 2], [], [], []])
  expect open(bytes, max_shirts: 4).labels() == ["0", "1", "2", "3"]
  expect open(bytes, max_shirts: 3) fails :too_many_cartons(4, 3)
  expect open(bytes, max_shirts: 1) fails :too_many_shirts(2, 1)
  expect open(bytes[1..]) fails :damaged
}

test "a check sorts every set of scans into missing, misplaced and unknown" {
  // Each of the tags 0 to 5 is scanned or not, from the highest down, and then all are read again.
  delivery = open(encode([[4, 1], [2], [], [5]]))
  holder_of: List<Text> = ["", "0", "1", "", "0", "3"]
  for choices in 0..1 << 6 {
    tags = List.filled_by(6, tag => u64(tag)).filter(tag => (choices >> Int(tag)) & 1 == 1)
    for label in delivery.labels() {
      var expected = Report {}
      for at, holder in holder_of {
        serial = u64(at)
        if not tags.has(serial) {
          if holder == label { expected.missing.push(serial) }
        } else if holder == "" {
          expected.unknown.push(serial)
        } else if holder != label {
          expected.misplaced.push(Misplaced { serial, label: holder })
        }
      }

      report = delivery.check(label, tags.reversed() + tags)
      expect report == expected
      expect report.is_empty() == (delivery.find_carton(label)?.serials == tags[..])
    }
  }
}

test "a check of an unknown label is refused, and names it" {
  expect open(encode([[1]])).check("00", [1]) fails UnknownLabel { label: "00" }
  expect "{UnknownLabel { label: "CTN 7" }}" == "no carton has the label \"CTN 7\""
}

test "a carton is found by its label in any case, and the labels stay as they were" {
  delivery = open(encode_labelled(sample))
  for typed in ["ctn-0100", "Ctn-0100", "CTN-0100"] {
    expect delivery.find_carton(typed) == Contents { position: 1, serials: [1001, 1005, 1006] }
  }

  expect delivery.find_carton("ctn 7") == Contents { position: 2, serials: [] }
  expect delivery.labels() == ["CTN-0099", "CTN-0100", "CTN 7"]
}

test "a carton is checked by its label in any case, and the report has the plant's spelling" {
  delivery = open(encode_labelled(sample))
  expect delivery.check("ctn-0099", [1002, 1006, 1000, 77]) == Report {
    missing: [1004],
    misplaced: [Misplaced { serial: 1006, label: "CTN-0100" }],
    unknown: [77],
  }

  expect delivery.check("cTN-0099", [1004, 1000, 1002]) == Report {}
}

test "nothing but case is forgiven, and a refusal names the label as it was typed" {
  delivery = open(encode_labelled(sample))
  for typed in ["ctn-100", "ctn0100", "ctn-010", "ctn-0100 ", ""] {
    expect delivery.find_carton(typed) is none
  }

  expect delivery.check("ctn-0101", []) fails UnknownLabel { label: "ctn-0101" }
}

test "only the letters A to Z have a case" {
  delivery = open(encode_labelled(labelled([("po7/az", [1]), ("Box[2]", [2]), ("K@3", [3])])))
  for position, typed in ["PO7/AZ", "bOX[2]", "k@3"] {
    expect delivery.find_carton(typed) == Contents { position, serials: [u64(position + 1)] }
  }

  // The last starts with the Kelvin sign, whose small letter in Unicode is k.
  for typed in ["box\{2}", "k`3", "\u{212A}@3"] { expect delivery.find_carton(typed) is none }

  expect delivery.find_shirt(2) == Place { label: "Box[2]", position: 1 }
  expect delivery.check("BOX[2]", [2, 1])
    == Report { misplaced: [Misplaced { serial: 1, label: "po7/az" }] }
}

test "labels that differ only in case are each found by their own spelling, and by no other" {
  delivery = open(plain_encode([[1], [2], [3]], ["Box-a", "BOX-A", "box-b"]))
  expect delivery.find_carton("Box-a") == Contents { position: 0, serials: [1] }
  expect delivery.find_carton("BOX-A") == Contents { position: 1, serials: [2] }
  expect delivery.check("BOX-A", [1, 2])
    == Report { misplaced: [Misplaced { serial: 1, label: "Box-a" }] }

  expect delivery.find_carton("box-a") is none
  expect delivery.check("box-a", [1]) fails UnknownLabel { label: "box-a" }
  expect delivery.find_carton("BOX-B") == Contents { position: 2, serials: [3] }
}

test "a list that has already been sent with such labels keeps its answers" {
  bytes = codec.from_hex("026600213eb18d2040882fde08950e7e73f52b") else panic("it's hex")
  expect decode(bytes) == [[1], [2]]

  delivery = open(bytes)
  expect delivery.labels() == ["Box-a", "BOX-A"]
  expect delivery.find_carton("Box-a") == Contents { position: 0, serials: [1] }
  expect delivery.find_carton("BOX-A") == Contents { position: 1, serials: [2] }
  expect delivery.find_shirt(2) == Place { label: "BOX-A", position: 1 }
  expect delivery.find_carton("box-a") is none
  expect delivery.check("box-a", [1]) fails UnknownLabel { label: "box-a" }
}

test "labels aren't alike for having punctuation that's as far apart in ASCII as a and A" {
  labels: List<Text> = ["Box[2]", "box\{2}", "K@3", "k`3", "po7/az"]
  bytes = encode_labelled(one_shirt_each(labels))
  expect codec.hex(bytes)
    == "02241250884fec2ee98142f8c46e255d4058c109202c8113a0803e2f8fa056e9ff01dc5adeb5"

  delivery = open(bytes)
  expect delivery.find_carton("BOX\{2}")?.position == 1
  expect delivery.find_carton("k@3")?.position == 2
}

test "a shipment is refused if two of its labels differ only in case" {
  // A receiver who held the first, and typed it in capitals, would check the second.
  expect encode_labelled(one_shirt_each(["Box-a", "BOX-A"])) fails :labels_differ_only_in_case(
    Place { label: "Box-a", position: 0 },
    Place { label: "BOX-A", position: 1 },
  )
}

test "that's for the earliest label that's like an earlier one, and before a repeated number" {
  shipment = labelled([("ab", [1]), ("Cd", [2]), ("cD", [3]), ("AB", [1]), ("CD", [5])])
  expect encode_labelled(shipment) fails :labels_differ_only_in_case(
    Place { label: "Cd", position: 1 },
    Place { label: "cD", position: 2 },
  )
}

test "but a bad or exactly repeated label is refused first, even on a later carton" {
  repeated = one_shirt_each(["a", "A", "B", "B"])
  expect encode_labelled(repeated) fails :label_on_two_cartons("B", 2, 3)
  expect encode_labelled(one_shirt_each(["a", "A", ""])) fails :bad_label(2)
}
