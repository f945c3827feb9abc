// The questions that a buyer asks of an opened list.

import cartons { Contents, Misplaced, Place, Report, UnknownLabel, encode, encode_labelled, open }
import ./support { labelled, labelled_sample }

test "a buyer finds a carton by its label, and a shirt by its number" {
  delivery = open(encode_labelled(labelled_sample))
  expect delivery.labels() == ["CTN-0099", "CTN-0100", "CTN 7"]
  expect delivery.find_carton("CTN-0100") == Contents { position: 1, serials: [1001, 1005, 1006] }
  expect delivery.find_carton("CTN 7") == Contents { position: 2, serials: [] }
  for label in ["CTN-100", "1", "CTN 7 "] { expect delivery.find_carton(label) is none }

  expect delivery.find_shirt(1001) == Place { label: "CTN-0100", position: 1 }
  for serial in [999, 1003, 1007] { expect delivery.find_shirt(u64(serial)) is none }
}

test "a check names what's missing, misplaced and unknown, and changes no later answer" {
  delivery = open(encode_labelled(labelled_sample))
  expect delivery.check("CTN-0099", [1002, 1006, 1003, 1000, 1002, 77, 1006]) == Report {
    missing: [1004],
    misplaced: [Misplaced { serial: 1006, label: "CTN-0100" }],
    unknown: [77, 1003],
  }

  expect delivery.check("CTN-0099", [1004, 1002, 1000, 1000]) == Report {}
  expect delivery.check("CTN-0099", []) == Report { missing: [1000, 1002, 1004] }
  expect delivery.check("CTN-0101", []) fails UnknownLabel { label: "CTN-0101" }
}

test "a check sorts every set of scans into missing, misplaced and unknown" {
  // Each of the tags 0 to 5 is scanned or not, from the highest down, and then all are read again.
  delivery = open(encode([[4, 1], [2], [], [5]]))
  holder_of: List<Text> = ["", "0", "1", "", "0", "3"]
  for choices in 0..1 << 6 {
    tags = List.filled_by(6, tag => u64(tag)).filter(tag => (choices >> Int(tag)) & 1 == 1)
    for label in delivery.labels() {
      var expected = Report {}
      for at, holder in holder_of {
        serial = u64(at)
        if not tags.has(serial) {
          if holder == label { expected.missing.push(serial) }
        } else if holder == "" {
          expected.unknown.push(serial)
        } else if holder != label {
          expected.misplaced.push(Misplaced { serial, label: holder })
        }
      }

      report = delivery.check(label, tags.reversed() + tags)
      expect report == expected
      expect report.is_empty() == (delivery.find_carton(label)?.serials == tags[..])
    }
  }
}

test "a check of an unknown label is refused, and names it" {
  expect open(encode([[1]])).check("00", [1]) fails UnknownLabel { label: "00" }
  expect "{UnknownLabel { label: "CTN 7" }}" == "no carton has the label \"CTN 7\""
}

test "a check and a search tell apart the numbers at the ends and the middle of a u64" {
  (top, middle) = (u64.max_value(), u64(1) << 63)
  delivery = open(encode_labelled(labelled([("Top", [top, 0]), ("Mid", [middle])])))
  expect delivery.check("TOP", [top, middle, top - 1, 1]) == Report {
    missing: [0],
    misplaced: [Misplaced { serial: middle, label: "Mid" }],
    unknown: [1, top - 1],
  }

  expect delivery.find_shirt(top) == Place { label: "Top", position: 0 }
}
