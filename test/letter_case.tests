// A label may be typed in any case, so labels that differ only in case aren't coded.
// test/older_lists.tests has the lists that were sent with such labels.

import cartons { Contents, Misplaced, Place, Report, UnknownLabel, encode_labelled, open }
import codec
import ./support { labelled, labelled_sample, one_shirt_each }

test "a carton is found by its label in any case, and the labels stay as they were" {
  delivery = open(encode_labelled(labelled_sample))
  for typed in ["ctn-0100", "Ctn-0100", "CTN-0100"] {
    expect delivery.find_carton(typed) == Contents { position: 1, serials: [1001, 1005, 1006] }
  }

  expect delivery.find_carton("ctn 7") == Contents { position: 2, serials: [] }
  expect delivery.labels() == ["CTN-0099", "CTN-0100", "CTN 7"]
}

test "a carton is checked by its label in any case, and the report has the plant's spelling" {
  delivery = open(encode_labelled(labelled_sample))
  expect delivery.check("ctn-0099", [1002, 1006, 1000, 77]) == Report {
    missing: [1004],
    misplaced: [Misplaced { serial: 1006, label: "CTN-0100" }],
    unknown: [77],
  }

  expect delivery.check("cTN-0099", [1004, 1000, 1002]) == Report {}
}

test "nothing but case is forgiven, and a refusal names the label as it was typed" {
  delivery = open(encode_labelled(labelled_sample))
  for typed in ["ctn-100", "ctn0100", "ctn-010", "ctn-0100 ", ""] {
    expect delivery.find_carton(typed) is none
  }

  expect delivery.check("ctn-0101", []) fails UnknownLabel { label: "ctn-0101" }
}

test "only the letters A to Z have a case" {
  delivery = open(encode_labelled(labelled([("po7/az", [1]), ("Box[2]", [2]), ("K@3", [3])])))
  for position, typed in ["PO7/AZ", "bOX[2]", "k@3"] {
    expect delivery.find_carton(typed) == Contents { position, serials: [u64(position + 1)] }
  }

  // The last starts with the Kelvin sign, whose small letter in Unicode is k.
  for typed in ["box\{2}", "k`3", "\u{212A}@3"] { expect delivery.find_carton(typed) is none }

  expect delivery.find_shirt(2) == Place { label: "Box[2]", position: 1 }
  expect delivery.check("BOX[2]", [2, 1])
    == Report { misplaced: [Misplaced { serial: 1, label: "po7/az" }] }
}

test "labels aren't alike for having punctuation that's as far apart in ASCII as a and A" {
  labels: List<Text> = ["Box[2]", "box\{2}", "K@3", "k`3", "po7/az"]
  bytes = encode_labelled(one_shirt_each(labels))
  expect codec.hex(bytes)
    == "02241250884fec2ee98142f8c46e255d4058c109202c8113a0803e2f8fa056e9ff01dc5adeb5"

  delivery = open(bytes)
  expect delivery.find_carton("BOX\{2}")?.position == 1
  expect delivery.find_carton("k@3")?.position == 2
}

test "a shipment is refused if two of its labels differ only in case" {
  // A receiver who held the first, and typed it in capitals, would check the second.
  expect encode_labelled(one_shirt_each(["Box-a", "BOX-A"])) fails :labels_differ_only_in_case(
    Place { label: "Box-a", position: 0 },
    Place { label: "BOX-A", position: 1 },
  )
}

test "the earliest label that's like an earlier one is refused, and before a repeated number" {
  shipment = labelled([("ab", [1]), ("Cd", [2]), ("cD", [3]), ("AB", [1]), ("CD", [5])])
  expect encode_labelled(shipment) fails :labels_differ_only_in_case(
    Place { label: "Cd", position: 1 },
    Place { label: "cD", position: 2 },
  )
}

test "a bad or exactly repeated label is refused before a look-alike, even on a later carton" {
  repeated = one_shirt_each(["a", "A", "B", "B"])
  expect encode_labelled(repeated) fails :label_on_two_cartons("B", 2, 3)
  expect encode_labelled(one_shirt_each(["a", "A", ""])) fails :bad_label(2)
}
