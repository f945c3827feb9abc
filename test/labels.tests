// Coding a shipment with labels, and what's refused.

import cartons { Carton, Contents, Place, decode, encode_labelled, open }
import ./support { labelled, labelled_sample, one_shirt_each }

test "decoding a labelled list gives its cartons without the labels" {
  expect decode(encode_labelled(labelled_sample)) == [[1000, 1002, 1004], [1001, 1005, 1006], []]
}

test "labels that look like numbers come back exactly" {
  labels: List<Text> = [
    "7",
    "008",
    "9",
    "10",
    "010",
    "18446744073709551615",
    "18446744073709551616",
    "9".repeat(48),
    " ",
  ]

  delivery = open(encode_labelled(one_shirt_each(labels)))
  expect delivery.labels() == labels
  for position, label in labels {
    expect delivery.find_carton(label) == Contents { position, serials: [u64(position + 1)] }
    expect delivery.find_shirt(u64(position + 1)) == Place { label, position }
  }
}

test "a labelled shipment may have no cartons" {
  expect open(encode_labelled([])).labels().is_empty()
}

test "a bad label is refused before a repeated label, and that before a repeated number" {
  shipment = labelled([("A", [1]), ("B", [2]), ("B", [3]), ("A", [1])])
  expect encode_labelled(shipment) fails :label_on_two_cartons("B", 1, 2)
  for label in ["", "x".repeat(49), "\t", "é"] {
    expect encode_labelled(shipment + [Carton { label, serials: [] }]) fails :bad_label(4)
  }
}

test "a repeated number's cartons are named by label and position" {
  (a, b, c) = (
    Place { label: "A", position: 0 },
    Place { label: "B", position: 1 },
    Place { label: "C", position: 2 },
  )
  shipment = labelled([("A", [5, 9]), ("B", [9, 3]), ("C", [3])])
  expect encode_labelled(shipment) fails :in_two_cartons(3, b, c)
  expect encode_labelled(labelled([("A", [4, 4])])) fails :twice_in_one_carton(4, a)
}
