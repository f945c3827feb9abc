// Coding a shipment with labels, and what's refused.

import cartons { Carton, Contents, Place, decode, encode, encode_labelled, open }
import ./support { from_hex, labelled, labelled_sample, one_shirt_each }

test "decoding a labelled list gives its cartons without the labels" {
  expect decode(encode_labelled(labelled_sample)) == [[1000, 1002, 1004], [1001, 1005, 1006], []]
}

test "labels that look like numbers come back exactly" {
  labels: List<Text> = [
    "7",
    "008",
    "9",
    "10",
    "010",
    "18446744073709551615",
    "18446744073709551616",
    "9".repeat(48),
    " ",
  ]

  delivery = open(encode_labelled(one_shirt_each(labels)))
  expect delivery.labels() == labels
  for position, label in labels {
    expect delivery.find_carton(label) == Contents { position, serials: [u64(position + 1)] }
    expect delivery.find_shirt(u64(position + 1)) == Place { label, position }
  }
}

test "a labelled shipment may have no cartons" {
  expect open(encode_labelled([])).labels().is_empty()
}

test "a bad label is refused before a repeated label, and that before a repeated number" {
  shipment = labelled([("A", [1]), ("B", [2]), ("B", [3]), ("A", [1])])
  expect encode_labelled(shipment) fails :label_on_two_cartons("B", 1, 2)
  for label in ["", "x".repeat(49), "\t", "é"] {
    expect encode_labelled(shipment + [Carton { label, serials: [] }]) fails :bad_label(4)
  }
}

test "a repeated number's cartons are named by label and position" {
  (a, b, c) = (
    Place { label: "A", position: 0 },
    Place { label: "B", position: 1 },
    Place { label: "C", position: 2 },
  )
  shipment = labelled([("A", [5, 9]), ("B", [9, 3]), ("C", [3])])
  expect encode_labelled(shipment) fails :in_two_cartons(3, b, c)
  expect encode_labelled(labelled([("A", [4, 4])])) fails :twice_in_one_carton(4, a)
}

test "a shipment with no cartons has the same bytes with and without labels" {
  expect encode([]) == from_hex("01030472cbc1")
  expect encode_labelled([]) == from_hex("01030472cbc1")
}

fn refusal_message(shipment: [Carton]) -> Text? {
  _ = encode_labelled(shipment) catch refusal { return "{refusal}" }
  none
}

test "among a thousand cartons, the message names the lowest repeated number and its cartons" {
  var shipment = List.filled_by(1000, i => Carton {
    label: "C-{(i + 1).zero_pad(4)}",
    serials: List.filled_by(72, k => u64(72 * i + k + 1)),
  })

  shipment[500].serials.push(36_001)
  expect refusal_message(shipment) == `serial 36001 is listed twice in "C-0501" (carton 500)`

  shipment[999].serials.push(5)
  expect refusal_message(shipment)
    == `serial 5 is in both "C-0001" (carton 0) and "C-1000" (carton 999)`
}

test "a labelled list with no cartons, which coding never writes, is read as empty" {
  bytes = from_hex("0203c721e6ea")
  expect decode(bytes) == []

  delivery = open(bytes)
  expect delivery.labels().is_empty()
  expect delivery.find_carton("0") is none
  expect delivery.find_shirt(0) is none
}

test "a label that's spelled out is read as it is when coding takes a step to it" {
  stepped = from_hex("02664010462a1d457ccea4")
  spelled = from_hex("0266401046802094281dc43ad18a")
  expect encode_labelled(one_shirt_each(["A1", "A2"])) == stepped
  for bytes in [stepped, spelled] {
    expect decode(bytes) == [[1], [2]]
    expect open(bytes).labels() == ["A1", "A2"]
  }
}
