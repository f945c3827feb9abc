// Compares the package with the plain encoder and decoder. A round trip would still pass if encode
// and decode had the same mistake, or if a carton used the larger coding.

import ../demo/plant { Plant, scanned }
import ./support { for_each_fault }

fn expect_same_as_plain(shipment: [List<u64>]) {
  bytes = plain_encode(shipment)
  expect cartons.encode(shipment) == bytes
  expect cartons.decode(bytes) == shipment.map(carton => carton.sorted())
}

test "every packing of up to six shirts in three cartons is coded as the plain encoder does" {
  for choices in 0..1 << 12 {
    var shipment = List.filled(3, List<u64>())
    for shirt in 0..6 {
      carton = (choices >> (2 * shirt)) & 3
      if carton < 3 { shipment[carton].push(u64(shirt)) }
    }

    expect_same_as_plain(shipment)
  }
}

test "any numbers in any cartons are coded as the plain encoder does" (carton_of: Map<u64, u8>) {
  var shipment = List.filled(4, List<u64>())
  for serial, carton in carton_of { shipment[carton % 4].push(serial) }
  expect_same_as_plain(shipment)
}

test "a line's shipments, from tidy to chaotic, are coded as the plain encoder does" {
  for carton_size in [1, 12, 72, 500] {
    for seed, rework_rate in [0.0, 0.01, 0.2, 0.9] {
      expect_same_as_plain(Plant { carton_size, rework_rate }.ship(1200, seed))
    }
  }
}

test "mixed lines and assorted cartons, packed or scanned, are coded as the plain encoder does" {
  set_time_limit(120s)

  for seed, carton_size in [6, 18, 72, 300] {
    plant = Plant { carton_size }
    for shipment in [plant.ship_from_lines(900, 8, seed), plant.ship_assorted(900, seed)] {
      expect_same_as_plain(shipment)
      expect_same_as_plain(scanned(shipment, seed))
    }
  }
}

// The stream has to be whole bytes.
fn expect_read_as_plain(stream: Bits) {
  expected = plain_decode(stream, 500) catch reason {
    expect cartons.decode(sealed(stream), max_shirts: 500) fails reason
    return
  }

  expect cartons.decode(sealed(stream), max_shirts: 500) == expected
}

test "any stream is read or refused as the plain decoder does" (bytes: List<u8>) {
  expect_read_as_plain(bits_of(bytes))
}

test "a real stream with any bit flipped, or cut short, is read as the plain decoder does" {
  set_time_limit(120s)

  for seed, rework_rate in [0.02, 0.5] {
    plant = Plant { carton_size: 18, reject_rate: 0.05, rework_rate }
    stream = stream_of(plain_encode(plant.ship_assorted(100, seed)))
    for_each_fault(stream, first: 0, forged => expect_read_as_plain(forged))
  }
}

fn expect_answers(delivery: cartons.Delivery, labels: [Text], shipment: [List<u64>]) {
  expect delivery.labels() == labels
  for position, label in labels {
    serials = shipment[position].sorted()
    expect delivery.find_carton(label) == cartons.Contents { position, serials }
    expect delivery.check(label, shipment[position]).is_empty()
    expect_typed_as_plain(delivery, label.lower_ascii())
    expect_typed_as_plain(delivery, label.upper_ascii())
    for serial in serials {
      expect delivery.find_shirt(serial) == cartons.Place { label, position }
    }
  }
}

fn expect_typed_as_plain(delivery: cartons.Delivery, typed: Str) {
  scans: List<u64> = [0, 1, 99]
  position = plain_find(delivery.labels(), typed) else {
    expect delivery.find_carton(typed) is none
    expect delivery.check(typed, scans) fails cartons.UnknownLabel { label: typed }
    return
  }

  expect delivery.find_carton(typed)?.position == position
  expect delivery.check(typed, scans) == delivery.check(delivery.labels()[position], scans)
}

// The labels may be bad, repeated or alike. The shipment repeats no number.
fn expect_labelled_as_plain(labels: [Text], shipment: [List<u64>]) {
  labelled =
    List.filled_by(labels.size, i => cartons.Carton { label: labels[i], serials: shipment[i] })
  for position, label in labels {
    if not (1 <= label.size <= 48) or label.bytes.any(c => c < 32 or c > 126) {
      expect cartons.encode_labelled(labelled) fails :bad_label(position)
      return
    }
  }

  for second, label in labels {
    if labels[..second].find(label) is some(first) {
      expect cartons.encode_labelled(labelled) fails :label_on_two_cartons(label, first, second)
      return
    }
  }

  for position, label in labels {
    capitals = plain_capitals(label)
    if labels[..position].find_where(other => plain_capitals(other) == capitals) is some(at) {
      first = cartons.Place { label: labels[at], position: at }
      second = cartons.Place { label, position }
      expect cartons.encode_labelled(labelled) fails :labels_differ_only_in_case(first, second)
      return
    }
  }

  bytes = plain_encode(shipment, labels)
  expect cartons.encode_labelled(labelled) == bytes
  expect cartons.decode(bytes) == shipment.map(carton => carton.sorted())
  expect_answers(cartons.open(bytes), labels, shipment)
}

test "any labels on any cartons are refused, or coded as the plain encoder does" (
  labels: List<Text>,
  carton_of: Map<u64, u8>,
) {
  var shipment = List.filled(labels.size, List<u64>())
  if not labels.is_empty() {
    for serial, carton in carton_of { shipment[Int(carton) % labels.size].push(serial) }
  }

  expect_labelled_as_plain(labels, shipment)
}

test "short labels that could be a step apart are refused, or coded as the plain encoder does" {
  set_time_limit(120s)

  var labels: List<Text> = [""]
  for at in 0..1 + 5 + 25 {
    for c in ["0", "1", "8", "9", "-"] { labels.push(labels[at] + c) }
  }

  for first in labels {
    for second in labels { expect_labelled_as_plain([first, second], [[], [1]]) }
  }
}

test "every pair of characters is coded, or refused as repeated or alike" {
  set_time_limit(120s)

  for first in 32..=126 {
    for second in 32..=126 {
      for prefix in ["", "x"] {
        labels = [first, second].map(code => "{prefix}{Char(u8(code))}")
        expect_labelled_as_plain(labels, [[], [1]])
      }
    }
  }
}

test "every four labels, from some that are bad or alike, are coded or get the right refusal" {
  set_time_limit(120s)

  spellings: List<Text> = ["az", "aZ", "Az", "AZ", "z1", "Z1", "1", ""]
  for choices in 0..1 << 12 {
    labels = List.filled_by(4, i => spellings[(choices >> (3 * i)) & 7])
    expect_labelled_as_plain(labels, [[0], [1], [2], [3]])
  }
}

// Each way that a plant's next label can differ from its last.
type Change = rise(u8) | fall(u8) | pad_to(u8) | start_with(u8) | end_with(u8)

test "labels that rise, fall and change their shape are coded as the plain encoder does" (
  start: u16,
  changes: List<Change>,
) {
  affixes: List<Text> = ["", "CTN-", "9", "0", " of 7", "~".repeat(24)]
  var number = Int(start), width = 0, prefix = "", suffix = "", labels = List<Text>()
  for change in changes {
    match change {
      :rise(step) => number += Int(step) % 40
      :fall(step) => number -= Int(step)
      :pad_to(digits) => width = Int(digits) % 50
      :start_with(choice) => prefix = affixes[choice % 6]
      :end_with(choice) => suffix = affixes[choice % 6]
    }

    number += 1
    labels.push("{prefix}{number.zero_pad(width)}{suffix}")
  }

  expect_labelled_as_plain(labels, List.filled_by(labels.size, i => [u64(i)]))
}

fn expect_opened_as_plain(stream: Bits) {
  bytes = sealed(stream, format: 2)
  (labels, shipment) = plain_read(stream, 500, has_labels: true) catch reason {
    expect cartons.open(bytes, max_shirts: 500) fails reason
    expect cartons.decode(bytes, max_shirts: 500) fails reason
    return
  }

  expect cartons.decode(bytes, max_shirts: 500) == shipment
  expect_answers(cartons.open(bytes, max_shirts: 500), labels, shipment)
}

test "any labelled stream is opened, decoded or refused as the plain decoder does" (
  bytes: List<u8>,
) {
  expect_opened_as_plain(bits_of(bytes))
}

test "a real labelled stream with a bit flipped, or cut short, is read as the plain decoder does" {
  set_time_limit(120s)

  // One bit makes some of these repeat, lose their number or grow too long.
  labels: List<Text> = [
    "A8",
    "A9",
    "A10",
    "A30",
    "C9",
    "B",
    "C",
    "9".repeat(47) + "7",
    "9".repeat(48),
  ]
  shipment = Plant { carton_size: 4, rework_rate: 0.2 }.ship(32, 1) + [[]]
  stream = stream_of(plain_encode(shipment, labels))
  for_each_fault(stream, first: 0, forged => expect_opened_as_plain(forged))
}

// Each carton has one shirt, whose number is its position.
fn opened_with(labels: [Text]) -> cartons.Delivery {
  cartons.open(plain_encode(List.filled_by(labels.size, i => [u64(i)]), labels))
}

test "every character, typed for every other, finds what a plain search does" {
  for printed in 32..=126 {
    delivery = opened_with(["x{Char(u8(printed))}"])
    for typed in 0..256 { expect_typed_as_plain(delivery, "X{Char(u8(typed))}") }
  }
}

test "every spelling finds what a plain search does, among three labels that may be alike" {
  spellings: List<Text> = ["ab", "aB", "Ab", "AB", "a", "A", "a1", "A1", "1"]
  for first in spellings {
    for second in spellings {
      for third in spellings {
        if first == second or first == third or second == third { continue }
        delivery = opened_with([first, second, third])
        for typed in spellings { expect_typed_as_plain(delivery, typed) }
      }
    }
  }
}

test "any text that's typed for a label finds what a plain search does" (typed: Text) {
  expect_typed_as_plain(opened_with(["a", "B", "0", " ", "ss", "i", "K"]), typed)
}
