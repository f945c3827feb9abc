// The limit on a list's shirts and cartons, as a buyer gives it and by default.

import cartons { Carton, Contents, Place, decode, encode, encode_labelled, open }
import codec
import ./plain { plain_encode }
import ./support { from_hex, labelled, labelled_sample, sample, written_by_hand }

test "max_shirts is the most that a list may have" {
  bytes = encode(sample)
  expect decode(bytes, max_shirts: 15) == sample
  expect decode(bytes, max_shirts: 14) fails :too_many_shirts(15, 14)
}

test "a few bytes that describe a trillion shirts are refused before they take any memory" {
  // There's one carton, and 2^40 shirts that start at 0 and have none missing.
  forged = written_by_hand("010" + "00000 1 01010" + "0".repeat(40) + "1 1")
  expect decode(forged, max_shirts: 1_000_000) fails :too_many_shirts(1_099_511_627_776, 1_000_000)
}

test "max_shirts also stops a flood of empty cartons, which take a bit each" {
  flood = encode(List.filled(80_000, List<u64>()))
  expect decode(flood, max_shirts: 1000) fails :too_many_cartons(80_000, 1000)
}

test "a list is read just when neither its shirts nor its cartons are more than max_shirts" {
  (shirts, empty_cartons, limit) = (each(0..5), each(0..5), each(0..7))
  shipment = [List.filled_by(shirts, i => u64(i))] + List.filled(empty_cartons, List<u64>())
  bytes = encode(shipment)
  if shirts > limit {
    expect decode(bytes, max_shirts: limit) fails :too_many_shirts(u64(shirts), limit)
  } else if shipment.size > limit {
    expect decode(bytes, max_shirts: limit) fails :too_many_cartons(u64(shipment.size), limit)
  } else {
    expect decode(bytes, max_shirts: limit) == shipment
  }
}

test "opening a labelled list has decoding's limit" {
  bytes = encode_labelled(labelled_sample)
  expect open(bytes, max_shirts: 6).labels().size == 3
  expect open(bytes, max_shirts: 5) fails :too_many_shirts(6, 5)

  empties = encode_labelled(labelled([("A", []), ("B", []), ("C", [])]))
  expect open(empties, max_shirts: 3).labels() == ["A", "B", "C"]
  expect open(empties, max_shirts: 2) fails :too_many_cartons(3, 2)
}

test "opening a list without labels has decoding's limit" {
  bytes = encode([[1, 2], [], [], []])
  expect open(bytes, max_shirts: 4).labels() == ["0", "1", "2", "3"]
  expect open(bytes, max_shirts: 3) fails :too_many_cartons(4, 3)
  expect open(bytes, max_shirts: 1) fails :too_many_shirts(2, 1)
}

test "a flood of labels, which take a bit each, is refused for the limit before any is read" {
  // The last label is a repeat, so reading them would give another reason.
  labels = List.filled_by(2000, i => "{i % 1999}")
  flood = plain_encode(List.filled(2000, List<u64>()), labels)
  expect open(flood, max_shirts: 1999) fails :too_many_cartons(2000, 1999)
  expect open(flood, max_shirts: 2000) fails :malformed
}

test "a limit of 0 allows a list with no cartons, and not one with an empty carton" {
  empty = from_hex("01030472cbc1")
  expect decode(empty, max_shirts: 0) == []
  expect open(empty, max_shirts: 0).labels().is_empty()

  expect decode(encode([[]]), max_shirts: 0) fails :too_many_cartons(1, 0)
  expect open(encode([[]]), max_shirts: 0) fails :too_many_cartons(1, 0)
}

fn one_carton(shirts: Size) -> List<List<u64>> { [List.filled_by(shirts, i => u64(i + 1))] }

test "21 bytes that describe 2^48 shirts are refused, though no limit is given" {
  forged = from_hex("0102250000000000c04009000000000070c26a6c26")
  expect decode(forged) fails :too_many_shirts(281_474_976_710_656, 2_000_000)
  expect open(forged) fails :too_many_shirts(281_474_976_710_656, 2_000_000)
}

test "2,000,000 shirts are read with no limit given" {
  set_time_limit(120s)

  shipment = one_carton(2_000_000)
  bytes = encode(shipment)
  expect decode(bytes) == shipment
  expect open(bytes).find_shirt(2_000_000) == Place { label: "0", position: 0 }
}

test "2,000,001 shirts are coded, but are read only by a buyer who asks for that many" {
  set_time_limit(120s)

  shipment = one_carton(2_000_001)
  bytes = encode(shipment)
  expect codec.hex(bytes) == "01821648e80a5a20a10349dc948b"
  expect decode(bytes) fails :too_many_shirts(2_000_001, 2_000_000)
  expect open(bytes) fails :too_many_shirts(2_000_001, 2_000_000)

  expect decode(bytes, max_shirts: 2_000_001) == shipment
  expect open(bytes, max_shirts: 2_000_001).find_shirt(2_000_001)
    == Place { label: "0", position: 0 }
}

test "2,000,001 empty cartons are refused with no limit given" {
  set_time_limit(120s)

  flood = encode(List.filled(2_000_001, List<u64>()))
  expect decode(flood) fails :too_many_cartons(2_000_001, 2_000_000)
  expect open(flood) fails :too_many_cartons(2_000_001, 2_000_000)
}

test "2,000,001 labelled cartons are coded, but open only for a buyer who asks for that many" {
  set_time_limit(120s)

  bytes = encode_labelled(List.filled_by(2_000_001, i => Carton { label: "C{i + 1}", serials: [] }))
  expect decode(bytes) fails :too_many_cartons(2_000_001, 2_000_000)
  expect open(bytes) fails :too_many_cartons(2_000_001, 2_000_000)
  expect open(bytes, max_shirts: 2_000_001).find_carton("c2000001")
    == Contents { position: 2_000_000, serials: [] }
}
