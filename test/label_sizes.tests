// How many bytes labels add to a list.

import cartons { Carton, Place, encode, encode_labelled, open }
import ../demo/plant { shipping_code }

// Also checks that the labels come back.
fn bytes_added(labels: [Text], shipment: [List<u64>]) -> Int {
  bytes = encode_labelled(List.filled_by(labels.size, i => Carton {
    label: labels[i],
    serials: shipment[i],
  }))

  expect open(bytes).labels() == labels
  bytes.size - encode(shipment).size
}

test "14,000 order numbers add at most 7,000 bytes, and shipping codes at most 28,000" {
  set_time_limit(120s)

  shipment = List.filled_by(14_000, i => List.filled_by(72, k => u64(40_000_000 + 72 * i + k)))
  ordered = List.filled_by(14_000, i => Carton {
    label: "PO4471-{(i + 1).zero_pad(5)}",
    serials: shipment[i],
  })

  bytes = encode_labelled(ordered)
  expect bytes.size - encode(shipment).size <= 7000
  expect open(bytes).find_shirt(41_007_999) == Place { label: "PO4471-14000", position: 13_999 }

  codes = List.filled_by(14_000, i => shipping_code(i))
  expect codes[..3] == ["006141410000000012", "006141410000000029", "006141410000000036"]
  expect bytes_added(codes, shipment) <= 28_000
}

// The fewest cartons leave the least room for the labels that are spelled out.
const empties = List.filled(1000, List<u64>())

test "a final number that rises keeps to its size, whatever is around it" {
  set_time_limit(120s)

  // When digits come before a number that gets wider, the label has to be spelled out again.
  around = [("", ""), ("x".repeat(42), ""), ("9".repeat(42), ""), ("Box 2-", " (blue)")]
  for (prefix, suffix) in around {
    for (first, width) in [(0, 1), (1, 1), (9500, 1), (1, 6), (99_500, 6)] {
      for step in [1, 2, 10, 20] {
        labels = List.filled_by(1000, i => "{prefix}{(first + step * i).zero_pad(width)}{suffix}")
        expect bytes_added(labels, empties) <= if step == 1 { 500 } else { 2000 }
      }
    }
  }
}

test "a final number that rises keeps to its size when it carries past any integer type" {
  for high in [i128(1) << 63, i128(1) << 64, i128(1) << 126] {
    expect bytes_added(List.filled_by(1000, i => "{high - 500 + i}"), empties) <= 500
  }

  nines = List.filled_by(500, i => "9".repeat(44) + "{500 + i}")
  zeros = List.filled_by(500, i => "1" + i.zero_pad(47))
  expect bytes_added(nines + zeros, empties) <= 500
}

fn bytes_for_14_000(label_for: fn(Size) -> Text) -> Int {
  bytes_added(List.filled_by(14_000, i => label_for(i)), List.filled(14_000, List<u64>()))
}

fn as_printed(code: Str) -> Text { "(00) {code[..1]} {code[1..8]} {code[8..17]} {code[17..]}" }

test "each form of label adds what the README's table says" {
  set_time_limit(120s)

  expect as_printed(shipping_code(1)) == "(00) 0 0614141 000000002 9"

  expect bytes_for_14_000(i => "PO4471-{(i + 1).zero_pad(5)}") == 1762
  expect bytes_for_14_000(i => shipping_code(i)) == 10_516
  expect bytes_for_14_000(i => as_printed(shipping_code(i))) == 337_750
  expect bytes_for_14_000(i => "CTN {i + 1} of 14000") == 224_907
  expect bytes_for_14_000(i => "CTN {i + 1}") == 1755
  expect bytes_for_14_000(i => "PO4471-{(14_000 - i).zero_pad(5)}") == 164_500
  expect bytes_for_14_000(i => "PO{4471 + i % 2}-{(i / 2 + 1).zero_pad(5)}") == 164_500
}
