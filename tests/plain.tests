// Compares the package with a slow encoder that follows the format's description, and shares none
// of its code. A round trip would still pass if encode and decode had the same mistake, or if a
// carton used the larger coding.

import cartons
import crc
import ../demo/plant { Plant }

type Bits = List<Bool>

fn width_of(number: i128) -> Int {
  if number == 0 { 0 } else { 1 + width_of(number / 2) }
}

fn binary(number: i128, width: Int) -> Bits { List.filled_by(width, i => (number >> i) & 1 == 1) }

fn bounded(number: i128, most: i128) -> Bits {
  if most == 0 { return [] }
  width = width_of(most)
  top_bit = i128(1) << (width - 1)
  binary(number, if number % top_bit + top_bit > most { width - 1 } else { width })
}

fn open(number: i128) -> Bits {
  width = width_of(number)
  k = width_of(width + 1) - 1
  List.filled(k, false) + [true] + binary(width + 1, k) + binary(number, max(width - 1, 0))
}

// The numbers are all in low..=high.
fn interpolative(numbers: [i128], low: i128, high: i128) -> Bits {
  if numbers.is_empty() { return [] }
  below = numbers[..numbers.size / 2]
  middle = numbers[below.size]
  above = numbers[below.size + 1..]
  least = low + below.size
  greatest = high - above.size
  halves = interpolative(below, low, middle - 1) + interpolative(above, middle + 1, high)
  bounded(middle - least, greatest - least) + halves
}

fn run_coded(ranks: [i128]) -> Bits {
  var bits = Bits(), earliest = i128(0)
  for at, rank in ranks {
    if ranks.has(rank - 1) { continue }
    var length = 1
    while ranks.has(rank + length) { length += 1 }

    left = ranks.size - at
    bits += open(rank - earliest)
    if left > 1 { bits.push(length == left) }
    if length < left { bits += bounded(length - 1, left - 2) }
    earliest = rank + length + 1
  }

  bits
}

fn plain_encode(shipment: [List<u64>]) -> List<u8> {
  lists = shipment.map(carton => carton.map(serial => i128(serial)).sorted())
  var unassigned = lists.flat_map(carton => carton).sorted()
  shirts = unassigned.size

  var bits = open(lists.size) + open(shirts)
  if shirts > 0 { bits += open(unassigned[0]) }
  if shirts > 1 {
    (lowest, highest) = (unassigned[0], unassigned[shirts - 1])
    bits += open(highest - lowest + 1 - shirts)
    bits += interpolative(unassigned[1..shirts - 1], lowest + 1, highest - 1)
  }

  for i, carton in lists {
    size_before = if i == 0 { 0 } else { lists[i - 1].size }
    bits.push(carton.size == size_before)
    if carton.size != size_before { bits += open(carton.size) }
    if carton.is_empty() { continue }

    ranks = carton.map(serial => i128(unassigned.count(other => other < serial)))
    as_runs = run_coded(ranks)
    as_interpolative = interpolative(ranks, 0, unassigned.size - 1)
    bits.push(as_runs.size <= as_interpolative.size)
    bits += if as_runs.size <= as_interpolative.size { as_runs } else { as_interpolative }
    unassigned.retain(serial => not carton.has(serial))
  }

  var bytes = concat([[1], List.filled(bits.size.ceil_div(8), u8(0))])
  for at, bit in bits { bytes[1 + at / 8] |= u8(bit) << (at % 8) }
  bytes.put_le32(crc.crc32(0, bytes))
  bytes
}

fn expect_same_as_plain(shipment: [List<u64>]) {
  bytes = plain_encode(shipment)
  expect cartons.encode(shipment) == bytes
  expect cartons.decode(bytes) == shipment.map(carton => carton.sorted())
}

test "every way to pack or reject six shirts, with three cartons" {
  for choices in 0..1 << 12 {
    var shipment = List.filled(3, List<u64>())
    for shirt in 0..6 {
      carton = (choices >> (2 * shirt)) & 3
      if carton < 3 { shipment[carton].push(u64(shirt)) }
    }

    expect_same_as_plain(shipment)
  }
}

test "any numbers in any cartons" (carton_of: Map<u64, u8>) {
  var shipment = List.filled(4, List<u64>())
  for serial, carton in carton_of { shipment[carton % 4].push(serial) }
  expect_same_as_plain(shipment)
}

test "a plant's shipments, from a tidy line to a chaotic one" {
  for carton_size in [1, 12, 72, 500] {
    for seed, rework_rate in [0.0, 0.01, 0.2, 0.9] {
      expect_same_as_plain(Plant { carton_size, rework_rate }.ship(1200, seed))
    }
  }
}
