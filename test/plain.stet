// A slow encoder and decoder that follow the format's description, and share none of the package's
// code. Tests and scripts compare the package with them.

import cartons
import crc

pub type Bits = List<Bool>

fn width_of(number: i128) -> Int {
  // allow(may-not-terminate): Each call halves the number.
  if number == 0 { 0 } else { 1 + width_of(number / 2) }
}

fn binary(number: i128, width: Int) -> Bits { List.filled_by(width, i => (number >> i) & 1 == 1) }

fn bounded(number: i128, most: i128) -> Bits {
  if most == 0 { return [] }
  width = width_of(most)
  top_bit = i128(1) << (width - 1)
  binary(number, if number % top_bit + top_bit > most { width - 1 } else { width })
}

fn open(number: i128) -> Bits {
  width = width_of(number)
  k = width_of(width + 1) - 1
  List.filled(k, false) + [true] + binary(width + 1, k) + binary(number, max(width - 1, 0))
}

// The numbers are all in low..=high.
fn interpolative(numbers: [i128], low: i128, high: i128) -> Bits {
  if numbers.is_empty() { return [] }
  below = numbers[..numbers.size / 2]
  middle = numbers[below.size]
  above = numbers[below.size + 1..]
  least = low + below.size
  greatest = high - above.size

  // allow(may-not-terminate): Each call halves the list.
  halves = interpolative(below, low, middle - 1) + interpolative(above, middle + 1, high)
  bounded(middle - least, greatest - least) + halves
}

fn run_coded(ranks: [i128]) -> Bits {
  var bits = Bits(), earliest = i128(0)
  for at, rank in ranks {
    if ranks.has(rank - 1) { continue }
    var length = 1
    while ranks.has(rank + length) { length += 1 }

    left = ranks.size - at
    bits += open(rank - earliest)
    if left > 1 { bits.push(length == left) }
    if length < left { bits += bounded(length - 1, left - 2) }
    earliest = rank + length + 1
  }

  bits
}

// Adds one to a label's last run of digits, as an odometer would.
fn next_label(label: Str) -> Text? {
  last = try label.bytes.find_last_where(c => '0' <= c <= '9')
  var first = last
  while label.get(first) == '9' { first -= 1 }

  rest = "0".repeat(last - first) + label[last + 1..]
  if label.get(first) is some(digit) and '0' <= digit <= '8' {
    "{label[..first]}{digit - '0' + 1}{rest}"
  } else {
    "{label[..first + 1]}1{rest}"
  }
}

fn label_coded(previous: Str, label: Str) -> Bits {
  var stepped: Text = previous
  for step in 1..=31 {
    stepped = next_label(stepped) else break
    if stepped == label {
      return if step == 1 { [true] } else { [false] + bounded(step, 31) }
    }
  }

  characters = label.bytes.flat_map(c => bounded(c - 32, 94))
  [false] + bounded(0, 31) + bounded(label.size - 1, 47) + characters
}

pub fn plain_encode(shipment: [List<u64>], labels: [Text] = []) -> List<u8> {
  lists = shipment.map(carton => carton.map(serial => i128(serial)).sorted())
  var unassigned = lists.flat_map(carton => carton).sorted()
  shirts = unassigned.size

  var bits = open(lists.size) + open(shirts)
  for i, label in labels { bits += label_coded(labels.get(i - 1) else "", label) }

  if shirts > 0 { bits += open(unassigned[0]) }
  if shirts > 1 {
    (lowest, highest) = (unassigned[0], unassigned[shirts - 1])
    bits += open(highest - lowest + 1 - shirts)
    bits += interpolative(unassigned[1..shirts - 1], lowest + 1, highest - 1)
  }

  for i, carton in lists {
    size_before = if i == 0 { 0 } else { lists[i - 1].size }
    bits.push(carton.size == size_before)
    if carton.size != size_before { bits += open(carton.size) }
    if carton.is_empty() { continue }

    ranks = carton.map(serial => i128(unassigned.count(other => other < serial)))
    as_runs = run_coded(ranks)
    as_interpolative = interpolative(ranks, 0, unassigned.size - 1)
    bits.push(as_runs.size <= as_interpolative.size)
    bits += if as_runs.size <= as_interpolative.size { as_runs } else { as_interpolative }
    unassigned.retain(serial => not carton.has(serial))
  }

  sealed(bits, if labels.is_empty() { 1 } else { 2 })
}

// The list for cartons that have one shirt each, from 1 up. Unlike `plain_encode`, this is quick
// enough for a million.
pub fn plain_encode_singles(labels: [Text]) -> List<u8> {
  require labels.size >= 2

  var bits = open(labels.size) + open(labels.size)
  for i, label in labels { bits += label_coded(labels.get(i - 1) else "", label) }

  bits += open(1) + open(0)  // The lowest number is 1, and none is missing.
  bits += [false] + open(1)  // The first carton has one shirt.

  // Each carton is a run at rank 0, and the next is as full. The last has all that's left.
  for _ in 1..labels.size { bits += [true] + open(0) + [true] }
  bits.push(false)
  sealed(bits, format: 2)
}

pub fn sealed(bits: [Bool], format: u8 = 1) -> List<u8> {
  var bytes = concat([[format], List.filled(bits.size.ceil_div(8), u8(0))])
  for at, bit in bits { bytes[1 + at / 8] |= u8(bit) << (at % 8) }
  bytes.put_le32(crc.crc32(0, bytes))
  bytes
}

// Returns the bits between the format byte and the checksum.
pub fn stream_of(bytes: [u8]) -> Bits {
  require bytes.size >= 5

  bits_of(bytes[1..bytes.size - 4])
}

pub fn bits_of(bytes: [u8]) -> Bits {
  List.filled_by(8 * bytes.size, at => (bytes[at / 8] >> (at % 8)) & 1 == 1)
}

type Input { bits: Bits, at: Size = 0 }

fn Input.flag(edit self) -> Bool {
  bit = @bits.get(@at) else fail cartons.Unreadable.malformed
  @at += 1
  bit
}

fn Input.binary(edit self, width: Int) -> i128 {
  var number = i128(0)
  for i in 0..width { number += i128(@flag()) << i }
  number
}

fn Input.bounded(edit self, most: i128) -> i128 {
  if most == 0 { return 0 }
  top_bit = i128(1) << (width_of(most) - 1)
  low = @binary(width_of(most) - 1)
  if low + top_bit <= most and @flag() { low + top_bit } else { low }
}

fn Input.open(edit self) -> i128 {
  var k = 0
  while not @flag() { k += 1 }
  if k > 6 { fail cartons.Unreadable.malformed }
  width = (1 << k) + Int(@binary(k)) - 1
  if width > 64 { fail cartons.Unreadable.malformed }
  if width == 0 { 0 } else { (i128(1) << (width - 1)) + @binary(width - 1) }
}

fn Input.interpolative(edit self, count: Int, low: i128, high: i128) -> List<i128> {
  if count == 0 { return [] }
  (below, above) = (count / 2, count - count / 2 - 1)
  middle = low + below + @bounded(high - above - low - below)

  // allow(may-not-terminate): Each call halves the count.
  lower_half = @interpolative(below, low, middle - 1)
  lower_half + [middle] + @interpolative(above, middle + 1, high)
}

fn Input.run_coded(edit self, count: Int) -> List<i128> {
  var ranks = List<i128>(), earliest = i128(0)
  while ranks.size < count {
    left = count - ranks.size
    start = earliest + @open()
    length = if left == 1 or @flag() { left } else { Int(@bounded(left - 2)) + 1 }
    for i in 0..length { ranks.push(start + i) }
    earliest = start + length + 1
  }

  ranks
}

fn Input.label(edit self, previous: Str) -> Text {
  step = if @flag() { 1 } else { Int(@bounded(31)) }
  var label: Text = previous
  for _ in 0..step {
    label = next_label(label) else fail cartons.Unreadable.malformed
  }

  if step == 0 {
    label.clear()
    for _ in 0..Int(@bounded(47)) + 1 { label.push_char(Char(u8(@bounded(94) + 32))) }
  }

  label
}

pub fn plain_decode(stream: Bits, max_shirts: Size) -> List<List<u64>> {
  plain_read(stream, max_shirts, has_labels: false).1
}

pub fn plain_read(
  stream: Bits,
  max_shirts: Size,
  has_labels: Bool,
) -> (List<Text>, List<List<u64>>) {
  var input = Input { bits: stream }, unassigned = List<i128>()
  carton_count = input.open()
  shirts = input.open()
  if shirts > max_shirts {
    fail cartons.Unreadable.too_many_shirts(u64(shirts), max_shirts)
  }

  if carton_count > max_shirts {
    fail cartons.Unreadable.too_many_cartons(u64(carton_count), max_shirts)
  }

  var labels = List<Text>()
  while has_labels and labels.size < carton_count {
    label = input.label(labels.last() else "")
    if label.size > 48 or labels.has(label) { fail cartons.Unreadable.malformed }
    labels.push(label)
  }

  if shirts > 0 { unassigned.push(input.open()) }
  if shirts > 1 {
    highest = unassigned[0] + shirts - 1 + input.open()
    if highest > u64.max_value() { fail cartons.Unreadable.malformed }
    unassigned += input.interpolative(Int(shirts) - 2, unassigned[0] + 1, highest - 1) + [highest]
  }

  var shipment = List<List<u64>>(), size = i128(0)
  while shipment.size < carton_count {
    if not input.flag() { size = input.open() }
    if size > unassigned.size { fail cartons.Unreadable.malformed }
    ranks = if size > 0 and input.flag() {
      input.run_coded(Int(size))
    } else {
      input.interpolative(Int(size), 0, unassigned.size - 1)
    }

    if ranks.any(rank => rank >= unassigned.size) { fail cartons.Unreadable.malformed }
    shipment.push(ranks.map(rank => u64(unassigned[Int(rank)])))
    for rank in reverse ranks { unassigned.remove(Int(rank)) }
  }

  padding = stream[input.at..]
  if unassigned.size > 0 or padding.size >= 8 or padding.has(true) {
    fail cartons.Unreadable.malformed
  }

  (labels, shipment)
}

fn plain_capitals(text: Str) -> List<u8> {
  text.bytes.map(c => match "abcdefghijklmnopqrstuvwxyz".find(c) {
    some(at) => "ABCDEFGHIJKLMNOPQRSTUVWXYZ"[at]
    none => c
  })
}

// The position of the carton that a typed label is for.
pub fn plain_find(labels: [Text], typed: Str) -> Int? {
  var alike = List<Int>()
  for position, label in labels {
    if label == typed { return position }
    if plain_capitals(label) == plain_capitals(typed) { alike.push(position) }
  }

  if alike.size == 1 { alike[0] } else { none }
}
