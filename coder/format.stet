// The format as spec functions, which is what the claims mean by a code. Nothing here runs. All
// that it shares with the code that it judges is `step_between`, which chooses a label's step.
// codes.stet, runs.stet, interpolative.stet and label_codes.stet describe each code in words.

import crc
import sorted/numbers { sorted_copy }
import ./numbering { step_between }
import ./proofs/serial_counts { has_no_repeat, is_within, shirts_in }

pub spec fn binary(value: u64, width: Int) -> [Bool] {
  opaque

  claim result.size == max(width, 0)
  claim every k in 0..width { result[k] == has_bit(value, k) }

  range_list(0, max(width, 0)).map(k => has_bit(value, k))
}

pub spec fn bounded_code(value: Int, most: Int) -> [Bool] {
  opaque
  if 0 <= value <= most < 1 << 64 {
    binary(u64(value), bounded_size(u64(value), u64(most)))
  } else {
    []
  }
}

pub spec fn bounded_size(value: u64, most: u64) -> Int {
  if most == 0 { return 0 }
  short = most.bit_width() - 1
  if value | (u64(1) << short) > most { short } else { short + 1 }
}

pub spec fn open_code(value: Int) -> [Bool] {
  opaque
  if not (0 <= value < 1 << 64) { return [] }
  width = u64(value).bit_width()
  zeros = u64(width + 1).bit_width() - 1
  binary(0, zeros) + [true] + binary(u64(width + 1), zeros) + binary(u64(value), width - 1)
}

// Strictly ascending numbers in a range that starts at 0, and how many other values it has.
pub spec data Range { numbers: List<Int>, spare: Int }

// How many spare values are below the number at this index.
pub spec fn Range.skipped(self, index: Int) -> Int {
  if index < 0 { 0 } else if index < @numbers.size { @numbers[index] - index } else { @spare }
}

// `skipped` for each of the numbers.
pub spec fn Range.picks(self) -> [Int] {
  opaque

  claim result.size == @numbers.size and every i in 0..result.size { result[i] == @skipped(i) }

  range_list(0, @numbers.size).map(i => @skipped(i))
}

pub spec fn Range.has_shape(self, count: Int, spare: Int) -> Bool {
  @is_valid() and @numbers.size == count and @spare == spare
}

pub spec fn Range.is_valid(self) -> Bool {
  opaque

  claim not result or (0 <= @spare < 1 << 64 and @numbers.size <= 1 << 56)

  0 <= @spare < 1 << 64
    and @numbers.size <= 1 << 56
    and every i in 0..@numbers.size + 1 { @skipped(i - 1) <= @skipped(i) }
}

pub proof fn Range.skipped_rises(self, low: Int, high: Int) {
  require @is_valid(), low <= high

  claim 0 <= @skipped(low) <= @skipped(high) <= @spare

  @rises_between(low, high)
}

proof fn Range.rises_between(self, low: Int, high: Int) {
  require @is_valid(), low <= high
  decreases high - low

  claim @skipped(low) <= @skipped(high)

  if low < high { @rises_between(low, high - 1) }
}

// The interpolative coding of the `count` numbers from index `from`, given their two neighbors.
pub spec fn Range.span_code(self, from: Int, count: Int) -> [Bool] {
  decreases max(count, 0)

  (low, high, middle) = (@skipped(from - 1), @skipped(from + count), from + count / 2)
  if count <= 0 or low == high { return [] }
  bounded_code(@skipped(middle) - low, high - low)
    + @span_code(from, count / 2)
    + @span_code(middle + 1, count - count / 2 - 1)
}

pub spec fn Range.interpolative_code(self) -> [Bool] { @span_code(0, @numbers.size) }

// The run coding of the numbers from index `from`.
pub spec fn run_code(numbers: [Int], from: Int) -> [Bool] {
  decreases max(numbers.size - from, 0)

  if not (0 <= from < numbers.size) { return [] }
  (left, length) = (numbers.size - from, run_end(numbers, from) - from)
  earliest = if from == 0 { 0 } else { numbers[from - 1] + 2 }
  start = open_code(numbers[from] - earliest)
  if length == left {
    return if left == 1 { start } else { start + [true] }
  }

  start + [false] + bounded_code(length - 1, left - 2) + run_code(numbers, from + length)
}

// The index after the last of the consecutive numbers from index `from`.
pub spec fn run_end(numbers: [Int], from: Int) -> Int {
  require 0 <= from < numbers.size
  decreases numbers.size - from
  claim from < result <= numbers.size
  claim every i in from..result { numbers[i] == numbers[from] + i - from }
  claim result == numbers.size or numbers[result] != numbers[from] + result - from

  if from + 1 < numbers.size and numbers[from + 1] == numbers[from] + 1 {
    run_end(numbers, from + 1)
  } else {
    from + 1
  }
}

// A carton's ranks, in the smaller coding. A tie goes to run coding.
pub spec fn Range.smaller_code(self) -> [Bool] {
  opaque
  if @numbers.size == 0 { return [] }
  (as_runs, as_interpolative) = (run_code(@numbers, 0), @interpolative_code())
  if as_runs.size <= as_interpolative.size { [true] + as_runs } else { [false] + as_interpolative }
}

// The set of a shipment's numbers.
pub spec fn set_code(numbers: [Int]) -> [Bool] {
  opaque
  if numbers.size == 0 { return [] }
  if numbers.size == 1 { return open_code(numbers[0]) }
  range = tight_range(numbers)
  open_code(numbers[0]) + open_code(range.spare - numbers[0]) + range.span_code(1, numbers.size - 2)
}

// The range that ends with the last of these numbers.
pub spec fn tight_range(numbers: [Int]) -> Range {
  Range { numbers, spare: (numbers.last() else -1) + 1 - numbers.size }
}

pub spec fn count_below(serials: [u64], serial: Int) -> Int {
  claim 0 <= result <= serials.size

  serials.count(other => other < serial)
}

pub spec fn sorted_each(cartons: [List<u64>]) -> [List<u64>] {
  cartons.map(carton => sorted_copy(carton))
}

// The rest is about a shipment that repeats no number, with each carton's numbers ascending.
pub spec fn is_tidy(cartons: [List<u64>]) -> Bool {
  opaque
  has_no_repeat(shirts_in(cartons))
    and shirts_in(cartons).size <= 1 << 56
    and every carton in cartons { is_ascending(carton) }
}

pub spec fn is_ascending(serials: [u64]) -> Bool {
  every j in 0..serials.size {
    every i in 0..j { serials[i] < serials[j] }
  }
}

pub spec fn set_of(cartons: [List<u64>]) -> [Int] {
  sorted_copy(shirts_in(cartons)).map(serial => Int(serial))
}

// A carton's ranks among the shirts that aren't in an earlier carton.
pub spec fn ranks_of(cartons: [List<u64>], at: Int) -> Range {
  opaque
  if not (0 <= at < cartons.size) { return Range { numbers: [], spare: 0 } }
  Range {
    numbers: cartons[at].map(serial => count_below(shirts_in(cartons[at..]), serial)),
    spare: shirts_in(cartons[at + 1..]).size,
  }
}

pub spec fn size_of(cartons: [List<u64>], at: Int) -> Int { cartons.get(at)?.size else 0 }

pub spec fn carton_code(cartons: [List<u64>], at: Int) -> [Bool] {
  claim result.size > 0

  size = size_of(cartons, at)
  ranks = ranks_of(cartons, at).smaller_code()
  if size == size_of(cartons, at - 1) { [true] + ranks } else { [false] + open_code(size) + ranks }
}

// The cartons from this one to the last.
pub spec fn cartons_code(cartons: [List<u64>], from: Int) -> [Bool] {
  decreases max(cartons.size - from, 0)
  claim result.size >= cartons.size - from

  if from < cartons.size {
    carton_code(cartons, from) + cartons_code(cartons, from + 1)
  } else {
    []
  }
}

pub spec fn body_code(cartons: [List<u64>]) -> [Bool] {
  set_code(set_of(cartons)) + cartons_code(cartons, 0)
}

pub spec fn is_label(text: Str) -> Bool {
  1 <= text.size <= 48 and every c in text.bytes { 32 <= c <= 126 }
}

pub spec fn are_different(labels: [Text]) -> Bool {
  every j in 0..labels.size {
    every i in 0..j { labels[i] != labels[j] }
  }
}

// Whether each is a label, and none is there twice.
pub spec fn are_labels(labels: [Text]) -> Bool {
  (every label in labels { is_label(label) }) and are_different(labels)
}

// A label's characters from this one to the last.
pub spec fn characters_code(label: [u8], from: Int) -> [Bool] {
  decreases max(label.size - from, 0)

  if 0 <= from < label.size {
    bounded_code(label[from] - 32, 94) + characters_code(label, from + 1)
  } else {
    []
  }
}

pub spec fn spelled_code(label: Str) -> [Bool] {
  bounded_code(label.size - 1, 47) + characters_code(label.bytes, 0)
}

// The step that's written for a label, which is 0 if it's spelled out.
pub spec fn step_for(previous: Str, label: Str) -> Int {
  claim 0 <= result <= 31

  if previous.size <= 48 { step_between(previous, label) else 0 } else { 0 }
}

pub spec fn step_code(step: Int) -> [Bool] {
  if step == 1 { [true] } else { [false] + bounded_code(step, 31) }
}

pub spec fn label_code(previous: Str, label: Str) -> [Bool] {
  step = step_for(previous, label)
  if step == 0 { step_code(0) + spelled_code(label) } else { step_code(step) }
}

// The labels from this one to the last.
pub spec fn labels_code(labels: [Text], from: Int) -> [Bool] {
  decreases max(labels.size - from, 0)

  if not (0 <= from < labels.size) { return [] }
  label_code(if from == 0 { "" } else { labels[from - 1] }, labels[from])
    + labels_code(labels, from + 1)
}

// All that's between the format byte and the padding.
pub spec fn shipment_code(labels: [Text], cartons: [List<u64>]) -> [Bool] {
  open_code(cartons.size)
    + open_code(shirts_in(cartons).size)
    + labels_code(labels, 0)
    + body_code(cartons)
}

pub spec fn bits_of(bytes: [u8]) -> [Bool] {
  opaque

  claim result.size == 8 * bytes.size
  claim every at in 0..8 * bytes.size { result[at] == has_bit(bytes[at / 8], at % 8) }

  range_list(0, 8 * bytes.size).map(at => has_bit(bytes[at / 8], at % 8))
}

// Whether a stream has this code at this position.
pub spec fn is_at(stream: [Bool], at: Int, code: [Bool]) -> Bool {
  opaque

  claim not result or (0 <= at and at + code.size <= stream.size)

  0 <= at
    and at + code.size <= stream.size
    and every k in 0..code.size { stream[at + k] == code[k] }
}

pub proof fn is_at_join(stream: [Bool], at: Int, a: [Bool], b: [Bool]) {
  about is_at(stream, at, a + b)
  claim is_at(stream, at, a + b) == (is_at(stream, at, a) and is_at(stream, at + a.size, b))
}

// Whether a stream is these bits, and then zeros up to a whole byte.
pub spec fn is_padded(stream: [Bool], bits: [Bool]) -> Bool {
  bits.is_prefix_of(stream)
    and stream.size < bits.size + 8
    and every at in bits.size..stream.size { not stream[at] }
}

// Whether all that's left of a stream is this code, and then zeros up to a whole byte.
pub spec fn ends_with(stream: [Bool], at: Int, code: [Bool]) -> Bool {
  is_at(stream, at, code) and is_padding(stream, at + code.size)
}

pub spec fn is_padding(stream: [Bool], from: Int) -> Bool {
  0 <= from <= stream.size < from + 8 and every at in from..stream.size { not stream[at] }
}

// Whether there's a label for each carton, or there are none.
pub spec fn can_label(labels: [Text], cartons: [List<u64>]) -> Bool {
  are_labels(labels) and (labels.size == 0 or labels.size == cartons.size)
}

// Whether these bytes are the list for this shipment.
pub spec fn is_list_of(bytes: [u8], labels: [Text], cartons: [List<u64>]) -> Bool {
  end = bytes.size - 4
  end >= 1
    and bytes[0] == (if labels.size == 0 { 1 } else { 2 })
    and ends_with(bits_of(bytes[1..end]), 0, shipment_code(labels, cartons))
    and bytes.le32(end) == crc.crc32(0, bytes[..end])
}

// What a list holds. It may have no labels. Only claims use this, but the prover finds no proof of
// `read_list` if it's `spec data`.
pub data Sent { labels: List<Text>, cartons: List<List<u64>> }

// Whether these bytes are the list for what was sent, and the limit allows it.
pub spec fn is_sent(bytes: [u8], sent: Sent, max_shirts: Size) -> Bool {
  is_tidy(sent.cartons)
    and can_label(sent.labels, sent.cartons)
    and is_list_of(bytes, sent.labels, sent.cartons)
    and is_within(sent.cartons, max_shirts)
}

// Whether these are the labels that were sent, or the cartons' positions in decimal if none were.
pub spec fn are_labels_for(labels: [Text], sent: Sent) -> Bool {
  if sent.labels.size > 0 {
    labels == sent.labels
  } else {
    every i in 0..sent.cartons.size { i < labels.size and labels[i].bytes == signed_decimal(i) }
  }
}

// Whether no shirt is listed twice, and there are no more shirts or cartons than the limit.
pub spec fn is_sound(cartons: [List<u64>], max_shirts: Size) -> Bool {
  has_no_repeat(shirts_in(cartons)) and is_within(cartons, max_shirts)
}
