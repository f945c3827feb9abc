// Binary interpolative coding (Moffat and Stuiver) of numbers that are strictly ascending.
//
// The reader knows how many numbers there are, and a range that holds them. That range is given as
// its `low` end and how many `spare` values it has, which are the ones that aren't among the
// numbers. The middle number is written first, as how many spare values are below it, which is a
// bounded number. That gives each half a narrower range, and the halves follow, lower first. A
// range with no spare values takes no bits, so an unbroken bundle is free.

import cursor/low_bits { Reader }
import ./codes { Malformed, Output, put_bounded, put_open, read_bounded, read_open }

pub fn put<O: Output>(edit output: O, numbers: [u64], low: u64, spare: u64) {
  claim terminates

  if spare == 0 or numbers.is_empty() { return }

  middle = numbers.size / 2
  spare_below = numbers[middle] - low - u64(middle)
  put_bounded(edit output, spare_below, spare)

  // allow(deep-input): Each call halves the list.
  if middle > 0 { put(edit output, numbers[..middle], low, spare_below) }
  if middle + 1 < numbers.size {
    put(edit output, numbers[middle + 1..], numbers[middle] + 1, spare - spare_below)
  }
}

// Fills `numbers`. The whole range has to fit in a u64.
pub fn read(edit input: Reader, edit numbers: [u64], low: u64, spare: u64) {
  claim terminates

  if spare == 0 or numbers.is_empty() {
    for i in 0..numbers.size { numbers[i] = low + u64(i) }
    return
  }

  middle = numbers.size / 2
  spare_below = read_bounded(edit input, spare)
  number = low + u64(middle) + spare_below
  numbers[middle] = number

  // allow(deep-input): Each call halves the list.
  if middle > 0 { read(edit input, edit numbers[..middle], low, spare_below) }
  if middle + 1 < numbers.size {
    read(edit input, edit numbers[middle + 1..], number + 1, spare - spare_below)
  }
}

// Writes numbers whose range the reader doesn't know. Two open numbers give the lowest, and how
// many values are missing between it and the highest. Those two numbers are the bounds for the
// rest.
pub fn put_set<O: Output>(edit output: O, numbers: [u64]) {
  lowest = numbers.first() else return
  put_open(edit output, lowest)
  if numbers.size == 1 { return }

  last = numbers.size - 1
  spare = numbers[last] - lowest - u64(last)
  put_open(edit output, spare)
  put(edit output, numbers[1..last], lowest + 1, spare)
}

pub fn read_set(edit input: Reader, count: Size) -> List<u64> {
  if count == 0 { return [] }
  lowest = read_open(edit input)
  if count == 1 { return [lowest] }

  last = count - 1
  spare = read_open(edit input)
  highest = u64.of(i128(lowest) + i128(last) + i128(spare)) else fail Malformed {}

  var numbers = List.filled(count, lowest)
  numbers[last] = highest
  read(edit input, edit numbers[1..last], lowest + 1, spare)
  numbers
}
