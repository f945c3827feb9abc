// What several tests and scripts share.

import cartons { Carton }
import codec
import ./plain { Bits, sealed }

// How a script fails. The shape says which of its shipments was being tried.
pub data Failed { shape: Text, reason: Text }

pub const sample: List<List<u64>> = [
  [100, 101, 102, 103, 140],
  [104, 106, 107, 108, 109],
  [],
  [90, 120, 7000],
  [110, 130],
]

pub const labelled_sample =
  labelled([("CTN-0099", [1004, 1000, 1002]), ("CTN-0100", [1005, 1006, 1001]), ("CTN 7", [])])

pub fn in_cartons(serials: [u64], carton_size: Size) -> List<List<u64>> {
  serials.chunks(carton_size).map(carton => copy carton)
}

pub fn labelled(pairs: [(Text, List<u64>)]) -> List<Carton> {
  pairs.map(((label, serials)) => Carton { label, serials })
}

// The shirts are numbered from 1.
pub fn one_shirt_each(labels: [Text]) -> List<Carton> {
  List.filled_by(labels.size, i => Carton { label: labels[i], serials: [u64(i + 1)] })
}

pub fn from_hex(hex: Str) -> List<u8> {
  require codec.from_hex(hex) is not none

  codec.from_hex(hex) else panic("it's hex")
}

// A list without labels, whose stream is these 0s and 1s. Spaces are only there for the reader.
pub fn written_by_hand(stream: Str) -> List<u8> {
  sealed(stream.replace(" ", "").bytes.map(digit => digit == '1'))
}

// Tries a stream with each bit flipped in turn, and cut short at each byte, from bit `first` on.
pub fn for_each_fault<E>(stream: Bits, first: Size, try_stream: fn(Bits) fails E) {
  for at in first..stream.size {
    var forged = copy stream
    forged[at] = not forged[at]
    try_stream(forged)
    if at % 8 == 0 { try_stream(copy stream[..at]) }
  }
}
