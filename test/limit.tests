// The limit that a buyer gets by giving none.

import cartons { Place, decode, encode, open }
import codec

fn one_carton(shirts: Size) -> List<List<u64>> { [List.filled_by(shirts, i => u64(i + 1))] }

test "21 bytes that describe 2^48 shirts are refused, though no limit is given" {
  forged = codec.from_hex("0102250000000000c04009000000000070c26a6c26") else panic("it's hex")
  expect decode(forged) fails :too_many_shirts(281_474_976_710_656, 2_000_000)
  expect open(forged) fails :too_many_shirts(281_474_976_710_656, 2_000_000)
}

test "2,000,000 shirts are read with no limit given" {
  set_time_limit(120s)

  shipment = one_carton(2_000_000)
  bytes = encode(shipment)
  expect decode(bytes) == shipment
  expect open(bytes).find_shirt(2_000_000) == Place { label: "0", position: 0 }
}

test "one more is still coded, but is read only by a buyer who asks for it" {
  set_time_limit(120s)

  shipment = one_carton(2_000_001)
  bytes = encode(shipment)
  expect codec.hex(bytes) == "01821648e80a5a20a10349dc948b"
  expect decode(bytes) fails :too_many_shirts(2_000_001, 2_000_000)
  expect open(bytes) fails :too_many_shirts(2_000_001, 2_000_000)

  expect decode(bytes, max_shirts: 2_000_001) == shipment
  expect open(bytes, max_shirts: 2_000_001).find_shirt(2_000_001)
    == Place { label: "0", position: 0 }
}

test "2,000,001 empty cartons are refused with no limit given" {
  set_time_limit(120s)

  flood = encode(List.filled(2_000_001, List<u64>()))
  expect decode(flood) fails :too_many_cartons(2_000_001, 2_000_000)
  expect open(flood) fails :too_many_cartons(2_000_001, 2_000_000)
}
