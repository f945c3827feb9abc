// Lists that are damaged, forged or in another format.

import cartons { Unreadable, decode, encode, encode_labelled, open }
import crc
import ./plain { bits_of, plain_encode, sealed }
import ./support { from_hex, labelled_sample, sample, written_by_hand }

fn expect_damaged(bytes: [u8]) {
  expect decode(bytes) fails :damaged
  expect open(bytes) fails :damaged
}

test "a list with any bit flipped, or with bytes lost or added, is refused as damaged" {
  bytes = each(encode(sample), encode([[1, 2], [], [], []]), encode_labelled(labelled_sample))
  for bit in 0..8 * bytes.size {
    var flipped = copy bytes
    flipped[bit / 8] ^= u8(1) << (bit % 8)
    expect_damaged(flipped)
  }

  for size in 0..bytes.size { expect_damaged(bytes[..size]) }
  expect_damaged(bytes[1..])
  expect_damaged(concat([bytes, [0]]))
}

test "a later format isn't taken for this one" {
  var bytes: List<u8> = [3, 0b11]
  bytes.put_le32(crc.crc32(0, bytes))
  expect decode(bytes) fails :unknown_format(3)
}

test "format 0 is refused as unknown if its checksum is right, and otherwise as damaged" {
  expect decode(from_hex("00034543d0d8")) fails :unknown_format(0)
  expect open(from_hex("00034543d0d8")) fails :unknown_format(0)
  expect_damaged(from_hex("00030472cbc1"))
}

test "a list with a right checksum is refused if it doesn't add up" {
  // There's one carton and one shirt, whose number is 0.
  header = "010 010 1"
  expect decode(written_by_hand(header + "0 010 0")) == [[0]]

  for carton in [
    "1",                      // It's empty, so the shirt is in no carton.
    "0 0110 0",               // It has two shirts.
    "0 010 1 010",            // Its shirt has rank 1.
    "0 010 0 1",              // The padding isn't zero.
    "0 010 0 0000 00000000",  // There's a byte left over.
    "",
  ] {
    expect decode(written_by_hand(header + carton)) fails :malformed
  }
}

test "a list that's sound but for a repeated or overlong label is neither opened nor decoded" {
  for (first, second) in [("A", "A"), ("9".repeat(48)[..], "1{0.zero_pad(48)}"[..])] {
    bytes = plain_encode([[1], [2]], [first, second])
    expect open(bytes) fails :malformed
    expect decode(bytes) fails :malformed
  }
}

// Anyone can work out a checksum, so this is what holds whatever the stream has in it.
fn expect_refused_or_sound(stream: [u8]) {
  cartons = decode(sealed(bits_of(stream)), max_shirts: 1000) catch e {
    expect e is :malformed | :too_many_shirts(_, _) | :too_many_cartons(_, _)
    return
  }

  serials = cartons.flat_map(carton => carton)
  expect cartons.size <= 1000 and serials.size <= 1000 and Set.of(serials).size == serials.size
  expect cartons.all(carton => carton.is_sorted())
}

test "a forged list never puts a shirt in two cartons" (stream: List<u8>) {
  expect_refused_or_sound(stream)
}

test "a real list with a byte changed and its checksum mended never puts a shirt in two cartons" {
  bytes = encode(sample)
  stream = bytes[1..bytes.size - 4]
  for at in 0..stream.size {
    expect decode(sealed(bits_of(stream[..at]))) fails :malformed
    for byte in 0..256 {
      var forged = copy stream
      forged[at] = u8(byte)
      expect_refused_or_sound(forged)
    }
  }
}

fn message(reason: Unreadable) -> Text { "{reason}" }

test message {
  :damaged                 => "the carton list is damaged: its checksum doesn't match"
  :unknown_format(3)       => "the carton list is in format 3, and only 1 and 2 are known"
  :malformed               => "the carton list doesn't describe a shipment"
  :too_many_shirts(15, 14) => "the carton list has 15 shirts, and max_shirts is 14"
  :too_many_cartons(5, 4)  => "the carton list has 5 cartons, and max_shirts allows only 4"
}
