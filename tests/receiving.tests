// Labels and receiving, as a plant and a buyer see them.

import cartons { Contents, Place, encode, open }

test "a list without labels keeps its bytes, and opens with the positions for labels" {
  bytes = encode([[1000, 1002, 1004], [1005, 1006, 1001]])
  expect bytes == [0x01, 0x46, 0xc4, 0xa1, 0x57, 0x7c, 0x0e, 0x08, 0x2e, 0x99, 0x06]

  delivery = open(bytes)
  expect delivery.labels() == ["0", "1"]
  expect delivery.find_carton("1") == Contents { position: 1, serials: [1001, 1005, 1006] }
  expect delivery.find_shirt(1005) == Place { label: "1", position: 1 }
  expect delivery.find_shirt(1003) is none
  for label in ["01", "+1", "1 ", "2", ""] { expect delivery.find_carton(label) is none }
}

test "opening a list without labels has decoding's limit and refusals" {
  bytes = encode([[1, 2], [], [], []])
  expect open(bytes, max_shirts: 4).labels() == ["0", "1", "2", "3"]
  expect open(bytes, max_shirts: 3) fails :too_many_cartons(4, 3)
  expect open(bytes, max_shirts: 1) fails :too_many_shirts(2, 1)
  expect open(bytes[1..]) fails :damaged
}
