// Lists that earlier versions wrote still open with the same answers.

import cartons { Contents, Misplaced, Place, Report, UnknownLabel, decode, encode, open }
import ./plain { plain_encode }
import ./support { from_hex }

test "a list without labels keeps its bytes, and opens with the positions for labels" {
  bytes = encode([[1000, 1002, 1004], [1005, 1006, 1001]])
  expect bytes == [0x01, 0x46, 0xc4, 0xa1, 0x57, 0x7c, 0x0e, 0x08, 0x2e, 0x99, 0x06]

  delivery = open(bytes)
  expect delivery.labels() == ["0", "1"]
  expect delivery.find_carton("1") == Contents { position: 1, serials: [1001, 1005, 1006] }
  expect delivery.find_shirt(1005) == Place { label: "1", position: 1 }
  expect delivery.find_shirt(1003) is none
  for label in ["01", "+1", "1 ", "2", ""] { expect delivery.find_carton(label) is none }
}

test "in an older list, labels that differ only in case are found only by their exact spelling" {
  delivery = open(plain_encode([[1], [2], [3]], ["Box-a", "BOX-A", "box-b"]))
  expect delivery.find_carton("Box-a") == Contents { position: 0, serials: [1] }
  expect delivery.find_carton("BOX-A") == Contents { position: 1, serials: [2] }
  expect delivery.check("BOX-A", [1, 2])
    == Report { misplaced: [Misplaced { serial: 1, label: "Box-a" }] }

  expect delivery.find_carton("box-a") is none
  expect delivery.check("box-a", [1]) fails UnknownLabel { label: "box-a" }
  expect delivery.find_carton("BOX-B") == Contents { position: 2, serials: [3] }
}

test "a list that was sent with labels that differ only in case keeps its answers" {
  bytes = from_hex("026600213eb18d2040882fde08950e7e73f52b")
  expect decode(bytes) == [[1], [2]]

  delivery = open(bytes)
  expect delivery.labels() == ["Box-a", "BOX-A"]
  expect delivery.find_carton("Box-a") == Contents { position: 0, serials: [1] }
  expect delivery.find_carton("BOX-A") == Contents { position: 1, serials: [2] }
  expect delivery.find_shirt(2) == Place { label: "BOX-A", position: 1 }
  expect delivery.find_carton("box-a") is none
  expect delivery.check("box-a", [1]) fails UnknownLabel { label: "box-a" }
}
