#!/bin/sh
# Proves and runs a program that imports the package, and has claims of its own on each call and
# question. An importer proves the package's claims again in another way, which can fail where
# `stet prove` here passes. Run it from the project's top.
set -e
package=$PWD
work=$(mktemp -d)
trap 'rm -rf "$work"' EXIT
stet new "$work/buyer" tool empty > /dev/null
cd "$work/buyer"
rm -f src/*.tests
cat > src/main.stet <<'END'
import plant/cartons { Carton, Delivery }

fn main() {
  Console.print("{carton_count(packed([[1, 2]]))}")

  bytes = labelled([
    Carton { label: "CTN-1", serials: [1, 2] },
    Carton { label: "Ctn-2", serials: [3] },
  ])

  delivery = opened(bytes) else return
  Console.print(printed_label(delivery, "ctn-1") else "no carton")
  Console.print(holder(delivery, 3) else "no shirt")
  Console.print("{is_complete(delivery, "ctn-1", [2, 1])} {is_complete(delivery, "CTN-2", [2])}")
}

pub fn packed(shipment: [List<u64>]) -> List<u8> {
  claim result.size >= 1

  cartons.encode(shipment) catch _ { [0] }
}

pub fn carton_count(bytes: [u8]) -> Int {
  claim never panics except ["deep recursion"]
  claim terminates

  (cartons.decode(bytes, max_shirts: 1000) catch _ { return 0 }).size
}

pub fn labelled(shipment: [Carton]) -> List<u8> {
  claim result.size >= 1

  cartons.encode_labelled(shipment) catch _ { [0] }
}

pub fn opened(bytes: [u8]) -> Delivery? {
  claim if result is some(delivery) { delivery.labels().size <= 1000 }
  claim never panics except ["deep recursion"]
  claim terminates

  cartons.open(bytes, max_shirts: 1000) catch _ { return none }
}

pub fn printed_label(delivery: Delivery, typed: Str) -> Text? {
  claim if result is some(label) { label.size == typed.size }
  claim every label in delivery.labels() { label != typed or result == label }
  claim never panics

  delivery.labels()[(try delivery.find_carton(typed)).position]
}

pub fn holder(delivery: Delivery, serial: u64) -> Text? {
  claim if result is some(label) {
    delivery.find_carton(label) is some(carton) and carton.serials.has(serial)
  }

  claim never panics

  (try delivery.find_shirt(serial)).label
}

pub fn is_complete(delivery: Delivery, typed: Str, scans: [u64]) -> Bool {
  claim if result {
    delivery.find_carton(typed) is some(carton)
      and every serial in carton.serials { scans.has(serial) }
  }

  claim never panics

  (delivery.check(typed, scans) catch _ { return false }).is_empty()
}
END
stet add "$package" plant/cartons
stet prove
stet run src/main.stet > printed
diff - printed <<'END'
1
CTN-1
Ctn-2
true false
END
