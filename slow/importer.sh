#!/bin/sh
# Proves a program that imports the package, and has claims of its own on both calls. An importer
# proves the package's claims again in another way, which can fail where `stet prove` here passes.
# Run it from the project's top.
set -e
package=$PWD
work=$(mktemp -d)
trap 'rm -rf "$work"' EXIT
stet new "$work/buyer" tool empty > /dev/null
cd "$work/buyer"
rm -f src/*.tests
cat > src/main.stet <<'END'
import plant/cartons

fn main() { Console.print("{carton_count(packed([[1, 2]]))}") }

pub fn packed(shipment: [List<u64>]) -> List<u8> {
  claim result.size >= 1

  cartons.encode(shipment) catch _ { [0] }
}

pub fn carton_count(bytes: [u8]) -> Int {
  claim never panics except ["deep recursion"]
  claim terminates

  (cartons.decode(bytes, max_shirts: 1000) catch _ { return 0 }).size
}
END
stet add "$package" plant/cartons
stet prove
