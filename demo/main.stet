// A program that uses the package, first as the plant and then as the buyer.

import cartons
import ./plant { Plant }

fn main() {
  // Shirt 1003 was rejected, and 1001 came back from rework in time for the second carton.
  bytes = cartons.encode([[1000, 1002, 1004, 1005], [1006, 1007, 1008, 1001]])
  Console.print("Two cartons take {bytes.size} bytes.")

  for position, serials in cartons.decode(bytes) {
    Console.print("Carton {position} has {serials}.")
  }

  _ = cartons.encode([[1000, 1001], [1002], [1003, 1001]]) catch duplicate {
    Console.print("Refused: {duplicate}.")
  }

  shipment = Plant {}.ship(10_000, seed: 1)
  size = cartons.encode(shipment).size
  Console.print("10,000 shirts in {shipment.size} cartons take {size} bytes.")
}
