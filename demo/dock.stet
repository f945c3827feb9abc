// The README's example of receiving. A plant labels its cartons, and a buyer checks one at the
// dock.

import cartons { Carton }

fn main() {
  bytes = cartons.encode_labelled([
    Carton { label: "CTN-0099", serials: [1004, 1000, 1002] },
    Carton { label: "CTN-0100", serials: [1005, 1006, 1001] },
  ])

  delivery = cartons.open(bytes)
  Console.print("The labels are {delivery.labels().join(" and ")}.")
  if delivery.find_carton("CTN-0100") is some(carton) {
    Console.print("CTN-0100 is carton {carton.position}, and has {carton.serials}.")
  }

  if delivery.find_shirt(1002) is some(place) { Console.print("Shirt 1002 is in {place.label}.") }

  report = delivery.check("CTN-0099", [1002, 1006, 1000, 1002, 77])
  Console.print("CTN-0099 is missing {report.missing}, and has the unknown tags {report.unknown}.")
  for shirt in report.misplaced {
    Console.print("Shirt {shirt.serial} belongs in {shirt.label}.")
  }
}
