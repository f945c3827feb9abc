// Why a shirt has one place in the index, and why a check misses no difference.

part of delivery

proof fn sizes_add_up(cartons: [List<u64>]) {
  decreases cartons.size

  claim cartons.sum(carton => carton.size) == shirts_in(cartons).size

  if cartons.size > 0 { sizes_add_up(cartons[..cartons.size - 1]) }
}

proof fn carton_is_new(cartons: [List<u64>], at: Int) {
  require has_no_repeat(shirts_in(cartons)), 0 <= at < cartons.size

  claim every i in 0..at {
    every serial in cartons[i] { not cartons[at].has(serial) }
  }

  tidiness.parts_have_no_repeat(shirts_in(cartons[..at]), shirts_in(cartons[at..]))
}

proof fn reports_any_difference(delivery: Delivery, report: Report, listed: [u64], scans: [u64]) {
  require delivery.is_report(report, listed, scans)
  require every serial in listed { delivery.has_shirt(serial) }

  claim report.is_empty() == have_same_tags(listed, scans)

  if report.unknown.size > 0 { prove report.unknown.has(report.unknown[0]) }
  if report.misplaced.size > 0 {
    prove report.misplaced.map(shirt => shirt.serial).has(report.misplaced[0].serial)
  }
}
