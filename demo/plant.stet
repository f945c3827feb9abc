// Makes up shipments like a T-shirt plant's, for the demo and the tests.

import random

pub data Plant { carton_size: Size = 72, reject_rate: F64 = 0.02, rework_rate: F64 = 0.01 }

// Returns the serial numbers in each carton, in the order that the shirts were packed.
pub fn Plant.ship(self, shirts: Size, seed: Int) -> List<List<u64>> {
  require @reject_rate < 1.0

  var rng = random.new(seed), packed = List<u64>(), in_rework = List<u64>()
  var bundle_start = u64(40_000_000)

  // allow(may-not-terminate): It ends by chance, since not every shirt is rejected.
  while packed.size < shirts {
    bundle_size = u64(rng.between(24, 120))
    for serial in bundle_start..bundle_start + bundle_size {
      if rng.chance(@reject_rate) { continue }
      if rng.chance(@rework_rate) { in_rework.push(serial) } else { packed.push(serial) }
    }

    // Mended shirts come back as strays, and now and then a bundle goes to another buyer.
    while not in_rework.is_empty() and rng.chance(0.5) {
      packed.push(in_rework.swap_remove(rng.below(in_rework.size)))
    }

    bundle_start += bundle_size + if rng.chance(0.1) { u64(rng.between(24, 120)) } else { 0 }
  }

  packed[..shirts].chunks(@carton_size).map(carton => copy carton)
}
