// The rule that's about `encode` and `decode` together. The others are claims on those two.

import ./cartons { decode, encode }
import ./coder/counting { is_within }
import ./coder/format { is_list_of, is_tidy, sorted_each }
import ./coder/ranking

// Each carton decodes to exactly its own serial numbers, ascending, and the cartons keep their
// order. That `encode` returns, and doesn't panic, is only tested.
pub proof fn round_trip(shipment: [List<u64>], max_shirts: Size) {
  require is_within(shipment, max_shirts)

  spec sorted = sorted_each(shipment)
  claim if encode(shipment) returns bytes { decode(bytes, max_shirts) == sorted }
  claim sorted.size == shipment.size
  claim every i in 0..shipment.size { is_permutation(sorted[i], shipment[i]) }
  claim every carton in sorted {
    every i in 1..carton.size { carton[i - 1] <= carton[i] }
  }

  ranking.sorting_keeps_shirts(shipment, 0)
  if encode(shipment) returns bytes { reads_back(bytes, sorted, max_shirts) }
}

proof fn reads_back(bytes: [u8], sent: [List<u64>], max_shirts: Size) {
  require is_tidy(sent), is_list_of(bytes, sent), is_within(sent, max_shirts)

  // No list that a program holds is longer than this.
  require sent.size <= 1 << 48, every carton in sent { carton.size <= 1 << 48 }

  claim decode(bytes, max_shirts) == sent
}
