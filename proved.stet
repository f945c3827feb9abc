// The rules that are about coding and reading together. The others are claims on each call.

import ./cartons { Carton, Delivery, decode, encode, encode_labelled, labels_on, open, serials_in }
import ./coder/format { Sent, is_ascending, is_list_of, is_sent, is_tidy, sorted_each }
import ./coder/matching { names }
import ./coder/proofs/letter_case { are_alike, are_unalike }
import ./coder/proofs/serial_counts { is_within }
import ./coder/proofs/tidiness

// Each carton decodes to exactly its own serial numbers, ascending, and the cartons keep their
// order. That `encode` returns, and doesn't panic, is only tested.
pub proof fn round_trip(shipment: [List<u64>], max_shirts: Size) {
  require is_within(shipment, max_shirts)

  spec sorted = sorted_each(shipment)
  claim if encode(shipment) returns bytes { decode(bytes, max_shirts) == sorted }
  claim sorted.size == shipment.size
  claim every i in 0..shipment.size { is_permutation(sorted[i], shipment[i]) }
  claim every carton in sorted {
    every i in 1..carton.size { carton[i - 1] <= carton[i] }
  }

  tidiness.sorting_keeps_shirts(shipment, 0)
  if encode(shipment) returns bytes { reads_back(bytes, sorted, max_shirts) }
}

proof fn reads_back(bytes: [u8], sent: [List<u64>], max_shirts: Size) {
  require is_tidy(sent), is_list_of(bytes, [], sent), is_within(sent, max_shirts)

  // No list that a program holds is longer than this.
  require sent.size <= 1 << 48, every carton in sent { carton.size <= 1 << 48 }

  claim decode(bytes, max_shirts) == sent
}

// A label gives exactly the shirts that were packed under it, and a shirt gives exactly the label
// that it was packed under. That `encode_labelled` returns, and doesn't panic, is only tested.
pub proof fn labelled_round_trip(shipment: [Carton], max_shirts: Size) {
  require is_within(serials_in(shipment), max_shirts)

  claim if encode_labelled(shipment) returns bytes {
    answers_for(open(bytes, max_shirts), shipment)
  }

  spec sorted = sorted_each(serials_in(shipment))
  tidiness.sorting_keeps_shirts(serials_in(shipment), 0)
  if encode_labelled(shipment) returns bytes {
    opens_back(bytes, labels_on(shipment), sorted, max_shirts)
    has_answers(open(bytes, max_shirts), shipment)
  }
}

pub spec fn answers_for(delivery: Delivery, shipment: [Carton]) -> Bool {
  delivery.labels() == labels_on(shipment)
    and (every i, carton in shipment {
      delivery.find_carton(carton.label) is some(found)
        and found.position == i
        and is_permutation(found.serials, carton.serials)
        and is_ascending(found.serials)
    })
    and (every i, carton in shipment {
      every serial in carton.serials {
        delivery.find_shirt(serial) is some(place)
          and place.position == i
          and place.label == carton.label
      }
    })
    and every serial: u64 {
      delivery.find_shirt(serial) is none or any carton in shipment { carton.serials.has(serial) }
    }
}

proof fn opens_back(bytes: [u8], all: [Text], sent: [List<u64>], max_shirts: Size) {
  require is_sent(bytes, Sent { labels: all, cartons: sent }, max_shirts), all.size == sent.size
  require sent.size <= 1 << 48, every carton in sent { carton.size <= 1 << 48 }

  claim open(bytes, max_shirts).labels() == all and open(bytes, max_shirts).shipment() == sent
}

proof fn has_answers(delivery: Delivery, shipment: [Carton]) {
  spec sorted = sorted_each(serials_in(shipment))

  require delivery.labels() == labels_on(shipment), delivery.shipment() == sorted, is_tidy(sorted)

  claim answers_for(delivery, shipment)
}

// `decode` and `open` accept the same lists, even forged ones, and find the same cartons. This
// isn't a claim on `open`, since an importer's proofs can't follow one that calls `decode`.
pub proof fn opening_is_decoding(bytes: [u8], max_shirts: Size) {
  claim if decode(bytes, max_shirts) returns found { open(bytes, max_shirts).shipment() == found }
  claim if open(bytes, max_shirts) returns delivery {
    decode(bytes, max_shirts) == delivery.shipment()
  }
}

// Unless a buyer asks for more, no list decodes or opens with over 2,000,000 shirts or cartons.
pub proof fn no_list_is_huge_by_default(bytes: [u8]) {
  claim if decode(bytes) returns found { is_within(found, 2_000_000) }
  claim if open(bytes) returns delivery { is_within(delivery.shipment(), 2_000_000) }
}

// In any list that's coded, a carton's label, typed in any case, finds that very carton.
pub proof fn any_case_finds_its_carton(
  shipment: [Carton],
  max_shirts: Size,
  held: Size,
  typed: Str,
) {
  require is_within(serials_in(shipment), max_shirts)
  require held < shipment.size, are_alike(shipment[held].label, typed)

  claim if encode_labelled(shipment) returns bytes {
    open(bytes, max_shirts).find_carton(typed) is some(found)
      and found.position == held
      and is_permutation(found.serials, shipment[held].serials)
  }

  labelled_round_trip(shipment, max_shirts)
  if encode_labelled(shipment) returns _ { names_its_carton(labels_on(shipment), held, typed) }
}

proof fn names_its_carton(all: [Text], held: Size, typed: Str) {
  require are_unalike(all), held < all.size, are_alike(all[held], typed)

  claim names(typed, all, held)
}

// A label finds its carton in any case, unless another carton's is like it. What's found never has
// a label that differs in more than case, and is never a guess between two cartons.
pub proof fn only_case_is_forgiven(delivery: Delivery, typed: Str) {
  spec all = delivery.labels()

  claim every i in 0..all.size {
    if are_alike(all[i], typed)
        and every j in 0..all.size { j == i or not are_alike(all[j], all[i]) } {
      delivery.find_carton(typed) is some(found) and found.position == i
    }
  }

  claim if delivery.find_carton(typed) is some(found) {
    are_alike(all[found.position], typed)
      and (all[found.position] == typed
        or every j in 0..all.size { j == found.position or not are_alike(all[j], typed) })
  }
}

// A check by a typed label reports just what a check by that carton's printed label does.
pub proof fn typed_check_is_printed_check(delivery: Delivery, typed: Str, scans: [u64]) {
  claim if delivery.find_carton(typed) is some(found) {
    delivery.check(typed, scans) == delivery.check(delivery.labels()[found.position], scans)
  }
}
