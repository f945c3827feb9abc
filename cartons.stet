// Compresses the lists of serial numbers in a shipment's cartons, and the cartons' labels.
//
// The claims on each call are its promises, and proved.stet has those that take more than one call.
// coder/framing.stet describes the bytes.

pub module

import ./coder/decoder
import ./coder/delivery
import ./coder/duplicate
import ./coder/format {
  Sent, are_labels, are_labels_for, is_list_of, is_sent, is_sound, is_tidy, sorted_each,
}
import ./coder/framing { read_list, write_list }
import ./coder/label_codes
import ./coder/labels { Labels }
import ./coder/proofs/letter_case { are_unalike }
import ./coder/refusals

// The limit for a buyer who gives none. Lists come from other firms, and a few bytes can describe
// more shirts than fit in memory.
pub const default_max_shirts: Size = 2_000_000

// Why `encode` refused a shipment. It's `:in_two_cartons(serial, first, second)` or
// `:twice_in_one_carton(serial, carton)`, and a carton is named by its position, counting from 0.
pub type Duplicate = duplicate.Duplicate

// A carton as the plant packed it. Its serial numbers may be in any order.
pub data Carton { label: Text, serials: List<u64> }

// Why `encode_labelled` refused a shipment. It's the first of these that applies:
// - `:bad_label(position)`
// - `:label_on_two_cartons(label, first, second)`, with the two positions
// - `:labels_differ_only_in_case(first, second)`, with the two Places
// - `:in_two_cartons(serial, first, second)` or `:twice_in_one_carton(serial, carton)`, which name
//   each carton by a Place
pub type Refusal = refusals.Refusal

// A carton's `label` and its `position`.
pub type Place = refusals.Place

// A list that a buyer has opened. coder/delivery.stet has its questions and their answers.
pub type Delivery = delivery.Delivery
pub type Contents = delivery.Contents
pub type Report = delivery.Report
pub type Misplaced = delivery.Misplaced
pub type UnknownLabel = delivery.UnknownLabel

// Why `decode` or `open` refused some bytes. It's one of these:
// - `:damaged`, if the checksum is wrong
// - `:unknown_format(byte)`
// - `:malformed`, if the checksum is right, but the contents don't describe a shipment
// - `:too_many_shirts(shirts, max_shirts)` or `:too_many_cartons(cartons, max_shirts)`
pub type Unreadable = framing.Unreadable

// Codes the serial numbers in each carton. A carton's numbers may be in any order.
pub fn encode(cartons: [List<u64>]) -> List<u8> fails Duplicate {
  // A shipment is refused just when it lists a number twice. The refusal is about the lowest such
  // number, and names the first two cartons that list it, or the one if no other does.
  claim fails == any serial: u64 { duplicate.is_repeated(cartons, serial) }
  claim if fails refusal { refusal.describes(cartons) }

  // The bytes are those that coder/format.stet defines, so each carton uses the smaller coding.
  claim if succeeds {
    is_tidy(sorted_each(cartons)) and is_list_of(result, [], sorted_each(cartons))
  }

  write_list(Labels.empty(), cartons)
}

// Codes each carton's label too. A label is 1 to 48 characters from space to tilde, and has to
// differ from the others in more than the case of A to Z.
pub fn encode_labelled(cartons: [Carton]) -> List<u8> fails Refusal {
  spec all = labels_on(cartons)
  spec shipment = serials_in(cartons)

  // A shipment is refused just when a label is bad, repeated or like another, or it lists a number
  // twice. The refusal is for the first of those.
  claim fails
    == (not are_labels(all)
      or not are_unalike(all)
      or any serial: u64 { duplicate.is_repeated(shipment, serial) })
  claim if fails refusal { refusal.describes(all, shipment) }
  claim if succeeds {
    is_tidy(sorted_each(shipment)) and is_list_of(result, all, sorted_each(shipment))
  }

  labelling = Labels.of(cartons.map(carton => carton.label))
  labelling.refuse_look_alikes()
  write_list(labelling, cartons.map(carton => carton.serials)) catch repeat {
    fail refusals.with_labels(repeat, labelling.all)
  }
}

// Returns the cartons in the order that they were coded, each with its serial numbers ascending.
// Any labels are checked, and left out.
//
// To read a larger shipment than the default allows, pass a higher `max_shirts`. It limits the
// number of cartons too, since even an empty one takes memory.
pub fn decode(bytes: [u8], max_shirts: Size = default_max_shirts) -> List<List<u64>>
    fails Unreadable {
  // No list, even a forged one, puts a shirt in two cartons or is larger than was allowed.
  claim if succeeds { is_sound(result, max_shirts) }

  // The limit is checked before any memory is set aside for the labels, shirts or cartons.
  claim before label_codes.read(_, count) { count <= max_shirts }
  claim before decoder.read(_, carton_count, shirts) {
    carton_count <= max_shirts and shirts <= max_shirts
  }

  // A list that's in the format gives back the shipment that it's for.
  claim every sent: Sent {
    if is_sent(bytes, sent, max_shirts) { succeeds and result == sent.cartons }
  }

  // The one recursion is down a tree that has fewer than 16 levels.
  claim never panics except ["deep recursion"]
  claim terminates

  (_, cartons) = read_list(bytes, max_shirts)
  cartons
}

// Reads a list as `decode` does, for a buyer to look up its cartons and shirts. If it has no
// labels, each carton's label is its position in decimal.
pub fn open(bytes: [u8], max_shirts: Size = default_max_shirts) -> Delivery fails Unreadable {
  // It promises all that `decode` does, and no list opens with a bad or repeated label.
  claim if succeeds {
    is_sound(result.shipment(), max_shirts) and are_labels(result.labels())
  }

  claim before label_codes.read(_, count) { count <= max_shirts }
  claim before decoder.read(_, carton_count, shirts) {
    carton_count <= max_shirts and shirts <= max_shirts
  }

  // A list that's in the format gives back its labels too.
  claim every sent: Sent {
    if is_sent(bytes, sent, max_shirts) {
      succeeds and result.shipment() == sent.cartons and are_labels_for(result.labels(), sent)
    }
  }

  claim never panics except ["deep recursion"]
  claim terminates

  (coded, cartons) = read_list(bytes, max_shirts)
  labelling = if coded.all.is_empty() { Labels.numbered(cartons.size) } else { coded }
  delivery.index(labelling, cartons)
}

internal spec fn labels_on(cartons: [Carton]) -> [Text] { cartons.map(carton => carton.label) }

internal spec fn serials_in(cartons: [Carton]) -> [List<u64>] {
  cartons.map(carton => carton.serials)
}
