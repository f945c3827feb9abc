// Why a labelled shipment is refused, and how the refusal names its cartons. labels.stet finds
// what's wrong with the labels, and duplicate.stet finds a repeated number.

must only panic explicitly

import ./duplicate { Duplicate }
import ./format { are_different, are_labels, is_label }
import ./label_size { max_label_size }
import ./proofs/letter_case { are_alike, are_unalike }

// A carton's label and its position, which counts from 0.
pub data Place { label: Text, position: Size }

pub fn place_in(all: [Text], position: Size) -> Place {
  require position < all.size

  Place { label: all[position], position }
}

pub type Refusal =
  | bad_label(position: Size)
  | label_on_two_cartons(label: Text, first: Size, second: Size)
  | labels_differ_only_in_case(first: Place, second: Place)
  | in_two_cartons(serial: u64, first: Place, second: Place)
  | twice_in_one_carton(serial: u64, carton: Place)

pub Refusal is Shown {
  fn text(self) -> Text {
    match self {
      :bad_label(position) =>
        "carton {position}'s label isn't 1 to {max_label_size} printable ASCII characters"
      :label_on_two_cartons(label, first, second) =>
        "the label \"{label}\" is on both carton {first} and carton {second}"
      :labels_differ_only_in_case(first, second) =>
        "the labels {first.name()} and {second.name()} differ only in case"
      :in_two_cartons(serial, first, second) =>
        "serial {serial} is in both {first.name()} and {second.name()}"
      :twice_in_one_carton(serial, carton) => "serial {serial} is listed twice in {carton.name()}"
    }
  }
}

fn Place.name(self) -> Text { "\"{@label}\" (carton {@position})" }

// Adds the cartons' labels to a refusal that only has their positions.
pub fn with_labels(duplicate: Duplicate, all: [Text]) -> Refusal {
  require match duplicate {
    :in_two_cartons(_, first, second) => first < second < all.size
    :twice_in_one_carton(_, carton) => carton < all.size
  }

  match duplicate {
    :in_two_cartons(serial, first, second) =>
      :in_two_cartons(serial, place_in(all, first), place_in(all, second))
    :twice_in_one_carton(serial, carton) => :twice_in_one_carton(serial, place_in(all, carton))
  }
}

// Whether this is the one right refusal of cartons that have these labels and serial numbers.
pub spec fn Refusal.describes(self, all: [Text], cartons: [List<u64>]) -> Bool {
  match self {
    :bad_label(_) | :label_on_two_cartons(_, _, _) | :labels_differ_only_in_case(_, _) =>
      @describes_labels(all)
    :in_two_cartons(serial, first, second) => are_labels(all)
      and are_unalike(all)
      and first.is_in(all)
      and second.is_in(all)
      and Duplicate.in_two_cartons(serial, first.position, second.position).describes(cartons)
    :twice_in_one_carton(serial, only) => are_labels(all)
      and are_unalike(all)
      and only.is_in(all)
      and Duplicate.twice_in_one_carton(serial, only.position).describes(cartons)
  }
}

pub spec fn Refusal.describes_labels(self, all: [Text]) -> Bool {
  match self {
    :bad_label(position) => position < all.size
      and every i in 0..=position { is_label(all[i]) == (i < position) }
    :label_on_two_cartons(label, first, second) => (every other in all { is_label(other) })
      and first < second < all.size
      and all[first] == label
      and all[second] == label
      and are_different(all[..second])
    :labels_differ_only_in_case(first, second) => are_labels(all)
      and first.is_in(all)
      and second.is_in(all)
      and first.position < second.position
      and are_alike(first.label, second.label)
      and are_unalike(all[..second.position])
    :in_two_cartons(_, _, _) | :twice_in_one_carton(_, _) => false
  }
}

pub spec fn Place.is_in(self, all: [Text]) -> Bool {
  @position < all.size and all[@position] == @label
}
