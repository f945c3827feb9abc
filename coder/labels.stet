// The labels on a shipment's cartons, and which carton has each.

must only panic explicitly

import ./duplicate { Duplicate }

pub const max_label_size = 48

pub type Labels {
  pub readonly all: List<Text> = [],  // In the cartons' order.
  positions: Map<Text, Size> = Map(),
}

// A carton's label and its position, which counts from 0.
pub data Place { label: Text, position: Size }

pub type Refusal =
  | bad_label(position: Size)
  | label_on_two_cartons(label: Text, first: Size, second: Size)
  | in_two_cartons(serial: u64, first: Place, second: Place)
  | twice_in_one_carton(serial: u64, carton: Place)

pub Refusal is Shown {
  fn text(self) -> Text {
    match self {
      :bad_label(position) =>
        "carton {position}'s label isn't 1 to {max_label_size} printable ASCII characters"
      :label_on_two_cartons(label, first, second) =>
        "the label \"{label}\" is on both carton {first} and carton {second}"
      :in_two_cartons(serial, first, second) =>
        "serial {serial} is in both {first.name()} and {second.name()}"
      :twice_in_one_carton(serial, carton) => "serial {serial} is listed twice in {carton.name()}"
    }
  }
}

fn Place.name(self) -> Text { "\"{@label}\" (carton {@position})" }

fn has_good_form(label: Str) -> Bool {
  1 <= label.size <= max_label_size and label.bytes.all(c => c is ' '..='~')
}

pub fn Labels.empty() -> Labels { Labels {} }

// All labels come through here, whether they're a plant's or were read from a list.
pub fn Labels.of(take all: List<Text>) -> Labels fails Refusal {
  if all.find_where(label => not has_good_form(label)) is some(position) {
    fail :bad_label(position)
  }

  var positions = Map<Text, Size>()
  positions.reserve(all.size)
  for position, label in all {
    if positions.put(label, position) is some(first) {
      fail :label_on_two_cartons(label, first, position)
    }
  }

  Labels { all, positions }
}

// The labels of a list that has none of its own, which are the positions in decimal.
pub fn Labels.numbered(count: Size) -> Labels {
  Labels.of(List.filled_by(count, position => "{position}")) catch _ {
    panic("positions are short, and all different")
  }
}

pub fn Labels.position_of(self, label: Str) -> Size? { @positions.get(label) }

pub fn Labels.place(self, position: Size) -> Place {
  require position < @all.size

  Place { label: @all[position], position }
}

// Adds the cartons' labels to a refusal that only has their positions.
pub fn Labels.refusal_for(self, duplicate: Duplicate) -> Refusal {
  match duplicate {
    :in_two_cartons(serial, first, second) => :in_two_cartons(serial, @place(first), @place(second))
    :twice_in_one_carton(serial, carton) => :twice_in_one_carton(serial, @place(carton))
  }
}
