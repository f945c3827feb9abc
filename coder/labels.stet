// The labels on a shipment's cartons, and all the rules for them. A label has to have a good form,
// and be on just one carton. In a new list, it also has to differ from the others in more than
// case.

must only panic explicitly

import ./format { are_different, are_labels, is_label }
import ./label_size { max_label_size }
import ./proofs/letter_case { alike_is_same_capitals, are_alike, are_unalike }
import ./refusals { Refusal, place_in }

pub type Labels {
  pub readonly all: List<Text> = [],  // In the cartons' order.
  positions: Map<Text, Size> = Map(),
}
  claim are_labels(@all) and locates_labels(@positions, @all)

spec fn locates_labels(positions: Map<Text, Size>, all: [Text]) -> Bool {
  (every i in 0..all.size { positions.get(all[i]) == i })
    and every label, i in positions { i < all.size and all[i] == label }
}

fn has_good_form(label: Str) -> Bool {
  claim result == is_label(label)

  1 <= label.size <= max_label_size and label.bytes.all(c => c is ' '..='~')
}

pub fn has_small_letter(label: Str) -> Bool { label.bytes.any(c => c is 'a'..='z') }

pub fn Labels.empty() -> Labels { Labels {} }

// Refuses a bad or repeated label. All labels come through here, whether they're a plant's or were
// read from a list.
pub fn Labels.of(take all: List<Text>) -> Labels fails Refusal {
  claim succeeds == are_labels(old all)
  claim if succeeds { result.all == old all }
  claim if fails refusal { refusal.describes_labels(old all) }
  claim never panics

  if all.find_where(label => not has_good_form(label)) is some(position) {
    fail :bad_label(position)
  }

  var positions = Map<Text, Size>()
  positions.reserve(all.size)
  for position, label in all {
    invariant locates_labels(positions, all[..position]) and are_different(all[..position])

    if positions.put(label, position) is some(first) {
      fail :label_on_two_cartons(label, first, position)
    }
  }

  Labels { all, positions }
}

// Refuses labels that differ only in case. Only coding asks this, since older lists have to open.
pub fn Labels.refuse_look_alikes(self) fails Refusal {
  claim succeeds == are_unalike(@all)
  claim if fails refusal { refusal.describes_labels(@all) }
  claim never panics

  // This is why a table of capitals finds just the look-alikes.
  prove every a in @all {
    every b in @all { are_alike(a, b) == (a.upper_ascii() == b.upper_ascii()) }
  } by {
    alike_is_same_capitals(a, b)
  }

  // Of two labels that differ only in case, one has a small letter.
  if not @all.any(label => has_small_letter(label)) { return }

  var positions = Map<Text, Size>()
  positions.reserve(@all.size)
  for position, label in @all {
    invariant are_unalike(@all[..position])
    invariant every i in 0..position { positions.has(@all[i].upper_ascii()) }
    invariant every capitals, i in positions { i < position and @all[i].upper_ascii() == capitals }

    if positions.put(label.upper_ascii(), position) is some(first) {
      fail :labels_differ_only_in_case(place_in(@all, first), place_in(@all, position))
    }
  }
}

// The labels of a list that has none of its own, which are the positions in decimal.
pub fn Labels.numbered(count: Size) -> Labels {
  claim result.all.size == count
    and every i in 0..count { result.all[i].bytes == signed_decimal(i) }
  claim never panics

  Labels.of(List.filled_by(count, position => "{position}")) catch _ {
    panic("positions are short, and all different")
  }
}

pub fn Labels.position_of(self, label: Str) -> Size? {
  claim match result {
    some(position) => position < @all.size and @all[position] == label
    none => every other in @all { other != label }
  }

  @positions.get(label)
}
