// Which carton a typed label is for. Its letters may be in any case, but a list may also have
// labels that differ only in case, and then each has to be typed exactly.

must only panic explicitly

import ./labels { Labels }

// Whether two texts are the same but for the case of the letters A to Z.
pub spec fn are_alike(a: Str, b: Str) -> Bool {
  a.size == b.size and every i in 0..a.size { is_alike(a[i], b[i]) }
}

spec fn is_alike(a: u8, b: u8) -> Bool {
  a == b or ('A' <= a <= 'Z' and b == a + 32) or ('a' <= a <= 'z' and b == a - 32)
}

// Whether what was typed is this carton's label, or else is like its label and no other.
pub spec fn names(typed: Str, all: [Text], position: Int) -> Bool {
  0 <= position < all.size
    and (all[position] == typed
      or every i in 0..all.size { are_alike(all[i], typed) == (i == position) })
}

type Holders = one(position: Size) | several

// A label that has no small letter is left out, since Labels already finds it by its capitals. So
// most lists need no second table.
pub type Matcher { pub readonly labelling: Labels, by_capitals: Map<Text, Holders> }

pub fn Matcher.of(take labelling: Labels) -> Matcher {
  claim result.labelling.all == old labelling.all
  claim never panics

  var by_capitals = Map<Text, Holders>()
  by_capitals.reserve(labelling.all.count(label => has_small_letter(label)))
  for position, label in labelling.all {
    if has_small_letter(label) {
      capitals = label.upper_ascii()
      is_shared = by_capitals.has(capitals) or labelling.position_of(capitals) is not none
      by_capitals[capitals] = if is_shared { :several } else { :one(position) }
    }
  }

  Matcher { labelling, by_capitals }
}

fn has_small_letter(label: Str) -> Bool { label.bytes.any(c => c is 'a'..='z') }

pub fn Matcher.position_of(self, typed: Str) -> Size? {
  claim if result is some(position) { names(typed, @labelling.all, position) }
  claim every i in 0..@labelling.all.size {
    if names(typed, @labelling.all, i) { result == i }
  }

  claim never panics

  if @labelling.position_of(typed) is some(position) { return position }
  capitals = typed.upper_ascii()
  match @by_capitals.get(capitals) {
    none => @labelling.position_of(capitals)
    some(:one(position)) => position
    some(:several) => none  // A guess could have the receiver check the wrong carton.
  }
}
