// Which carton a typed label is for. Its letters may be in any case, so labels that differ only in
// case aren't coded. An older list may still have them, and then each has to be typed exactly.

must only panic explicitly

import ./labels { Labels, has_small_letter }
import ./proofs/letter_case { alike_is_same_capitals, are_alike }

// Whether what was typed is this carton's label, or else is like its label and no other.
pub spec fn names(typed: Str, all: [Text], position: Int) -> Bool {
  0 <= position < all.size
    and (all[position] == typed
      or every i in 0..all.size { are_alike(all[i], typed) == (i == position) })
}

type Holders = one(position: Size) | several

// A second table for some Labels, which finds them by their capitals. A label that has no small
// letter is left out, since Labels already finds it that way. So for most lists it's empty.
pub type Matcher { by_capitals: Map<Text, Holders> }

pub spec fn Matcher.is_for(self, all: [Text]) -> Bool {
  locates_capitals(@by_capitals, all, all.size)
}

// Whether the table is right for the first `done` labels.
spec fn locates_capitals(by_capitals: Map<Text, Holders>, all: [Text], done: Int) -> Bool {
  0 <= done <= all.size
    and (every i in 0..done {
      not has_small_letter(all[i]) or by_capitals.has(all[i].upper_ascii())
    })
    and every capitals, holders in by_capitals { are_holders(holders, capitals, all, done) }
}

spec fn are_holders(holders: Holders, capitals: Str, all: [Text], done: Int) -> Bool {
  match holders {
    :one(position) => position < done
      and position < all.size
      and all[position].upper_ascii() == capitals
      and every i in 0..all.size {
        i == position
          or all[i].upper_ascii() != capitals
          or (i >= done and has_small_letter(all[i]))
      }
    :several => any i in 0..all.size {
      any j in 0..all.size {
        i != j and all[i].upper_ascii() == capitals and all[j].upper_ascii() == capitals
      }
    }
  }
}

pub fn Matcher.of(labelling: Labels) -> Matcher {
  claim result.is_for(labelling.all)
  claim never panics

  var by_capitals = Map<Text, Holders>()
  by_capitals.reserve(labelling.all.count(label => has_small_letter(label)))
  for position, label in labelling.all {
    invariant locates_capitals(by_capitals, labelling.all, position)

    proof capitals_stay(label)
    if has_small_letter(label) {
      capitals = label.upper_ascii()
      is_shared = by_capitals.has(capitals) or labelling.position_of(capitals) is not none
      by_capitals[capitals] = if is_shared { :several } else { :one(position) }
    }
  }

  Matcher { by_capitals }
}

// Why a label that's left out of the table is its own capitals.
proof fn capitals_stay(text: Str) {
  claim has_small_letter(text) == (text.upper_ascii() != text)
  claim not has_small_letter(text.upper_ascii())
  claim text.upper_ascii().upper_ascii() == text.upper_ascii()
}

pub fn Matcher.position_of(self, labelling: Labels, typed: Str) -> Size? {
  proved require @is_for(labelling.all)
  claim if result is some(position) { names(typed, labelling.all, position) }
  claim every i in 0..labelling.all.size {
    if names(typed, labelling.all, i) { result == i }
  }

  claim never panics

  if labelling.position_of(typed) is some(position) { return position }
  capitals = typed.upper_ascii()

  // Comparing capitals forgives case, and nothing else.
  prove every label in labelling.all {
    are_alike(label, typed) == (label.upper_ascii() == capitals)
  } by {
    alike_is_same_capitals(label, typed)
  }

  match @by_capitals.get(capitals) {
    none => labelling.position_of(capitals)
    some(:one(position)) => position
    some(:several) => none  // A guess could have the receiver check the wrong carton.
  }
}
