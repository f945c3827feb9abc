// Why picking a shipment's ranks from its set leads back to its shirts, and why no ranks lead to
// one shirt twice.

import ../format { count_below, is_tidy, ranks_of, set_of, tight_range }
import ../stretches { can_pick, picked, unpicked }
import ./serial_counts { has_no_repeat, shirts_in }
import ./tidiness

pub proof fn set_is_valid(cartons: [List<u64>]) {
  require is_tidy(cartons)

  spec (range, count) = (tight_range(set_of(cartons)), shirts_in(cartons).size)
  claim range.is_valid() and range.numbers.size == count and range.spare + count <= 1 << 64

  tidiness.sorting_ascends(shirts_in(cartons))
  prove every i in -1..count + 1 { range.skipped(i) >= 0 }
}

// A shirt's pick is how many lower shirts are in later cartons.
pub proof fn ranks_are_valid(cartons: [List<u64>], at: Int) {
  require is_tidy(cartons), 0 <= at < cartons.size

  spec (carton, later, range) = (cartons[at], shirts_in(cartons[at + 1..]), ranks_of(cartons, at))
  claim range.has_shape(carton.size, later.size)
  claim every i in 0..carton.size { range.skipped(i) == count_below(later, carton[i]) }

  prove every i in 0..carton.size { range.skipped(i) == count_below(later, carton[i]) } by {
    tidiness.index_is_count(carton, i)
  }
}

// The picks of the first `count` cartons.
pub spec fn picks_for(cartons: [List<u64>], count: Int) -> [Int] {
  decreases max(count, 0)

  if count <= 0 {
    []
  } else {
    picks_for(cartons, count - 1) + ranks_of(cartons, count - 1).picks()
  }
}

// Whether each pick is how many lower shirts come after its own.
spec fn are_picks(picks: [Int], serials: [u64]) -> Bool {
  picks.size <= serials.size
    and every i in 0..picks.size { picks[i] == count_below(serials[i..], serials[i]) }
}

proof fn picks_count_later_shirts(cartons: [List<u64>], count: Int) {
  require is_tidy(cartons), 0 <= count <= cartons.size
  decreases count

  claim picks_for(cartons, count).size == shirts_in(cartons[..count]).size
  claim are_picks(picks_for(cartons, count), shirts_in(cartons))

  if count > 0 {
    picks_count_later_shirts(cartons, count - 1)
    tidiness.shirts_split(cartons, count - 1)
    ranks_are_valid(cartons, count - 1)
    (all, start) = (shirts_in(cartons), shirts_in(cartons[..count - 1]).size)
    (carton, later) = (cartons[count - 1], shirts_in(cartons[count..]))
    prove every i in start..start + carton.size {
      picks_for(cartons, count)[i] == count_below(all[i..], all[i])
    } by {
      prove all[i..] == carton[i - start..] + later and all[i] == carton[i - start]
    }
  }
}

// Whether each serial number is at its rank in `items`.
spec fn is_ranked(items: [Int], serials: [u64]) -> Bool {
  items.size == serials.size and every serial in serials {
    count_below(serials, serial) < items.size and items[count_below(serials, serial)] == serial
  }
}

proof fn first_is_taken_out(items: [Int], serials: [u64]) {
  require is_ranked(items, serials), has_no_repeat(serials), serials.size > 0

  spec pick = count_below(serials, serials[0])
  claim pick < items.size and items[pick] == serials[0]
  claim is_ranked(items[..pick] + items[pick + 1..], serials[1..]) and has_no_repeat(serials[1..])

  (first, rest) = (serials[0], serials[1..])
  prove [first] + rest == serials
}

proof fn picks_find_shirts(items: [Int], picks: [Int], serials: [u64]) {
  require is_ranked(items, serials), has_no_repeat(serials), are_picks(picks, serials)
  decreases picks.size

  claim is_ranked(unpicked(items, picks), serials[picks.size..])
    and has_no_repeat(serials[picks.size..])
  claim every i in 0..picks.size { picked(items, picks)[i] == serials[i] }

  if picks.size > 0 {
    earlier = picks[..picks.size - 1]
    picks_find_shirts(items, earlier, serials)
    first_is_taken_out(unpicked(items, earlier), serials[earlier.size..])
  }
}

// Picking a shipment's ranks from its set gives its shirts, in the order of their cartons.
pub proof fn ranks_lead_back(cartons: [List<u64>]) {
  require is_tidy(cartons)

  spec (picks, serials) = (picks_for(cartons, cartons.size), shirts_in(cartons))
  claim picks.size == serials.size
  claim every i in 0..serials.size { picked(set_of(cartons), picks)[i] == serials[i] }

  picks_count_later_shirts(cartons, cartons.size)
  tidiness.sorting_ascends(serials)
  picks_find_shirts(set_of(cartons), picks, serials)
}

// The decoder picks positions, and looks them up afterward.
pub proof fn positions_stand_for_items(items: [Int], picks: [Int]) {
  require can_pick(picks, items.size)
  decreases picks.size

  spec all = range_list(0, items.size)
  claim stand_for(unpicked(all, picks), unpicked(items, picks), items)
  claim stand_for(picked(all, picks), picked(items, picks), items)

  if picks.size > 0 { positions_stand_for_items(items, picks[..picks.size - 1]) }
}

pub spec fn stand_for(positions: [Int], found: [Int], items: [Int]) -> Bool {
  positions.size == found.size and every i in 0..found.size {
    0 <= positions[i] < items.size and found[i] == items[positions[i]]
  }
}

pub spec fn has_no_item_twice(items: [Int]) -> Bool {
  every j in 0..items.size {
    every i in 0..j { items[i] != items[j] }
  }
}

// Whatever the picks are, no item is taken twice.
pub proof fn nothing_is_picked_twice(items: [Int], picks: [Int]) {
  require can_pick(picks, items.size), has_no_item_twice(items)
  decreases picks.size

  spec (taken, left) = (picked(items, picks), unpicked(items, picks))
  claim has_no_item_twice(taken) and has_no_item_twice(left)
  claim every i in 0..taken.size {
    every j in 0..left.size { taken[i] != left[j] }
  }

  if picks.size > 0 { nothing_is_picked_twice(items, picks[..picks.size - 1]) }
}

pub proof fn different_are_not_repeated(serials: [u64]) {
  require every j in 0..serials.size {
    every i in 0..j { serials[i] != serials[j] }
  }

  claim has_no_repeat(serials)

  if serials.size > 0 {
    earlier = serials[..serials.size - 1]
    different_are_not_repeated(earlier)
  }
}

pub proof fn sizes_settle_cartons(a: [List<u64>], b: [List<u64>]) {
  require shirts_in(a) == shirts_in(b),
    a.size == b.size,
    every i in 0..a.size { a[i].size == b[i].size }
  decreases a.size

  claim a == b

  if a.size > 0 { sizes_settle_cartons(a[1..], b[1..]) }
}
