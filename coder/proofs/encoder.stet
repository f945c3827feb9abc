// Why the jobs' pieces join up to the code that format.stet defines.

part of encoder

spec fn cartons_between(cartons: [List<u64>], from: Int, to: Int) -> [Bool] {
  decreases max(to - from, 0)

  if to <= from {
    []
  } else {
    cartons_between(cartons, from, to - 1) + carton_code(cartons, to - 1)
  }
}

proof fn code_splits(cartons: [List<u64>], from: Int, to: Int) {
  require from <= to <= cartons.size
  decreases to - from

  claim cartons_code(cartons, from)
    == cartons_between(cartons, from, to) + cartons_code(cartons, to)

  if from < to { code_splits(cartons, from, to - 1) }
}

spec fn first_carton(shipment: Shipment, index: Int) -> Int {
  cartons_in(shipment.parts[..index.clamp(0, shipment.parts.size)]).size
}

spec fn job_code(shipment: Shipment, job: Int) -> [Bool] {
  sorted = sorted_each(shipment.cartons)
  if job == 0 { return set_code(set_of(sorted)) }
  cartons_between(sorted, first_carton(shipment, job - 1), first_carton(shipment, job))
}

spec fn jobs_code(shipment: Shipment, count: Int) -> [Bool] {
  decreases max(count, 0)

  if count <= 0 {
    []
  } else {
    jobs_code(shipment, count - 1) + job_code(shipment, count - 1)
  }
}

proof fn parts_split(parts: [Part], at: Int) {
  require 0 <= at < parts.size

  claim cartons_in(parts[..at + 1]) == cartons_in(parts[..at]) + parts[at].cartons
  claim cartons_in(parts)
    == cartons_in(parts[..at]) + parts[at].cartons + cartons_in(parts[at + 1..])
}

proof fn first_jobs_code(shipment: Shipment, parts: Int) {
  require 0 <= parts <= shipment.parts.size
  decreases parts

  spec sorted = sorted_each(shipment.cartons)
  claim jobs_code(shipment, parts + 1) + cartons_code(sorted, first_carton(shipment, parts))
    == body_code(sorted)

  if parts > 0 {
    first_jobs_code(shipment, parts - 1)
    code_splits(sorted, first_carton(shipment, parts - 1), first_carton(shipment, parts))
  }
}

proof fn jobs_code_all(shipment: Shipment) {
  claim jobs_code(shipment, shipment.parts.size + 1) == body_code(sorted_each(shipment.cartons))

  first_jobs_code(shipment, shipment.parts.size)
}

proof fn part_is_in_place(shipment: Shipment, index: Int) {
  require 0 <= index < shipment.parts.size

  spec (all, first, part) = (shipment.cartons, first_carton(shipment, index), shipment.parts[index])
  spec later = cartons_in(shipment.parts[index + 1..])
  claim first_carton(shipment, index + 1) == first + part.cartons.size <= all.size
  claim all[first..] == part.cartons + later
    and shirts_in(all[first..]) == shirts_in(part.cartons) + shirts_in(later)
  claim if index == 0 {
    first == 0
  } else {
    shipment.parts[index - 1].cartons.last()?.size == size_of(all, first - 1)
  }

  parts_split(shipment.parts, index)
}

proof fn part_is_new(shipment: Shipment, index: Int, other: Int) {
  require 0 <= index < other < shipment.parts.size

  spec (own, added) =
    (shirts_in(shipment.parts[index].cartons), shirts_in(shipment.parts[other].cartons))
  spec counted = shirts_in(cartons_in(shipment.parts[index + 1..other]))
  claim shirts_in(cartons_in(shipment.parts[index + 1..other + 1])) == counted + added
  claim not has_no_repeat(shirts_in(shipment.cartons)) or share_nothing(own + counted, added)

  (later, at) = (shipment.parts[index + 1..], other - index - 1)
  parts_split(later, at)
  part_is_in_place(shipment, index)
  after = shirts_in(cartons_in(later[at + 1..]))
  prove shirts_in(cartons_in(later)) == counted + added + after
  if has_no_repeat(shirts_in(shipment.cartons)) {
    tidiness.parts_have_no_repeat(own + counted, added + after)
  }
}

proof fn carton_is_next(shipment: Shipment, index: Int, at: Int) {
  require has_no_repeat(shirts_in(shipment.cartons)), 0 <= index < shipment.parts.size
  require 0 <= at < shipment.parts[index].cartons.size

  spec (all, position, part) =
    (shipment.cartons, first_carton(shipment, index) + at, shipment.parts[index])
  spec (carton, rest) = (part.cartons[at], shirts_in(part.cartons[at + 1..]))
  spec later = shirts_in(cartons_in(shipment.parts[index + 1..]))
  claim position < all.size and all[position] == carton
  claim shirts_in(part.cartons[at..]) == carton + rest and share_nothing(carton, rest)
  claim shirts_in(all[position..]) == carton + rest + later
    and shirts_in(all[position + 1..]) == rest + later
  claim part.ends.size == part.cartons.size
    and start_of(part.ends, at) <= part.ends[at] <= part.words.size
  claim hold(with_keys(part.words[start_of(part.ends, at)..part.ends[at]], part.set), carton)

  part_is_in_place(shipment, index)
  (start, end, later_cartons) =
    (start_of(part.ends, at), part.ends[at], cartons_in(shipment.parts[index + 1..]))
  prove with_keys(part.words[start..end], part.set) == with_keys(part.words, part.set)[start..end]
  prove all[position..] == part.cartons[at..] + later_cartons
    and all[position + 1..] == part.cartons[at + 1..] + later_cartons
  tidiness.shirts_split(part.cartons, at)
  tidiness.parts_have_no_repeat(carton, rest)
}

// With no repeats, a rank is just a count, and so is an index once the numbers are sorted.

proof fn rank_is_count_below(serials: [u64], serial: u64) {
  require has_no_repeat(serials)

  claim rank_in(serials, serial) == format.count_below(serials, serial)

  serial_counts.rank_is_at_most_count(serials, serial)
}

proof fn ranks_are_sorted(cartons: [List<u64>], at: Int, numbers: [Int]) {
  require has_no_repeat(shirts_in(cartons)), 0 <= at < cartons.size
  require are_ranks_in(numbers, cartons[at], shirts_in(cartons[at..]))

  spec sorted = sorted_each(cartons)
  claim numbers.size == cartons[at].size
  claim size_of(sorted, at) == size_of(cartons, at)
    and size_of(sorted, at - 1) == size_of(cartons, at - 1)
  claim ranks_of(sorted, at) == format.Range { numbers, spare: shirts_in(cartons[at + 1..]).size }

  serial_counts.repeat_lowers_count(cartons[at])
  tidiness.sorting_ascends(cartons[at])
  tidiness.sorting_keeps_shirts(cartons, at)
  tidiness.sorting_keeps_shirts(cartons, at + 1)
  prove every i in 0..numbers.size {
    numbers[i] == format.count_below(shirts_in(sorted[at..]), sorted[at][i])
  } by {
    serial = sorted[at][i]
    prove cartons[at].has(serial)
    rank_is_count_below(shirts_in(cartons[at..]), serial)
  }
}

proof fn set_is_sorted(cartons: [List<u64>], numbers: [Int]) {
  require has_no_repeat(shirts_in(cartons)),
    shirts_in(cartons).size <= 1 << 56,
    is_set_of(numbers, shirts_in(cartons))

  claim numbers == set_of(sorted_each(cartons))

  (listed, tidied) = (shirts_in(cartons), shirts_in(sorted_each(cartons)))
  tidiness.sorting_tidies(cartons)
  tidiness.sorting_ascends(tidied)
  serial_counts.repeat_lowers_count(listed)
  prove every i in 0..numbers.size { numbers[i] == set_of(sorted_each(cartons))[i] } by {
    serial = sorted_copy(tidied)[i]
    prove tidied.has(serial) and listed.has(serial)
    rank_is_count_below(listed, serial)
  }
}
