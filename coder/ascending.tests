import ./helpers { ascending_of }

test "consecutive numbers share a run, however they're added" {
  var list = ascending_of([5, 6])
  list.add(7, 3)
  list.add(12, 2)
  expect list.runs == [Run { start: 0, skipped: 5 }, Run { start: 5, skipped: 7 }]
  expect list.end_of(0) == 5 and list.end_of(1) == 7
}

test "a run is never split, even at the largest u64" {
  var list = ascending_of([0, u64.max_value() - 2])
  list.add(u64.max_value() - 1, 2)
  expect list.runs.size == 2 and list.count == 4
}
