test "consecutive numbers share a run, however they're added" {
  var list = Ascending.of([5, 6])
  list.add(7, 3)
  list.add(12, 2)
  expect list.runs == [Run { start: 0, skipped: 5 }, Run { start: 5, skipped: 7 }]
  expect list.end_of(0) == 5 and list.end_of(1) == 7
}
