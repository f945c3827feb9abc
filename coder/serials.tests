import ./helpers { ascending_of, numbers_of }

test "every stretch of a set with long and short runs is listed, up to the largest u64" {
  var set = ascending_of([3, 5, 6])
  set.add(10, 70)
  set.add(u64.max_value() - 4, 5)
  numbers = numbers_of(set)
  serials = Serials.new(set)
  for from in 1..numbers.size {
    for to in from + 1..=numbers.size {
      stretches = [Stretch { first: 0, length: 1 }, Stretch { first: from, length: to - from }]
      cartons = serials.list([0, 1 + to - from], stretches)
      expect cartons == [[], [3] + copy numbers[from..to]]
    }
  }
}
