test "count_below counts each number once" (numbers: List<u8>) {
  marks = Marks.of(numbers, 256, number => Int(number))
  distinct = Set.of(numbers)
  expect marks.size == distinct.size
  for limit in 0..=256 {
    expect marks.count_below(limit) == distinct.count(number => Int(number) < limit)
  }
}
