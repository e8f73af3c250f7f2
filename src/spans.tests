type Small = Int where -2 <= it <= 20

fn numbers(set: [Span]) -> List<Int> {
  set.flat_map(span => List.filled_by(max(span.size(), 0), i => span.start + i))
}

test "spans behave as sets of numbers do" (pairs: List<(Small, Small)>, low: Small, high: Small) {
  spans = pairs.map(((start, end)) => Span { start, end })
  set = union(spans)
  expect numbers(set) == Set.of(numbers(spans)).keys().sorted()
  for i in 1..set.size { expect set[i - 1].end < set[i].start }

  span = Span { start: low, end: high }
  expect numbers(span.without(set)) == numbers([span]).filter(n => not numbers(spans).has(n))
  expect numbers(first(set, high)) == numbers(set).first_items(max(high, 0))
}
