type Small = Int where 1 <= it <= 16

fn numbers_in(spans: [Span]) -> List<Int> {
  spans.flat_map(span => List.filled_by(span.size(), i => span.first + i))
}

fn in_order(drawn: [Small]) -> List<Int> {
  Set.of(drawn).keys().map(number => Int(number)).sorted()
}

test "numbers are grouped into the fewest spans that hold each just once" (drawn: List<Small>) {
  numbers = in_order(drawn)
  expect numbers_in(group(numbers)) == numbers
  expect group(numbers).size == numbers.count(number => not numbers.has(number - 1))
}

test "a span keeps just the numbers that are in no hole" (a: Small, b: Small, drawn: List<Small>) {
  span = Span { first: min(a, b), last: max(a, b) }
  taken = in_order(drawn)
  holes = group(taken).filter(hole => hole.first <= span.last and span.first <= hole.last)
  expect numbers_in(span.without(holes)) == numbers_in([span]).filter(it => not taken.has(it))
}

test "two lists of spans intersect in just the numbers that both have" (
  a: List<Small>,
  b: List<Small>,
) {
  (ours, theirs) = (in_order(a), in_order(b))
  expect intersect(group(ours), group(theirs)) == group(ours.filter(it => theirs.has(it)))
}
