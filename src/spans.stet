// Sets of numbers that are mostly consecutive, as those of an episode's findings are.

// The numbers from `first` through `last`.
pub data Span { first: Int, last: Int } where first <= last

pub fn Span.size(self) -> Size { @last - @first + 1 }

// Groups the numbers into spans, which are as few as can be if the numbers are in order.
pub fn group(numbers: [Int]) -> List<Span> {
  var spans = List<Span>()
  for number in numbers {
    if spans.last() is some(latest) and latest.last + 1 == number {
      spans[spans.size - 1] = Span { first: latest.first, last: number }
    } else {
      spans.push(Span { first: number, last: number })
    }
  }

  spans
}

// Returns what's left of the span, in order. The holes have to be in order and apart, and each has
// to overlap the span.
pub fn Span.without(self, holes: [Span]) -> List<Span> {
  var left = List<Span>(), next = @first
  for hole in holes {
    if next < hole.first { left.push(Span { first: next, last: hole.first - 1 }) }
    next = hole.last + 1
  }

  if next <= @last { left.push(Span { first: next, last: @last }) }
  left
}
