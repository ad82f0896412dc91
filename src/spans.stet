// Sets of numbers that are mostly consecutive, as those of an episode's findings are.

// The numbers from `first` through `last`.
pub data Span { first: Int, last: Int } where first <= last

pub fn Span.size(self) -> Size { @last - @first + 1 }

spec fn Span.has(self, number: Int) -> Bool { @first <= number <= @last }

// Groups the numbers into spans, which are as few as can be if the numbers are in order.
pub fn group(numbers: [Int]) -> List<Span> {
  claim every number: Int { result.any(span => span.has(number)) == numbers.has(number) }

  var spans = List<Span>()
  for number in numbers {
    if spans.last() is some(latest) and latest.last + 1 == number {
      spans[spans.size - 1] = Span { first: latest.first, last: number }
    } else {
      spans.push(Span { first: number, last: number })
    }
  }

  spans
}

// Returns what's left of the span, in order.
pub fn Span.without(self, holes: [Span]) -> List<Span> {
  require holes.all(hole => hole.first <= @last and @first <= hole.last)
  require every i in 1..holes.size { holes[i - 1].last < holes[i].first }
  claim every number: Int {
    result.any(span => span.has(number))
      == (@has(number) and not holes.any(hole => hole.has(number)))
  }

  var left = List<Span>(), next = @first
  for done, hole in holes {
    invariant next == if done == 0 { @first } else { holes[done - 1].last + 1 }
    invariant every number: Int {
      left.any(span => span.has(number))
        == (@has(number) and number < next and not holes[..done].any(it => it.has(number)))
    }

    if next < hole.first { left.push(Span { first: next, last: hole.first - 1 }) }
    next = hole.last + 1
  }

  if next <= @last { left.push(Span { first: next, last: @last }) }
  left
}

// ## Lists of spans, which have to be in order and not overlap

pub fn count(spans: [Span]) -> Int { spans.sum(span => span.size()) }

// Returns the shortest span that has them all.
pub fn cover(spans: [Span]) -> Span {
  require spans.size > 0

  Span { first: spans[0].first, last: spans[spans.size - 1].last }
}

// Returns the numbers that are in both, in order. It's fastest if `few` is the shorter.
pub fn intersect(few: [Span], many: [Span]) -> List<Span> {
  var both = List<Span>()
  for span in few {
    for other in many[many.partition_point(it => it.last < span.first)..] {
      if other.first > span.last { break }
      both.push(Span { first: max(span.first, other.first), last: min(span.last, other.last) })
    }
  }

  both
}
