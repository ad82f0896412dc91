// The two figures that are charted for each batch.
import ./units { Amount, Value }

pub type Spread = Amount where 0 <= it <= 2_000_000_000

// The values of a complete batch.
pub type Sample = List<Value> where 2 <= it.size <= 10

// The mean is rounded to six places before it's judged, so an engineer sees just what was compared.
pub fn mean(sample: Sample) -> Value {
  // It's within half a millionth of the exact mean.
  claim 2 * (result.units * sample.size - sample.sum(value => value.units)).abs() <= sample.size
  claim result.units == rounded(sample.sum(value => value.units), sample.size)

  sample.sum(value => Amount(value)).div(sample.size, :half_even)
}

pub fn range(sample: Sample) -> Spread {
  claim every a in sample {
    every b in sample { a - b <= result }
  }

  claim any a in sample {
    any b in sample { a - b == result }
  }

  highest = sample.max() else panic("a sample isn't empty")
  lowest = sample.min() else panic("a sample isn't empty")
  highest - lowest
}

// The whole number that's nearest to a fraction, with a half going to the even one.
pub spec fn rounded(numerator: Int, denominator: Int) -> Int {
  require denominator > 0

  down = numerator.floor_div(denominator)
  twice_left = 2 * (numerator - down * denominator)
  is_up = twice_left > denominator or (twice_left == denominator and down % 2 != 0)
  if is_up { down + 1 } else { down }
}

expect mean([1, 2, 2]) == 1.666667
expect mean([-0.000001, -0.000002]) == -0.000002
expect range([3, -1_000_000_000, 1_000_000_000]) == 2_000_000_000
