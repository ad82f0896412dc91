// Works out the control limits of a mean and range (X-bar and R) chart from a baseline period.
import ./rejection { Rejection }
import ./statistics { Sample, Spread, mean, range, rounded }
import ./units { Amount, BatchSize }

// Limits from fewer batches are too uncertain to judge by, as the textbooks agree.
pub const min_baseline_batches = 20
pub const max_baseline_batches = 1_000

// A batch's mean is expected from `lower` to `upper`, and its range from `range_lower` to
// `range_upper`. A figure that's exactly on a limit is within it.
pub data Limits {
  center: Amount,
  lower: Amount,
  upper: Amount,
  range_lower: Amount,
  range_upper: Amount,
} where lower < center < upper and 0 <= range_lower < range_upper

type Factor = Decimal(3)

// The published factors, which put each limit three standard deviations from its center.
data Factors { a2: Factor, d3: Factor, d4: Factor }

table factors(size: BatchSize) -> Factors {
  2  => Factors { a2: 1.880, d3: 0, d4: 3.267 }
  3  => Factors { a2: 1.023, d3: 0, d4: 2.574 }
  4  => Factors { a2: 0.729, d3: 0, d4: 2.282 }
  5  => Factors { a2: 0.577, d3: 0, d4: 2.114 }
  6  => Factors { a2: 0.483, d3: 0, d4: 2.004 }
  7  => Factors { a2: 0.419, d3: 0.076, d4: 1.924 }
  8  => Factors { a2: 0.373, d3: 0.136, d4: 1.864 }
  9  => Factors { a2: 0.337, d3: 0.184, d4: 1.816 }
  10 => Factors { a2: 0.308, d3: 0.223, d4: 1.777 }
}

pub fn Limits.from_baseline(size: BatchSize, samples: [Sample]) -> Limits {
  require min_baseline_batches <= samples.size <= max_baseline_batches

  // **The textbook's limits,** with each step rounded to six places.
  claim if succeeds { result.are_from(size, samples) }

  // **A period is only refused if its limits would have no width.**
  claim fails == (times_mean_range(factors(size).a2, samples) == 0)

  // **The period's own mean range isn't unusual,** however the limits were rounded.
  claim if succeeds {
    result.range_lower.units < mean_of_ranges(samples) < result.range_upper.units
  }

  // **No period is too extreme.**
  claim never panics

  center = average(samples.sum(sample => Amount(mean(sample))), samples.size)
  mean_range = average(samples.sum(sample => Amount(range(sample))), samples.size)
  prove center.units == mean_of_means(samples)
  prove mean_range.units == mean_of_ranges(samples)
  prove samples.sum(sample => range(sample).units) <= 2_000_000_000_000_000 * samples.size by {
    sum_bounds(samples, sample => range(sample).units, 0, 2_000_000_000_000_000)
  }

  prove -2_000_000_000 <= center <= 2_000_000_000
  prove 0 <= mean_range <= 2_000_000_000
  Factors { a2, d3, d4 } = factors(size)
  margin = scale(mean_range, a2)
  if margin == 0 { fail Rejection.flat_baseline }
  Limits {
    center,
    lower: center - margin,
    upper: center + margin,
    range_lower: scale(mean_range, d3),
    range_upper: scale(mean_range, d4),
  }
}

fn average(total: Amount, count: Int) -> Amount {
  require count > 0
  claim result.units == rounded(total.units, count)
  claim if total.units.abs() <= 2_000_000_000_000_000 * count { result.abs() <= 2_000_000_000 }

  total.div(count, :half_even)
}

fn scale(mean_range: Spread, factor: Factor) -> Amount {
  require 0 <= factor < 4
  claim 0 <= result <= 8_000_000_000
  claim never panics
  claim result.units == rounded(factor.units * mean_range.units, 1_000)

  mean_range.mul(factor, :half_even) else panic("an Amount holds thousands of times any range")
}

// ## The formulas in exact arithmetic, in millionths, which only the claims use

pub spec fn Limits.are_from(self, size: BatchSize, samples: [Sample]) -> Bool {
  samples.size > 0
    and @center.units == mean_of_means(samples)
    and @upper.units == @center.units + times_mean_range(factors(size).a2, samples)
    and @lower.units == @center.units - times_mean_range(factors(size).a2, samples)
    and @range_lower.units == times_mean_range(factors(size).d3, samples)
    and @range_upper.units == times_mean_range(factors(size).d4, samples)
}

spec fn mean_of_means(samples: [Sample]) -> Int {
  require samples.size > 0

  rounded(samples.sum(sample => mean(sample).units), samples.size)
}

spec fn mean_of_ranges(samples: [Sample]) -> Int {
  require samples.size > 0

  rounded(samples.sum(sample => range(sample).units), samples.size)
}

spec fn times_mean_range(factor: Factor, samples: [Sample]) -> Int {
  require samples.size > 0

  rounded(factor.units * mean_of_ranges(samples), 1_000)
}
