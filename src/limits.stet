// Works out the control limits of a mean and range (X-bar and R) chart from a baseline period.
import ./rejection { Rejection }
import ./statistics { Sample, mean, range }
import ./units { Amount, BatchSize }

// Limits from fewer batches are too uncertain to judge by, as the textbooks agree.
pub const min_baseline_batches = 20
pub const max_baseline_batches = 1_000

// A batch's mean is expected from `lower` to `upper`, and its range from `range_lower` to
// `range_upper`. A figure that's exactly on a limit is within it.
pub data Limits {
  center: Amount,
  lower: Amount,
  upper: Amount,
  range_lower: Amount,
  range_upper: Amount,
} where lower < center < upper and 0 <= range_lower < range_upper

type Factor = Decimal(3)

// The published factors, which put each limit three standard deviations from its center.
data Factors { a2: Factor, d3: Factor, d4: Factor }

table factors(size: BatchSize) -> Factors {
  2  => Factors { a2: 1.880, d3: 0, d4: 3.267 }
  3  => Factors { a2: 1.023, d3: 0, d4: 2.574 }
  4  => Factors { a2: 0.729, d3: 0, d4: 2.282 }
  5  => Factors { a2: 0.577, d3: 0, d4: 2.114 }
  6  => Factors { a2: 0.483, d3: 0, d4: 2.004 }
  7  => Factors { a2: 0.419, d3: 0.076, d4: 1.924 }
  8  => Factors { a2: 0.373, d3: 0.136, d4: 1.864 }
  9  => Factors { a2: 0.337, d3: 0.184, d4: 1.816 }
  10 => Factors { a2: 0.308, d3: 0.223, d4: 1.777 }
}

pub fn Limits.from_baseline(size: BatchSize, samples: [Sample]) -> Limits {
  require min_baseline_batches <= samples.size <= max_baseline_batches

  center = samples.sum(sample => Amount(mean(sample))).div(samples.size, :half_even)
  mean_range = samples.sum(sample => Amount(range(sample))).div(samples.size, :half_even)
  Factors { a2, d3, d4 } = factors(size)
  margin = scale(mean_range, a2)
  if margin == 0 { fail Rejection.flat_baseline }
  Limits {
    center,
    lower: center - margin,
    upper: center + margin,
    range_lower: scale(mean_range, d3),
    range_upper: scale(mean_range, d4),
  }
}

fn scale(mean_range: Amount, factor: Factor) -> Amount {
  mean_range.mul(factor, :half_even) else panic("an Amount holds thousands of times any range")
}
