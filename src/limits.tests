import ./units { Value }

test "limits come from the mean of the means and the mean of the ranges" {
  samples =
    List<Sample>.filled_by(20, i => if i < 10 { [9, 10, 10, 10, 11] } else { [9, 11, 11, 11, 13] })
  expect Limits.from_baseline(5, samples)
    == Limits { center: 10.5, lower: 8.769, upper: 12.231, range_lower: 0, range_upper: 6.342 }
}

// d2 and d3 are the mean and the standard deviation of the range of that many normal values.
test "the factors agree with the constants that they come from" {
  d2 = [1.12838, 1.69257, 2.05875, 2.32593, 2.53441, 2.70436, 2.84720, 2.97003, 3.07751]
  d3 = [0.85250, 0.88837, 0.87981, 0.86408, 0.84804, 0.83321, 0.81983, 0.80783, 0.79705]
  size = each(2..11)
  published = factors(size)
  spread = 3.0 * d3[size - 2] / d2[size - 2]
  expect (F64(published.a2) - 3.0 / (d2[size - 2] * F64(size).sqrt())).abs() < 0.001
  expect (F64(published.d3) - max(1.0 - spread, 0.0)).abs() < 0.001
  expect (F64(published.d4) - (1.0 + spread)).abs() < 0.001
}

test "a baseline that doesn't vary gives no limits" {
  expect Limits.from_baseline(2, List<Sample>.filled(20, [7, 7])) fails :flat_baseline
}

test "the longest baseline of any values gives limits or is refused" (sample: Sample) {
  _ = Limits.from_baseline(
    sample.size,
    List.filled(max_baseline_batches, sample),
  ) catch :flat_baseline {
    return
  }
}

test "the most extreme baselines don't overflow" {
  low: Value = each(-1_000_000_000, 999_999_999)
  samples = List<Sample>.filled(max_baseline_batches, [low, 1_000_000_000])
  expect Limits.from_baseline(2, samples).upper > 1_000_000_000
}
