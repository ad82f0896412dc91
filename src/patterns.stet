// Looks for a pattern that ends at one batch.
import ./limits { Limits }
import ./statistics { Sample, mean, range }
import ./units { ResultNumber, Value }

// A complete batch, with the number of its first result and the limits that it's judged by.
pub data Point { first: ResultNumber, sample: Sample, limits: Limits }

// The most batches that any pattern takes.
pub const longest_pattern = 9

pub type PatternLength = Int where 1 <= it <= longest_pattern

pub table Pattern | label: Str          | length: PatternLength {
  mean_high       | "mean-above-limit"  | 1
  mean_low        | "mean-below-limit"  | 1
  range_high      | "range-above-limit" | 1
  range_low       | "range-below-limit" | 1
  run_above       | "run-above-center"  | 9
  run_below       | "run-below-center"  | 9
  trend_up        | "trend-up"          | 6
  trend_down      | "trend-down"        | 6
}

// The values of results that are numbered from `first` on.
pub data Measurements { first: ResultNumber, values: List<Value> }

pub fn Measurements.last(self) -> Int { @first + @values.size - 1 }

// Returns the measurements that show the pattern, if the last of the points do. A recalibration is
// given as the number of the first result after it.
pub fn find(pattern: Pattern, points: [Point], recalibrations: [ResultNumber]) -> Measurements? {
  // **Nothing is missed or made up.**
  claim (result is not none) == occurs(pattern, points, recalibrations)

  // **Exact measurements.** They're all those of the pattern's batches, in order, and no others.
  claim if result is some(found) {
    batches = points[points.size - batches_needed(pattern)..]
    found.first == batches[0].first and found.values == batches.flat_map(point => point.sample)
  }

  // **Recalibration.** No run or trend has results from both before and after one.
  claim if result is some(found) and pattern is :run_above | :run_below | :trend_up | :trend_down {
    every number in recalibrations {
      number <= found.first or number >= found.first + found.values.size
    }
  }

  if points.size < pattern.length { return none }
  window = points[points.size - pattern.length..]
  if not is_unbroken(window) or not has_shape(pattern, window) { return none }

  found = Measurements { first: window[0].first, values: window.flat_map(point => point.sample) }
  is_interrupted = recalibrations.any(number => found.first < number <= found.last())
  if pattern.length > 1 and is_interrupted { none } else { found }
}

fn is_unbroken(window: [Point]) -> Bool {
  every i in 1..window.size {
    window[i].first == window[i - 1].first + window[i - 1].sample.size
  }
}

fn has_shape(pattern: Pattern, window: [Point]) -> Bool {
  require window.size == pattern.length
  claim result == looks_like(pattern, window)

  match pattern {
    :mean_high => window.all(point => mean(point.sample) > point.limits.upper)
    :mean_low => window.all(point => mean(point.sample) < point.limits.lower)
    :range_high => window.all(point => range(point.sample) > point.limits.range_upper)
    :range_low => window.all(point => range(point.sample) < point.limits.range_lower)
    :run_above => window.all(point => mean(point.sample) > point.limits.center)
    :run_below => window.all(point => mean(point.sample) < point.limits.center)
    :trend_up => every i in 1..window.size { mean(window[i].sample) > mean(window[i - 1].sample) }
    :trend_down => every i in 1..window.size { mean(window[i].sample) < mean(window[i - 1].sample) }
  }
}

// ## The rules as an engineer would state them, which only the claims use

pub spec fn batches_needed(pattern: Pattern) -> Int {
  match pattern {
    :mean_high | :mean_low | :range_high | :range_low => 1
    :run_above | :run_below => 9
    :trend_up | :trend_down => 6
  }
}

pub spec fn occurs(pattern: Pattern, points: [Point], recalibrations: [ResultNumber]) -> Bool {
  if points.size < batches_needed(pattern) { return false }
  batches = points[points.size - batches_needed(pattern)..]
  looks_like(pattern, batches) and (batches.size == 1 or is_one_stretch(batches, recalibrations))
}

pub spec fn looks_like(pattern: Pattern, batches: [Point]) -> Bool {
  require batches.size > 0

  latest = batches[batches.size - 1]
  match pattern {
    :mean_high => mean(latest.sample) > latest.limits.upper
    :mean_low => mean(latest.sample) < latest.limits.lower
    :range_high => range(latest.sample) > latest.limits.range_upper
    :range_low => range(latest.sample) < latest.limits.range_lower
    :run_above => every point in batches { mean(point.sample) > point.limits.center }
    :run_below => every point in batches { mean(point.sample) < point.limits.center }
    :trend_up => every i in 1..batches.size {
      mean(batches[i - 1].sample) < mean(batches[i].sample)
    }
    :trend_down => every i in 1..batches.size {
      mean(batches[i - 1].sample) > mean(batches[i].sample)
    }
  }
}

// No result is missing between the batches, and the machine wasn't recalibrated among them.
pub spec fn is_one_stretch(batches: [Point], recalibrations: [ResultNumber]) -> Bool {
  require batches.size > 0

  end = batches[0].first + batches.sum(point => point.sample.size)
  (every i in 1..batches.size {
    batches[i - 1].first + batches[i - 1].sample.size == batches[i].first
  }) and not (any number in recalibrations { batches[0].first < number < end })
}
