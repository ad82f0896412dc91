// What a baseline's period holds now, which corrections may have changed since it was approved.
import ./charts { Chart, Period }
import ./limits { Limits, max_baseline_batches, min_baseline_batches }
import ./rejection { Rejection }
import ./state { Baseline, State }
import ./statistics { Sample }
import ./units { BatchNumber, Name }

// Returns whether approving the baseline again would give other limits, or none. This is worked out
// each time and never stored, so it can't fall out of step with the values.
pub fn is_outdated(state: State, name: Name, chart: Chart, baseline: Baseline) -> Bool {
  // **Outdated exactly when the present values don't give its limits.**
  claim result != baseline.limits.are_from(
    chart.batch_size,
    samples_of(state, name, kept_batches(baseline.period, baseline.left_out)),
  )

  samples = kept_samples(state, name, baseline.period, baseline.left_out) catch _ {
    panic("an approved period stays valid and complete")
  }

  present = Limits.from_baseline(chart.batch_size, samples) catch _ { return true }  // It's flat.
  present != baseline.limits
}

// Returns the values of each of the period's batches that isn't left out. No batch may be listed
// twice.
pub fn kept_samples(
  state: State,
  name: Name,
  period: Period,
  left_out: [BatchNumber],
) -> List<Sample> {
  claim if succeeds {
    result == samples_of(state, name, kept_batches(period, left_out))
  }

  // **Every batch that's kept is complete.**
  claim if succeeds {
    every number in period.first..period.last + 1 {
      left_out.has(number) or sample_at(state, name, number) is not none
    }
  }

  // **A left-out batch needn't be,** so only one that's kept makes a period incomplete.
  claim if fails Rejection.incomplete_period {
    any number in period.first..period.last + 1 {
      not left_out.has(number) and sample_at(state, name, number) is none
    }
  }

  length = period.last - period.first + 1
  is_valid = length <= max_baseline_batches
    and length - left_out.size >= min_baseline_batches
    and left_out.all(number => period.first <= number <= period.last)
  if not is_valid { fail Rejection.bad_period }

  // One walk is several times quicker than a lookup for each batch, once they're on disk.
  batches = state.batches.all().from((name, period.first)).through((name, period.last)).to_map()
  var samples = List<Sample>()
  for number in period.first..period.last + 1 {
    invariant samples == samples_of(
      state,
      name,
      range_list(period.first, number).filter(it => not left_out.has(it)),
    )

    if left_out.has(number) { continue }
    prove batches.get((name, number)) == state.batches.row((name, number))
    sample = batches.get((name, number))?.sample() else fail Rejection.incomplete_period
    samples.push(sample)
  }

  samples
}

// ## What's in the stored batches, which only the claims use

spec fn sample_at(state: State, name: Name, batch: Int) -> Sample? {
  (try state.batches.row((name, try BatchNumber.of(batch)))).sample()
}

pub spec fn samples_of(state: State, name: Name, batches: [Int]) -> [Sample] {
  batches.filter_map(batch => sample_at(state, name, batch))
}

pub spec fn kept_batches(period: Period, left_out: [BatchNumber]) -> [Int] {
  range_list(period.first, period.last + 1).filter(it => not left_out.has(it))
}
