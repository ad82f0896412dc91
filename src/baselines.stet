// Approves baselines, and tells when corrections have outdated one. Both go by the values that the
// period holds now.
import ./charts { Chart, Period }
import ./history { Entry, Stamp }
import ./limits { Limits, max_baseline_batches, min_baseline_batches }
import ./rejection { Rejection }
import ./review { Tally, update_findings }
import ./state { Baseline, State }
import ./statistics { Sample }
import ./units { BatchNumber, Name }

// A first baseline reviews all the batches since its start in one change, which other writers wait
// for. A batch can end four patterns, so this keeps the change to 10,000 rows.
const max_batches_to_review = 2_500

// A chart's first baseline judges its own period too, which shows whether that was stable. A later
// one leaves every judged batch with the limits that it has.
pub fn approve(
  edit state: State,
  name: Name,
  period: Period,
  left_out: List<BatchNumber>,
  stamp: Stamp,
) -> (Baseline, Tally) {
  // **The limits come from exactly the batches that weren't left out,** and are saved with the
  // list.
  claim if succeeds {
    baseline = result.0
    baseline.period == period
      and baseline.left_out == left_out
      and (old state).charts.row(name) is some(chart)
      and baseline.limits.are_from(
        chart.batch_size,
        samples_of(old state, name, kept_batches(period, left_out)),
      )
  }

  // **It adds that baseline and no other,** unless it's the latest already.
  claim if succeeds {
    key = (name, result.0.starts, result.0.number)
    (identical(state, old state) and (old state).latest_baseline(name) == result.0)
      or (state.baselines.row(key) == result.0
        and state.baselines.differs_only_at((old state).baselines, key))
  }

  limits =
    Limits.from_baseline(state.chart(name).batch_size, kept_samples(state, name, period, left_out))
  baseline = match state.latest_baseline(name) {
    none => Baseline { number: 1, period, starts: period.first, limits, left_out }
    some(latest)
      if latest.period == period and latest.left_out == left_out and latest.limits == limits =>
        return (latest, Tally {})
    some(latest) => Baseline {
      number: latest.number + 1,
      period,
      starts: state.last_complete_batch(name) + 1,
      limits,
      left_out,
    }
  }

  state.baselines.insert((name, baseline.starts, baseline.number), baseline)
  _ = state.add_entry(name, Entry { stamp, event: :approved(baseline.number) })
  (baseline, review_complete_batches(edit state, name, baseline.starts, stamp.at))
}

fn review_complete_batches(
  edit state: State,
  name: Name,
  first: BatchNumber,
  now: Moment,
) -> Tally {
  last = state.last_complete_batch(name)
  if last < first { return Tally {} }

  backlog = state.batches.all().from((name, first)).through((name, last))
  if backlog.limit(max_batches_to_review + 1).count() > max_batches_to_review {
    fail Rejection.old_period
  }

  update_findings(edit state, name, first, last, now)
}

// Returns the chart's latest baseline if that's outdated, and otherwise none.
pub fn latest_if_outdated(state: State, name: Name) -> Baseline? {
  latest = try state.latest_baseline(name)
  chart = state.chart(name)

  // Only a correction changes a value, so most periods needn't be read.
  if not state.has_corrections_in(name, chart, latest.period) { return none }
  if is_outdated(state, name, chart, latest) { latest } else { none }
}

// Returns whether approving the baseline again would give other limits, or none. This is worked out
// each time and never stored, so it can't fall out of step with the values.
fn is_outdated(state: State, name: Name, chart: Chart, baseline: Baseline) -> Bool {
  // **Outdated exactly when the present values don't give its limits.**
  claim result != baseline.limits.are_from(
    chart.batch_size,
    samples_of(state, name, kept_batches(baseline.period, baseline.left_out)),
  )

  samples = kept_samples(state, name, baseline.period, baseline.left_out) catch _ {
    panic("an approved period stays valid and complete")
  }

  present = Limits.from_baseline(chart.batch_size, samples) catch _ { return true }  // It's flat.
  present != baseline.limits
}

// Returns the values of each of the period's batches that isn't left out. No batch may be listed
// twice.
fn kept_samples(state: State, name: Name, period: Period, left_out: [BatchNumber]) -> List<Sample> {
  claim if succeeds {
    result == samples_of(state, name, kept_batches(period, left_out))
  }

  // **Every batch that's kept is complete.**
  claim if succeeds {
    every number in period.first..period.last + 1 {
      left_out.has(number) or sample_at(state, name, number) is not none
    }
  }

  // **A left-out batch needn't be,** so only one that's kept makes a period incomplete.
  claim if fails Rejection.incomplete_period {
    any number in period.first..period.last + 1 {
      not left_out.has(number) and sample_at(state, name, number) is none
    }
  }

  length = period.last - period.first + 1
  is_valid = length <= max_baseline_batches
    and length - left_out.size >= min_baseline_batches
    and left_out.all(number => period.first <= number <= period.last)
  if not is_valid { fail Rejection.bad_period }

  // One walk is several times quicker than a lookup for each batch, once they're on disk.
  batches = state.batches.all().from((name, period.first)).through((name, period.last)).to_map()
  var samples = List<Sample>()
  for number in period.first..period.last + 1 {
    invariant samples == samples_of(
      state,
      name,
      range_list(period.first, number).filter(it => not left_out.has(it)),
    )

    if left_out.has(number) { continue }
    prove batches.get((name, number)) == state.batches.row((name, number))
    sample = batches.get((name, number))?.sample() else fail Rejection.incomplete_period
    samples.push(sample)
  }

  samples
}

// ## What's in the stored batches, which only the claims use

spec fn sample_at(state: State, name: Name, batch: Int) -> Sample? {
  (try state.batches.row((name, try BatchNumber.of(batch)))).sample()
}

spec fn samples_of(state: State, name: Name, batches: [Int]) -> [Sample] {
  batches.filter_map(batch => sample_at(state, name, batch))
}

spec fn kept_batches(period: Period, left_out: [BatchNumber]) -> [Int] {
  range_list(period.first, period.last + 1).filter(it => not left_out.has(it))
}
