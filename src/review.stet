// Keeps a chart's findings in step with its data. Whatever has changed, the batches that it could
// affect are looked at afresh, and compared with the findings that they have.
part proofs/review

import ./charts { Chart }
import ./findings { Finding, Signal }
import ./marks
import ./patterns {
  Measurements, Pattern, Point, batches_needed, is_one_stretch, longest_pattern, looks_like, occurs,
}
import ./state { State }
import ./units { BatchNumber, Name, ResultNumber, Value }

// What a request did to the findings.
pub data Tally { raised: Size = 0, withdrawn: Size = 0 }

// Call this after anything about the batches from `first` through `last` has changed. `cause` is
// the entry in the history that did it. New results and baselines only add to what's on a chart, so
// they need none.
pub fn update_findings(
  edit state: State,
  name: Name,
  first: BatchNumber,
  last: BatchNumber,
  now: Moment,
  cause: Int? = none,
) -> Tally {
  chart = state.chart(name)
  var tally = Tally {}
  for batch in state.batch_numbers(name, first, last + longest_pattern - 1) {
    standing = state.standing_findings(name, batch)
    signals = signals_ending_at(state, name, chart, batch)
    for (key, finding) in standing {
      match signals.first_where(signal => signal.is_same_as(finding.signal)) {
        some(signal) => if signal != finding.signal {
          state.findings.put(key, Finding { ..finding, signal })
          marks.clear(edit state, key)
        }
        none => {
          entry = cause else panic("adding to a chart breaks no pattern")
          state.findings.put(key, Finding { ..finding, withdrawn_by: entry })
          marks.clear(edit state, key)
          tally.withdrawn += 1
        }
      }
    }

    for signal in signals {
      if standing.any(((_, finding)) => finding.signal.is_same_as(signal)) { continue }
      state.add_finding(name, Finding {
        signal,
        batch,
        specification: chart.specification,
        raised: now,
      })

      tally.raised += 1
    }
  }

  tally
}

fn signals_ending_at(state: State, name: Name, chart: Chart, batch: BatchNumber) -> List<Signal> {
  results_outside_specification(state, name, chart, batch)
    + patterns_ending_at(state, name, chart, batch)
}

fn patterns_ending_at(state: State, name: Name, chart: Chart, batch: BatchNumber) -> List<Signal> {
  // **Nothing is missed or made up,** in the batches and recalibrations as they're stored.
  claim every pattern: Pattern {
    result.any(signal => signal.trigger == :pattern(pattern))
      == is_in_data(state, name, chart, pattern, batch)
  }

  // **Exact measurements.** They're the present values of the pattern's batches, and no others.
  claim every signal in result {
    signal.trigger is :pattern(pattern)
      and lists_just(
        signal.measurements,
        latest_points(state, name, chart, batch, batches_needed(pattern)),
      )
  }

  points = points_ending_at(state, name, chart, batch)
  earliest = points.first()?.first else chart.first_result_of(batch)
  recalibrations =
    state.recalibrations_between(name, earliest, chart.first_result_of(batch + 1) - 1)
  prove every pattern: Pattern {
    occurs(pattern, points, recalibrations) == is_in_data(state, name, chart, pattern, batch)
  } by {
    fetched_rows_are_enough(state, name, chart, pattern, batch, points, recalibrations)
  }

  prove every pattern: Pattern {
    if points.size >= batches_needed(pattern) {
      latest_points(state, name, chart, batch, batches_needed(pattern))
        == points[points.size - batches_needed(pattern)..]
    }
  }

  patterns_in(points, recalibrations)
}

fn patterns_in(points: [Point], recalibrations: [ResultNumber]) -> List<Signal> {
  claim every pattern: Pattern {
    result.any(signal => signal.trigger == :pattern(pattern))
      == occurs(pattern, points, recalibrations)
  }

  claim every signal in result {
    signal.trigger is :pattern(pattern)
      and points.size >= batches_needed(pattern)
      and lists_just(signal.measurements, points[points.size - batches_needed(pattern)..])
  }

  var signals = List<Signal>()
  for done, pattern in Pattern.all {
    invariant every other: Pattern {
      signals.any(signal => signal.trigger == :pattern(other))
        == (Int(other) < done and occurs(other, points, recalibrations))
    }

    measurements = patterns.find(pattern, points, recalibrations) else continue
    signals.push(Signal { trigger: :pattern(pattern), measurements })
  }

  signals
}

fn results_outside_specification(
  state: State,
  name: Name,
  chart: Chart,
  number: BatchNumber,
) -> List<Signal> {
  // **Every result that's outside the specification,** with its present value, and no other.
  claim every signal in result {
    position = signal.measurements.first - chart.first_result_of(number)
    signal.trigger is :outside_specification
      and outlier_at(state, name, chart, number, position) is some(value)
      and signal.measurements.values == [value]
  }

  claim every position: Int {
    outlier_at(state, name, chart, number, position) is none or any signal in result {
      signal.measurements.first == chart.first_result_of(number) + position
    }
  }

  batch = state.batches.get((name, number)) else panic("only stored batches are reviewed")
  var signals = List<Signal>()
  for position, slot in batch.slots {
    value = slot?.value else continue
    if chart.specification.allows(value) { continue }
    measurements = Measurements { first: chart.first_result_of(number) + position, values: [value] }
    signals.push(Signal { trigger: :outside_specification, measurements })
  }

  signals
}

// Returns as many points as a pattern could take. It stops at a batch that isn't on the chart.
fn points_ending_at(state: State, name: Name, chart: Chart, last: BatchNumber) -> List<Point> {
  claim are_latest_points(state, name, chart, last, longest_pattern, result)
  claim every point in result { point.sample.size == chart.batch_size }

  var points = List<Point>()
  for number in reverse max(last - longest_pattern + 1, 1)..last + 1 {
    invariant points.size == last + 1 - number
    invariant every i in 0..points.size { point_at(state, name, chart, last - i) == points[i] }

    baseline = state.baseline_for(name, number) else break
    batch = state.batches.get((name, number)) else break
    sample = batch.sample() else break
    if sample.size != chart.batch_size { panic("a batch has its chart's size") }
    points.push(Point { first: chart.first_result_of(number), sample, limits: baseline.limits })
  }

  points.reverse()
  points
}

// ## What's in the stored data, which only the claims use

// A batch is on the chart once it's complete and has a baseline.
spec fn point_at(state: State, name: Name, chart: Chart, batch: Int) -> Point? {
  number = try BatchNumber.of(batch)
  baseline = try state.baseline_for(name, number)
  sample = try (try state.batches.row((name, number))).sample()
  first = try ResultNumber.of((number - 1) * chart.batch_size + 1)
  Point { first, sample, limits: baseline.limits }
}

// The points of up to `count` batches in a row that end at `last`.
spec fn latest_points(state: State, name: Name, chart: Chart, last: Int, count: Int) -> [Point] {
  require count >= 0
  claim are_latest_points(state, name, chart, last, count, result)

  if count == 0 { return [] }
  point = point_at(state, name, chart, last) else return []
  latest_points(state, name, chart, last - 1, count - 1) + [point]
}

spec fn are_latest_points(
  state: State,
  name: Name,
  chart: Chart,
  last: Int,
  count: Int,
  points: [Point],
) -> Bool {
  points.size <= count
    and (every i in 0..points.size {
      point_at(state, name, chart, last - points.size + 1 + i) == points[i]
    })
    and (points.size == count or point_at(state, name, chart, last - points.size) is none)
}

spec fn is_in_data(state: State, name: Name, chart: Chart, pattern: Pattern, last: Int) -> Bool {
  points = latest_points(state, name, chart, last, batches_needed(pattern))
  if points.size != batches_needed(pattern) or not looks_like(pattern, points) { return false }
  points.size == 1 or has_no_recalibration(state, name, points[0].first, last * chart.batch_size)
}

// None was recorded between any two of the results from `first` through `last`.
spec fn has_no_recalibration(state: State, name: Name, first: Int, last: Int) -> Bool {
  every number: ResultNumber {
    number <= first or number > last or state.recalibrations.row((name, number)) is none
  }
}

spec fn lists_just(measurements: Measurements, points: [Point]) -> Bool {
  points.size > 0
    and measurements.first == points[0].first
    and measurements.values == points.flat_map(point => point.sample)
}

spec fn outlier_at(
  state: State,
  name: Name,
  chart: Chart,
  batch: BatchNumber,
  position: Int,
) -> Value? {
  value = try (try state.batches.row((name, batch))).value_at(position)
  if value < chart.specification.low or value > chart.specification.high { value } else { none }
}
