// Keeps a chart's findings in step with its data. Whatever has changed, the batches that it could
// affect are looked at afresh, and compared with the findings that they have.
import ./charts { Chart }
import ./findings { Finding, Signal }
import ./patterns { Measurements, Pattern, Point, longest_pattern }
import ./state { State }
import ./units { BatchNumber, Name }

// What a request did to the findings.
pub data Tally { raised: Size = 0, withdrawn: Size = 0 }

// Call this after anything about the batches from `first` through `last` has changed. `cause` is
// the entry in the history that did it. New results and baselines only add to what's on a chart, so
// they need none.
pub fn update_findings(
  edit state: State,
  name: Name,
  first: BatchNumber,
  last: BatchNumber,
  now: Moment,
  cause: Int? = none,
) -> Tally {
  chart = state.chart(name)
  var tally = Tally {}
  for batch in state.batch_numbers(name, first, last + longest_pattern - 1) {
    standing = state.standing_findings(name, batch)
    signals = signals_ending_at(state, name, chart, batch)
    for (key, finding) in standing {
      match signals.first_where(signal => signal.is_same_as(finding.signal)) {
        some(signal) => if signal != finding.signal {
          state.findings.put(key, Finding { ..finding, signal })
        }
        none => {
          entry = cause else panic("adding to a chart breaks no pattern")
          state.findings.put(key, Finding { ..finding, withdrawn_by: entry })
          tally.withdrawn += 1
        }
      }
    }

    for signal in signals {
      if standing.any(((_, finding)) => finding.signal.is_same_as(signal)) { continue }
      state.add_finding(name, Finding {
        signal,
        batch,
        specification: chart.specification,
        raised: now,
      })

      tally.raised += 1
    }
  }

  tally
}

fn signals_ending_at(state: State, name: Name, chart: Chart, batch: BatchNumber) -> List<Signal> {
  var signals = results_outside_specification(state, name, chart, batch)
  points = points_ending_at(state, name, chart, batch)
  [earliest, ..] = points[..] else return signals
  recalibrations =
    state.recalibrations_between(name, earliest.first, chart.first_result_of(batch + 1) - 1)
  for pattern in Pattern.all {
    measurements = patterns.find(pattern, points, recalibrations) else continue
    signals.push(Signal { trigger: :pattern(pattern), measurements })
  }

  signals
}

fn results_outside_specification(
  state: State,
  name: Name,
  chart: Chart,
  number: BatchNumber,
) -> List<Signal> {
  batch = state.batches.get((name, number)) else panic("only stored batches are reviewed")
  var signals = List<Signal>()
  for position, slot in batch.slots {
    value = slot?.value else continue
    if chart.specification.allows(value) { continue }
    measurements = Measurements { first: chart.first_result_of(number) + position, values: [value] }
    signals.push(Signal { trigger: :outside_specification, measurements })
  }

  signals
}

// Returns as many points as a pattern could take. It stops at a batch that isn't on the chart.
fn points_ending_at(state: State, name: Name, chart: Chart, last: BatchNumber) -> List<Point> {
  var points = List<Point>()
  for number in reverse max(last - longest_pattern + 1, 1)..=last {
    baseline = state.baseline_for(name, number) else break
    batch = state.batches.get((name, number)) else break
    sample = batch.sample() else break
    points.push(Point { first: chart.first_result_of(number), sample, limits: baseline.limits })
  }

  points.reverse()
  points
}
