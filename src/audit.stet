// The checks in `State.rules` that compare one table with another. Each reads only the rows near
// those that changed. None calls the code in commands.stet, baselines.stet or review.stet, whose
// work it checks, or anything in marks.stet but its lookups.
import ./batches { Batch }
import ./charts { Chart }
import ./findings { Finding, Signal }
import ./history { Event }
import ./marks { mark_of, marked_among, named_by }
import ./patterns { Measurements, Pattern, Point, longest_pattern }
import ./spans
import ./state { State }
import ./units { BatchNumber, Name, ResultNumber, Value }

// A result's number is worked out from its slot and its chart's batch size, so the two have to
// agree.
pub fn batches_fit(before: State, after: State) -> Bool {
  after.batches.all_changes(before.batches, ((name, _), _, row) => {
    batch = row else return true
    after.charts.get(name) is some(chart) and batch.slots.size == chart.batch_size
  })
}

// Each value that changed has a new entry in its chart's history, which names that result and its
// old and new values. A result that has just arrived starts with the value that was sent.
pub fn corrections_are_recorded(before: State, after: State) -> Bool {
  after.batches.all_changes(before.batches, ((name, number), old_batch, new_batch) => {
    batch = new_batch else return true
    every position, slot in batch.slots {
      from = old_batch?.value_at(position) else slot?.sent
      slot?.value == from
        or (new_event(before, after, name) is some(:corrected(correction))
          and after.charts.get(name) is some(chart)
          and correction.result_number == chart.first_result_of(number) + position
          and from == correction.from
          and slot?.value == correction.to)
    }
  })
}

// A correction that's entered in the history was made, and a recalibration was put on the chart.
pub fn entries_are_true(before: State, after: State) -> Bool {
  after.history.all_changes(before.history, ((name, number), _, entry) => match entry?.event {
    some(:corrected(correction)) => {
      value_of(before, name, correction.result_number) == correction.from
        and value_of(after, name, correction.result_number) == correction.to
    }
    some(:recalibrated(recalibration)) =>
      after.recalibrations.get((name, recalibration.before_result)) == number
    some(:created) | some(:approved(_)) | some(:acknowledged(_, _)) | none => true
  })
}

// Every baseline but a chart's first starts after the last complete batch.
pub fn baselines_look_ahead(before: State, after: State) -> Bool {
  after.baselines.all_changes(before.baselines, ((name, starts, _), _, _) => {
    before.baselines.count_under(name) == 0 or starts > before.last_complete_batch(name)
  })
}

// A verdict is worked out from the finding's own copy of the specification, so that has to be the
// chart's. Its batch has to be the stored one that it ends in, since that's how it's found again.
pub fn new_findings_fit(before: State, after: State) -> Bool {
  after.findings.all_changes(before.findings, ((name, _), old_finding, new_finding) => {
    (none, some(finding)) = (old_finding, new_finding) else return true
    chart = after.charts.get(name) else return false
    last = ResultNumber.of(finding.signal.measurements.last()) else return false
    finding.matches(:standing)
      and finding.specification == chart.specification
      and finding.batch == chart.batch_of(last)
      and after.batches.has((name, finding.batch))
  })
}

// The cause is a new entry in the history, for a correction or a recalibration among the finding's
// own results.
pub fn withdrawals_have_causes(before: State, after: State) -> Bool {
  after.findings.all_changes(before.findings, ((name, _), _, row) => {
    finding = row else return true
    cause = finding.withdrawn_by else return true
    if before.history.has((name, cause)) { return false }
    (first, last) = (finding.signal.measurements.first, finding.signal.measurements.last())
    match after.history.get((name, cause))?.event {
      some(:corrected(correction)) => first <= correction.result_number <= last
      some(:recalibrated(recalibration)) => first < recalibration.before_result <= last
      some(:created) | some(:approved(_)) | some(:acknowledged(_, _)) | none => false
    }
  })
}

// No standing run or trend spans a recalibration, whichever of the two is saved second.
pub fn recalibrations_are_respected(before: State, after: State) -> Bool {
  findings_are_clear = after.findings.all_changes(before.findings, ((name, _), _, row) => {
    row is some(finding) and not spans_recalibration(after, name, finding)
  })

  recalibrations_are_clear = after.recalibrations.all_changes(
    before.recalibrations,
    ((name, number), _, _) => {
      batch = (after.charts.get(name) else return false).batch_of(number)
      nearby = after.findings
        .all_by(it => it.standing_at)
        .from((name, batch))
        .before((name, batch + longest_pattern))
      not nearby.values().any(finding => spans_recalibration(after, name, finding))
    },
  )

  findings_are_clear and recalibrations_are_clear
}

// Wherever the change could have had an effect, the standing findings are just those that the data
// calls for, once each and with the present values of their results.
pub fn findings_match_data(before: State, after: State) -> Bool {
  affected_stretches(before, after).all(stretch => stretch_matches_data(after, stretch))
}

// A finding isn't withdrawn just to be raised again under another number.
pub fn withdrawn_patterns_are_gone(before: State, after: State) -> Bool {
  after.findings.all_changes(before.findings, ((name, _), _, row) => {
    finding = row else return true
    finding.matches(:standing)
      or not after.standing_findings(name, finding.batch)
        .any(((_, other)) => other.signal.is_same_as(finding.signal))
  })
}

// A mark's findings all stand and have no other mark, which STATUS's counts rely on. Those of a new
// entry are left for `acknowledgements_are_true` to count, since it has them all at hand.
pub fn marks_fit(before: State, after: State) -> Bool {
  after.marks.all_changes(before.marks, ((name, last), _, row) => {
    mark = row else return true
    numbers = mark.members()
    is_counted_right = not before.history.has((name, mark.entry))
      or (after.count_findings_in(name, :standing, numbers) == spans.count(numbers)
        and after.count_findings_in(name, :out_of_spec, numbers) == mark.out_of_spec)
    is_counted_right
      and last == mark.findings.last
      and spans.cover(numbers) == mark.findings
      and marked_among(after, name, numbers) == numbers
  })
}

// A finding that's withdrawn, or given other values, is no longer acknowledged.
pub fn changed_findings_are_unmarked(before: State, after: State) -> Bool {
  after.findings.all_changes(before.findings, (key, old_finding, _) => {
    old_finding is none or mark_of(after, key) is none
  })
}

// Each mark is what's left of an earlier one, or else names a new acknowledgement and holds
// findings that were open.
pub fn marks_are_recorded(before: State, after: State) -> Bool {
  after.marks.all_changes(before.marks, ((name, _), _, row) => {
    mark = row else return true
    numbers = mark.members()
    match mark_of(before, (name, mark.findings.first)) {
      none => marked_among(before, name, numbers).is_empty()
        and not before.history.has((name, mark.entry))
        and after.history.get((name, mark.entry))?.event is some(:acknowledged(_, _))
      some(earlier) =>
        earlier.entry == mark.entry and spans.intersect(numbers, earlier.members()) == numbers
    }
  })
}

// A new acknowledgement isn't a resend. It marked as many findings as it says, and only standing
// ones that it names. It left none of those open, and counted the ones that are out of spec.
pub fn acknowledgements_are_true(before: State, after: State) -> Bool {
  after.history.all_changes(before.history, ((name, number), _, row) => {
    entry = row else return true
    :acknowledged(request, count) = entry.event else return true
    chart = before.charts.get(name) else return false
    (named, out_of_spec) = named_by(before, name, chart, request)
    var marked = 0
    marks_are_named = after.marks.all_changes(before.marks, (key, _, new_mark) => {
      mark = new_mark else return true
      if key.0 != name or mark.entry != number { return true }
      numbers = mark.members()
      marked += spans.count(numbers)
      spans.intersect(numbers, named) == numbers
        and spans.count(spans.intersect(numbers, out_of_spec)) == mark.out_of_spec
    })

    marks_are_named
      and not before.has_acknowledgement(name, entry.stamp.by, request)
      and count > 0
      and count == marked
      and spans.count(marked_among(after, name, named)) == spans.count(named)
  })
}

// A chart's batches from `first` through `last`, some of which may have no results.
data Stretch { name: Name, first: BatchNumber, last: Int }

// Returns the batches at which a finding could have begun, changed or ceased to hold, each once.
// This goes by the rows that changed, whichever command changed them.
fn affected_stretches(before: State, after: State) -> List<Stretch> {
  var stretches = List<Stretch>()
  _ = after.batches.all_changes(before.batches, ((name, number), _, _) => {
    stretches.push(Stretch { name, first: number, last: number + longest_pattern - 1 })
    true
  })

  _ = after.recalibrations.all_changes(before.recalibrations, ((name, result_number), _, _) => {
    number = (after.charts.get(name) else return true).batch_of(result_number)
    stretches.push(Stretch { name, first: number, last: number + longest_pattern - 1 })
    true
  })

  _ = after.baselines.all_changes(before.baselines, ((name, starts, _), _, _) => {
    last = after.last_complete_batch(name)
    if starts <= last { stretches.push(Stretch { name, first: starts, last }) }
    true
  })

  _ = after.findings.all_changes(before.findings, ((name, _), _, row) => {
    number = row?.batch else return true
    stretches.push(Stretch { name, first: number, last: number })
    true
  })

  merge(stretches)
}

// Joins the stretches that overlap or touch.
fn merge(take stretches: List<Stretch>) -> List<Stretch> {
  stretches.sort_by(stretch => (stretch.name[..], stretch.first))
  var merged = List<Stretch>()
  for stretch in take stretches {
    if merged.last() is some(latest)
        and latest.name == stretch.name
        and stretch.first <= latest.last + 1 {
      merged[merged.size - 1].last = max(latest.last, stretch.last)
    } else {
      merged.push(stretch)
    }
  }

  merged
}

// Reads the stretch in one pass, starting early enough for a pattern that ends at its first batch.
fn stretch_matches_data(state: State, stretch: Stretch) -> Bool {
  Stretch { name, first, last } = stretch
  chart = state.charts.get(name) else return false
  var points = List<Point>()
  for row in state.batches.all().from((name, first - longest_pattern + 1)).through((name, last)) {
    (number, batch) = (row.key().1, row.value())
    if batch.sample() is some(sample) and state.baseline_for(name, number) is some(baseline) {
      if points.size == longest_pattern { _ = points.remove(0) }
      points.push(Point { first: chart.first_result_of(number), sample, limits: baseline.limits })
    } else {
      points.clear()
    }

    if number < first { continue }
    expected = outliers(chart, number, batch) + patterns_in(state, name, points)
    standing = state.standing_findings(name, number)

    // The expected signals are all different, so this leaves no room for an extra finding.
    is_same = standing.size == expected.size
      and expected.all(signal => standing.any(((_, finding)) => finding.signal == signal))
    if not is_same { return false }
  }

  true
}

fn outliers(chart: Chart, number: BatchNumber, batch: Batch) -> List<Signal> {
  var signals = List<Signal>()
  for position in 0..chart.batch_size {
    value = batch.value_at(position) else continue
    if chart.specification.low <= value <= chart.specification.high { continue }
    measurements = Measurements { first: chart.first_result_of(number) + position, values: [value] }
    signals.push(Signal { trigger: :outside_specification, measurements })
  }

  signals
}

// Returns the patterns that end at the last of the points.
fn patterns_in(state: State, name: Name, points: [Point]) -> List<Signal> {
  latest = points.last() else return []
  end = latest.first + latest.sample.size - 1
  recalibrations = state.recalibrations_between(name, points[0].first, end)
  Pattern.all.filter_map(pattern => Signal {
    trigger: :pattern(pattern),
    measurements: try patterns.find(pattern, points, recalibrations),
  })
}

fn spans_recalibration(state: State, name: Name, finding: Finding) -> Bool {
  if not finding.matches(:standing) or not finding.signal.is_run_or_trend() { return false }
  measurements = finding.signal.measurements
  not state.recalibrations_between(name, measurements.first + 1, measurements.last()).is_empty()
}

// No command adds more than one entry.
fn new_event(before: State, after: State, name: Name) -> Event? {
  after.history.get((name, before.history.count_under(name) + 1))?.event
}

fn value_of(state: State, name: Name, number: ResultNumber) -> Value? {
  chart = try state.charts.get(name)
  batch = try state.batches.get((name, chart.batch_of(number)))
  batch.value_at(chart.position_of(number))
}
