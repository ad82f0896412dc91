// The checks in `State.rules` that compare one table with another. Each reads only the rows near
// those that changed. None calls the code in commands.stet or review.stet, whose work it checks.
import ./history { Event }
import ./state { State }
import ./units { Name, ResultNumber, Value }

// Each value that changed has a new entry in its chart's history, which names that result and its
// old and new values. A result that has just arrived starts with the value that was sent.
pub fn corrections_are_recorded(before: State, after: State) -> Bool {
  after.batches.all_changes(before.batches, ((name, number), old_batch, new_batch) => {
    batch = new_batch else return true
    chart = after.charts.get(name) else return false
    for position, slot in batch.slots {
      reading = slot else continue
      from = old_batch?.value_at(position) else reading.sent
      if reading.value == from { continue }
      is_recorded = new_events(before, after, name).any(event => {
        event is :corrected(correction)
          and correction.result_number == chart.first_result_of(number) + position
          and correction.from == from
          and correction.to == reading.value
      })

      if not is_recorded { return false }
    }

    true
  })
}

// A correction that's entered in the history was made, and a recalibration was put on the chart.
pub fn entries_are_true(before: State, after: State) -> Bool {
  after.history.all_changes(before.history, ((name, number), _, entry) => match entry?.event {
    some(:corrected(correction)) => {
      value_of(before, name, correction.result_number) == correction.from
        and value_of(after, name, correction.result_number) == correction.to
    }
    some(:recalibrated(recalibration)) =>
      after.recalibrations.get((name, recalibration.before_result)) == number
    some(:created) | some(:approved(_)) | none => true
  })
}

// A verdict is worked out from the finding's own copy of the specification, so that has to be the
// chart's. Its batch has to be the stored one that it ends in, since that's how it's found again.
pub fn new_findings_fit(before: State, after: State) -> Bool {
  after.findings.all_changes(before.findings, ((name, _), old_finding, new_finding) => {
    (none, some(finding)) = (old_finding, new_finding) else return true
    chart = after.charts.get(name) else return false
    last = ResultNumber.of(finding.signal.measurements.last()) else return false
    finding.matches(:standing)
      and finding.specification == chart.specification
      and finding.batch == chart.batch_of(last)
      and after.batches.has((name, finding.batch))
  })
}

// The cause is a new entry in the history, for a correction or a recalibration among the finding's
// own results.
pub fn withdrawals_have_causes(before: State, after: State) -> Bool {
  after.findings.all_changes(before.findings, ((name, _), _, row) => {
    finding = row else return true
    cause = finding.withdrawn_by else return true
    if before.history.has((name, cause)) { return false }
    (first, last) = (finding.signal.measurements.first, finding.signal.measurements.last())
    match after.history.get((name, cause))?.event {
      some(:corrected(correction)) => first <= correction.result_number <= last
      some(:recalibrated(recalibration)) => first < recalibration.before_result <= last
      some(:created) | some(:approved(_)) | none => false
    }
  })
}

fn new_events(before: State, after: State, name: Name) -> List<Event> {
  newer = after.history.all().under(name).after((name, before.history.count_under(name)))
  newer.values().map(entry => entry.event)
}

fn value_of(state: State, name: Name, number: ResultNumber) -> Value? {
  chart = try state.charts.get(name)
  batch = try state.batches.get((name, chart.batch_of(number)))
  batch.value_at(chart.position_of(number))
}
