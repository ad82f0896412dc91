// The checks in `State.rules` that compare one table with another. Each reads only the rows near
// those that changed. None calls the code in commands.stet or review.stet, whose work it checks.
import ./history { Event }
import ./state { State }
import ./units { Name, ResultNumber, Value }

// Each value that changed has a new entry in its chart's history, which names that result and its
// old and new values. A result that has just arrived starts with the value that was sent.
pub fn corrections_are_recorded(before: State, after: State) -> Bool {
  after.batches.all_changes(before.batches, ((name, number), old_batch, new_batch) => {
    batch = new_batch else return true
    chart = after.charts.get(name) else return false
    for position, slot in batch.slots {
      reading = slot else continue
      from = old_batch?.value_at(position) else reading.sent
      if reading.value == from { continue }
      is_recorded = new_events(before, after, name).any(event => {
        event is :corrected(correction)
          and correction.result_number == chart.first_result_of(number) + position
          and correction.from == from
          and correction.to == reading.value
      })

      if not is_recorded { return false }
    }

    true
  })
}

// A correction that's entered in the history was made, and a recalibration was put on the chart.
pub fn entries_are_true(before: State, after: State) -> Bool {
  after.history.all_changes(before.history, ((name, number), _, entry) => match entry?.event {
    some(:corrected(correction)) => {
      value_of(before, name, correction.result_number) == correction.from
        and value_of(after, name, correction.result_number) == correction.to
    }
    some(:recalibrated(recalibration)) =>
      after.recalibrations.get((name, recalibration.before_result)) == number
    some(:created) | some(:approved(_)) | none => true
  })
}

fn new_events(before: State, after: State, name: Name) -> List<Event> {
  newer = after.history.all().under(name).after((name, before.history.count_under(name)))
  newer.values().map(entry => entry.event)
}

fn value_of(state: State, name: Name, number: ResultNumber) -> Value? {
  chart = try state.charts.get(name)
  batch = try state.batches.get((name, chart.batch_of(number)))
  batch.value_at(chart.position_of(number))
}
