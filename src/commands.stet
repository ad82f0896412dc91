// The commands that write. Each one edits a draft of the State, which is discarded if the command
// is rejected. A client that lost the reply may send one again, which changes nothing, unless it's
// an approval and the chart's latest baseline or the period's values have changed in between, or an
// acknowledgement that closed nothing the first time.
import ./access { Role }
import ./baselines
import ./batches { Batch, Reading }
import ./charts { Chart }
import ./history { Acknowledgement, Correction, Entry, Recalibration, Stamp }
import ./marks
import ./protocol { Command }
import ./rejection { Rejection }
import ./replies
import ./review { Tally, update_findings }
import ./spans
import ./state { BatchKey, State, correction_key }
import ./units { BatchNumber, Name, ResultNumber, Value, max_number }

// How far above its chart's highest result a rig's line may begin. A later baseline starts after
// the last complete batch, so a wild number would keep it from judging the real results.
const max_rig_leap = 1_000

// Returns the reply.
pub fn run(edit state: State, command: Command, role: Role, stamp: Stamp) -> Text {
  // **Drift can't hide itself.** Only an approval brings new limits, only a recalibration that's
  // sent as one can cut a run short, and only a correction changes a value.
  claim command is :approve(_, _, _)
    or state.baselines.contents() == (old state).baselines.contents()
  claim command is :recalibrate(_, _)
    or state.recalibrations.contents() == (old state).recalibrations.contents()
  claim command is :correct(_, _) or only_adds_readings(old state, state)

  // **Acknowledging hides nothing.** Every result and finding stays as it was, and so every
  // verdict.
  claim if command is :acknowledge(_, _) {
    state.batches.contents() == (old state).batches.contents()
      and state.findings.contents() == (old state).findings.contents()
  }

  // **A correction has one turn.** One that gets OK is remembered, and one that's remembered
  // changes nothing.
  claim if command is :correct(name, correction) {
    key = correction_key(name, stamp.by, correction)
    (fails or state.confirmed_corrections.row(key) is not none)
      and ((old state).confirmed_corrections.row(key) is none or identical(state, old state))
  }

  // **A rig can't leap ahead.** Its line is refused, and saves and raises nothing, unless it begins
  // at most 1,000 above 0 or a result that the chart already had.
  claim if role is :rig and command is :record(name, first, _) {
    is_within_reach(old state, name, first) or (fails and identical(state, old state))
  }

  match command {
    :create(name, chart) => {
      create(edit state, name, chart, stamp)
      replies.created
    }
    :record(name, first, values) =>
      replies.reviewed(record(edit state, name, first, values, role, stamp.at))
    :approve(name, period, left_out) => {
      (baseline, tally) = baselines.approve(edit state, name, period, left_out, stamp)
      replies.approved(tally, baseline)
    }
    :correct(name, correction) => {
      tally = correct(edit state, name, correction, stamp)
      replies.corrected(state, name, tally)
    }
    :recalibrate(name, recalibration) =>
      replies.reviewed(recalibrate(edit state, name, recalibration, stamp))
    :acknowledge(name, request) =>
      replies.acknowledged(acknowledge(edit state, name, request, stamp))
  }
}

fn create(edit state: State, name: Name, chart: Chart, stamp: Stamp) {
  if state.charts.get(name) is some(existing) {
    if existing != chart { fail Rejection.chart_exists }
    return
  }

  state.charts.insert(name, chart)
  _ = state.add_entry(name, Entry { stamp, event: :created })
}

// Records results that are numbered from `first` on.
fn record(
  edit state: State,
  name: Name,
  first: ResultNumber,
  values: [Value],
  role: Role,
  now: Moment,
) -> Tally {
  claim only_adds_readings(old state, state)

  chart = state.chart(name)
  last = ResultNumber.of(first + values.size - 1) else fail Rejection.bad_number
  if role is :rig and first > state.last_result(name, chart) + max_rig_leap {
    fail Rejection.too_far_ahead
  }

  save_results(edit state, name, chart, first, values)
  update_findings(edit state, name, chart.batch_of(first), chart.batch_of(last), now)
}

fn save_results(edit state: State, name: Name, chart: Chart, first: ResultNumber, values: [Value]) {
  require first + values.size - 1 <= max_number, values.size > 0

  // **A confirmed result is stored,** under its own number and as it was sent.
  claim if succeeds {
    every number in first..first + values.size {
      reading_at(state, (name, chart.batch_of(number)), chart.position_of(number))?.sent
        == values[number - first]
    }
  }

  // **Results are only refused if one was already sent with another value.**
  claim if fails {
    any number in first..first + values.size {
      reading_at(old state, (name, chart.batch_of(number)), chart.position_of(number))
          is some(reading)
        and reading.sent != values[number - first]
    }
  }

  // **A rig changes no result that has arrived,** so it can't undo a correction either.
  claim only_adds_readings(old state, state)

  last = first + values.size - 1
  for batch_number in chart.batch_of(first)..chart.batch_of(last) + 1 {
    invariant every later: BatchNumber {
      later < batch_number
        or state.batches.row((name, later)) == (old state).batches.row((name, later))
    }

    invariant every number in first..last + 1 {
      chart.batch_of(number) >= batch_number
        or reading_at(state, (name, chart.batch_of(number)), chart.position_of(number))?.sent
          == values[number - first]
    }

    start = chart.first_result_of(batch_number)
    var batch = state.batches.get((name, batch_number)) else Batch(chart.batch_size)
    spec earlier = batch
    from = max(first, start)
    for number in from..min(last + 1, start + chart.batch_size) {
      invariant only_fills_slots(earlier, batch)
      invariant every done in from..number {
        (batch.slots.get(done - start) else none)?.sent == values[done - first]
      }

      batch.record(number - start, values[number - first])
    }

    state.batches.put((name, batch_number), batch)
  }
}

// A request has had its turn once it gets OK, even if it found its work done. One that's refused
// hasn't.
fn correct(edit state: State, name: Name, correction: Correction, stamp: Stamp) -> Tally {
  Correction { result_number, from, to, .. } = correction
  chart = state.chart(name)
  (number, position) = (chart.batch_of(result_number), chart.position_of(result_number))
  var batch = state.batches.get((name, number)) else fail Rejection.no_result
  if is_done(state, name, correction, batch.value_at(position)) {
    use_turn(edit state, name, correction, stamp)
    return Tally {}
  }

  // A wrong old value is refused first. If it's right and the request has had its turn, someone has
  // reversed it since, and a resend mustn't win.
  batch.correct(position, from, to)
  if has_had_turn(state, name, correction, stamp.by) { fail Rejection.superseded }

  use_turn(edit state, name, correction, stamp)
  state.batches.put((name, number), batch)
  entry = state.add_entry(name, Entry { stamp, event: :corrected(correction) })
  update_findings(edit state, name, number, number, stamp.at, cause: entry)
}

// Returns whether there's nothing left to do. The new value alone doesn't show that, since the
// request may name the wrong result, which happens to have it.
fn is_done(state: State, name: Name, correction: Correction, present: Value?) -> Bool {
  Correction { result_number, from, to, .. } = correction
  if present != to { return false }
  from == to or state.corrections_of(name, result_number).any(entry => entry.changed(from, to))
}

// A correction that's older than the table `confirmed_corrections` is only in the history.
fn has_had_turn(state: State, name: Name, correction: Correction, by: Name) -> Bool {
  if state.confirmed_corrections.has(correction_key(name, by, correction)) { return true }
  earlier = state.corrections_of(name, correction.result_number)
  earlier.any(entry => entry.stamp.by == by and entry.event == :corrected(correction))
}

fn use_turn(edit state: State, name: Name, correction: Correction, stamp: Stamp) {
  key = correction_key(name, stamp.by, correction)
  if not state.confirmed_corrections.has(key) { state.confirmed_corrections.insert(key, stamp.at) }
}

// A recalibration may be recorded before the results that follow it, or long after.
fn recalibrate(edit state: State, name: Name, recalibration: Recalibration, stamp: Stamp) -> Tally {
  batch = state.chart(name).batch_of(recalibration.before_result)
  key = (name, recalibration.before_result)
  if state.recalibrations.has(key) { return Tally {} }

  entry = state.add_entry(name, Entry { stamp, event: :recalibrated(recalibration) })
  state.recalibrations.insert(key, entry)
  update_findings(edit state, name, batch, batch, stamp.at, cause: entry)
}

// Returns how many findings it acknowledged.
fn acknowledge(edit state: State, name: Name, request: Acknowledgement, stamp: Stamp) -> Int {
  // **One entry records it,** with its sender, its request and its count, or else nothing is saved.
  claim if succeeds and result > 0 {
    key = (name, (old state).history.count_in(:under(name)) + 1)
    state.history.row(key) == Entry { stamp, event: :acknowledged(request, result) }
      and state.history.differs_only_at((old state).history, key)
  } else {
    identical(state, old state)
  }

  // **It adds few enough rows for one change,** however its findings are numbered.
  claim state.marks.count_in(:all) <= (old state).marks.count_in(:all) + 5_000

  chart = state.chart(name)
  if not state.findings.has((name, request.latest)) { fail Rejection.no_finding }

  // A resend mustn't close a finding that a correction has opened again.
  if state.has_acknowledgement(name, stamp.by, request) { return 0 }

  (named, out_of_spec) = marks.named_by(state, name, chart, request)
  open = marks.unmarked(state, name, named)
  count = spans.count(open)
  if count == 0 { return 0 }

  entry = state.add_entry(name, Entry { stamp, event: :acknowledged(request, count) })
  marks.add(edit state, name, open, out_of_spec, entry)
  count
}

// ## What's in the stored batches, which only the claims use

spec fn reading_at(state: State, key: BatchKey, position: Int) -> Reading? {
  try (try state.batches.row(key)).slots.get(position)
}

spec fn is_within_reach(state: State, name: Name, first: ResultNumber) -> Bool {
  chart = state.charts.row(name) else return false
  first <= 1_000 or any number: Int {
    state.has_result(name, chart, number) and first <= number + 1_000
  }
}

// No result was changed or removed, and each new one has the value that was sent.
spec fn only_adds_readings(before: State, after: State) -> Bool {
  every key: BatchKey {
    match (before.batches.row(key), after.batches.row(key)) {
      (some(earlier), some(later)) => only_fills_slots(earlier, later)
      (none, some(later)) => every slot in later.slots { slot?.value == slot?.sent }
      (earlier, none) => earlier is none
    }
  }
}

spec fn only_fills_slots(earlier: Batch, later: Batch) -> Bool {
  later.slots.size == earlier.slots.size and every i in 0..earlier.slots.size {
    if earlier.slots[i] is none {
      later.slots[i]?.value == later.slots[i]?.sent
    } else {
      later.slots[i] == earlier.slots[i]
    }
  }
}
