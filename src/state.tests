// These tests break each rule in `State.rules` on purpose, which the commands never do.
import ./charts { Specification }
import ./findings { Trigger }
import ./helpers { batches_with_means, broken_rule, send, state_after, steady_chart, steady_start }
import ./history { Event, Recalibration, Stamp }
import ./units { BatchSize, Value }

// Returns the rule that's broken by making the edit in that state, or "" if there's none.
fn rule_broken_in(before: State, make_edit: fn(edit State)) -> Text {
  var after = copy before
  make_edit(edit after)
  broken_rule(before, after)
}

// The chart m has 30 batches and a recalibration before result 5. Finding 1 is a run that was
// withdrawn, and 2 is one of results 43 to 60. The history's last entry, 5, corrected result 50.
fn chart_with_a_run() -> State {
  var state = steady_chart()
  for line in [
    batches_with_means(21, List.filled(10, 0.5)),
    "CORRECT m 42 1.5 0 typo",
    "RECALIBRATE m 5 new",
    "CORRECT m 50 1.5 2 typo",
  ] {
    expect send(edit state, line).starts_with("OK")
  }

  state
}

fn add_baseline(edit state: State, starts: BatchNumber) {
  latest = state.latest_baseline("m") else panic("the chart has a baseline")
  state.baselines.insert(("m", starts, 2), Baseline { ..latest, number: 2, starts })
}

fn log(edit state: State, event: Event, name: Name = "m") -> Int {
  state.add_entry(name, Entry { stamp: Stamp { by: "ann", at: Moment.epoch() }, event })
}

fn correction(result_number: ResultNumber, from: Value, to: Value) -> Event {
  :corrected(Correction { result_number, from, to, reason: "typo" })
}

// Changes a result of m, and nothing else.
fn overwrite(edit state: State, number: ResultNumber, from: Value, to: Value) {
  key = ("m", (number + 1) / 2)
  var batch = state.batches.get(key) else Batch(2)
  {
    if batch.value_at((number + 1) % 2) is none { batch.record((number + 1) % 2, from) }
    batch.correct((number + 1) % 2, from, to)
  } catch _ {
    panic("that's not its value")
  }

  state.batches.put(key, batch)
}

fn recalibrate(edit state: State, before_result: ResultNumber) -> Int {
  entry = log(edit state, :recalibrated(Recalibration { before_result, note: "new lens" }))
  state.recalibrations.put(("m", before_result), entry)
  entry
}

fn the_run(state: State) -> Finding { state.findings.get(("m", 2)) else panic("there are two") }

fn edit_the_run(edit state: State, make_edit: fn(edit Finding)) {
  _ = state.findings.update(("m", 2), finding => make_edit(edit finding))
}

test "approved limits can't be edited, removed or replaced for a judged batch" {
  expect rule_broken_in(chart_with_a_run(), state => {
    _ = state.baselines.update(("m", 1, 1), baseline => { baseline.limits.upper = 9 })
  }).contains("approved limits")

  expect rule_broken_in(chart_with_a_run(), state => state.baselines.remove(("m", 1, 1)))
    .contains("approved limits")
  expect rule_broken_in(chart_with_a_run(), state => add_baseline(edit state, 30))
    .contains("other limits")
  expect rule_broken_in(chart_with_a_run(), state => add_baseline(edit state, 31)) == ""
}

test "a result can't be removed, or changed off the record" {
  expect rule_broken_in(chart_with_a_run(), state => state.batches.remove(("m", 1)))
    .contains("what a rig sent")
  expect rule_broken_in(chart_with_a_run(), state => state.batches.put(("m", 1), Batch(2)))
    .contains("what a rig sent")
  expect rule_broken_in(chart_with_a_run(), state => {
    _ = state.batches.update(("m", 1), batch => batch.correct(0, -1, 0)) catch _ {
      panic("it's -1")
    }
  }).contains("recorded correction")
}

test "a batch can't be saved with the wrong size, or with no chart" {
  (name, size) = each<(Name, BatchSize)>(("m", 3), ("n", 2))
  expect rule_broken_in(chart_with_a_run(), state => state.batches.put((name, 99), Batch(size)))
    .contains("chart's size")
}

test "a correction's entry has to name the chart, the result and both of its values" {
  expect rule_broken_in(chart_with_a_run(), state => {
    overwrite(edit state, 1, -1, 0)
    _ = log(edit state, correction(1, -1, 0))
  }) == ""

  (name, event) = each<(Name, Event)>(
    ("n", correction(1, -1, 0)),
    ("m", correction(2, -1, 0)),
    ("m", correction(3, -1, 0)),
    ("m", correction(1, -2, 0)),
    ("m", correction(1, -1, 2)),
    ("m", :approved(1)),
  )
  expect rule_broken_in(chart_with_a_run(), state => {
    overwrite(edit state, 1, -1, 0)
    _ = log(edit state, event, name)
  }).contains("recorded correction")
}

test "one entry doesn't cover a second result, even one that has just arrived" {
  (number, from) = each<(ResultNumber, Value)>((2, 1), (39, -1), (99, -1))
  expect rule_broken_in(chart_with_a_run(), state => {
    overwrite(edit state, 1, -1, 0)
    overwrite(edit state, number, from, 0)
    _ = log(edit state, correction(1, -1, 0))
  }).contains("recorded correction")
}

test "the history can't record a correction or a recalibration that wasn't carried out" {
  event = each<Event>(
    correction(1, -1, 0),
    correction(1, 0, -1),
    correction(99, 0, 1),
    :recalibrated(Recalibration { before_result: 50, note: "new lens" }),
  )
  expect rule_broken_in(chart_with_a_run(), state => { _ = log(edit state, event) })
    .contains("has happened")
}

test "a standing run can't span a recalibration, whichever is saved second" {
  expect rule_broken_in(
    chart_with_a_run(),
    state => state.recalibrations.put(("m", each(44, 60)), 1),
  ).contains("spans")
  expect rule_broken_in(
    chart_with_a_run(),
    state => state.recalibrations.put(("m", each(43, 61)), 1),
  ) == ""
  expect rule_broken_in(chart_with_a_run(), state => {
    // This run begins before the chart's recalibration at result 5, and ends after it.
    var finding = the_run(state)
    finding.signal.measurements.first = 3
    finding.batch = 10
    state.add_finding("m", finding)
  }).contains("spans")
}

test "a finding can't be removed, moved to other results or brought back" {
  expect rule_broken_in(chart_with_a_run(), state => state.findings.remove(("m", 2)))
    .contains("a finding keeps")
  expect rule_broken_in(chart_with_a_run(), state => {
    _ = state.findings.update(("m", 2), finding => { finding.signal.measurements.first = 45 })
  }).contains("a finding keeps")

  expect rule_broken_in(chart_with_a_run(), state => {
    _ = state.findings.update(("m", 1), finding => { finding.withdrawn_by = none })
  }).contains("a finding keeps")
}

test "a finding keeps its trigger, its count of results, its batch, its specification and its time" {
  part = each(0..6)
  expect rule_broken_in(
    chart_with_a_run(),
    state => edit_the_run(edit state, finding => match part {
      0 => finding.signal.trigger = :pattern(:run_below)
      1 => finding.signal.measurements.values.truncate(16)
      2 => finding.signal.measurements.values.push(1)
      3 => finding.batch = 29
      4 => finding.specification = Specification { low: -10, high: 1 }
      else => finding.raised += 1s
    }),
  ).contains("a finding keeps")
}

test "a finding is withdrawn with the values that it last stood with" {
  expect rule_broken_in(chart_with_a_run(), state => {
    cause = recalibrate(edit state, 50)
    edit_the_run(edit state, finding => {
      finding.withdrawn_by = cause
      finding.signal.measurements.values[0] = 7
    })
  }).contains("a finding keeps")
}

test "a new finding can't be withdrawn already, or have another specification or batch" {
  part = each(0..4)
  expect rule_broken_in(chart_with_a_run(), state => {
    var finding = the_run(state)
    match part {
      0 => finding.withdrawn_by = 3
      1 => finding.specification = Specification { low: -10, high: 11 }
      2 => finding.batch = 29
      else => {
        finding.signal.measurements.first = 45
        finding.batch = 31  // It would end in this one, which has no results.
      }
    }

    state.add_finding("m", finding)
  }).contains("fits its chart")
}

test "a withdrawal has to name a new entry that's about the finding's results" {
  (before_result, is_inside) = each((43, false), (44, true), (60, true), (61, false))
  broken = rule_broken_in(chart_with_a_run(), state => {
    cause = recalibrate(edit state, before_result)
    edit_the_run(edit state, finding => { finding.withdrawn_by = cause })
  })

  expect if is_inside { broken == "" } else { broken.contains("what caused it") }
}

test "a withdrawal can't name an old entry, a correction of another result or a missing entry" {
  cause = each(5, 6, 7)
  expect rule_broken_in(chart_with_a_run(), state => {
    overwrite(edit state, 42, 0, -1)
    expect log(edit state, correction(42, 0, -1)) == 6
    edit_the_run(edit state, finding => { finding.withdrawn_by = cause })
  }).contains("what caused it")
}

const out_of_step = "the standing findings are just those in the data"

test "a standing finding can't keep a value that was corrected, whether or not its pattern is left" {
  (number, from) = each<(ResultNumber, Value)>((43, -0.5), (52, 1.5), (60, 1.5))
  to: Value = from + each<Value>(0.000001, -1)
  expect rule_broken_in(chart_with_a_run(), state => {
    overwrite(edit state, number, from, to)
    _ = log(edit state, correction(number, from, to))
  }) == out_of_step
}

test "a finding can't be given a value that its result doesn't have" {
  expect rule_broken_in(chart_with_a_run(), state => edit_the_run(edit state, finding => {
    finding.signal.measurements.values[each(0, 17)] = 1
  })) == out_of_step
}

test "a finding can't be made up, or raised twice" {
  trigger = each<Trigger>(:pattern(:run_above), :pattern(:run_below), :outside_specification)
  expect rule_broken_in(chart_with_a_run(), state => {
    var finding = the_run(state)
    finding.signal.trigger = trigger
    state.add_finding("m", finding)
  }) == out_of_step
}

test "a result can't be saved without the finding that it calls for" {
  expect rule_broken_in(chart_with_a_run(), state => overwrite(edit state, 99, 10, 10)) == ""
  expect rule_broken_in(chart_with_a_run(), state => overwrite(edit state, 99, 11, 11))
    == out_of_step

  // This batch is beyond a limit, and the next one continues the run.
  (first, value) = each<(ResultNumber, Value)>((99, 4), (61, 1))
  expect rule_broken_in(chart_with_a_run(), state => {
    for number in first..=first + 1 { overwrite(edit state, number, value, value) }
  }) == out_of_step
}

test "the findings are checked in a chart's first batches too" {
  before = state_after(["CHART m 2 -10 10"])
  (value, rule) = each<(Value, Text)>((-10, ""), (-10.000001, out_of_step))
  number = each(1, 16, 17)
  expect rule_broken_in(before, state => overwrite(edit state, number, value, value)) == rule
}

test "a late batch can't be saved without the run that it completes eight batches later" {
  var before = steady_chart()
  expect send(edit before, batches_with_means(22, List.filled(8, 0.5))) == "OK raised=0 withdrawn=0"
  expect rule_broken_in(before, state => {
    for number in 41..=42 { overwrite(edit state, number, 1, 1) }
  }) == out_of_step
}

test "a first baseline can't be saved without the findings in the batches that it judges" {
  approved = steady_chart().latest_baseline("m") else panic("the chart has a baseline")
  (mean, rule) = each((3.0, ""), (5.0, out_of_step))
  start = steady_start()
  before = state_after([start[0], start[1], batches_with_means(500, [mean])])
  expect rule_broken_in(before, state => state.baselines.insert(("m", 1, 1), approved)) == rule
}

test "a finding whose pattern survives a correction can't be withdrawn, even to be raised again" {
  is_raised_again = each(false, true)
  broken = rule_broken_in(chart_with_a_run(), state => {
    overwrite(edit state, 60, 1.5, 2)
    cause = log(edit state, correction(60, 1.5, 2))
    var updated = the_run(state)
    updated.signal.measurements.values[17] = 2
    edit_the_run(edit state, finding => { finding.withdrawn_by = cause })
    if is_raised_again { state.add_finding("m", updated) }
  })

  expect if is_raised_again { broken.contains("pattern is gone") } else { broken == out_of_step }
}

test "charts, recalibrations and the history can't be removed" {
  expect rule_broken_in(chart_with_a_run(), state => state.charts.remove("m")).contains("a chart's")
  expect rule_broken_in(chart_with_a_run(), state => state.recalibrations.remove(("m", 5)))
    .contains("a recalibration is")
  expect rule_broken_in(chart_with_a_run(), state => state.history.remove(("m", 1)))
    .contains("history")
}

test "a confirmed correction can't be forgotten" {
  expect rule_broken_in(chart_with_a_run(), state => {
    state.confirmed_corrections.remove(state.confirmed_corrections.all().keys()[0])
  }).contains("never forgotten")
}

// Results 1 to 8 are out of spec, as findings 1 to 8. Entry 2 acknowledged findings 1 to 4, entry 3
// opened finding 4 again, and entry 4 withdrew finding 8.
fn partly_acknowledged() -> State {
  state_after([
    "CHART m 2 0 1",
    "RESULT m 1{" 2".repeat(8)}",
    "ACKNOWLEDGE m 1 2 4 seen",
    "CORRECT m 4 2 3 typo",
    "CORRECT m 8 2 0 typo",
  ])
}

fn put_mark(edit state: State, first: Int, last: Int, entry: Int) {
  span = Span { first, last }
  state.marks.put(("m", last), Mark { findings: span, entry, out_of_spec: span.size() })
}

fn acknowledgement(first: BatchNumber, last: BatchNumber, latest: Int, count: Int) -> Event {
  :acknowledged(Acknowledgement { batches: Period { first, last }, latest, note: "seen" }, count)
}

test "a mark can't overlap another, hold a finding that doesn't stand, or miscount" {
  part = each(0..5)
  expect rule_broken_in(partly_acknowledged(), state => match part {
    0 => put_mark(edit state, 2, 2, 2)
    1 => put_mark(edit state, 3, 4, 2)
    2 => put_mark(edit state, 7, 8, 2)
    3 => put_mark(edit state, 9, 9, 2)
    else => {
      _ = state.marks.update(("m", 3), mark => { mark.out_of_spec = 2 })
    }
  }) == "a mark fits its findings"
}

test "a finding can't stay acknowledged when its value changes" {
  expect rule_broken_in(partly_acknowledged(), state => {
    overwrite(edit state, 2, 2, 3)
    _ = log(edit state, correction(2, 2, 3))
    _ = state.findings.update(("m", 2), finding => { finding.signal.measurements.values[0] = 3 })
  }).contains("loses its mark")
}

test "a finding can't be closed by an old entry or a missing one, or move to another entry" {
  (first, last, entry) = each((4, 4, 2), (1, 4, 2), (5, 5, 5), (1, 3, 3))
  expect rule_broken_in(partly_acknowledged(), state => {
    if first == 1 { state.marks.remove(("m", 3)) }
    put_mark(edit state, first, last, entry)
  }).contains("only a recorded acknowledgement")
}

test "an acknowledgement can't close what it doesn't name, miscount, or be made twice" {
  (event, first, last, is_allowed) = each(
    (acknowledgement(3, 3, 6, 2), 5, 6, true),
    (acknowledgement(3, 3, 6, 3), 5, 6, false),
    (acknowledgement(3, 3, 5, 2), 5, 6, false),
    (acknowledgement(3, 3, 7, 3), 4, 6, false),
    (acknowledgement(3, 3, 7, 3), 5, 7, false),
    (acknowledgement(1, 2, 4, 1), 4, 4, false),
  )
  broken = rule_broken_in(partly_acknowledged(), state => {
    entry = log(edit state, event)
    put_mark(edit state, first, last, entry)
  })

  expect if is_allowed { broken == "" } else { broken.contains("only what it names") }
}

test "a mark with gaps can't take in a finding that isn't named, miss one, or miscount" {
  var before = state_after(["CHART m 2 0 1"])
  for number in [1, 101, 2, 201, 3] {
    expect send(edit before, "RESULT m {number} 2") == "OK raised=1 withdrawn=0"
  }

  expect send(edit before, "ACKNOWLEDGE m 51 51 2 seen") == "OK acknowledged=1"
  (skipped, out_of_spec, rule) = each<(List<Int>, Size, Text)>(
    ([2, 4], 3, ""),
    ([2, 4], 2, "all and only what it names"),
    ([2], 4, "all and only what it names"),
    ([2, 3, 4], 2, "all and only what it names"),
    ([4], 4, "a mark fits"),
    ([2, 4, 5], 2, "a mark fits"),
  )
  broken = rule_broken_in(before, state => {
    entry = log(edit state, acknowledgement(1, 2, 5, 5 - skipped.size))
    findings = Span { first: 1, last: 5 }
    state.marks.put(("m", 5), Mark { findings, entry, out_of_spec, gaps: spans.group(skipped) })
  })

  expect if rule == "" { broken == "" } else { broken.contains(rule) }
}
