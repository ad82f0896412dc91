import ./helpers { batches_with_means, send, state_after, steady_chart, steady_start, summaries }

fn standing(edit state: State) -> List<Text> { summaries(send(edit state, "FINDINGS m")) }

test "a steady machine has no findings" {
  var state = steady_chart()
  expect send(edit state, batches_with_means(21, [3.76, -3.76, 1.0, -1.0]))
    == "OK raised=0 withdrawn=0"
  expect standing(edit state) == []
}

test "a sudden shift is unusual, unless one of its results is outside the specification" {
  var state = steady_chart()
  expect send(edit state, "RESULT m 41 8 10") == "OK raised=1 withdrawn=0"
  expect send(edit state, "RESULT m 43 -10.5 -8") == "OK raised=2 withdrawn=0"
  expect standing(edit state) == [
    "1 mean-above-limit unusual 41..42",
    "2 result-out-of-spec out-of-spec 43..43",
    "3 mean-below-limit out-of-spec 43..44",
  ]
  expect send(edit state, "FINDINGS m out-of-spec 2").starts_with("OK 1\nfinding=3 ")
  expect send(edit state, "STATUS m")
    .ends_with(" standing=3 out-of-spec=2 open=3 open-out-of-spec=2")
}

test "a result outside the specification is reported with no baseline and no complete batch" {
  var state = state_after(["CHART m 5 -1 1", "RESULT m 7 1.000001"])
  expect standing(edit state) == ["1 result-out-of-spec out-of-spec 7..7"]
}

test "slow drift inside the limits is caught, and each further batch is a finding" {
  var state = steady_chart()
  expect send(edit state, batches_with_means(21, List.filled(8, 0.5))) == "OK raised=0 withdrawn=0"
  expect send(edit state, batches_with_means(29, [0.5, 0.5])) == "OK raised=2 withdrawn=0"
  expect standing(edit state)
    == ["1 run-above-center unusual 41..58", "2 run-above-center unusual 43..60"]
}

test "a late result completes a trend, and sending it again raises nothing" {
  var state = steady_chart()
  expect send(edit state, batches_with_means(22, [1.0, 1.5, 2.0, 2.5])) == "OK raised=0 withdrawn=0"
  expect send(edit state, batches_with_means(21, [0.5])) == "OK raised=1 withdrawn=0"
  expect send(edit state, batches_with_means(21, [0.5])) == "OK raised=0 withdrawn=0"
  expect standing(edit state) == ["1 trend-up unusual 39..50"]
}

test "a batch with no results interrupts a run, and is counted as missing, not incomplete" {
  var state = steady_chart()
  for first in [21, 30] {
    expect send(edit state, batches_with_means(first, List.filled(8, 0.5)))
      == "OK raised=0 withdrawn=0"
  }

  expect send(edit state, "STATUS m").contains(" incomplete-batches=0 missing-batches=1 ")
  expect send(edit state, "BATCHES m 28").starts_with("OK 8\nbatch=30 ")
  expect send(edit state, batches_with_means(29, [0.5])) == "OK raised=9 withdrawn=0"
}

test "the first baseline judges what arrived before it was approved" {
  start = steady_start()
  var state = state_after([start[0], start[1], batches_with_means(500, [5.0])])
  expect send(edit state, "APPROVE m 1 20").starts_with("OK raised=1 withdrawn=0 baseline=1 ")
  expect standing(edit state) == ["1 mean-above-limit unusual 999..1000"]
}

test "the first baseline can't begin further back than one change can review" {
  start = steady_start()
  var state = state_after([start[0], start[1]])
  expect send(edit state, batches_with_means(21, List.filled(2_481, 0.0)))
    == "OK raised=0 withdrawn=0"
  expect send(edit state, "APPROVE m 1 20") == "ERR old_period"
  expect send(edit state, "APPROVE m 2 21").starts_with("OK")
}

test "a new baseline clears no finding, and a late batch still meets the old limits" {
  var state = steady_chart()
  expect send(edit state, batches_with_means(22, List.filled(20, 5.0)))
    == "OK raised=32 withdrawn=0"
  before = standing(edit state)
  expect send(edit state, "APPROVE m 22 41").starts_with("OK raised=0 withdrawn=0 ")
  expect send(edit state, batches_with_means(42, [5.0])) == "OK raised=0 withdrawn=0"
  expect standing(edit state) == before

  expect send(edit state, batches_with_means(21, [5.0])) == "OK raised=2 withdrawn=0"
}

test "a left-out batch is judged, and is part of a run, even at the start of the period" {
  var state = state_after([
    "CHART m 2 -10 10",
    batches_with_means(1, [5.0] + List.filled(8, 1.0) + List.filled(8, -1.0) + List.filled(4, 0.0)),
  ])
  expect send(edit state, "APPROVE m 1 21 without 1").contains(" starts=1 center=0 ")
  expect standing(edit state)
    == ["1 mean-above-limit unusual 1..2", "2 run-above-center unusual 1..18"]
}

test "approving a period again without a spoiled batch leaves the judged batches as they were" {
  var state =
    state_after(["CHART m 2 -10 10", "RESULT m 1{" -1 1".repeat(20)} -9 9 3 5", "APPROVE m 1 21"])
  before = send(edit state, "FINDING m 1")
  expect send(edit state, "APPROVE m 1 21 without 21")
    .starts_with("OK raised=0 withdrawn=0 baseline=2 period=1..21 starts=23 ")
  expect send(edit state, "FINDING m 1") == before

  // Batches 22 and 23 have the same mean, which is only beyond the new limits.
  expect send(edit state, "RESULT m 45 3 5") == "OK raised=1 withdrawn=0"
  expect standing(edit state)
    == ["1 range-above-limit unusual 41..42", "2 mean-above-limit unusual 45..46"]
}

test "a correction that breaks a run withdraws it, and the finding says why" {
  var state = steady_chart()
  expect send(edit state, batches_with_means(21, List.filled(10, 0.5))).starts_with("OK raised=2")
  expect send(edit state, "CORRECT m 42 1.5 0.5 misread  dial") == "OK raised=0 withdrawn=1"
  expect standing(edit state) == ["2 run-above-center unusual 43..60"]
  expect send(edit state, "FINDINGS m withdrawn").starts_with("OK 1\nfinding=1 ")

  report = send(edit state, "FINDING m 1")
  expect report.contains("status=withdrawn\n") and report.contains("\nresult=42 value=1.5 ")
  expect report.ends_with("by=ann event=corrected result=42 from=1.5 to=0.5 note=misread dial")
}

test "a pattern that comes back is a new finding" {
  var state = steady_chart()
  expect send(edit state, "RESULT m 41 4 5") == "OK raised=1 withdrawn=0"
  expect send(edit state, "CORRECT m 42 5 0 typo") == "OK raised=0 withdrawn=1"
  expect send(edit state, "CORRECT m 42 0 5 it was right") == "OK raised=1 withdrawn=0"
  expect standing(edit state) == ["2 mean-above-limit unusual 41..42"]
}

test "a finding that survives a correction takes the new value, and the verdict that goes with it" {
  var state = steady_chart()
  expect send(edit state, "RESULT m 41 8 11") == "OK raised=2 withdrawn=0"
  expect send(edit state, "CORRECT m 42 11 9 typo") == "OK raised=0 withdrawn=1"
  expect standing(edit state) == ["2 mean-above-limit unusual 41..42"]
  expect send(edit state, "FINDING m 2").ends_with("\nresult=42 value=9 spec=within")
  expect send(edit state, "FINDINGS m out-of-spec") == "OK 0"
}

test "a run starts again at a recalibration" {
  var state = steady_chart()
  expect send(edit state, "RECALIBRATE m 49 new lens") == "OK raised=0 withdrawn=0"
  expect send(edit state, batches_with_means(21, List.filled(13, 0.5))).starts_with("OK")
  expect standing(edit state) == ["1 run-above-center unusual 49..66"]
}

test "a recalibration that's recorded late withdraws the runs that span it, and nothing else" {
  var state = steady_chart()
  means = List.filled(9, 0.5) + [5.0]
  expect send(edit state, batches_with_means(21, means)) == "OK raised=3 withdrawn=0"
  expect send(edit state, "RECALIBRATE m 60 new lens") == "OK raised=0 withdrawn=1"
  expect send(edit state, "RECALIBRATE m 60 new lens") == "OK raised=0 withdrawn=0"
  expect standing(edit state)
    == ["1 run-above-center unusual 41..58", "2 mean-above-limit unusual 59..60"]
  expect send(edit state, "FINDING m 3")
    .ends_with("event=recalibrated before-result=60 note=new lens")
  expect send(edit state, "HISTORY m 2").starts_with("OK 1\nentry=3 ")
}

test "another chart's recalibration interrupts nothing" {
  var state = steady_chart()
  for line in ["CHART n 2 0 1", "RECALIBRATE n 49 new lens"] {
    expect send(edit state, line).starts_with("OK")
  }

  expect send(edit state, batches_with_means(21, List.filled(9, 0.5))) == "OK raised=1 withdrawn=0"
}

test "patterns are found and withdrawn at the highest result numbers" {
  var state = steady_chart()
  expect send(edit state, "RESULT m 999999999999983{" 1".repeat(18)}") == "OK raised=1 withdrawn=0"
  expect standing(edit state) == ["1 run-above-center unusual 999999999999983..1000000000000000"]
  expect send(edit state, "RECALIBRATE m 1000000000000000 new lens") == "OK raised=0 withdrawn=1"
}
