import ./helpers { batches_with_means, send, state_after, steady_chart, usual_limits }
import ./units { ResultNumber }

// ## Approving

const first_baseline = "baseline=1 period=1..20 starts=1 {usual_limits}"

test "approved limits don't follow new results, and approving them again changes nothing" {
  var state = steady_chart()
  expect send(edit state, batches_with_means(21, List.filled(30, 3.0))).starts_with("OK")
  expect send(edit state, "APPROVE m 1 20").starts_with("OK raised=0 withdrawn=0 {first_baseline}")
  expect send(edit state, "BASELINES m") == "OK 1\n{first_baseline}"
}

test "a second baseline starts after the last complete batch, despite a lone stray result" {
  var state = steady_chart()
  for line in [
    batches_with_means(21, List.filled(30, 3.0)),
    "RESULT m 999999 0",
    "APPROVE m 21 40",
  ] {
    expect send(edit state, line).starts_with("OK")
  }

  expect send(edit state, "BASELINES m") == """
    OK 2
    {first_baseline}
    baseline=2 period=21..40 starts=51 center=3 mean-limits=-0.76..6.76 range-limits=0..6.534
    """
  expect send(edit state, "BASELINES m 1").starts_with("OK 1\nbaseline=2 ")
}

test "an engineer's stray batch that's complete postpones a second baseline until after it" {
  var state = steady_chart()
  expect send(edit state, batches_with_means(500_000, [0.0])).starts_with("OK")
  expect send(edit state, batches_with_means(21, List.filled(20, 3.0))).starts_with("OK")
  expect send(edit state, "APPROVE m 21 40").contains(" starts=500001 ")
}

test "no stray line from a rig holds up new limits for much over 1,000 results" (
  stray: ResultNumber,
) {
  var state = steady_chart()
  expect send(edit state, "RESULT m 41{" -0.5 0.5".repeat(20)}").starts_with("OK")
  _ = send(edit state, "RESULT m {stray} 0 0 0", role: :rig)  // Three results always fill a batch.
  expect send(edit state, "APPROVE m 21 40").contains(" baseline=2 ")
  expect state.baseline_for("m", 542)?.number == 2  // This batch has results 1,083 and 1,084.
}

test "a baseline needs enough batches, and all of their results" {
  var state = steady_chart()
  expect send(edit state, "APPROVE m {each("1 19", "20 1", "1 1001")}") == "ERR bad_period"
  expect send(edit state, "APPROVE m 2 21") == "ERR incomplete_period"
  expect send(edit state, "RESULT m 41 0").starts_with("OK")
  expect send(edit state, "APPROVE m 2 21") == "ERR incomplete_period"
}

test "left-out batches have to be in the period, and leave 20, before any is found incomplete" {
  var state = state_after(["CHART m 2 -10 10"])
  for rest in ["2 30 without 1", "2 30 without 5 31", "1 20 without 5", "30 1 without 5"] {
    expect send(edit state, "APPROVE m {rest}") == "ERR bad_period"
  }

  expect send(edit state, "APPROVE m 1 1001 without 5") == "ERR bad_period"
  expect send(edit state, "APPROVE m 1 21 without 5 5") == "ERR incomplete_period"
}

test "a period that only varies in a left-out batch is flat" {
  var state = state_after(["CHART m 2 -10 10", "RESULT m 1{" 0 0".repeat(20)} -1 1"])
  expect send(edit state, "APPROVE m 1 21 without 21") == "ERR flat_baseline"
}

test "leaving out other batches makes a new baseline, even with the same limits" {
  var state = state_after(["CHART m 2 -10 10", "RESULT m 1{" -1 1".repeat(22)}"])
  for i, rest in ["", "without 1", "without 1 22", "without 22", ""] {
    for _ in 0..2 {
      expect send(edit state, "APPROVE m 1 22 {rest}").contains(" baseline={i + 1} ")
    }
  }
}

test "an approval that's sent again changes nothing, whatever has happened to a left-out batch" {
  var state = state_after(["CHART m 2 -10 10", "RESULT m 2 1{" -1 1".repeat(20)}"])
  reply = send(edit state, "APPROVE m 1 21 without 1")
  expect reply.starts_with("OK raised=0 withdrawn=0 baseline=1 ")
  for line in ["RESULT m 1 0", "CORRECT m 2 1 2 typo"] {
    expect send(edit state, line).starts_with("OK")
    expect send(edit state, "APPROVE m 1 21 without 1") == reply
  }
}

test "a correction inside the baseline period doesn't move the limits" {
  var state = steady_chart()
  expect send(edit state, "CORRECT m 1 -1 -5 typo").starts_with("OK")
  expect send(edit state, "BASELINES m") == "OK 1\n{first_baseline}"
}

// ## Outdated baselines

const no_change = "OK raised=0 withdrawn=0"

test "only a correction that would change a limit makes a baseline outdated, until it's undone" {
  var state =
    state_after(["CHART r 2 -10 10", "RESULT r 1{" -1 1".repeat(22)}", "APPROVE r 1 21 without 9"])

  // These are left out, outside the period, and too small.
  for correction in ["17 -1 -2", "43 -1 -2", "1 -1 -1.000001"] {
    expect send(edit state, "CORRECT r {correction} x") == no_change
  }

  expect send(edit state, "CORRECT r 3 -1 -2 x") == "{no_change} outdated-baseline=1"
  expect send(edit state, "CORRECT r 3 -2 -1 x") == no_change
}

test "a baseline whose period has become flat is outdated, and still judges" {
  var state =
    state_after(["CHART s 2 -10 10", "RESULT s 1 -1 1{" 0 0".repeat(19)}", "APPROVE s 1 20"])
  expect send(edit state, "CORRECT s 1 -1 1 x") == "OK raised=1 withdrawn=1 outdated-baseline=1"
  expect send(edit state, "APPROVE s 1 20") == "ERR flat_baseline"
  expect send(edit state, "STATUS s").ends_with(" outdated-baseline=1")
  expect send(edit state, "RESULT s 41 1 1") == "OK raised=1 withdrawn=0"
}

test "a period's first and last results count, and every later correction is told" {
  var state = state_after(["CHART m 2 -10 10", "RESULT m 1{" -1 1".repeat(22)}", "APPROVE m 2 21"])
  for correction in [each("3 -1 -2", "42 1 2"), "44 1 2", "5 -1 -1"] {
    expect send(edit state, "CORRECT m {correction} x") == "{no_change} outdated-baseline=1"
  }
}
