import ./helpers { send, state_after }

const no_change = "OK raised=0 withdrawn=0"

test "only a correction that would change a limit makes a baseline outdated, until it's undone" {
  var state =
    state_after(["CHART r 2 -10 10", "RESULT r 1{" -1 1".repeat(22)}", "APPROVE r 1 21 without 9"])

  // These are left out, outside the period, and too small.
  for correction in ["17 -1 -2", "43 -1 -2", "1 -1 -1.000001"] {
    expect send(edit state, "CORRECT r {correction} x") == no_change
  }

  expect send(edit state, "CORRECT r 3 -1 -2 x") == "{no_change} outdated-baseline=1"
  expect send(edit state, "CORRECT r 3 -2 -1 x") == no_change
}

test "a baseline whose period has become flat is outdated, and still judges" {
  var state =
    state_after(["CHART s 2 -10 10", "RESULT s 1 -1 1{" 0 0".repeat(19)}", "APPROVE s 1 20"])
  expect send(edit state, "CORRECT s 1 -1 1 x") == "OK raised=1 withdrawn=1 outdated-baseline=1"
  expect send(edit state, "APPROVE s 1 20") == "ERR flat_baseline"
  expect send(edit state, "STATUS s").ends_with(" outdated-baseline=1")
  expect send(edit state, "RESULT s 41 1 1") == "OK raised=1 withdrawn=0"
}

test "a period's first and last results count, and every later correction is told" {
  var state = state_after(["CHART m 2 -10 10", "RESULT m 1{" -1 1".repeat(22)}", "APPROVE m 2 21"])
  for correction in [each("3 -1 -2", "42 1 2"), "44 1 2", "5 -1 -1"] {
    expect send(edit state, "CORRECT m {correction} x") == "{no_change} outdated-baseline=1"
  }
}
