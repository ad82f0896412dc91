import ./helpers { send }

test "a chart can be created again, but not with other settings" {
  var state = State {}
  for _ in 0..2 { expect send(edit state, "CHART m/x 5 -2.5 2.50") == "OK" }
  expect send(edit state, each("CHART m/x 4 -2.5 2.5", "CHART m/x 5 -2.5 9")) == "ERR chart_exists"
  expect send(edit state, "STATUS m/x") == "OK chart=m/x batch-size=5 spec=-2.5..2.5"
  expect send(edit state, "STATUS m/y") == "ERR no_chart"
}
