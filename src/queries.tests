import ./helpers { batches_with_means, column, send, steady_chart }

test "a finding is read with its points, its limits and the results that are out of spec" {
  var state = steady_chart()
  expect send(edit state, "RESULT m 41 8 10.5").starts_with("OK")
  expect send(edit state, "FINDING m 1") == """
    OK 2
    finding=1 trigger=result-out-of-spec verdict=out-of-spec results=42..42 raised=1970-01-01T00:00:00.000Z status=standing
    result=42 value=10.5 spec=outside
    """
  expect send(edit state, "FINDING m 2") == """
    OK 4
    finding=2 trigger=mean-above-limit verdict=out-of-spec results=41..42 raised=1970-01-01T00:00:00.000Z status=standing
    batch=21 mean=9.25 range=2.5 baseline=1 center=0 mean-limits=-3.76..3.76 range-limits=0..6.534
    result=41 value=8 spec=within
    result=42 value=10.5 spec=outside
    """
  expect send(edit state, "FINDING m 3") == "ERR no_finding"
}

test "a trend that crosses into a new baseline shows each batch with its own limits" {
  var state = steady_chart()
  for line in [
    batches_with_means(21, [0.5, 1.0]),
    "APPROVE m 2 21",
    batches_with_means(23, [1.5, 2.0, 2.5]),
  ] {
    expect send(edit state, line).starts_with("OK")
  }

  batches = send(edit state, "FINDING m 1")
    .lines()
    .filter(line => line.starts_with("batch="))
    .map(line => "{line}")
  expect batches.map(line => line.contains(" baseline=2 "))
    == [false, false, false, true, true, true]
}

test "batches are only missing between the lowest and the highest that have a result" {
  var state = steady_chart()  // Its batches aren't counted for u.
  for (line, incomplete, missing) in [
    ("CHART u 2 -10 10", 0, 0),
    ("RESULT u 5001 0 0", 0, 0),
    ("RESULT u 5008 0", 1, 2),
    ("RESULT u 5003 0", 2, 1),
    ("RESULT u 1 0 0", 2, 2_500),
  ] {
    expect send(edit state, line).starts_with("OK")
    expect send(edit state, "STATUS u")
      .contains(" incomplete-batches={incomplete} missing-batches={missing} ")
  }
}

test "charts come in pages, in the order of their names as text" {
  var state = State {}
  for number in 1..=101 { expect send(edit state, "CHART z{number} 2 0 1") == "OK" }
  names = column(send(edit state, "CHARTS z"), "chart")
  expect names.size == 100 and names[..4] == ["z1", "z10", "z100", "z101"] and names[99] == "z98"
  expect column(send(edit state, "CHARTS z98"), "chart") == ["z99"]
}
