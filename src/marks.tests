import ./helpers { batches_with_means, send, state_after, steady_chart }

// Findings 1 to 3 are runs over the batches 21..29, 22..30 and 23..31.
fn three_runs() -> State {
  var state = steady_chart()
  expect send(edit state, batches_with_means(21, List.filled(11, 0.5))) == "OK raised=3 withdrawn=0"
  state
}

// Returns the end of each finding's line.
fn statuses(edit state: State) -> List<Text> {
  List.filled_by(state.findings.count_under("m"), i => {
    "{send(edit state, "FINDING m {i + 1}").lines()[1].cut_text(" status=").1 else ""}"
  })
}

test "only findings that lie wholly within the batches, up to the latest, are acknowledged" {
  var state = three_runs()
  (numbers, count) =
    each(("21 31 3", 3), ("22 31 3", 2), ("21 30 3", 2), ("21 31 1", 1), ("22 29 3", 0))
  expect send(edit state, "ACKNOWLEDGE m {numbers} seen") == "OK acknowledged={count}"
  expect send(edit state, "STATUS m").contains(" standing=3 out-of-spec=0 open={3 - count} ")
  expect send(edit state, "HISTORY m 2").starts_with("OK {min(count, 1)}")
}

test "a finding keeps the entry that first took it in" {
  var state = three_runs()
  expect send(edit state, "ACKNOWLEDGE m 22 30 3 seen") == "OK acknowledged=1"
  expect send(edit state, "ACKNOWLEDGE m 21 31 3 seen") == "OK acknowledged=2"
  expect statuses(edit state) == [4, 3, 4].map(entry => "standing acknowledged={entry}")
  expect send(edit state, "FINDING m 2")
    .ends_with(" by=ann event=acknowledged batches=22..30 latest=3 findings=1 note=seen")
}

test "a correction opens the findings that it changes, and only a new request closes them" {
  var state = three_runs()
  expect send(edit state, "ACKNOWLEDGE m 21 31 3 seen") == "OK acknowledged=3"
  for line in ["CORRECT m 44 1.5 2 typo", "CORRECT m 44 2 1.5 it was right"] {
    expect send(edit state, line) == "OK raised=0 withdrawn=0"
    expect send(edit state, "ACKNOWLEDGE m 21 31 3 seen") == "OK acknowledged=0"
    expect statuses(edit state) == ["standing", "standing", "standing acknowledged=3"]
  }

  (by, request) = each<(Name, Text)>(
    ("bo", "21 31 3 seen"),
    ("ann", "20 31 3 seen"),
    ("ann", "21 32 3 seen"),
    ("ann", "21 31 2 seen"),
    ("ann", "21 31 3 seen again"),
  )
  expect send(edit state, "ACKNOWLEDGE m {request}", by: by) == "OK acknowledged=2"
}

test "an acknowledged finding is still withdrawn, and is open if its pattern comes back" {
  var state = three_runs()
  expect send(edit state, "ACKNOWLEDGE m 21 31 3 seen") == "OK acknowledged=3"
  expect send(edit state, "CORRECT m 42 1.5 0 typo") == "OK raised=0 withdrawn=1"
  expect send(edit state, "CORRECT m 42 0 1.5 it was right") == "OK raised=1 withdrawn=0"
  expect send(edit state, "RECALIBRATE m 62 new lens") == "OK raised=0 withdrawn=1"
  expect statuses(edit state) == ["withdrawn", "standing acknowledged=3", "withdrawn", "standing"]
  expect not send(edit state, "FINDING m {each(1, 3)}").contains("acknowledged")
  expect send(edit state, "STATUS m")
    .ends_with(" standing=2 out-of-spec=0 open=1 open-out-of-spec=0")
}

test "an acknowledgement keeps to its chart, and isn't a resend on another" {
  var state = state_after(["CHART m 2 0 1", "CHART m2 2 0 1", "RESULT m 1 2", "RESULT m2 1 2"])
  for name in ["m2", "m"] {
    expect send(edit state, "STATUS {name}").ends_with(" open=1 open-out-of-spec=1")
    expect send(edit state, "ACKNOWLEDGE {name} 1 1 1 seen") == "OK acknowledged=1"
    expect send(edit state, "STATUS {name}").ends_with(" out-of-spec=1 open=0 open-out-of-spec=0")
  }
}

test "the open findings come in pages, which skip those that are acknowledged or withdrawn" {
  var state = state_after([
    "CHART m 2 0 1",
    "RESULT m 1{" 2".repeat(300)}",
    "ACKNOWLEDGE m 26 100 300 seen",
    "CORRECT m 202 2 0 typo",
  ])
  page = send(edit state, "FINDINGS m open")
  expect page.starts_with("OK 100\nfinding=1 ") and page.lines()[100].starts_with("finding=251 ")
  expect send(edit state, "FINDINGS m open 251").starts_with("OK 49\nfinding=252 ")
  expect send(edit state, "FINDINGS m open 60").starts_with("OK 99\nfinding=201 ")
  expect send(edit state, "FINDINGS m open {each(300, Int.max_value())}") == "OK 0"
  expect send(edit state, "FINDINGS nowhere open") == "ERR no_chart"
}
