import ./helpers { batches_with_means, column, send, state_after, steady_chart }

test "a late result joins two episodes, even in an incomplete batch, and a correction splits them" {
  var state = state_after(["CHART m 2 0 1", "RESULT m 1 2", "RESULT m 6 3"])
  expect column(send(edit state, "EPISODES m"), "batches") == ["1..1", "3..3"]
  expect send(edit state, "EPISODE m 2") == "ERR no_episode"

  expect send(edit state, "RESULT m 3 -0.5") == "OK raised=1 withdrawn=0"
  expect send(edit state, "EPISODES m") == """
    OK 1
    batches=1..3 findings=3 open=3 latest=3 verdict=out-of-spec values=-0.5..3 triggers=result-out-of-spec:3
    """
  expect send(edit state, "EPISODE m {each(1..4)}") == send(edit state, "FINDINGS m")

  expect send(edit state, "CORRECT m 3 -0.5 0.5 typo") == "OK raised=0 withdrawn=1"
  expect column(send(edit state, "EPISODES m"), "batches") == ["1..1", "3..3"]
}

test "a run takes in the findings inside it, and an episode that it only touches" {
  var state = steady_chart()
  means = [-5.0, 0.5, 0.5, 0.5, 5.0, 0.5, 0.5, 0.5, 0.5, 0.5, 0.0, 5.0]
  expect send(edit state, batches_with_means(21, means)) == "OK raised=4 withdrawn=0"
  expect column(send(edit state, "EPISODES m {each("open", "all")}"), "batches")
    == ["21..30", "32..32"]
  for batch in 21..=30 {
    expect send(edit state, "EPISODE m {batch}").starts_with("OK 3\n")
  }

  for batch in [20, 31, 33] {
    expect send(edit state, "EPISODE m {batch}") == "ERR no_episode"
  }
}

test "a recalibration cuts an episode before the batch that holds its result, on its own chart" {
  var state = state_after([
    "CHART m 3 0 1",
    "CHART m2 3 0 1",
    "RESULT m 1{" 2".repeat(9)}",
    "RESULT m2 1{" 2".repeat(9)}",
    "RECALIBRATE m {each(4..7)} new lens",
  ])
  expect column(send(edit state, "EPISODES m"), "batches") == ["1..1", "2..3"]
  expect column(send(edit state, "EPISODES m2"), "batches") == ["1..3"]
}

test "an episode that begins at or below `after` isn't listed" {
  var state = state_after(["CHART m 2 0 1", "RESULT m 1 2 2 2 2 2", "RESULT m 1000000000000000 2"])
  filter = each("open", "all")
  expect column(send(edit state, "EPISODES m {filter} {each(1..5)}"), "batches")
    == ["500000000000000..500000000000000"]
  expect send(edit state, "EPISODES m {filter} {Int.max_value()}") == "OK 0"
  expect send(edit state, "EPISODE m 1000000000000000") == "ERR no_episode"
}

test "an episode's findings come in pages, in the order of their numbers" {
  var state =
    state_after(["CHART m 2 0 1", "RESULT m 61{" 2".repeat(60)}", "RESULT m 1{" 2".repeat(60)}"])
  after = each(0, 100, 120, Int.max_value())
  expect send(edit state, "EPISODE m 30 {after}") == send(edit state, "FINDINGS m standing {after}")
}

test "episodes need a chart" {
  var state = State {}
  expect send(edit state, each("EPISODES m", "EPISODES m all", "EPISODE m 1")) == "ERR no_chart"
}
