import ./helpers { send, state_after }
import ./units { Value }

test "a chart can be created again, but not with other settings" {
  var state = State {}
  for _ in 0..2 { expect send(edit state, "CHART m/x 5 -2.5 2.50") == "OK" }
  expect send(edit state, each("CHART m/x 4 -2.5 2.5", "CHART m/x 5 -2.5 9")) == "ERR chart_exists"
  expect send(edit state, "STATUS m/x").starts_with("OK chart=m/x batch-size=5 spec=-2.5..2.5 ")
  expect send(edit state, "STATUS m/y") == "ERR no_chart"
}

test "results are batched by their numbers, in whatever order they arrive" {
  var state = state_after(["CHART m 3 -9 9", "RESULT m 8 4", "RESULT m 2 2 2.5 7", "RESULT m 1 -1"])
  expect send(edit state, "BATCHES m") == """
    OK 3
    batch=1 results=1..3 values=-1,2,2.5 mean=1.166667 range=3.5
    batch=2 results=4..6 values=7,?,?
    batch=3 results=7..9 values=?,4,?
    """
  expect send(edit state, "STATUS m")
    .contains(" last-result=8 complete-batches=1 incomplete-batches=2")
}

test "a result that's sent again counts once, and can't be given another value" {
  var state = state_after(["CHART m 2 -9 9", "RESULT m 2 5", "RESULT m 2 5.0"])
  expect send(edit state, "RESULT m 1 4 6") == "ERR conflict"
  expect send(edit state, "BATCHES m") == "OK 1\nbatch=1 results=1..2 values=?,5"
}

test "a line of results can't run past the last number" {
  var state = state_after(["CHART m 3 -9 9", "RESULT m 1000000000000000 5"])
  expect send(edit state, "RESULT m 1000000000000000 5 5") == "ERR bad_number"
}

test "a listing comes in pages, and keeps to its chart" {
  var state = state_after(["CHART m 2 0 9", "CHART m2 2 0 9", "RESULT m2 1 1"])
  expect send(edit state, "RESULT m 1{" 1 2".repeat(101)}").starts_with("OK")
  expect send(edit state, "BATCHES m").lines().size == 1 + 100
  expect send(edit state, "BATCHES m 100").starts_with("OK 1\nbatch=101 ")
  expect send(edit state, "BATCHES m {each(101, Int.max_value())}") == "OK 0"
  expect send(edit state, "CHARTS").starts_with("OK 2\nchart=m ")
  expect send(edit state, "CHARTS m").starts_with("OK 1\nchart=m2 ")
}

test "a correction is recorded once, and a rig that sends its result again doesn't undo it" {
  correction = "CORRECT m 1 5 6 typo"
  var state =
    state_after(["CHART m 2 -9 9", "RESULT m 1 5", correction, correction, "RESULT m 1 5"])
  expect send(edit state, "BATCHES m").ends_with("values=6,?")
  expect send(edit state, "HISTORY m") == """
    OK 2
    entry=1 at=1970-01-01T00:00:00.000Z by=ann event=created
    entry=2 at=1970-01-01T00:00:00.000Z by=ann event=corrected result=1 from=5 to=6 note=typo
    """
}

test "a correction has to name a result that has arrived, and its present value" {
  var state = state_after(["CHART m 2 -9 9", "RESULT m 1 5"])
  expect send(edit state, "CORRECT m {each(2, 3)} 5 6 typo") == "ERR no_result"
  expect send(edit state, "CORRECT m 1 4 6 typo") == "ERR stale_value"
}

test "a correction of the wrong result is refused, even if that result has the new value" {
  var state = state_after(["CHART m 2 -9 9", "RESULT m 1 2.5 15.2"])
  expect send(edit state, "CORRECT m 1 15.2 2.5 this was meant for result 2") == "ERR stale_value"
}

// There are few choices, so that corrections often repeat, reverse and miss each other.
type Few = Int where 1 <= it <= 3
data Attempt { is_by_ann: Bool, is_on_m: Bool, number: Few, from: Few, to: Few, is_typo: Bool }

fn charts_to_correct() -> State {
  state_after(["CHART m 2 0 9", "CHART m2 2 0 9", "RESULT m 1 1 2 1", "RESULT m2 1 1 2 1"])
}

fn Attempt.chart(self) -> Text {
  if @is_on_m { "m" } else { "m2" }
}

fn Attempt.make(self, edit state: State) -> Text {
  line = "CORRECT {@chart()} {@number} {@from} {@to} {if @is_typo { "typo" } else { "misread" }}"
  send(edit state, line, by: if @is_by_ann { "ann" } else { "bo" })
}

fn Attempt.present_value(self, state: State) -> Value? {
  state.batches.get((@chart(), (@number + 1) / 2))?.value_at((@number + 1) % 2)
}

test "a correction gets OK exactly when it's on the record and in force" (attempts: List<Attempt>) {
  var state = charts_to_correct()
  for attempt in attempts {
    Attempt { number, from, to, .. } = attempt
    is_confirmed = attempt.make(edit state).starts_with("OK")
    is_on_record = send(edit state, "HISTORY {attempt.chart()}")
      .contains(" result={number} from={from} to={to} ")
    is_in_force = attempt.present_value(state) == Value(to)
    expect is_confirmed == (is_in_force and (is_on_record or from == to))
  }
}

// Makes the attempts, and after each one resends all that have got OK.
fn expect_one_turn_each(attempts: [Attempt]) {
  var state = charts_to_correct(), confirmed = List<Attempt>()
  for attempt in attempts {
    before = attempt.present_value(state)
    reply = attempt.make(edit state)
    is_due = before == Value(attempt.from) and not confirmed.has(attempt)
    expect attempt.present_value(state) == if is_due { Value(attempt.to) } else { before }
    if reply.starts_with("OK") { confirmed.push_unique(attempt) }

    for earlier in confirmed {
      (value, entries) = (earlier.present_value(state), state.history.size())
      _ = earlier.make(edit state)
      expect earlier.present_value(state) == value and state.history.size() == entries
    }
  }
}

test "a correction that got OK changes nothing, however late it's sent again" (
  attempts: List<Attempt>,
) {
  expect_one_turn_each(attempts)
}

test "when engineers go back and forth over one result, no resend changes it" (
  attempts: List<Attempt>,
) {
  expect_one_turn_each(attempts.map(attempt => {
    is_up = attempt.from <= attempt.to
    Attempt {
      ..attempt,
      is_on_m: true,
      number: 1,
      from: if is_up { 1 } else { 2 },
      to: if is_up { 2 } else { 1 },
    }
  }))
}

test "a correction that only the history has, as in older data, has had its turn too" {
  var state =
    state_after(["CHART m 2 0 9", "RESULT m 1 1", "CORRECT m 1 1 2 typo", "CORRECT m 1 2 1 no"])
  state.confirmed_corrections.clear()
  expect send(edit state, "CORRECT m 1 1 2 typo") == "ERR superseded"
}
