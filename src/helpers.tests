// Runs requests on a plain State, with no network and no disk, and reads their replies.
import server/saved_state
import ./access { Role }
import ./commands
import ./history { Stamp }
import ./protocol
import ./queries
import ./state { State }
import ./units { Name }

// Handles a request as talk.stet does, and checks the store's rules. A rejection's explanation is
// left out of the reply.
pub fn send(
  edit state: State,
  line: Str,
  now: Moment = Moment.epoch(),
  by: Name = "ann",
  role: Role = :engineer,
) -> Text {
  respond(edit state, line, role, Stamp { by, at: now }) catch e { "ERR {e.name}" }
}

pub fn state_after(lines: [Str]) -> State {
  var state = State {}
  for line in lines { expect send(edit state, line).starts_with("OK") }
  state
}

// Returns the request that sends a batch of two for each mean, from the batch `first` on. Each has
// a range of 2.
pub fn batches_with_means(first: Int, means: [F64]) -> Text {
  "RESULT m {2 * first - 1} {means.map(mean => "{mean - 1.0} {mean + 1.0}").join(" ")}"
}

// The requests that make the chart m, and approve its first 20 batches. Its center is 0, its means
// are expected within 3.76 of that, and its specification allows 10.
pub fn steady_start() -> List<Text> {
  means =
    List.filled_by(20, i => if i == 0 or i == 19 { 0.0 } else if i % 2 == 0 { 1.0 } else { -1.0 })
  ["CHART m 2 -10 10", batches_with_means(1, means), "APPROVE m 1 20"]
}

pub fn steady_chart() -> State { state_after(steady_start().map(line => line[..])) }

// The limits of `steady_chart`, and of any baseline whose batches are all `-1 1`.
pub const usual_limits = "center=0 mean-limits=-3.76..3.76 range-limits=0..6.534"

// Returns the first of the store's rules that the change breaks, or "" if there's none.
pub fn broken_rule(before: State, after: State, now: Moment = Moment.epoch()) -> Text {
  var tx = saved_state.fake_tx("", now)
  saved_state.run_rules(before, after, edit tx)
  tx.broken_rule?.text() else ""
}

fn respond(edit state: State, line: Str, role: Role, stamp: Stamp) -> Text {
  match protocol.parse(line) {
    :query(query) => queries.run(state, query)
    :command(command) => {
      var draft = copy state
      reply = commands.run(edit draft, command, role, stamp)
      expect broken_rule(state, draft, stamp.at) == ""
      state = draft
      reply
    }
  }
}

// ## Reading replies

// Returns what follows `name=` in the line, up to the next space.
pub fn field(line: Str, name: Str) -> Text {
  spaced = " {line}"
  rest = spaced.cut_text(" {name}=").1 else panic("the line has no such field")
  rest.cut(' ').0
}

// Returns the lines that follow a listing's `OK n`.
pub fn lines_of(reply: Str) -> List<Text> {
  lines = reply.lines()
  expect lines[0] == "OK {lines.size - 1}"
  lines[1..].map(line => "{line}")
}

// Returns that field of each of a listing's lines.
pub fn column(reply: Str, name: Str) -> List<Text> {
  lines_of(reply).map(line => field(line, name))
}

// Returns a column that counts from 1.
pub fn up_to(last: Int) -> List<Text> { List.filled_by(last, i => "{i + 1}") }

// Returns each listed finding as its number, trigger, verdict and results.
pub fn summaries(reply: Str) -> List<Text> {
  lines_of(reply).map(line => {
    ["finding", "trigger", "verdict", "results"].map(name => field(line, name)).join(" ")
  })
}
