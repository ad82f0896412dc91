// Runs requests on a plain State, with no network and no disk.
import server/saved_state
import ./commands
import ./protocol
import ./queries
import ./state { State }

// Handles a request as talk.stet does, and checks the store's rules. A rejection's explanation is
// left out of the reply.
pub fn send(edit state: State, line: Str) -> Text {
  var draft = copy state, tx = saved_state.fake_tx("", Moment.epoch())
  reply = respond(edit draft, line) catch e { return "ERR {e.name}" }
  saved_state.run_rules(state, draft, edit tx)
  expect tx.broken_rule is none
  state = draft
  reply
}

pub fn state_after(lines: [Str]) -> State {
  var state = State {}
  for line in lines { expect send(edit state, line).starts_with("OK") }
  state
}

fn respond(edit state: State, line: Str) -> Text {
  match protocol.parse(line) {
    :query(query) => queries.run(state, query)
    :command(command) => commands.run(edit state, command)
  }
}
