// The commands that write. Each one edits a draft of the State, which is discarded if the command
// is rejected. Each is also safe to send again, for a client that lost the reply.
import ./charts { Chart }
import ./protocol { Command }
import ./rejection { Rejection }
import ./state { State }
import ./units { Name }

// Returns the reply.
pub fn run(edit state: State, command: Command) -> Text {
  match command {
    :create(name, chart) => {
      create(edit state, name, chart)
      "OK"
    }
  }
}

fn create(edit state: State, name: Name, chart: Chart) {
  if state.charts.get(name) is some(existing) {
    if existing != chart { fail Rejection.chart_exists }
    return
  }

  state.charts.insert(name, chart)
}
