// The commands that only read.
import ./protocol { Query }
import ./state { State }
import ./units { Name, show }

// Returns the reply.
pub fn run(state: State, query: Query) -> Text {
  match query {
    :status(name) => "OK {status_line(state, name)}"
  }
}

fn status_line(state: State, name: Name) -> Text {
  chart = state.chart(name)
  [
    "chart={name}",
    "batch-size={chart.batch_size}",
    "spec={show(chart.specification.low)}..{show(chart.specification.high)}",
  ].join(" ")
}
