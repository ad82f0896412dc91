// The commands that write. Each one edits a draft of the State, which is discarded if the command
// is rejected. Each is also safe to send again, for a client that lost the reply.
import ./batches { Batch }
import ./charts { Chart }
import ./protocol { Command }
import ./rejection { Rejection }
import ./state { State }
import ./units { Name, ResultNumber, Value }

// Returns the reply.
pub fn run(edit state: State, command: Command) -> Text {
  match command {
    :create(name, chart) => {
      create(edit state, name, chart)
      "OK"
    }
    :record(name, first, values) => {
      record(edit state, name, first, values)
      "OK"
    }
  }
}

fn create(edit state: State, name: Name, chart: Chart) {
  if state.charts.get(name) is some(existing) {
    if existing != chart { fail Rejection.chart_exists }
    return
  }

  state.charts.insert(name, chart)
}

// Records results that are numbered from `first` on.
fn record(edit state: State, name: Name, first: ResultNumber, values: [Value]) {
  chart = state.chart(name)
  for offset, value in values {
    number = ResultNumber.of(first + offset) else fail Rejection.bad_number
    key = (name, chart.batch_of(number))
    var batch = state.batches.get(key) else Batch(chart.batch_size)
    batch.record(chart.position_of(number), value)
    state.batches.put(key, batch)
  }
}
