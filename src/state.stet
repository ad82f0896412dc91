// The stored data, and the rules that every change to it has to follow.
import server/saved_state
import server/store
import ./charts { Chart }
import ./rejection { Rejection }
import ./units { Name }

pub type State { pub charts: store.Table<Name, Chart> = store.Table() }

pub State is store.Tables

pub const database = saved_state.Database<State>.new()

pub State is saved_state.Stored {
  // This runs after every change, and nothing is saved if a rule is broken.
  fn rules(before: State, after: State, edit tx: saved_state.Tx) {
    charts_are_fixed = after.charts.all_old_rows(before.charts, _ => false)
    tx.guard_rule("a chart's batch size and specification never change", charts_are_fixed)
  }
}

pub fn State.chart(self, name: Name) -> Chart { @charts.get(name) else fail Rejection.no_chart }
