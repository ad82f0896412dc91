// The stored data, and the rules that every change to it has to follow.
import server/saved_state
import server/store
import ./batches { Batch }
import ./charts { Chart }
import ./rejection { Rejection }
import ./units { BatchNumber, Name }

pub type BatchKey = (Name, BatchNumber)

pub data BatchIndexes { complete: store.Index<Name> }

pub BatchIndexes is store.Indexes<BatchKey, Batch> {
  fn add_keys(edit self, key: BatchKey, batch: Batch) {
    if batch.is_complete() { @complete.add(key.0) }
  }
}

// The tables that grow with each result are on disk.
pub type State {
  pub charts: store.Table<Name, Chart> = store.Table(),
  pub batches: store.Table<BatchKey, Batch, store.OnDisk, BatchIndexes> = store.Table(),
}

pub State is store.Tables

pub const database = saved_state.Database<State>.new()

pub State is saved_state.Stored {
  // This runs after every change, and nothing is saved if a rule is broken.
  fn rules(before: State, after: State, edit tx: saved_state.Tx) {
    charts_are_fixed = after.charts.all_old_rows(before.charts, _ => false)
    tx.guard_rule("a chart's batch size and specification never change", charts_are_fixed)

    results_are_kept = after.batches.all_changes(before.batches, (_, old_batch, new_batch) => {
      earlier = old_batch else return true
      new_batch is some(later) and later.keeps_results_of(earlier)
    })

    tx.guard_rule("what a rig sent is never changed or removed", results_are_kept)
  }
}

pub fn State.chart(self, name: Name) -> Chart { @charts.get(name) else fail Rejection.no_chart }
