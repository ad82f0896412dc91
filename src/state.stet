// The stored data, and the rules that every change to it has to follow.
import server/saved_state
import server/store
import ./batches { Batch }
import ./charts { Chart, Period }
import ./limits { Limits }
import ./rejection { Rejection }
import ./units { BatchNumber, Name }

pub type BatchKey = (Name, BatchNumber)

pub data BatchIndexes { complete: store.Index<Name> }

pub BatchIndexes is store.Indexes<BatchKey, Batch> {
  fn add_keys(edit self, key: BatchKey, batch: Batch) {
    if batch.is_complete() { @complete.add(key.0) }
  }
}

// Limits that an engineer approved. They judge the batches from `starts` on, until a later
// baseline starts.
pub data Baseline { number: Int, period: Period, starts: BatchNumber, limits: Limits }

// A chart's baselines sort by where they start, and then by their numbers.
pub type BaselineKey = (Name, BatchNumber, Int)

// The tables that grow with each result are on disk.
pub type State {
  pub charts: store.Table<Name, Chart> = store.Table(),
  pub batches: store.Table<BatchKey, Batch, store.OnDisk, BatchIndexes> = store.Table(),
  pub baselines: store.Table<BaselineKey, Baseline> = store.Table(),
}

pub State is store.Tables

pub const database = saved_state.Database<State>.new()

pub State is saved_state.Stored {
  // This runs after every change, and nothing is saved if a rule is broken.
  fn rules(before: State, after: State, edit tx: saved_state.Tx) {
    charts_are_fixed = after.charts.all_old_rows(before.charts, _ => false)
    tx.guard_rule("a chart's batch size and specification never change", charts_are_fixed)

    results_are_kept = after.batches.all_changes(before.batches, (_, old_batch, new_batch) => {
      earlier = old_batch else return true
      new_batch is some(later) and later.keeps_results_of(earlier)
    })

    tx.guard_rule("what a rig sent is never changed or removed", results_are_kept)

    baselines_are_fixed = after.baselines.all_old_rows(before.baselines, _ => false)
    tx.guard_rule("approved limits are never changed or removed", baselines_are_fixed)

    baselines_look_ahead = after.baselines.all_changes(
      before.baselines,
      ((name, starts, _), _, _) => {
        before.baselines.count_under(name) == 0 or starts > before.last_complete_batch(name)
      },
    )
    tx.guard_rule("a batch that was judged never gets other limits", baselines_look_ahead)
  }
}

pub fn State.chart(self, name: Name) -> Chart { @charts.get(name) else fail Rejection.no_chart }

// Returns 0 if no batch is complete.
pub fn State.last_complete_batch(self, name: Name) -> Int {
  keys = @batches.all_with_key(it => it.complete, name).reversed().limit(1).keys()
  keys.first().map(key => key.1) else 0
}

pub fn State.latest_baseline(self, name: Name) -> Baseline? {
  @baselines.all().under(name).reversed().limit(1).values().first()
}
