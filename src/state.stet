// The stored tables. The parts in state/ have their keys, indexes and lookups, and the rules that
// every change has to follow. marks.stet has all that's about marks.
part state/baselines, state/batches, state/findings, state/history, state/rules

import server/saved_state
import server/store
import ./audit
import ./batches { Batch }
import ./charts { Chart, Period }
import ./findings { Category, Finding }
import ./history { Acknowledgement, Correction, Entry }
import ./limits { Limits }
import ./marks { Mark, MarkIndexes }
import ./rejection { Rejection }
import ./spans { Span }
import ./units { BatchNumber, Name, Note, ResultNumber }

// The tables that grow with each result are on disk.
pub type State {
  pub charts: store.Table<Name, Chart> = store.Table(),
  pub batches: store.Table<BatchKey, Batch, store.OnDisk, BatchIndexes> = store.Table(),
  pub baselines: store.Table<BaselineKey, Baseline> = store.Table(),
  // The key has the first result after a recalibration, and the row is its entry in the history.
  pub recalibrations: store.Table<(Name, ResultNumber), Int> = store.Table(),
  pub findings: store.Table<FindingKey, Finding, store.OnDisk, FindingIndexes> = store.Table(),
  pub history: store.Table<EntryKey, Entry, store.OnDisk, EntryIndexes> = store.Table(),
  // When each CORRECT first got OK, even if it found its work done and so isn't in the history.
  pub confirmed_corrections: store.Table<CorrectionKey, Moment, store.OnDisk> = store.Table(),
  pub marks: store.Table<FindingKey, Mark, store.OnDisk, MarkIndexes> = store.Table(),
}

pub State is store.Tables

pub const database = saved_state.Database<State>.new()

pub fn State.chart(self, name: Name) -> Chart { @charts.get(name) else fail Rejection.no_chart }
