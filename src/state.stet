// The stored data.
part state/rules

import server/saved_state
import server/store
import ./audit
import ./batches { Batch }
import ./charts { Chart, Period }
import ./findings { Filter, Finding }
import ./history { Acknowledgement, Correction, Entry }
import ./limits { Limits }
import ./marks { Mark, MarkIndexes }
import ./rejection { Rejection }
import ./spans { Span }
import ./units { BatchNumber, Name, Note, ResultNumber }

pub type BatchKey = (Name, BatchNumber)

pub data BatchIndexes { complete: store.Index<Name> }

pub BatchIndexes is store.Indexes<BatchKey, Batch> {
  fn add_keys(edit self, key: BatchKey, batch: Batch) {
    if batch.is_complete() { @complete.add(key.0) }
  }
}

// Limits that an engineer approved. They judge the batches from `starts` on, until a later
// baseline starts. They come from the period's batches, apart from those in `left_out`, which is in
// rising order.
pub data Baseline {
  number: Int,
  period: Period,
  starts: BatchNumber,
  limits: Limits,
  left_out: List<BatchNumber> = [],
}

// A chart's baselines sort by where they start, and then by their numbers.
pub type BaselineKey = (Name, BatchNumber, Int)

// Each chart's findings count from 1.
pub type FindingKey = (Name, Int)

pub data FindingIndexes {
  standing_at: store.Index<BatchKey>,
  out_of_spec_at: store.Index<BatchKey>,
  listed_in: store.Index<(Name, Text)>,
}

pub FindingIndexes is store.Indexes<FindingKey, Finding> {
  fn add_keys(edit self, key: FindingKey, finding: Finding) {
    if finding.matches(:standing) { @standing_at.add((key.0, finding.batch)) }
    if finding.matches(:out_of_spec) { @out_of_spec_at.add((key.0, finding.batch)) }
    for filter in Filter.all {
      if finding.matches(filter) { @listed_in.add((key.0, filter.name)) }
    }
  }
}

// Each chart's entries in the history count from 1.
pub type EntryKey = (Name, Int)

pub data EntryIndexes {
  corrects: store.Index<(Name, ResultNumber)>,
  acknowledges: store.Index<(Name, BatchNumber, BatchNumber, Int)>,
}

pub EntryIndexes is store.Indexes<EntryKey, Entry> {
  fn add_keys(edit self, key: EntryKey, entry: Entry) {
    if entry.event is :corrected(correction) { @corrects.add((key.0, correction.result_number)) }
    if entry.event is :acknowledged(request, _) {
      @acknowledges.add((key.0, request.batches.first, request.batches.last, request.latest))
    }
  }
}

// A CORRECT is a resend of another if they have the same key.
pub type CorrectionKey = (Name, Name, ResultNumber, Int, Int, Note)

pub fn correction_key(name: Name, by: Name, correction: Correction) -> CorrectionKey {
  Correction { result_number, from, to, reason } = correction
  (name, by, result_number, from.units, to.units, reason)
}

// The tables that grow with each result are on disk.
pub type State {
  pub charts: store.Table<Name, Chart> = store.Table(),
  pub batches: store.Table<BatchKey, Batch, store.OnDisk, BatchIndexes> = store.Table(),
  pub baselines: store.Table<BaselineKey, Baseline> = store.Table(),
  // The key has the first result after a recalibration, and the row is its entry in the history.
  pub recalibrations: store.Table<(Name, ResultNumber), Int> = store.Table(),
  pub findings: store.Table<FindingKey, Finding, store.OnDisk, FindingIndexes> = store.Table(),
  pub history: store.Table<EntryKey, Entry, store.OnDisk, EntryIndexes> = store.Table(),
  // When each CORRECT first got OK, even if it found its work done and so isn't in the history.
  pub confirmed_corrections: store.Table<CorrectionKey, Moment, store.OnDisk> = store.Table(),
  pub marks: store.Table<FindingKey, Mark, store.OnDisk, MarkIndexes> = store.Table(),
}

pub State is store.Tables

pub const database = saved_state.Database<State>.new()

pub fn State.chart(self, name: Name) -> Chart { @charts.get(name) else fail Rejection.no_chart }

// Returns the numbers of the batches in that range which have any result.
pub fn State.batch_numbers(self, name: Name, first: Int, last: Int) -> List<BatchNumber> {
  @batches.all().from((name, first)).through((name, last)).keys().map(key => key.1)
}

// Returns the highest number that has arrived, or 0 if none has.
pub fn State.last_result(self, name: Name, chart: Chart) -> Int {
  claim result == 0 or @has_result(name, chart, result)

  [(key, batch)] = @batches.all().under(name).reversed().limit(1).to_list()[..] else return 0
  position =
    batch.slots.find_last_where(slot => slot is not none) else panic("a stored batch has a result")
  chart.first_result_of(key.1) + position
}

pub spec fn State.has_result(self, name: Name, chart: Chart, number: Int) -> Bool {
  any batch: BatchNumber {
    @batches.row((name, batch)) is some(stored) and any position, slot in stored.slots {
      slot is not none and number == chart.first_result_of(batch) + position
    }
  }
}

// Counts the batches that have no results, between the lowest and the highest that have any.
pub fn State.count_missing_batches(self, name: Name) -> Int {
  [(_, lowest)] = @batches.all().under(name).limit(1).keys()[..] else return 0
  highest = @batches.all().under(name).reversed().limit(1).keys()[0].1
  highest - lowest + 1 - @batches.count_under(name)
}

// Returns 0 if no batch is complete.
pub fn State.last_complete_batch(self, name: Name) -> Int {
  keys = @batches.all_with_key(it => it.complete, name).reversed().limit(1).keys()
  keys.first().map(key => key.1) else 0
}

pub fn State.latest_baseline(self, name: Name) -> Baseline? {
  @baselines.all().under(name).reversed().limit(1).values().first()
}

// Returns the baseline that judges a batch, or none if the batch is before the first one.
pub fn State.baseline_for(self, name: Name, batch: BatchNumber) -> Baseline? {
  @baselines.all().under(name).through((name, batch)).reversed().limit(1).values().first()
}

// Returns those whose first result after them is in that range.
pub fn State.recalibrations_between(self, name: Name, first: Int, last: Int) -> List<ResultNumber> {
  claim every number: ResultNumber {
    result.has(number)
      == (first <= number <= last and @recalibrations.row((name, number)) is not none)
  }

  @recalibrations.all().from((name, first)).through((name, last)).keys().map(key => key.1)
}

// Returns those that end at this batch.
pub fn State.standing_findings(
  self,
  name: Name,
  batch: BatchNumber,
) -> List<(FindingKey, Finding)> {
  @findings.all_with_key(it => it.standing_at, (name, batch)).to_list()
}

// Returns whether the history has this very request from this engineer.
pub fn State.has_acknowledgement(self, name: Name, by: Name, request: Acknowledgement) -> Bool {
  key = (name, request.batches.first, request.batches.last, request.latest)
  @history.all_with_key(it => it.acknowledges, key).values().any(entry => {
    entry.stamp.by == by and entry.event is :acknowledged(earlier, _) and earlier == request
  })
}

// Returns the entries in the history that corrected this result.
pub fn State.corrections_of(self, name: Name, number: ResultNumber) -> List<Entry> {
  @history.all_with_key(it => it.corrects, (name, number)).values()
}

// Returns whether any result in these batches has ever been corrected.
pub fn State.has_corrections_in(self, name: Name, chart: Chart, batches: Period) -> Bool {
  (start, end) = (chart.first_result_of(batches.first), batches.last * chart.batch_size)
  corrections = @history.all_by(it => it.corrects).from((name, start)).through((name, end))
  not corrections.limit(1).keys().is_empty()
}

pub fn State.count_findings(self, name: Name, filter: Filter) -> Int {
  @findings.count_by(it => it.listed_in, (name, filter.name))
}

// This makes a lookup for each span, which is too slow for all that an acknowledgement may have.
pub fn State.count_findings_in(self, name: Name, filter: Filter, numbers: [Span]) -> Size {
  numbers.sum(span => {
    matching = @findings.all_with_key(it => it.listed_in, (name, filter.name))
    matching.from((name, span.first)).through((name, span.last)).count()
  })
}

pub fn State.add_finding(edit self, name: Name, take finding: Finding) {
  @findings.insert((name, @findings.count_under(name) + 1), finding)
}

// Returns the entry's number.
pub fn State.add_entry(edit self, name: Name, take entry: Entry) -> Int {
  number = @history.count_under(name) + 1
  @history.insert((name, number), entry)
  number
}
