// How what engineers did is stored and looked up.
part of state

// Each chart's entries in the history count from 1.
pub type EntryKey = (Name, Int)

pub data EntryIndexes {
  corrects: store.Index<(Name, ResultNumber)>,
  acknowledges: store.Index<(Name, BatchNumber, BatchNumber, Int)>,
}

pub EntryIndexes is store.Indexes<EntryKey, Entry> {
  fn add_keys(edit self, key: EntryKey, entry: Entry) {
    if entry.event is :corrected(correction) { @corrects.add((key.0, correction.result_number)) }
    if entry.event is :acknowledged(request, _) {
      @acknowledges.add((key.0, request.batches.first, request.batches.last, request.latest))
    }
  }
}

// A CORRECT is a resend of another if they have the same key. It stays a tuple, since a record
// would mean converting the keys that are already saved.
pub type CorrectionKey = (
  Name,  // the chart
  Name,  // the engineer who sent it
  ResultNumber,
  Int,  // the old value, in millionths
  Int,  // the new value, in millionths
  Note,
)

pub fn correction_key(name: Name, by: Name, correction: Correction) -> CorrectionKey {
  Correction { result_number, from, to, reason } = correction
  (name, by, result_number, from.units, to.units, reason)
}

// Returns the recalibrations in that range, each as the number of the first result after it.
pub fn State.recalibrations_between(self, name: Name, first: Int, last: Int) -> List<ResultNumber> {
  claim every number: ResultNumber {
    result.has(number)
      == (first <= number <= last and @recalibrations.row((name, number)) is not none)
  }

  @recalibrations.all().from((name, first)).through((name, last)).keys().map(key => key.1)
}

// Returns whether the history has this very request from this engineer.
pub fn State.has_acknowledgement(self, name: Name, by: Name, request: Acknowledgement) -> Bool {
  key = (name, request.batches.first, request.batches.last, request.latest)
  @history.all_with_key(it => it.acknowledges, key).values().any(entry => {
    entry.stamp.by == by and entry.event is :acknowledged(earlier, _) and earlier == request
  })
}

// Returns the entries in the history that corrected this result.
pub fn State.corrections_of(self, name: Name, number: ResultNumber) -> List<Entry> {
  @history.all_with_key(it => it.corrects, (name, number)).values()
}

// Returns whether any result in these batches has ever been corrected.
pub fn State.has_corrections_in(self, name: Name, chart: Chart, batches: Period) -> Bool {
  (start, end) = (chart.first_result_of(batches.first), batches.last * chart.batch_size)
  corrections = @history.all_by(it => it.corrects).from((name, start)).through((name, end))
  not corrections.limit(1).keys().is_empty()
}

// Returns the entry's number.
pub fn State.add_entry(edit self, name: Name, take entry: Entry) -> Int {
  number = @history.count_under(name) + 1
  @history.insert((name, number), entry)
  number
}
