// How a chart's batches are stored and looked up.
part of state

pub type BatchKey = (Name, BatchNumber)

pub data BatchIndexes { complete: store.Index<Name> }

pub BatchIndexes is store.Indexes<BatchKey, Batch> {
  fn add_keys(edit self, key: BatchKey, batch: Batch) {
    if batch.is_complete() { @complete.add(key.0) }
  }
}

// Returns the numbers of the batches in that range which have any result.
pub fn State.batch_numbers(self, name: Name, first: Int, last: Int) -> List<BatchNumber> {
  @batches.all().from((name, first)).through((name, last)).keys().map(key => key.1)
}

// Returns the highest number that has arrived, or 0 if none has.
pub fn State.last_result(self, name: Name, chart: Chart) -> Int {
  claim result == 0 or @has_result(name, chart, result)

  [(key, batch)] = @batches.all().under(name).reversed().limit(1).to_list()[..] else return 0
  position =
    batch.slots.find_last_where(slot => slot is not none) else panic("a stored batch has a result")
  chart.first_result_of(key.1) + position
}

pub spec fn State.has_result(self, name: Name, chart: Chart, number: Int) -> Bool {
  any batch: BatchNumber {
    @batches.row((name, batch)) is some(stored) and any position, slot in stored.slots {
      slot is not none and number == chart.first_result_of(batch) + position
    }
  }
}

// Counts the batches that have no results, between the lowest and the highest that have any.
pub fn State.count_missing_batches(self, name: Name) -> Int {
  [(_, lowest)] = @batches.all().under(name).limit(1).keys()[..] else return 0
  highest = @batches.all().under(name).reversed().limit(1).keys()[0].1
  highest - lowest + 1 - @batches.count_under(name)
}

// Returns 0 if no batch is complete.
pub fn State.last_complete_batch(self, name: Name) -> Int {
  keys = @batches.all_with_key(it => it.complete, name).reversed().limit(1).keys()
  keys.first().map(key => key.1) else 0
}
