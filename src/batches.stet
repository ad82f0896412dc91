// One batch of a chart's results. Other modules can't write its fields.
import server/store
import ./rejection { Rejection }
import ./statistics { Sample }
import ./units { BatchSize, Value }

// A batch has a slot for each of its results, which is empty until that result arrives.
pub type Batch { pub readonly slots: List<Value?> } where 2 <= slots.size <= 10

pub Batch is store.Row

pub fn Batch.new(size: BatchSize) -> Batch { Batch { slots: List.filled(size, none) } }

pub fn Batch.is_complete(self) -> Bool { @slots.all(slot => slot is not none) }

// Returns none until every result has arrived.
pub fn Batch.sample(self) -> Sample? {
  if @is_complete() { @slots.filter_map(slot => slot) } else { none }
}

// Fills an empty slot. A result that's sent again changes nothing.
pub fn Batch.record(edit self, position: Size, value: Value) {
  require position < @slots.size

  match @slots[position] {
    none => @slots[position] = value
    some(earlier) => if earlier != value { fail Rejection.conflict }
  }
}

pub fn Batch.keeps_results_of(self, earlier: Batch) -> Bool {
  @slots.size == earlier.slots.size
    and every i in 0..@slots.size { earlier.slots[i] is none or @slots[i] == earlier.slots[i] }
}
