// One batch of a chart's results. Other modules can't write its fields.
import server/store
import ./rejection { Rejection }
import ./statistics { Sample }
import ./units { BatchSize, Value }

// What the rig sent is kept, so that a rig which sends it again doesn't undo a correction.
pub data Reading { sent: Value, value: Value }

// A batch has a slot for each of its results, which is empty until that result arrives.
pub type Batch { pub readonly slots: List<Reading?> } where 2 <= slots.size <= 10

pub Batch is store.Row

pub fn Batch.new(size: BatchSize) -> Batch { Batch { slots: List.filled(size, none) } }

pub fn Batch.is_complete(self) -> Bool { @slots.all(slot => slot is not none) }

pub fn Batch.value_at(self, position: Int) -> Value? { (try @slots.get(position))?.value }

// Returns none until every result has arrived.
pub fn Batch.sample(self) -> Sample? {
  claim (result is none) == any slot in @slots { slot is none }
  claim if result is some(values) {
    values.size == @slots.size and every i in 0..values.size { @slots[i]?.value == values[i] }
  }

  if @is_complete() { @slots.filter_map(slot => slot?.value) } else { none }
}

// Fills an empty slot. A result that's sent again changes nothing.
pub fn Batch.record(edit self, position: Size, value: Value) {
  require position < @slots.size

  // **Counted once.** The first value to arrive is kept, and any other is refused.
  claim succeeds == (old @slots[position] is none or (old @slots)[position]?.sent == value)
  claim if old @slots[position] is not none { @slots == old @slots }
  claim if old @slots[position] is none { @slots[position] == Reading { sent: value, value } }
  claim has_same_other_slots(self, old self, position)

  match @slots[position] {
    none => @slots[position] = Reading { sent: value, value }
    some(earlier) => if earlier.sent != value { fail Rejection.conflict }
  }
}

// Naming the old value keeps an engineer from correcting the wrong result, or overwriting a
// colleague's correction.
pub fn Batch.correct(edit self, position: Size, from: Value, to: Value) {
  require position < @slots.size

  // **Corrections.** One changes just the value that it names, and never what the rig sent.
  claim succeeds == ((old @slots)[position]?.value == from)
  claim if succeeds { @slots[position]?.value == to } else { @slots == old @slots }
  claim has_same_other_slots(self, old self, position)
    and @slots[position]?.sent == (old @slots)[position]?.sent

  reading = @slots[position] else fail Rejection.no_result
  if reading.value != from { fail Rejection.stale_value }
  @slots[position] = Reading { ..reading, value: to }
}

// Returns whether every result of an earlier version is still here, as its rig sent it.
pub fn Batch.keeps_what_was_sent(self, earlier: Batch) -> Bool {
  @slots.size == earlier.slots.size and every position, slot in earlier.slots {
    slot is none or @slots[position]?.sent == slot?.sent
  }
}

spec fn has_same_other_slots(a: Batch, b: Batch, position: Int) -> Bool {
  a.slots.size == b.slots.size
    and every i in 0..a.slots.size { i == position or a.slots[i] == b.slots[i] }
}
