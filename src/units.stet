// The values that a request can hold. Each one's range is part of its type, so it's checked once,
// where it's read from a request or from the disk.

// An exact number, in whatever unit its chart uses.
pub type Amount = Decimal(6)

// What a rig can measure.
pub type Value = Amount where -1_000_000_000 <= it <= 1_000_000_000

// Results and batches both count from 1, in each chart.
pub const max_number = 1_000_000_000_000_000
pub type ResultNumber = Int where 1 <= it <= max_number
pub type BatchNumber = Int where 1 <= it <= max_number

// The published control chart factors that limits.stet uses cover these sizes.
pub type BatchSize = Int where 2 <= it <= 10

pub type Name = Text where is_name(it)

fn is_name(text: Str) -> Bool {
  1 <= text.size <= 100
    and text.bytes.all(c => c is 'a'..='z' | 'A'..='Z' | '0'..='9' | '-' | '_' | '.' | '/' | '@')
}

// What an engineer wrote. It's shown to others, so it can't hold what would garble a terminal.
pub type Note = Text where not it.is_empty() and not it.char_list().any(c => c.is_unsafe_to_print())

// Prints a number without the zeros at its end.
pub fn show(amount: Amount) -> Text { amount.text().without_trailing_zeros() }
