// How a chart's baselines are stored and looked up.
part of state

// Limits that an engineer approved. They judge the batches from `starts` on, until a later
// baseline starts. They come from the period's batches, apart from those in `left_out`, which is in
// rising order.
pub data Baseline {
  number: Int,
  period: Period,
  starts: BatchNumber,
  limits: Limits,
  left_out: List<BatchNumber> = [],
}

// A chart's baselines sort by where they start, and then by their numbers.
pub type BaselineKey = (Name, BatchNumber, Int)

pub fn State.latest_baseline(self, name: Name) -> Baseline? {
  @baselines.all().under(name).reversed().limit(1).values().first()
}

// Returns the baseline that judges a batch, or none if the batch is before the first one.
pub fn State.baseline_for(self, name: Name, batch: BatchNumber) -> Baseline? {
  @baselines.all().under(name).through((name, batch)).reversed().limit(1).values().first()
}
