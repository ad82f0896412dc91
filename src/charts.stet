// A chart follows one repeated measurement on one machine.
import ./units { BatchSize, Value }

// What the machine is allowed to measure. Both ends are allowed.
pub data Specification { low: Value, high: Value } where low < high

pub data Chart { batch_size: BatchSize, specification: Specification }
