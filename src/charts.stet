// A chart follows one repeated measurement on one machine.
import ./units { BatchNumber, BatchSize, ResultNumber, Value }

// What the machine is allowed to measure. Both ends are allowed.
pub data Specification { low: Value, high: Value } where low < high

pub fn Specification.allows(self, value: Value) -> Bool { @low <= value <= @high }

pub data Chart { batch_size: BatchSize, specification: Specification }

// A stretch of batches, including both ends.
pub data Period { first: BatchNumber, last: BatchNumber }

// A result's number alone decides its batch, so the order in which results arrive doesn't matter.
pub fn Chart.batch_of(self, number: ResultNumber) -> BatchNumber { (number - 1) / @batch_size + 1 }

pub fn Chart.position_of(self, number: ResultNumber) -> Size { (number - 1) % @batch_size }

pub fn Chart.first_result_of(self, batch: BatchNumber) -> Int { (batch - 1) * @batch_size + 1 }

// **No two results share a slot,** since a result's batch and position give back its number.
pub proof fn slots_are_distinct(chart: Chart, number: ResultNumber) {
  claim chart.position_of(number) < chart.batch_size
  claim chart.first_result_of(chart.batch_of(number)) + chart.position_of(number) == number
}
