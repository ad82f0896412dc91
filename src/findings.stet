// What an engineer is told about, and how serious it is.
import ./charts { Chart, Specification }
import ./patterns { Measurements, Pattern }
import ./units { BatchNumber }

// A single result that's outside the specification is a finding too, even with no baseline.
pub type Trigger = pattern(Pattern) | outside_specification

pub fn Trigger.label(self) -> Text {
  match self {
    :pattern(pattern) => pattern.label
    :outside_specification => "result-out-of-spec"
  }
}

// Something that's in a chart's data now.
pub data Signal { trigger: Trigger, measurements: Measurements }

// Returns whether both are the same pattern in the same results, whatever their values.
pub fn Signal.is_same_as(self, other: Signal) -> Bool {
  @trigger == other.trigger and @measurements.first == other.measurements.first
}

pub fn Signal.is_run_or_trend(self) -> Bool { @trigger is :pattern(pattern) and pattern.length > 1 }

pub table Verdict | label: Str {
  unusual         | "unusual"
  out_of_spec     | "out-of-spec"
}

// A signal that has been reported. `batch` is where it ends. While it stands, its values follow any
// correction. Once it's withdrawn, it keeps those that it last had, and `withdrawn_by` is the
// number of the entry in the chart's history that broke it.
pub data Finding {
  signal: Signal,
  batch: BatchNumber,
  specification: Specification,
  raised: Moment,
  withdrawn_by: Int? = none,
}

// A finding covers the batches from this one through `batch`.
pub fn Finding.first_batch(self, chart: Chart) -> BatchNumber {
  chart.batch_of(@signal.measurements.first)
}

pub fn Finding.verdict(self) -> Verdict {
  // **Unusual or out of spec.**
  claim (result is :out_of_spec) == any value in @signal.measurements.values {
    value < @specification.low or value > @specification.high
  }

  is_within = @signal.measurements.values.all(value => @specification.allows(value))
  if is_within { :unusual } else { :out_of_spec }
}

// A standing finding may take new values for its results, or be withdrawn as it is. Nothing else
// about a finding ever changes.
pub fn Finding.may_become(self, later: Finding) -> Bool {
  if @withdrawn_by is not none { return false }
  if later.withdrawn_by is not none { return Finding { ..later, withdrawn_by: none } == self }

  later.signal.is_same_as(@signal)
    and later.signal.measurements.values.size == @signal.measurements.values.size
    and Finding { ..later, signal: @signal } == self
}

// The lists of findings that an engineer can ask for.
pub type FindingFilter = standing | out_of_spec | open | withdrawn

// The lists that a finding's own row decides, which the store keeps an index of under each case's
// name. `open` isn't among them, since it depends on the marks.
pub type Category = standing | out_of_spec | withdrawn

pub fn Finding.matches(self, category: Category) -> Bool {
  match category {
    :standing => @withdrawn_by is none
    :out_of_spec => @withdrawn_by is none and @verdict() is :out_of_spec
    :withdrawn => @withdrawn_by is not none
  }
}
