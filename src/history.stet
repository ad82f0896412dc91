// The record of what engineers did to a chart.
import ./charts { Period }
import ./units { Name, Note, ResultNumber, Value }

// Who sent a command, and when it was carried out.
pub data Stamp { by: Name, at: Moment }

pub data Correction { result_number: ResultNumber, from: Value, to: Value, reason: Note }

// The machine was recalibrated just before it measured this result.
pub data Recalibration { before_result: ResultNumber, note: Note }

// An engineer has dealt with the findings that lie wholly within these batches, up to the number
// `latest`.
pub data Acknowledgement { batches: Period, latest: Int, note: Note }

pub type Event =
  | created
  | approved(baseline: Int)
  | corrected(Correction)
  | recalibrated(Recalibration)
  | acknowledged(request: Acknowledgement, findings: Int)

pub data Entry { stamp: Stamp, event: Event }

pub fn Entry.changed(self, from: Value, to: Value) -> Bool {
  @event is :corrected(correction) and correction.from == from and correction.to == to
}
