// The text of the replies to commands and queries. rejection.stet has that of a refusal.
import ./baselines
import ./batches { Batch }
import ./charts { Chart }
import ./episodes { Episode }
import ./findings { Finding }
import ./history { Acknowledgement, Correction, Entry, Recalibration }
import ./limits { Limits }
import ./marks
import ./patterns { Measurements }
import ./review { Tally }
import ./spans
import ./state { Baseline, FindingKey, State }
import ./statistics { Sample, mean, range }
import ./units { BatchNumber, Name, show }

// ## Whole replies

pub const created = "OK"

pub fn reviewed(tally: Tally) -> Text { "OK raised={tally.raised} withdrawn={tally.withdrawn}" }

pub fn approved(tally: Tally, baseline: Baseline) -> Text {
  "{reviewed(tally)} {baseline_line(baseline)}"
}

pub fn corrected(state: State, name: Name, tally: Tally) -> Text {
  reviewed(tally) + outdated_suffix(state, name)
}

pub fn acknowledged(count: Int) -> Text { "OK acknowledged={count}" }

pub fn status(state: State, name: Name) -> Text { "OK {status_line(state, name)}" }

pub fn listing(lines: [Text]) -> Text {
  var reply = "OK {lines.size}"
  for line in lines { reply.add("\n{line}") }
  reply
}

// ## Their lines

pub fn status_line(state: State, name: Name) -> Text {
  chart = state.chart(name)
  complete = state.batches.count_by(it => it.complete, name)
  [
    "chart={name}",
    "batch-size={chart.batch_size}",
    "spec={show(chart.specification.low)}..{show(chart.specification.high)}",
    "last-result={state.last_result(name, chart)}",
    "complete-batches={complete}",
    "incomplete-batches={state.batches.count_under(name) - complete}",
    "missing-batches={state.count_missing_batches(name)}",
    "baseline={state.latest_baseline(name).map(baseline => "{baseline.number}") else "none"}",
    "standing={state.count_findings(name, :standing)}",
    "out-of-spec={state.count_findings(name, :out_of_spec)}",
    "open={marks.count_open(state, name)}",
    "open-out-of-spec={marks.count_open_out_of_spec(state, name)}",
  ].join(" ") + outdated_suffix(state, name)
}

// Returns the field that ends a line while the chart's latest baseline is outdated, or else "".
fn outdated_suffix(state: State, name: Name) -> Text {
  outdated = baselines.latest_if_outdated(state, name) else return ""
  " outdated-baseline={outdated.number}"
}

pub fn batch_line(chart: Chart, number: BatchNumber, batch: Batch) -> Text {
  first = chart.first_result_of(number)
  values = batch.slots.map(slot => slot.map(reading => show(reading.value)) else "?").join(",")
  line = "batch={number} results={first}..{first + chart.batch_size - 1} values={values}"
  sample = batch.sample() else return line
  "{line} {sample_fields(sample)}"
}

fn sample_fields(sample: Sample) -> Text { "mean={show(mean(sample))} range={show(range(sample))}" }

pub fn baseline_line(baseline: Baseline) -> Text {
  Baseline { number, period, starts, limits, left_out } = baseline
  line =
    "baseline={number} period={period.first}..{period.last} starts={starts} {limit_fields(limits)}"
  if left_out.is_empty() { return line }
  "{line} without={left_out.map(batch => "{batch}").join(",")}"
}

fn limit_fields(limits: Limits) -> Text {
  [
    "center={show(limits.center)}",
    "mean-limits={show(limits.lower)}..{show(limits.upper)}",
    "range-limits={show(limits.range_lower)}..{show(limits.range_upper)}",
  ].join(" ")
}

pub fn finding_line(state: State, key: FindingKey, finding: Finding) -> Text {
  measurements = finding.signal.measurements
  line = [
    "finding={key.1}",
    "trigger={finding.signal.trigger.label()}",
    "verdict={finding.verdict().label}",
    "results={measurements.first}..{measurements.last()}",
    "raised={finding.raised}",
    "status={if finding.matches(:standing) { "standing" } else { "withdrawn" }}",
  ].join(" ")
  mark = marks.mark_of(state, key) else return line
  "{line} acknowledged={mark.entry}"
}

// Lists each of a finding's batches with the limits that it was judged by, and then its results.
// What withdrew or acknowledged it comes last.
pub fn finding_in_full(
  state: State,
  chart: Chart,
  key: FindingKey,
  finding: Finding,
) -> List<Text> {
  name = key.0
  Measurements { first, values } = finding.signal.measurements

  var lines: List<Text> = [finding_line(state, key, finding)]
  for offset, value in values {
    result_number = first + offset
    if finding.signal.trigger is :pattern(_) and chart.position_of(result_number) == 0 {
      sample = copy values[offset..offset + chart.batch_size]
      lines.push(point_line(state, name, chart.batch_of(result_number), sample))
    }

    side = if finding.specification.allows(value) { "within" } else { "outside" }
    lines.push("result={result_number} value={show(value)} spec={side}")
  }

  if (finding.withdrawn_by else marks.mark_of(state, key)?.entry) is some(cause) {
    entry = state.history.get((name, cause)) else panic("entries are never removed")
    lines.push(entry_line(cause, entry))
  }

  lines
}

fn point_line(state: State, name: Name, batch: BatchNumber, sample: Sample) -> Text {
  baseline = state.baseline_for(name, batch) else panic("a pattern's batches have a baseline")
  "batch={batch} {sample_fields(sample)} baseline={baseline.number} {limit_fields(baseline.limits)}"
}

pub fn episode_line(state: State, name: Name, episode: Episode) -> Text {
  Episode { first, last, lowest, highest, numbers, verdict, triggers } = episode
  latest = numbers.max() else panic("an episode has a finding")
  [
    "batches={first}..{last}",
    "findings={numbers.size}",
    "open={spans.count(marks.unmarked(state, name, spans.group(numbers.sorted())))}",
    "latest={latest}",
    "verdict={verdict.label}",
    "values={show(lowest)}..{show(highest)}",
    "triggers={triggers.map((label, count) => "{label}:{count}").sorted().join(",")}",
  ].join(" ")
}

// A note runs to the end of its line.
pub fn entry_line(number: Int, entry: Entry) -> Text {
  event = match entry.event {
    :created => "created"
    :approved(baseline) => "approved baseline={baseline}"
    :corrected(Correction { result_number, from, to, reason }) =>
      "corrected result={result_number} from={show(from)} to={show(to)} note={reason}"
    :recalibrated(Recalibration { before_result, note }) =>
      "recalibrated before-result={before_result} note={note}"
    :acknowledged(Acknowledgement { batches, latest, note }, count) => "acknowledged batches={batches.first}..{batches.last} latest={latest} findings={count} note={note}"
  }

  "entry={number} at={entry.stamp.at} by={entry.stamp.by} event={event}"
}
