// Groups a chart's standing findings into episodes. They're worked out as they're read and never
// stored, so they can't fall out of step with the findings, and a write pays nothing for them.
import ./charts { Chart }
import ./findings { Finding, Verdict }
import ./marks
import ./patterns { longest_pattern }
import ./state { State }
import ./units { BatchNumber, Name, Value }

// The lists of episodes that an engineer can ask for.
pub type EpisodeFilter = open | open_or_not

// The batches from `first` through `last`, and a summary of the standing findings that cover them.
pub data Episode {
  first: BatchNumber,
  last: BatchNumber,
  lowest: Value,
  highest: Value,
  numbers: List<Int> = [],  // in no particular order
  verdict: Verdict = :unusual,
  triggers: Map<Text, Int> = Map(),
}

fn Episode.add(edit self, chart: Chart, number: Int, finding: Finding) {
  @first = min(@first, finding.first_batch(chart))
  @last = max(@last, finding.batch)
  for value in finding.signal.measurements.values {
    @lowest = min(@lowest, value)
    @highest = max(@highest, value)
  }

  @numbers.push(number)
  if finding.verdict() is :out_of_spec { @verdict = :out_of_spec }
  @triggers.increment(finding.signal.trigger.label())
}

// Returns none if no standing finding covers the batch.
pub fn covering(state: State, name: Name, chart: Chart, batch: BatchNumber) -> Episode? {
  nearby = state.findings
    .all_by(it => it.standing_at)
    .from((name, batch))
    .before((name, batch + longest_pattern))
    .values()
  found = try nearby.first_where(finding => finding.first_batch(chart) <= batch)
  value = found.signal.measurements.values[0]
  var episode = Episode { first: batch, last: batch, lowest: value, highest: value }

  // Findings come in the order that they end, so one that's past a gap has to wait and see if a
  // later run or trend reaches back over it.
  var waiting = List<(Int, Finding)>()
  for row in state.findings.all_by(it => it.standing_at).under(name).after((name, batch)) {
    finding = row.value()
    if finding.batch > episode.last + longest_pattern { break }
    is_joined = joins(state, name, chart, episode.last, finding.first_batch(chart))
    waiting.push((row.key().1, finding))
    if not is_joined { continue }
    for (number, member) in waiting { episode.add(chart, number, member) }
    waiting.clear()
  }

  earlier = state.findings.all_by(it => it.standing_at).under(name).through((name, batch))
  for row in earlier.reversed() {
    finding = row.value()
    if not joins(state, name, chart, finding.batch, episode.first) { break }
    episode.add(chart, row.key().1, finding)
  }

  episode
}

// Returns whether covered batches that run up to `end` are in one episode with those that run on
// from `start`. No standing finding spans a recalibration, so one can only part those that don't
// overlap.
fn joins(state: State, name: Name, chart: Chart, end: BatchNumber, start: BatchNumber) -> Bool {
  if start != end + 1 { return start <= end }
  first = chart.first_result_of(start)
  state.recalibrations_between(name, first, first + chart.batch_size - 1).is_empty()
}

// Returns up to `limit` episodes that begin above the batch `after`, in order.
pub fn list(
  state: State,
  name: Name,
  filter: EpisodeFilter,
  after: Int,
  limit: Int,
) -> List<Episode> {
  chart = state.chart(name)
  open: List<BatchNumber> = if filter is :open { ends_of_open_findings(state, name) } else { [] }
  var episodes = List<Episode>(), done = after
  while episodes.size < limit {
    next = match filter {
      :open => open.get(open.partition_point(batch => batch <= done))
      :open_or_not => next_end(state, name, done)
    }

    batch = next else break
    episode =
      covering(state, name, chart, batch) else panic("a finding covers the batch where it ends")
    done = episode.last
    if episode.first > after { episodes.push(episode) }
  }

  episodes
}

// Returns them in order.
fn ends_of_open_findings(state: State, name: Name) -> List<BatchNumber> {
  var batches = List<BatchNumber>()
  marks.scan_open(state, name, 0, (_, finding) => {
    batches.push(finding.batch)
    true
  })

  batches.sorted()
}

// Returns the first batch above `after` at which a standing finding ends.
fn next_end(state: State, name: Name, after: Int) -> BatchNumber? {
  later = state.findings.all_by(it => it.standing_at).under(name).after((name, after))
  later.limit(1).values().first()?.batch
}
