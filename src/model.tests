// A slow model of one chart, which works out every finding from scratch after each request. It
// calls none of the program's code, and counts in whole millionths. comparison.tests runs it.
pub const million = 1_000_000

data Band {
  number: Int,
  period: (Int, Int),
  left_out: Set<Int>,
  starts: Int,
  center: Int,
  margin: Int,
  least_range: Int,
  most_range: Int,
}

// A trigger in the results from `first` through `last`.
data Hit { trigger: Text, first: Int, last: Int }

// A hit that has been reported. `withdrawn_by` is a line of the history, and `acknowledged_by` is
// the number of one.
data Report {
  hit: Hit,
  values: List<Int>,
  raised: Moment,
  withdrawn_by: Text? = none,
  acknowledged_by: Int? = none,
}

// The chart's specification is from `low` to `high`.
pub type Model {
  pub readonly name: Text,
  pub readonly size: Int,
  pub readonly low: Int,
  pub readonly high: Int,
  pub readonly sent: Map<Int, Int> = Map(),
  pub readonly values: Map<Int, Int> = Map(),
  pub readonly history: List<Text> = [],
  pub now: Moment = Moment.epoch(),
  confirmed_corrections: Set<(Text, Int, Int, Int)> = Set(),
  recalibrations: List<Int> = [],
  bands: List<Band> = [],
  reports: List<Report> = [],
}

pub fn Model.new(name: Str, size: Int, low: Int, high: Int) -> Model {
  var model = Model { name, size, low, high }
  model.log("created")
  model
}

// A2, D3 and D4 in thousandths, for batches of 2 to 10.
const a2 = [1880, 1023, 729, 577, 483, 419, 373, 337, 308]
const d3 = [0, 0, 0, 0, 0, 76, 136, 184, 223]
const d4 = [3267, 2574, 2282, 2114, 2004, 1924, 1864, 1816, 1777]

pub fn decimal(millionths: Int) -> Text {
  (whole, part) = (millionths.abs() / million, millionths.abs() % million)
  digits = "{if millionths < 0 { "-" } else { "" }}{whole}.{part.zero_pad(6)}"
  digits.without_trailing_zeros()
}

// Rounds to the nearest whole number, and a half to the even one.
fn divide(a: Int, b: Int) -> Int {
  (down, twice_left) = (a.floor_div(b), 2 * a.floor_mod(b))
  if twice_left > b or (twice_left == b and down % 2 != 0) { down + 1 } else { down }
}

fn Model.values_of(self, first: Int, last: Int) -> List<Int>? {
  var values = List<Int>()
  for number in first..=last { values.push(try @values.get(number)) }
  values
}

// Returns the mean and the range.
fn figures_of(values: [Int]) -> (Int, Int) {
  ordered = values.sorted()
  (divide(values.sum(), values.size), ordered[values.size - 1] - ordered[0])
}

// Returns none unless the batch is complete.
fn Model.figures(self, batch: Int) -> (Int, Int)? {
  figures_of(try @values_of((batch - 1) * @size + 1, batch * @size))
}

fn Model.band_for(self, batch: Int) -> Band? { @bands.last_where(band => band.starts <= batch) }

pub fn Model.last_result(self) -> Int { @values.keys().max() else 0 }

fn Model.last_batch(self) -> Int { @last_result() / @size }

fn Model.is_outside(self, value: Int) -> Bool { value < @low or value > @high }

fn Model.hits(self) -> List<Hit> {
  var found = List<Hit>()
  for number, value in @values {
    if not @is_outside(value) { continue }
    found.push(Hit { trigger: "result-out-of-spec", first: number, last: number })
  }

  // Each of these counts the batches in a row, up to the present one.
  var above = 0, below = 0, rising = 0, falling = 0, previous_mean = 0
  for batch in 1..=@last_batch() {
    (first, last) = ((batch - 1) * @size + 1, batch * @size)
    (some((mean, range)), some(band)) = (@figures(batch), @band_for(batch)) else {
      above = 0
      below = 0
      rising = 0
      falling = 0
      continue
    }

    above = if mean > band.center { above + 1 } else { 0 }
    below = if mean < band.center { below + 1 } else { 0 }
    rising = if mean > previous_mean { rising + 1 } else { 1 }
    falling = if mean < previous_mean { falling + 1 } else { 1 }
    previous_mean = mean

    for (trigger, is_hit) in [
      ("mean-above-limit", mean - band.center > band.margin),
      ("mean-below-limit", band.center - mean > band.margin),
      ("range-above-limit", range > band.most_range),
      ("range-below-limit", range < band.least_range),
    ] {
      if is_hit { found.push(Hit { trigger, first, last }) }
    }

    for (trigger, count, needed) in [
      ("run-above-center", above, 9),
      ("run-below-center", below, 9),
      ("trend-up", rising, 6),
      ("trend-down", falling, 6),
    ] {
      start = last - needed * @size + 1
      if count >= needed and not @recalibrations.any(number => start < number <= last) {
        found.push(Hit { trigger, first: start, last })
      }
    }
  }

  found
}

// ## Requests, which each return the reply that they should get

pub fn Model.record(edit self, first: Int, values: [Int], is_by_rig: Bool) -> Text {
  for offset, value in values {
    if @sent.get(first + offset) is some(earlier) and earlier != value { return "ERR conflict" }
  }

  if is_by_rig and first - @last_result() > 1_000 { return "ERR too_far_ahead" }
  for offset, value in values {
    if @sent.has(first + offset) { continue }
    @sent[first + offset] = value
    @values[first + offset] = value
  }

  @settle()
}

pub fn Model.correct(edit self, number: Int, from: Int, to: Int, by: Text) -> Text {
  value = @values.get(number) else return "ERR no_result"
  event = "corrected result={number} from={decimal(from)} to={decimal(to)} note=typo"
  is_done = value == to and (from == to or @history.any(entry => entry.ends_with(event)))
  if not is_done {
    if value != from { return "ERR stale_value" }
    if @confirmed_corrections.has((by, number, from, to)) { return "ERR superseded" }
    @values[number] = to
    @log(event, by)
  }

  @confirmed_corrections.add((by, number, from, to))
  "{@settle()}{@outdated_field()}"
}

pub fn Model.recalibrate(edit self, number: Int) -> Text {
  if @recalibrations.has(number) { return @settle() }
  @recalibrations.push(number)
  @log("recalibrated before-result={number} note=service")
  @settle()
}

// Returns the band that approving this period would add, or none if the period is incomplete.
fn Model.next_band(self, first: Int, last: Int, left_out: Set<Int>) -> Band? {
  var means = 0, ranges = 0, count = 0, starts = first
  for batch in first..=last {
    if left_out.has(batch) { continue }
    (mean, range) = try @figures(batch)
    means += mean
    ranges += range
    count += 1
  }

  if not @bands.is_empty() {
    for batch in 1..=@last_batch() {
      if @figures(batch) is not none { starts = batch + 1 }
    }
  }

  mean_range = divide(ranges, count)
  Band {
    number: @bands.size + 1,
    period: (first, last),
    left_out,
    starts,
    center: divide(means, count),
    margin: divide(mean_range * a2[@size - 2], 1000),
    least_range: divide(mean_range * d3[@size - 2], 1000),
    most_range: divide(mean_range * d4[@size - 2], 1000),
  }
}

pub fn Model.approve(edit self, first: Int, last: Int, without: [Int]) -> Text {
  left_out = Set.of(without)
  count = last - first + 1 - left_out.size
  if count < 20 or last - first > 999 or without.any(batch => batch < first or batch > last) {
    return "ERR bad_period"
  }

  band = @next_band(first, last, left_out) else return "ERR incomplete_period"
  if band.margin == 0 { return "ERR flat_baseline" }
  if @bands.last() is some(latest)
      and latest.period == band.period
      and latest.left_out == band.left_out
      and latest.limits() == band.limits() {
    line = latest.line()
    return "{@settle()} {line}"
  }

  @bands.push(band)
  @log("approved baseline={band.number}")
  "{@settle()} {band.line()}"
}

pub fn Model.acknowledge(edit self, first: Int, last: Int, latest: Int, by: Str) -> Text {
  if first > last { return "ERR bad_arguments" }
  if latest > @reports.size { return "ERR no_finding" }
  request = "acknowledged batches={first}..{last} latest={latest} "
  if @history.any(entry => entry.contains(" by={by} event={request}")) {
    return "OK acknowledged=0"
  }

  var count = 0
  for i in 0..latest {
    Report { hit, withdrawn_by, acknowledged_by, .. } = copy @reports[i]
    is_within = (first - 1) * @size < hit.first and hit.last <= last * @size
    if is_within and withdrawn_by is none and acknowledged_by is none {
      @reports[i].acknowledged_by = @history.size + 1
      count += 1
    }
  }

  if count > 0 { @log("{request}findings={count} note=seen", by) }
  "OK acknowledged={count}"
}

fn Model.log(edit self, event: Str, by: Str = "ann") {
  @history.push("entry={@history.size + 1} at={@now} by={by} event={event}")
}

// A report stands, with the present values, for as long as its hit is found.
fn Model.settle(edit self) -> Text {
  var fresh = @hits(), withdrawn = 0
  for i in 0..@reports.size {
    Report { hit, withdrawn_by, .. } = copy @reports[i]
    if withdrawn_by is not none { continue }
    if fresh.find(hit) is some(at) {
      _ = fresh.remove(at)
      if @reports[i].values != @values_in(hit) { @reports[i].acknowledged_by = none }
      @reports[i].values = @values_in(hit)
    } else {
      @reports[i].acknowledged_by = none
      @reports[i].withdrawn_by = @history.last()
      withdrawn += 1
    }
  }

  for hit in fresh {
    @reports.push(Report { hit, values: @values_in(hit), raised: @now })
  }

  "OK raised={fresh.size} withdrawn={withdrawn}"
}

fn Model.values_in(self, hit: Hit) -> List<Int> {
  @values_of(hit.first, hit.last) else panic("a finding's results have all arrived")
}

// ## What an engineer should read

fn Band.limits(self) -> Text {
  (lower, upper) = (decimal(@center - @margin), decimal(@center + @margin))
  ranges = "{decimal(@least_range)}..{decimal(@most_range)}"
  "center={decimal(@center)} mean-limits={lower}..{upper} range-limits={ranges}"
}

fn Band.line(self) -> Text {
  var line = "baseline={@number} period={@period.0}..{@period.1} starts={@starts} {@limits()}"
  for i, batch in @left_out.keys().sorted() {
    line.add(if i == 0 { " without={batch}" } else { ",{batch}" })
  }

  line
}

// Every batch from the lowest to the highest that has a result is in just one of these counts.
pub fn Model.batch_counts(self) -> Text {
  var arrived = Map<Int, Int>(), complete = 0, incomplete = 0, missing = 0
  for number, _ in @values { arrived.increment(number.ceil_div(@size)) }
  batches = arrived.keys().sorted()
  for i, batch in batches {
    if arrived.get(batch) == @size { complete += 1 } else { incomplete += 1 }
    if i > 0 { missing += batch - batches[i - 1] - 1 }
  }

  "complete-batches={complete} incomplete-batches={incomplete} missing-batches={missing}"
}

// Returns what ends the chart's status and an OK to a correction.
pub fn Model.outdated_field(self) -> Text {
  latest = @bands.last() else return ""
  again =
    @next_band(latest.period.0, latest.period.1, latest.left_out) else panic("it was complete")
  if again.margin != 0 and again.limits() == latest.limits() { return "" }
  " outdated-baseline={latest.number}"
}

pub fn Model.baselines(self) -> List<Text> { @bands.map(band => band.line()) }

// Returns each finding in full, whether it stands or not, but without its number.
pub fn Model.findings(self) -> List<Text> { @reports.map(report => @describe(report)) }

// The findings that one request raises may be numbered in any order, so the model takes the order
// that the program chose.
pub fn Model.number_as(edit self, findings: [Text]) {
  own = @findings()
  @reports = findings.map(finding => @reports[own.find(finding) else panic("the findings differ")])
}

fn Model.describe(self, report: Report) -> Text {
  Report { hit, values, raised, withdrawn_by, acknowledged_by } = report
  verdict = if values.any(value => @is_outside(value)) { "out-of-spec" } else { "unusual" }
  status = if withdrawn_by is none { "standing" } else { "withdrawn" }
  var text = "trigger={hit.trigger} verdict={verdict} results={hit.first}..{hit.last}"
  text.add(" raised={raised} status={status}")
  if acknowledged_by is some(number) { text.add(" acknowledged={number}") }
  for offset, value in values {
    if hit.trigger != "result-out-of-spec" and offset % @size == 0 {
      batch = (hit.first + offset - 1) / @size + 1
      (mean, range) = figures_of(values[offset..offset + @size])
      band = @band_for(batch) else panic("a pattern's batches are judged")
      text.add("\nbatch={batch} mean={decimal(mean)} range={decimal(range)}")
      text.add(" baseline={band.number} {band.limits()}")
    }

    side = if @is_outside(value) { "outside" } else { "within" }
    text.add("\nresult={hit.first + offset} value={decimal(value)} spec={side}")
  }

  if withdrawn_by is some(entry) { text.add("\n{entry}") }
  if acknowledged_by is some(number) { text.add("\n{@history[number - 1]}") }
  text
}

pub data Stretch { first: Int, last: Int, numbers: List<Int>, line: Text }

// Returns the episodes.
pub fn Model.stretches(self) -> List<Stretch> {
  var covering = Map<Int, Set<Int>>()
  for i, report in @reports {
    if report.withdrawn_by is not none { continue }
    for batch in report.hit.first.ceil_div(@size)..=report.hit.last.ceil_div(@size) {
      covering.get_or_insert(batch, Set()).add(i + 1)
    }
  }

  cuts = @recalibrations.map(number => number.ceil_div(@size))
  var stretches = List<Stretch>(), numbers = Set<Int>(), first = 0
  for batch in covering.keys().sorted() {
    if numbers.is_empty() { first = batch }
    numbers.add_all(covering.get(batch) else panic("it's one of the keys"))
    if covering.has(batch + 1) and not cuts.has(batch + 1) { continue }
    stretches.push(@stretch(first, batch, numbers.keys().sorted()))
    numbers = Set()
  }

  stretches
}

fn Model.stretch(self, first: Int, last: Int, numbers: [Int]) -> Stretch {
  reports = numbers.map(number => copy @reports[number - 1])
  values = reports.flat_map(report => report.values).sorted()
  triggers = Set.of(reports.map(report => copy report.hit.trigger)).keys().sorted()
  counts = triggers.map(trigger => "{trigger}:{reports.count(it => it.hit.trigger == trigger)}")
  verdict = if values.any(value => @is_outside(value)) { "out-of-spec" } else { "unusual" }
  var line = "batches={first}..{last} findings={numbers.size}"
  line.add(" open={reports.count(report => report.acknowledged_by is none)}")
  line.add(" latest={numbers[numbers.size - 1]} verdict={verdict}")
  line.add(" values={decimal(values[0])}..{decimal(values[values.size - 1])}")
  Stretch { first, last, numbers, line: "{line} triggers={counts.join(",")}" }
}
