// Compares the commands with a slow model, which works out every finding from scratch after each
// step. The model calls none of the program's code, and counts in whole millionths.
import random
import ./helpers { send, state_after }
import ./state { State }

const million = 1_000_000
const tolerance = 12  // The specification is this far on each side of 0.

data Band { starts: Int, center: Int, margin: Int, least_range: Int, most_range: Int }

data Model {
  size: Int,
  values: Map<Int, Int> = Map(),
  recalibrations: List<Int> = [],
  bands: List<Band> = [],
}

// Rounds to the nearest whole number, and a half to the even one.
fn divide(a: Int, b: Int) -> Int {
  (down, twice_left) = (a.floor_div(b), 2 * a.floor_mod(b))
  if twice_left > b or (twice_left == b and down % 2 != 0) { down + 1 } else { down }
}

fn Model.values_of(self, first: Int, last: Int) -> List<Int>? {
  var values = List<Int>()
  for number in first..=last { values.push(try @values.get(number)) }
  values
}

// Returns a complete batch's mean and range.
fn Model.figures(self, batch: Int) -> (Int, Int)? {
  values = (try @values_of((batch - 1) * @size + 1, batch * @size)).sorted()
  (divide(values.sum() * million, @size), (values[@size - 1] - values[0]) * million)
}

fn Model.last_batch(self) -> Int { (@values.keys().max() else 0) / @size }

// Returns false if the period can't be approved.
fn Model.approve(edit self, first: Int) -> Bool {
  var means = 0, ranges = 0, starts = first
  for batch in first..first + 20 {
    (mean, range) = @figures(batch) else return false
    means += mean
    ranges += range
  }

  if not @bands.is_empty() {
    for batch in 1..=@last_batch() {
      if @figures(batch) is not none { starts = batch + 1 }
    }
  }

  (a2, d3, d4) = match @size {
    2 => (1880, 0, 3267)
    3 => (1023, 0, 2574)
    else => (419, 76, 1924)
  }

  mean_range = divide(ranges, 20)
  @bands.push(Band {
    starts,
    center: divide(means, 20),
    margin: divide(mean_range * a2, 1000),
    least_range: divide(mean_range * d3, 1000),
    most_range: divide(mean_range * d4, 1000),
  })

  true
}

fn Model.describe(self, trigger: Str, first: Int, last: Int) -> Text {
  values = @values_of(first, last) else panic("a finding's results have all arrived")
  verdict = if values.any(value => value.abs() > tolerance) { "out-of-spec" } else { "unusual" }
  "{trigger} {verdict} {first}..{last} {values.map(value => "{value}").join(",")}"
}

fn Model.findings(self) -> List<Text> {
  var found = List<Text>()
  for number, value in @values {
    if value.abs() > tolerance { found.push(@describe("result-out-of-spec", number, number)) }
  }

  // Each of these counts the batches in a row, up to the present one.
  var above = 0, below = 0, rising = 0, falling = 0, previous_mean = 0
  for batch in 1..=@last_batch() {
    (first, last) = ((batch - 1) * @size + 1, batch * @size)
    (some((mean, range)), some(band)) = (
      @figures(batch),
      @bands.last_where(b => b.starts <= batch),
    ) else {
      above = 0
      below = 0
      rising = 0
      falling = 0
      continue
    }

    above = if mean > band.center { above + 1 } else { 0 }
    below = if mean < band.center { below + 1 } else { 0 }
    rising = if mean > previous_mean { rising + 1 } else { 1 }
    falling = if mean < previous_mean { falling + 1 } else { 1 }
    previous_mean = mean

    for (trigger, is_hit) in [
      ("mean-above-limit", mean - band.center > band.margin),
      ("mean-below-limit", band.center - mean > band.margin),
      ("range-above-limit", range > band.most_range),
      ("range-below-limit", range < band.least_range),
    ] {
      if is_hit { found.push(@describe(trigger, first, last)) }
    }

    for (trigger, count, needed) in [
      ("run-above-center", above, 9),
      ("run-below-center", below, 9),
      ("trend-up", rising, 6),
      ("trend-down", falling, 6),
    ] {
      start = last - needed * @size + 1
      if count >= needed and not @recalibrations.any(number => start < number <= last) {
        found.push(@describe(trigger, start, last))
      }
    }
  }

  found
}

fn field(line: Str, index: Int) -> Text { line.words().get(index)?.cut('=').1 else "" }

// Reads every finding as an engineer would, and describes the standing ones as the model does.
fn reported(edit state: State) -> List<Text> {
  var found = List<Text>(), after = "0"
  loop {
    page = send(edit state, "FINDINGS m standing {after}")
    if page == "OK 0" { return found }
    for line in page.lines()[1..] {
      after = field(line, 0)
      report = send(edit state, "FINDING m {after}")
      values = report.lines().filter(it => it.starts_with("result=")).map(it => field(it, 1))
      found.push("{field(line, 1)} {field(line, 2)} {field(line, 3)} {values.join(",")}")
    }
  }
}

// Returns the results of a machine that's steady, and then wanders, shifts and gets noisy.
fn simulate_machine(edit rng: random.Rng, size: Int) -> List<Int> {
  var values = List<Int>.filled_by(22 * size, i => i % 2 * 4 + rng.below(2) - 2)
  for _ in 0..3 {
    (level, slope, noise) = (rng.below(9) - 4, rng.below(3) - 1, [1, 2, 2, 3, 20][rng.below(5)])
    for i in 0..(5 + rng.below(7)) * size {
      values.push(level + slope * (i / size) + rng.below(noise) - noise / 2)
    }
  }

  values
}

// Takes a random step in the model, and returns the request that should do the same.
fn Model.step(edit self, edit rng: random.Rng, edit unsent: List<(Int, List<Int>)>) -> Text? {
  number = 20 * @size + rng.below(25 * @size) - if rng.below(5) == 0 { 19 * @size } else { 0 }
  match rng.below(10) {
    0 => {
      @recalibrations.push(number)
      "RECALIBRATE m {number} service"
    }
    1 | 2 => {
      (from, to) = (try @values.get(number), rng.below(31) - 15)
      @values[number] = to
      "CORRECT m {number} {from} {to} typo"
    }
    3 => {
      first = 1 + rng.below(if @bands.is_empty() { 3 } else { 20 })
      if @approve(first) { "APPROVE m {first} {first + 19}" } else { none }
    }
    else => {
      if unsent.is_empty() { return none }
      (first, values) = unsent.remove(rng.below(min(unsent.size, 2)))
      for offset, value in values { @values[first + offset] = value }
      "RESULT m {first} {values.map(value => "{value}").join(" ")}"
    }
  }
}

// Returns the triggers and the kinds of withdrawal that the run came across.
fn compare_with_model(seed: Int, size: Int) -> Set<Text> {
  var rng = random.new(seed), model = Model { size }, seen = Set<Text>()
  var state = state_after(["CHART m {size} -{tolerance} {tolerance}"])

  var unsent = List<(Int, List<Int>)>(), next = 1, values = simulate_machine(edit rng, size)
  while not values.is_empty() {
    count = min(if next == 1 { 21 * size } else { 1 + rng.below(4 * size) }, values.size)
    unsent.push((next, copy values[..count]))
    values.remove_range(0, count)
    next += count
  }

  var before = List<Text>()
  for _ in 0..50 {
    request = model.step(edit rng, edit unsent) else continue
    reply = send(edit state, request)
    expected = model.findings()
    expect reported(edit state).sorted() == expected.sorted()

    // A finding whose pattern is still there isn't withdrawn and raised again.
    now = expected.map(it => "{it.words().get(0) else ""} {it.words().get(2) else ""}")
    (raised, withdrawn) = (now.count(it => not before.has(it)), before.count(it => not now.has(it)))
    expect "{reply} ".starts_with("OK raised={raised} withdrawn={withdrawn} ")
    before = now

    for finding in expected { seen.add(finding.cut(' ').0) }
    if withdrawn > 0 { seen.add("withdrawn by {request.cut(' ').0}") }
  }

  seen
}

test "the findings are just the model's, over runs that reach every trigger and withdrawal" {
  set_time_limit(120s)
  var seen = Set<Text>()
  for seed in 0..150 { seen.add_all(compare_with_model(seed, [2, 3, 7][seed % 3])) }

  expect seen.keys().sorted() == [
    "mean-above-limit",
    "mean-below-limit",
    "range-above-limit",
    "range-below-limit",
    "result-out-of-spec",
    "run-above-center",
    "run-below-center",
    "trend-down",
    "trend-up",
    "withdrawn by CORRECT",
    "withdrawn by RECALIBRATE",
  ]
}
