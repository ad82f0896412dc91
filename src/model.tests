// Compares the commands with a slow model, which works out every finding from scratch after each
// step. The model calls none of the program's code, and counts in whole millionths.
import random
import ./helpers { send }
import ./state { State }

const million = 1_000_000

data Band { starts: Int, center: Int, margin: Int, least_range: Int, most_range: Int }

// One chart, whose specification is from `low` to `high`.
data Model {
  name: Text,
  size: Int,
  low: Int,
  high: Int,
  values: Map<Int, Int> = Map(),
  recalibrations: List<Int> = [],
  bands: List<Band> = [],
}

// A2, D3 and D4 in thousandths, for batches of 2 to 10.
const a2 = [1880, 1023, 729, 577, 483, 419, 373, 337, 308]
const d3 = [0, 0, 0, 0, 0, 76, 136, 184, 223]
const d4 = [3267, 2574, 2282, 2114, 2004, 1924, 1864, 1816, 1777]

fn decimal(millionths: Int) -> Text {
  (whole, part) = (millionths.abs() / million, millionths.abs() % million)
  digits = "{if millionths < 0 { "-" } else { "" }}{whole}.{part.zero_pad(6)}"
  digits.without_trailing_zeros()
}

// Rounds to the nearest whole number, and a half to the even one.
fn divide(a: Int, b: Int) -> Int {
  (down, twice_left) = (a.floor_div(b), 2 * a.floor_mod(b))
  if twice_left > b or (twice_left == b and down % 2 != 0) { down + 1 } else { down }
}

fn Model.values_of(self, first: Int, last: Int) -> List<Int>? {
  var values = List<Int>()
  for number in first..=last { values.push(try @values.get(number)) }
  values
}

// Returns a complete batch's mean and range.
fn Model.figures(self, batch: Int) -> (Int, Int)? {
  values = (try @values_of((batch - 1) * @size + 1, batch * @size)).sorted()
  (divide(values.sum(), @size), values[@size - 1] - values[0])
}

fn Model.last_batch(self) -> Int { (@values.keys().max() else 0) / @size }

// Returns false if the period can't be approved.
fn Model.approve(edit self, first: Int, last: Int) -> Bool {
  var means = 0, ranges = 0, starts = first
  for batch in first..=last {
    (mean, range) = @figures(batch) else return false
    means += mean
    ranges += range
  }

  if not @bands.is_empty() {
    for batch in 1..=@last_batch() {
      if @figures(batch) is not none { starts = batch + 1 }
    }
  }

  count = last - first + 1
  mean_range = divide(ranges, count)
  margin = divide(mean_range * a2[@size - 2], 1000)
  if margin == 0 { return false }
  @bands.push(Band {
    starts,
    center: divide(means, count),
    margin,
    least_range: divide(mean_range * d3[@size - 2], 1000),
    most_range: divide(mean_range * d4[@size - 2], 1000),
  })

  true
}

fn Model.is_outside(self, value: Int) -> Bool { value < @low or value > @high }

fn Model.describe(self, trigger: Str, first: Int, last: Int) -> Text {
  values = @values_of(first, last) else panic("a finding's results have all arrived")
  verdict = if values.any(value => @is_outside(value)) { "out-of-spec" } else { "unusual" }
  "{trigger} {verdict} {first}..{last} {values.map(decimal).join(",")}"
}

fn Model.findings(self) -> List<Text> {
  var found = List<Text>()
  for number, value in @values {
    if @is_outside(value) { found.push(@describe("result-out-of-spec", number, number)) }
  }

  // Each of these counts the batches in a row, up to the present one.
  var above = 0, below = 0, rising = 0, falling = 0, previous_mean = 0
  for batch in 1..=@last_batch() {
    (first, last) = ((batch - 1) * @size + 1, batch * @size)
    (some((mean, range)), some(band)) = (
      @figures(batch),
      @bands.last_where(b => b.starts <= batch),
    ) else {
      above = 0
      below = 0
      rising = 0
      falling = 0
      continue
    }

    above = if mean > band.center { above + 1 } else { 0 }
    below = if mean < band.center { below + 1 } else { 0 }
    rising = if mean > previous_mean { rising + 1 } else { 1 }
    falling = if mean < previous_mean { falling + 1 } else { 1 }
    previous_mean = mean

    for (trigger, is_hit) in [
      ("mean-above-limit", mean - band.center > band.margin),
      ("mean-below-limit", band.center - mean > band.margin),
      ("range-above-limit", range > band.most_range),
      ("range-below-limit", range < band.least_range),
    ] {
      if is_hit { found.push(@describe(trigger, first, last)) }
    }

    for (trigger, count, needed) in [
      ("run-above-center", above, 9),
      ("run-below-center", below, 9),
      ("trend-up", rising, 6),
      ("trend-down", falling, 6),
    ] {
      start = last - needed * @size + 1
      if count >= needed and not @recalibrations.any(number => start < number <= last) {
        found.push(@describe(trigger, start, last))
      }
    }
  }

  found
}

fn field(line: Str, index: Int) -> Text { line.words().get(index)?.cut('=').1 else "" }

// Reads every finding as an engineer would, and describes the standing ones as the model does.
fn reported(edit state: State, name: Str) -> List<Text> {
  var found = List<Text>(), after = "0"
  loop {
    page = send(edit state, "FINDINGS {name} standing {after}")
    if page == "OK 0" { return found }
    for line in page.lines()[1..] {
      after = field(line, 0)
      report = send(edit state, "FINDING {name} {after}")
      values = report.lines().filter(it => it.starts_with("result=")).map(it => field(it, 1))
      found.push("{field(line, 1)} {field(line, 2)} {field(line, 3)} {values.join(",")}")
    }
  }
}

// A machine reads `origin` plus a whole number of ticks. Coarse ticks give ties, and ticks of a
// millionth make the rounding matter.
data Scale { origin: Int, tick: Int }

const scales: List<Scale> = [
  Scale { origin: 0, tick: million },
  Scale { origin: -3, tick: 1 },
  Scale { origin: 2_718_281, tick: 31_417 },
  Scale { origin: -900_000_000 * million, tick: 999_999 * million + 1 },
]

fn Scale.value(self, ticks: Int) -> Int { @origin + ticks * @tick }

// Returns the ticks of a machine that's steady, and then wanders, shifts and gets noisy.
fn simulate_machine(edit rng: random.Rng, size: Int) -> List<Int> {
  var ticks = List<Int>.filled_by(22 * size, i => i % 2 * 4 + rng.below(2) - 2)
  for _ in 0..3 {
    (level, slope, noise) = (rng.below(9) - 4, rng.below(3) - 1, [1, 2, 2, 3, 20][rng.below(5)])
    for i in 0..(5 + rng.below(7)) * size {
      ticks.push(level + slope * (i / size) + rng.below(noise) - noise / 2)
    }
  }

  ticks
}

// A machine under test. `unsent` has the lines that its rig has yet to send, each as its first
// number and its values.
data Machine { model: Model, scale: Scale, unsent: List<(Int, List<Int>)> }

fn Machine.new(edit rng: random.Rng, name: Str, size: Int) -> Machine {
  scale = scales[rng.below(scales.size)]
  var values = simulate_machine(edit rng, size).map(ticks => scale.value(ticks))
  var unsent = List<(Int, List<Int>)>(), next = 1
  while not values.is_empty() {
    count = min(if next == 1 { 21 * size } else { 1 + rng.below(4 * size) }, values.size)
    unsent.push((next, copy values[..count]))
    values.remove_range(0, count)
    next += count
  }

  (low, high) = (scale.value(-10 - rng.below(4)), scale.value(10 + rng.below(4)))
  Machine { model: Model { name, size, low, high }, scale, unsent }
}

// Takes a random step in the model, and returns the request that should do the same.
fn Machine.step(edit self, edit rng: random.Rng) -> Text? {
  (name, size) = (@model.name, @model.size)
  number = 20 * size + rng.below(25 * size) - if rng.below(5) == 0 { 19 * size } else { 0 }
  match rng.below(10) {
    0 => {
      @model.recalibrations.push(number)
      "RECALIBRATE {name} {number} service"
    }
    1 | 2 => {
      (from, to) = (try @model.values.get(number), @scale.value(rng.below(31) - 15))
      @model.values[number] = to
      "CORRECT {name} {number} {decimal(from)} {decimal(to)} typo"
    }
    3 => {
      first = 1 + rng.below(if @model.bands.is_empty() { 3 } else { 20 })
      last = first + 19 + if rng.below(2) == 0 { 0 } else { rng.below(12) }
      if @model.approve(first, last) { "APPROVE {name} {first} {last}" } else { none }
    }
    else => {
      if @unsent.is_empty() { return none }
      (first, values) = @unsent.remove(rng.below(min(@unsent.size, 2)))
      for offset, value in values { @model.values[first + offset] = value }
      "RESULT {name} {first} {values.map(decimal).join(" ")}"
    }
  }
}

fn Model.triggers_and_results(self) -> List<Text> {
  @findings().map(it => "{it.words().get(0) else ""} {it.words().get(2) else ""}")
}

fn Model.expect_same_as(self, edit state: State) {
  expect reported(edit state, @name).sorted() == @findings().sorted()
}

// Runs two charts in one store, where one's name begins the other's. Returns the triggers and the
// kinds of withdrawal that the run came across.
fn compare_with_model(seed: Int, sizes: (Int, Int)) -> Set<Text> {
  var rng = random.new(seed), state = State {}, seen = Set<Text>()
  var machines = [Machine(edit rng, "m", sizes.0), Machine(edit rng, "m2", sizes.1)]
  for machine in machines {
    Model { name, size, low, high, .. } = machine.model
    expect send(edit state, "CHART {name} {size} {decimal(low)} {decimal(high)}") == "OK"
  }

  for _ in 0..100 {
    edit machine = machines[rng.below(2)]
    before = machine.model.triggers_and_results()
    request = machine.step(edit rng) else continue
    reply = send(edit state, request)
    machine.model.expect_same_as(edit state)

    // A finding whose pattern is still there isn't withdrawn and raised again.
    now = machine.model.triggers_and_results()
    (raised, withdrawn) = (now.count(it => not before.has(it)), before.count(it => not now.has(it)))
    expect "{reply} ".starts_with("OK raised={raised} withdrawn={withdrawn} ")

    for finding in now { seen.add(finding.cut(' ').0) }
    if withdrawn > 0 { seen.add("withdrawn by {request.cut(' ').0}") }
  }

  // Neither chart was disturbed by the other's last steps.
  for machine in machines { machine.model.expect_same_as(edit state) }
  seen
}

test "the findings are just the model's, over runs that reach every trigger and withdrawal" {
  set_time_limit(120s)
  var seen = Set<Text>()
  for seed in 0..81 {
    seen.add_all(compare_with_model(seed, (2 + seed % 9, 2 + seed / 9)))
  }

  expect seen.keys().sorted() == [
    "mean-above-limit",
    "mean-below-limit",
    "range-above-limit",
    "range-below-limit",
    "result-out-of-spec",
    "run-above-center",
    "run-below-center",
    "trend-down",
    "trend-up",
    "withdrawn by CORRECT",
    "withdrawn by RECALIBRATE",
  ]
}
