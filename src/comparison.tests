// Sends random requests to both the commands and the model in model.tests, and compares all that an
// engineer can read of the findings after each one.
import random
import ./helpers { send }
import ./model { Model, decimal, million }
import ./state { State }

// A machine reads `origin` plus a whole number of ticks. Coarse ticks give ties, and ticks of a
// millionth make the rounding matter.
data Scale { origin: Int, tick: Int }

const scales: List<Scale> = [
  Scale { origin: 0, tick: million },
  Scale { origin: -3, tick: 1 },
  Scale { origin: 2_718_281, tick: 31_417 },
  Scale { origin: -900_000_000 * million, tick: 999_999 * million + 1 },
]

fn Scale.value(self, ticks: Int) -> Int { @origin + ticks * @tick }

// Returns the ticks of a machine that's steady, and then wanders, shifts and gets noisy.
fn simulate_machine(edit rng: random.Rng, size: Int) -> List<Int> {
  var ticks = List<Int>.filled_by(22 * size, i => i % 2 * 4 + rng.below(2) - 2)
  for _ in 0..3 {
    (level, slope, noise) = (rng.below(9) - 4, rng.below(3) - 1, [1, 2, 2, 3, 20][rng.below(5)])
    for i in 0..(5 + rng.below(7)) * size {
      ticks.push(level + slope * (i / size) + rng.below(noise) - noise / 2)
    }
  }

  ticks
}

// A machine under test. `unsent` has the lines that its rig has yet to send, each as its first
// number and its values.
data Machine { model: Model, scale: Scale, unsent: List<(Int, List<Int>)> }

fn Machine.new(edit rng: random.Rng, name: Str, size: Int) -> Machine {
  scale = scales[rng.below(scales.size)]
  var values = simulate_machine(edit rng, size).map(ticks => scale.value(ticks))
  var unsent = List<(Int, List<Int>)>(), next = 1
  while not values.is_empty() {
    count = min(if next == 1 { 21 * size } else { 1 + rng.below(4 * size) }, values.size)
    unsent.push((next, copy values[..count]))
    values.remove_range(0, count)
    next += count
  }

  (low, high) = (scale.value(-10 - rng.below(4)), scale.value(10 + rng.below(4)))
  Machine { model: Model(name, size, low, high), scale, unsent }
}

// Takes a random step in the model. Returns the request that should do the same, and its reply.
fn Machine.step(edit self, edit rng: random.Rng) -> (Text, Text)? {
  (name, size) = (@model.name, @model.size)
  number = 20 * size + rng.below(25 * size) - if rng.below(5) == 0 { 19 * size } else { 0 }
  match rng.below(10) {
    0 => ("RECALIBRATE {name} {number} service", @model.recalibrate(number))
    1 | 2 => {
      (from, to) = (try @model.values.get(number), @scale.value(rng.below(31) - 15))
      (
        "CORRECT {name} {number} {decimal(from)} {decimal(to)} typo",
        @model.correct(number, from, to),
      )
    }
    3 => {
      first = 1 + rng.below(if @model.baselines().is_empty() { 3 } else { 20 })
      last = first + 19 + if rng.below(2) == 0 { 0 } else { rng.below(12) }
      ("APPROVE {name} {first} {last}", @model.approve(first, last))
    }
    else => {
      if @unsent.is_empty() { return none }
      (first, values) = @unsent.remove(rng.below(min(@unsent.size, 2)))
      ("RESULT {name} {first} {values.map(decimal).join(" ")}", @model.record(first, values))
    }
  }
}

fn field(line: Str, index: Int) -> Text { line.words().get(index)?.cut('=').1 else "" }

// Returns the lines of all of a listing's pages.
fn listing(edit state: State, request: Str) -> List<Text> {
  var lines = List<Text>()
  loop {
    page = send(edit state, "{request} {lines.last().map(line => field(line, 0)) else "0"}")
    if page == "OK 0" { return lines }
    for line in page.lines()[1..] { lines.push(line) }
  }
}

// Reads every finding in full, in the order of their numbers.
fn read_findings(edit state: State, name: Str) -> List<Text> {
  var findings = List<Text>()
  loop {
    reply = send(edit state, "FINDING {name} {findings.size + 1}")
    if reply == "ERR no_finding" { return findings }
    findings.push(reply.cut('\n').1 else "")
  }
}

// Returns the first line of each finding.
fn expect_same(model: Model, edit state: State) -> List<Text> {
  name = model.name
  expect listing(edit state, "BASELINES {name}") == model.baselines()
  expect listing(edit state, "HISTORY {name}") == model.history

  // The findings that one request raises may be numbered in any order.
  findings = read_findings(edit state, name)
  unnumbered = findings.map(finding => copy (finding.cut(' ').1 else ""))
  expect unnumbered.sorted() == model.findings().sorted()

  heads = findings.map(finding => "{finding.cut('\n').0}")
  standing = heads.filter(head => field(head, 5) == "standing")
  expect listing(edit state, "FINDINGS {name} standing") == standing
  expect listing(edit state, "FINDINGS {name} out-of-spec")
    == standing.filter(head => field(head, 2) == "out-of-spec")
  expect listing(edit state, "FINDINGS {name} withdrawn")
    == heads.filter(head => field(head, 5) == "withdrawn")
  heads
}

// Runs two charts in one store, where one's name begins the other's. Returns the triggers and the
// kinds of withdrawal that the run came across.
fn compare_with_model(seed: Int, sizes: (Int, Int)) -> Set<Text> {
  var rng = random.new(seed), state = State {}, seen = Set<Text>()
  var machines = [Machine(edit rng, "m", sizes.0), Machine(edit rng, "m2", sizes.1)]
  for machine in machines {
    Model { name, size, low, high, .. } = machine.model
    expect send(edit state, "CHART {name} {size} {decimal(low)} {decimal(high)}") == "OK"
  }

  // This has the trigger and the results of each finding that has been read, under its number.
  var numbered = Map<(Text, Text), Text>()
  for second in 1..=100 {
    edit machine = machines[rng.below(2)]
    machine.model.now = Moment.from_seconds(second)
    (request, reply) = machine.step(edit rng) else continue
    expect send(edit state, request, machine.model.now) == reply
    for head in expect_same(machine.model, edit state) {
      subject = "{field(head, 1)} {field(head, 3)}"
      expect numbered.get_or_insert((machine.model.name, field(head, 0)), subject) == subject
      seen.add(field(head, 1))
    }

    if reply.starts_with("OK") and field(reply, 2) != "0" {
      seen.add("withdrawn by {request.cut(' ').0}")
    }
  }

  // Neither chart was disturbed by the other's last steps.
  for machine in machines { _ = expect_same(machine.model, edit state) }
  seen
}

test "the findings are just the model's, over runs that reach every trigger and withdrawal" {
  set_time_limit(120s)
  size = each(2..11)
  var seen = Set<Text>()
  for other_size in 2..=10 {
    seen.add_all(compare_with_model(100 * size + other_size, (size, other_size)))
  }

  expect seen.keys().sorted() == [
    "mean-above-limit",
    "mean-below-limit",
    "range-above-limit",
    "range-below-limit",
    "result-out-of-spec",
    "run-above-center",
    "run-below-center",
    "trend-down",
    "trend-up",
    "withdrawn by CORRECT",
    "withdrawn by RECALIBRATE",
  ]
}
