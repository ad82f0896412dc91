// Sends random requests to both the commands and the model in model.tests, and compares all that an
// engineer can read of the findings after each one.
import random
import ./access { Role }
import ./helpers { broken_rule, field, lines_of, send }
import ./marks
import ./model { Model, decimal, million }
import ./spans
import ./state { State }
import ./units { BatchSize, Name }

// A machine reads `origin` plus a whole number of ticks. Coarse ticks give ties, and ticks of a
// millionth make the rounding matter.
data Scale { origin: Int, tick: Int }

const scales: List<Scale> = [
  Scale { origin: 0, tick: million },
  Scale { origin: -3, tick: 1 },
  Scale { origin: 2_718_281, tick: 31_417 },
  Scale { origin: -900_000_000 * million, tick: 999_999 * million + 1 },
]

fn Scale.value(self, ticks: Int) -> Int { @origin + ticks * @tick }

// Returns the ticks of a machine that's steady, and then wanders, shifts and gets noisy.
fn simulate_machine(edit rng: random.Rng, size: Int) -> List<Int> {
  var ticks = List<Int>.filled_by(22 * size, i => i % 2 * 4 + rng.below(2) - 2)
  for _ in 0..3 {
    (level, slope, noise) = (rng.below(9) - 4, rng.below(3) - 1, [1, 2, 2, 3, 20][rng.below(5)])
    for i in 0..(5 + rng.below(7)) * size {
      ticks.push(level + slope * (i / size) + rng.below(noise) - noise / 2)
    }
  }

  ticks
}

// A machine under test. `readings` has all that it will ever measure, and `unsent` has the lines
// that its rig has yet to send, each as its first number and its count of results.
data Machine { model: Model, scale: Scale, readings: List<Int>, unsent: List<(Int, Int)> }

fn Machine.new(edit rng: random.Rng, name: Str, size: Int) -> Machine {
  scale = scales[rng.below(scales.size)]
  readings = simulate_machine(edit rng, size).map(ticks => scale.value(ticks))
  var unsent = List<(Int, Int)>(), done = 0
  while done < readings.size {
    count = min(if done == 0 { 21 * size } else { 1 + rng.below(4 * size) }, readings.size - done)
    unsent.push((done + 1, count))
    done += count
  }

  (low, high) = (scale.value(-10 - rng.below(4)), scale.value(10 + rng.below(4)))
  Machine { model: Model(name, size, low, high), scale, readings, unsent }
}

// Something that a rig or an engineer asks for.
type Step =
  | record(first: Int, values: List<Int>)
  | correct(number: Int, from: Int, to: Int)
  | recalibrate(number: Int)
  | approve(first: Int, last: Int, without: List<Int>)

// Returns none if the step that was drawn can't be taken.
fn Machine.draw_step(edit self, edit rng: random.Rng) -> Step? {
  size = @model.size
  number = 20 * size + rng.below(25 * size) - if rng.below(5) == 0 { 19 * size } else { 0 }
  other_value = @scale.value(rng.below(31) - 15)
  match rng.below(12) {
    0 => :recalibrate(number)
    1 | 2 => :correct(number, try @model.values.get(number), other_value)
    3 => {
      first = 1 + rng.below(if @model.baselines().is_empty() { 3 } else { 20 })
      length = 20 + if rng.below(2) == 0 { 0 } else { rng.below(13) - 1 }
      count = if rng.below(2) == 0 { 0 } else { 1 + rng.below(3) }
      without = List<Int>.filled_by(count, _ => first + rng.below(length + count + 1))
      :approve(first, first + length + count - 1, without)
    }
    4 => @draw_resend(edit rng)
    // This result may not have arrived, or may have another value.
    5 => :correct(number, @scale.value(rng.below(5) - 2), other_value)
    else => {
      if @unsent.is_empty() { return none }
      (first, count) = @unsent.remove(rng.below(min(@unsent.size, 2)))
      :record(first, copy @readings[first - 1..first - 1 + count])
    }
  }
}

// Sends a stretch again that begins at a result which has arrived, and may have been corrected. It
// can run on into new results, and sometimes has a value that the rig didn't send the first time.
fn Machine.draw_resend(self, edit rng: random.Rng) -> Step? {
  corrected =
    @model.sent.keys().filter(number => @model.values.get(number) != @model.sent.get(number))
  first = try rng.choice(if rng.below(2) == 0 { corrected } else { @model.sent.keys() })
  var values = copy @readings[first - 1..].first_items(1 + rng.below(4 * @model.size))
  changed = rng.below(3 * values.size)
  if changed < values.size and @model.sent.has(first + changed) { values[changed] += 1 }
  :record(first, values)
}

// Takes a step in the model. Returns the request that should do the same, and its reply.
fn take_step(edit model: Model, step: Step, role: Role, by: Name = "ann") -> (Text, Text) {
  name = copy model.name
  match step {
    :record(first, values) => (
      "RESULT {name} {first} {values.map(decimal).join(" ")}",
      model.record(first, values, is_by_rig: role is :rig),
    )
    :correct(number, from, to) => (
      "CORRECT {name} {number} {decimal(from)} {decimal(to)} typo",
      model.correct(number, from, to, by),
    )
    :recalibrate(number) => ("RECALIBRATE {name} {number} service", model.recalibrate(number))
    :approve(first, last, without) => {
      list = if without.is_empty() { "" } else { " without {without.map(it => "{it}").join(" ")}" }
      ("APPROVE {name} {first} {last}{list}", model.approve(first, last, without))
    }
  }
}

// Returns the lines of all of a listing's pages. `key` is the field that it's paged by.
fn all_pages(edit state: State, request: Str, key: Str) -> List<Text> {
  var lines = List<Text>()
  loop {
    after = lines.last().map(line => field(line, key)) else "0"
    page = lines_of(send(edit state, "{request} {after.cut('.').0}"))  // An episode's is a range.
    if page.is_empty() { return lines }
    lines += page
  }
}

// Reads every finding in full, in the order of their numbers.
fn read_findings(edit state: State, name: Str) -> List<Text> {
  var findings = List<Text>()
  loop {
    reply = send(edit state, "FINDING {name} {findings.size + 1}")
    if reply == "ERR no_finding" { return findings }
    findings.push(reply.cut('\n').1 else "")
  }
}

// Returns the first line of each finding, and gives the model's findings the same numbers.
fn expect_same(edit model: Model, edit state: State) -> List<Text> {
  name = copy model.name
  expect all_pages(edit state, "BASELINES {name}", "baseline") == model.baselines()
  expect all_pages(edit state, "HISTORY {name}", "entry") == model.history
  expect send(edit state, "STATUS {name}").contains(" {model.batch_counts()} ")

  // The findings that one request raises may be numbered in any order.
  findings = read_findings(edit state, name)
  unnumbered = findings.map(finding => copy (finding.cut(' ').1 else ""))
  expect unnumbered.sorted() == model.findings().sorted()
  model.number_as(unnumbered)

  heads = findings.map(finding => "{finding.cut('\n').0}")
  standing = heads.filter(head => field(head, "status") == "standing")
  expect all_pages(edit state, "FINDINGS {name} standing", "finding") == standing
  expect all_pages(edit state, "FINDINGS {name} out-of-spec", "finding")
    == standing.filter(head => field(head, "verdict") == "out-of-spec")
  expect all_pages(edit state, "FINDINGS {name} withdrawn", "finding")
    == heads.filter(head => field(head, "status") == "withdrawn")

  open = standing.filter(head => head.ends_with(" status=standing"))
  expect all_pages(edit state, "FINDINGS {name} open", "finding") == open
  expect send(edit state, "STATUS {name}").ends_with(
    " open={open.size} open-out-of-spec={open.count(head => field(head, "verdict") == "out-of-spec")}"
      + model.outdated_field()
  )
  expect_same_episodes(model, edit state, heads)
  heads
}

fn expect_same_episodes(model: Model, edit state: State, heads: [Text]) {
  (name, stretches) = (model.name, model.stretches())
  lines = stretches.map(stretch => copy stretch.line)
  expect all_pages(edit state, "EPISODES {name} all", "batches") == lines
  expect all_pages(edit state, "EPISODES {name} open", "batches")
    == lines.filter(line => field(line, "open") != "0")

  var members = List<Text>()
  for stretch in stretches {
    // Any of its batches should do, so this picks another as time passes.
    batch = stretch.first + model.now.seconds() % (stretch.last - stretch.first + 1)
    listed = all_pages(edit state, "EPISODE {name} {batch}", "finding")
    expect listed == stretch.numbers.map(number => copy heads[number - 1])
    members += listed

    for outside in [stretch.first - 1, stretch.last + 1] {
      if outside == 0 or stretches.any(other => other.first <= outside <= other.last) { continue }
      expect send(edit state, "EPISODE {name} {outside}") == "ERR no_episode"
    }
  }

  // Whatever the model says, each standing finding is in one episode, and no other finding is.
  expect members.sorted() == heads.filter(head => field(head, "status") == "standing").sorted()
}

data Acknowledgement { first: Int, last: Int, latest: Int, by: Name }

// Picks numbers at or near those of an episode, or returns none if there's no episode.
fn draw_acknowledgement(edit rng: random.Rng, model: Model) -> Acknowledgement? {
  stretch = try rng.choice(model.stretches())
  Acknowledgement {
    first: max(stretch.first + rng.below(4) - 2, 1),
    last: max(stretch.last + rng.below(4) - 1, 1),
    latest: max((try stretch.numbers.last()) + rng.below(4) - 2, 1),
    by: if rng.below(2) == 0 { "ann" } else { "bo" },
  }
}

fn acknowledge_in_both(edit model: Model, edit state: State, request: Acknowledgement) {
  Acknowledgement { first, last, latest, by } = request
  reply = send(edit state, "ACKNOWLEDGE {model.name} {first} {last} {latest} seen", model.now, by)
  expect reply == model.acknowledge(first, last, latest, by)
}

// Runs two charts in one store, where one's name begins the other's. Returns the triggers, the
// kinds of withdrawal and the refusals that the run came across.
fn compare_with_model(seed: Int, sizes: (Int, Int)) -> Set<Text> {
  var rng = random.new(seed), state = State {}, seen = Set<Text>()
  var machines = [Machine(edit rng, "m", sizes.0), Machine(edit rng, "m2", sizes.1)]
  for machine in machines {
    Model { name, size, low, high, .. } = machine.model
    expect send(edit state, "CHART {name} {size} {decimal(low)} {decimal(high)}") == "OK"
  }

  // This has the trigger and the results of each finding that has been read, under its number.
  var numbered = Map<(Text, Text), Text>()

  // Acknowledgements are drawn apart, so that they take no turns from the steps that raise
  // findings.
  var reader = random.new(-seed), acknowledgements = List<Acknowledgement>()
  for second in 1..=120 {
    edit machine = machines[rng.below(2)]
    machine.model.now = Moment.from_seconds(second)
    step = machine.draw_step(edit rng) else continue
    drawn = match reader.below(6) {
      0 => draw_acknowledgement(edit reader, machine.model)
      1 => reader.choice(acknowledgements)
      else => none
    }

    if drawn is some(acknowledgement) {
      acknowledge_in_both(edit machine.model, edit state, acknowledgement)
      acknowledgements.push(acknowledgement)
    }

    role: Role = if step is :record(_, _) { :rig } else { :engineer }
    (request, reply) = take_step(edit machine.model, step, role)
    expect send(edit state, request, machine.model.now, role: role) == reply

    // A client that lost the reply sends its request again, which changes nothing.
    if rng.below(4) == 0 {
      repeated = send(edit state, request, machine.model.now + 1ms, role: role)
      expect repeated == take_step(edit machine.model, step, role).1
      expect repeated == reply or repeated.starts_with("OK raised=0 withdrawn=0")
    }

    for head in expect_same(edit machine.model, edit state) {
      subject = "{field(head, "trigger")} {field(head, "results")}"
      expect numbered.get_or_insert((machine.model.name, field(head, "finding")), subject)
        == subject
      seen.add(field(head, "trigger"))
      if head.contains(" acknowledged=") { seen.add("acknowledged") }
    }

    if reply.contains(" outdated-baseline=") { seen.add("outdated") }
    if reply.contains(" without=") { seen.add("left out") }
    if reply.starts_with("ERR") {
      seen.add(reply)
    } else if field(reply, "withdrawn") != "0" {
      seen.add("withdrawn by {request.cut(' ').0}")
    }
  }

  // Neither chart was disturbed by the other's last steps.
  for edit machine in machines { _ = expect_same(edit machine.model, edit state) }
  seen
}

test "the findings are just the model's, over runs that reach every trigger and withdrawal" {
  set_time_limit(120s)
  size = each(2..11)
  var seen = Set<Text>()
  for other_size in 2..=10 {
    seen.add_all(compare_with_model(100 * size + other_size, (size, other_size)))
  }

  for refusal in ["conflict", "incomplete_period", "no_result", "stale_value"] {
    expect seen.has("ERR {refusal}")
  }

  expect seen.keys().filter(it => not it.starts_with("ERR")).sorted() == [
    "acknowledged",
    "left out",
    "mean-above-limit",
    "mean-below-limit",
    "outdated",
    "range-above-limit",
    "range-below-limit",
    "result-out-of-spec",
    "run-above-center",
    "run-below-center",
    "trend-down",
    "trend-up",
    "withdrawn by CORRECT",
    "withdrawn by RECALIBRATE",
  ]
}

// How far above its chart's highest result a line begins.
table Leap   | size: Int {
  far_back   | -1_500
  back       | -2
  next       | 1
  near_limit | 999
  at_limit   | 1_000
  past_limit | 1_001
  far_ahead  | 2_500
}

type Length = Int where 1 <= it <= 12
data Line { is_on_m: Bool, role: Role, leap: Leap, length: Length, is_in_spec: Bool }

test "lines that skip numbers get the model's replies, and anyone can resend a confirmed one" (
  size: BatchSize,
  lines: List<Line>,
) {
  set_time_limit(120s)
  var state = State {}, confirmed = List<Text>()
  var models = [Model("m", size, 0, million), Model("m2", size, 0, million)]
  for model in models {
    expect send(edit state, "CHART {model.name} {size} 0 1") == "OK"
  }

  for line in lines {
    edit model = models[if line.is_on_m { 0 } else { 1 }]
    first = max(model.last_result() + line.leap.size, 1)
    values = List.filled(line.length, if line.is_in_spec { 0 } else { 2 * million })
    (request, reply) = take_step(edit model, :record(first, values), line.role)
    expect send(edit state, request, role: line.role) == reply
    expect send(edit state, "STATUS {model.name}")
      .contains(" last-result={model.last_result()} {model.batch_counts()} ")
    if reply.starts_with("OK") { confirmed.push(request) }
  }

  for request in confirmed {
    for role in Role.all {
      expect send(edit state, request, role: role) == "OK raised=0 withdrawn=0"
    }
  }

  for edit model in models { _ = expect_same(edit model, edit state) }
}

// There are few choices, so that findings are often closed, opened again and withdrawn.
type Few = Int where 1 <= it <= 4
type Crowded = Int where 1 <= it <= 8

type Move =
  | set(number: Crowded, value: Few, is_by_both: Bool)
  | recalibrate(number: Crowded)
  | acknowledge(first: Few, last: Few, latest: Crowded, is_by_ann: Bool)
  | resend_acknowledgements

test "on a crowded chart, the episodes and the open findings are the model's after every request" (
  moves: List<Move>,
) {
  set_time_limit(120s)
  var state = State {}, model = Model("m", 2, 0, million), sent = List<Acknowledgement>()
  expect send(edit state, "CHART m 2 0 1") == "OK"
  start: List<Move> = [
    :set(5, 2, false),
    :set(1, 2, false),
    :set(6, 2, false),
    :set(2, 2, false),
    :acknowledge(1, 4, 4, true),
  ]
  for move in start + moves {
    model.now += 1s
    match move {
      :set(number, value, is_by_both) => {
        step: Step = match model.values.get(number) {
          some(present) => :correct(number, present, value * million)
          none => :record(number, [value * million])
        }

        step_in_both(edit model, edit state, step)
        if is_by_both { step_in_both(edit model, edit state, step, by: "bo") }
      }
      :recalibrate(number) => step_in_both(edit model, edit state, :recalibrate(number))
      :acknowledge(first, last, latest, is_by_ann) => {
        request = Acknowledgement { first, last, latest, by: if is_by_ann { "ann" } else { "bo" } }
        acknowledge_in_both(edit model, edit state, request)
        sent.push(request)
      }
      :resend_acknowledgements => for request in sent {
        acknowledge_in_both(edit model, edit state, request)
      }
    }

    _ = expect_same(edit model, edit state)
  }
}

fn step_in_both(edit model: Model, edit state: State, step: Step, by: Name = "ann") {
  (request, reply) = take_step(edit model, step, :engineer, by)
  expect send(edit state, request, model.now, by) == reply
}

// What has happened to a batch. A spoiled one has a wild last result, and a short one lacks it.
type Fate = spoiled | short | lost
type Early = Int where 1 <= it <= 28
type Slack = Int where 0 <= it <= 4
data Approval { first: Few, slack: Slack, without: List<Early>, names_the_faulty: Bool }

test "with spoiled and missing results, the baselines and the findings are the model's" (
  size: BatchSize,
  faults: [(Early, Fate); 3],
  approvals: [Approval; 4],
) {
  set_time_limit(120s)
  var state = State {}, model = Model("m", size, -10 * million, 10 * million)
  expect send(edit state, "CHART m {size} -10 10") == "OK"

  // No two batches have the same range, so using a wrong one would show in the limits.
  fates = Map.of(faults, ((batch, fate)) => (Int(batch), fate))
  var late = List<Step>()
  for batch in 1..=30 {
    first = (batch - 1) * size + 1
    var values = List<Int>.filled_by(size, i => i % 2 * (million + batch * batch % 61 * 1_009))
    match fates.get(batch) {
      some(:spoiled) => values[size - 1] = 11 * million
      some(:short) => late.push(:record(first + size - 1, [values.pop() else panic("it has two")]))
      some(:lost) => {
        late.push(:record(first, values.map(value => value + 5 * million)))
        continue
      }
      none => {}
    }

    step_in_both(edit model, edit state, :record(first, values))
  }

  for Approval { first, slack, without, names_the_faulty } in approvals {
    last = first + 22 + slack
    var named: List<Int> = without.first_items(3).map(batch => Int(batch))
    if names_the_faulty {
      named += fates.keys().filter(batch => first <= batch <= last)
    }

    for _ in 0..2 {
      step_in_both(edit model, edit state, :approve(first, last, named))
    }

    _ = expect_same(edit model, edit state)
  }

  for step in late { step_in_both(edit model, edit state, step) }
  _ = expect_same(edit model, edit state)
}

// How far a correction moves a value, in millionths. The smallest are lost in the rounding, unless
// they add up.
table Nudge | size: Int {
  tiny      | 1
  small     | 25
  large     | 3_000_000
}

type Revision = nudge(batch: Early, by: Nudge) | undo | approve(first: Few, without: Early)

test "a baseline is outdated just when the model's is, through corrections, reversals and approvals" (
  size: BatchSize,
  revisions: [Revision; 12],
) {
  set_time_limit(120s)
  var state = State {}, model = Model("m", size, -10 * million, 10 * million)
  expect send(edit state, "CHART m {size} -10 10") == "OK"
  step_in_both(edit model, edit state, :record(1, List.filled_by(28 * size, i => i % 2 * million)))
  step_in_both(edit model, edit state, :approve(2, 27, [3]))

  var reversals = List<Step>()
  for turn, revision in revisions {
    step: Step = match revision {
      :nudge(batch, nudge) => {
        number = if turn % 2 == 0 { batch * size } else { (batch - 1) * size + 1 }
        value = model.values.get(number) else panic("every batch is complete")
        reversals.push(:correct(number, value + nudge.size, value))
        :correct(number, value, value + nudge.size)
      }
      :undo => reversals.pop() else continue
      :approve(first, without) => :approve(first, first + 23, [without])
    }

    step_in_both(edit model, edit state, step)
    _ = expect_same(edit model, edit state)
  }
}

// Saves the latest acknowledgement again in that many marks, as one of many thousand spans would
// be.
fn pack_new_marks(before: State, edit state: State, name: Name, max_marks: Int) {
  entry = before.history.count_under(name) + 1
  added = state.marks.all().under(name).to_list().filter(((_, mark)) => mark.entry == entry)
  if added.is_empty() { return }
  for (key, _) in added { state.marks.remove(key) }
  closed = added.flat_map(((_, mark)) => mark.members())
  out_of_spec = state.findings.all_with_key(it => it.listed_in, (name, "out_of_spec")).keys()
  marks.add(edit state, name, closed, spans.group(out_of_spec.map(key => key.1)), entry, max_marks)
  expect broken_rule(before, state) == ""
}

test "however the findings of a chart's parts alternate, marks with gaps close the model's" (
  seed: Int,
) {
  set_time_limit(120s)
  var rng = random.new(seed), state = State {}, model = Model("m", 2, -10 * million, 10 * million)
  expect send(edit state, "CHART m 2 -10 10") == "OK"
  step_in_both(edit model, edit state, :record(1, List.filled_by(40, i => i % 2 * million)))
  step_in_both(edit model, edit state, :approve(1, 20, []))

  // Each of these is beyond a limit, and some are out of spec too.
  var batches = List<Int>.filled_by(24, i => 21 + i)
  rng.shuffle(edit batches)
  for batch in batches {
    value = [-11, -5, 5, 5, 11][rng.below(5)] * million
    step_in_both(edit model, edit state, :record(2 * batch - 1, [value, value]))
  }

  var findings = expect_same(edit model, edit state).size
  for turn in 0..8 {
    model.now += 1s
    if turn < 2 or rng.below(2) == 0 {
      (before, first) = (copy state, 18 + rng.below(24))
      acknowledge_in_both(edit model, edit state, Acknowledgement {
        first,
        last: first + rng.below(16),
        latest: findings - rng.below(4),
        by: "ann",
      })

      pack_new_marks(before, edit state, "m", 1 + rng.below(3))
    } else {
      number = 41 + rng.below(48)
      value = model.values.get(number) else panic("every batch is complete")
      step_in_both(edit model, edit state, :correct(number, value, (rng.below(25) - 12) * million))
    }

    findings = expect_same(edit model, edit state).size
  }
}
