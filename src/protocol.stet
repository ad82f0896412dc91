// Parses a line into a request. README.md lists the commands.
import ./charts { Chart, Period, Specification }
import ./episodes { EpisodeFilter }
import ./findings { FindingFilter }
import ./history { Acknowledgement, Correction, Recalibration }
import ./rejection { Rejection }
import ./units { Amount, BatchNumber, BatchSize, Name, Note, ResultNumber, Value }

pub type Request = query(Query) | command(Command)

pub type Query =
  | status(name: Name)
  | charts(after: Name?)
  | batches(name: Name, after: Int)
  | baselines(name: Name, after: Int)
  | findings(name: Name, filter: FindingFilter, after: Int)
  | finding(name: Name, number: Int)
  | episodes(name: Name, filter: EpisodeFilter, after: Int)
  | episode(name: Name, batch: BatchNumber, after: Int)
  | history(name: Name, after: Int)

pub type Command =
  | create(name: Name, chart: Chart)
  | record(name: Name, first: ResultNumber, values: List<Value>)
  | approve(name: Name, period: Period, left_out: List<BatchNumber>)
  | correct(name: Name, correction: Correction)
  | recalibrate(name: Name, recalibration: Recalibration)
  | acknowledge(name: Name, request: Acknowledgement)

// The word that begins a request.
table Verb    | word: Str {
  chart       | "CHART"
  result      | "RESULT"
  approve     | "APPROVE"
  correct     | "CORRECT"
  recalibrate | "RECALIBRATE"
  acknowledge | "ACKNOWLEDGE"
  status      | "STATUS"
  charts      | "CHARTS"
  batches     | "BATCHES"
  baselines   | "BASELINES"
  findings    | "FINDINGS"
  finding     | "FINDING"
  episodes    | "EPISODES"
  episode     | "EPISODE"
  history     | "HISTORY"
}

// Parses a connection's first line, and returns its token, which may have spaces in it.
pub fn parse_sign_in(line: [u8]) -> Text {
  text = line.utf8() else fail Rejection.not_signed_in
  ["AUTH", _, ..] = text.words().list()[..] else fail Rejection.not_signed_in
  text.trim_start().trim_prefix("AUTH").trim()
}

pub fn parse(line: [u8]) -> Request {
  // The verb comes first, since a line that has none closes the connection, whatever else is in it.
  verb = verb_of(line) else fail Rejection.unknown_command
  text = line.utf8() else fail Rejection.bad_encoding
  words = text.words().list()
  arguments = words[1..]
  match (verb, arguments) {
    (:chart, [name, size, low, high]) =>
      :command(:create(parse_name(name), parse_chart(size, low, high)))
    (:result, [name, first, _, ..]) =>
      :command(:record(parse_name(name), parse_number(first), arguments[2..].map(parse_value)))
    (:approve, [name, first, last]) =>
      :command(:approve(parse_name(name), parse_period(first, last), []))
    (:approve, [name, first, last, "without", _, ..]) =>
      :command(:approve(parse_name(name), parse_period(first, last), parse_batches(arguments[4..])))
    (:correct, [name, number, from, to, _, ..]) => :command(:correct(parse_name(name), Correction {
      result_number: parse_number(number),
      from: parse_value(from),
      to: parse_value(to),
      reason: parse_note(arguments[4..]),
    }))
    (:recalibrate, [name, number, _, ..]) => :command(:recalibrate(parse_name(name), Recalibration {
      before_result: parse_number(number),
      note: parse_note(arguments[2..]),
    }))
    (:acknowledge, [name, first, last, latest, _, ..]) => :command(
      :acknowledge(parse_name(name), parse_acknowledgement(first, last, latest, arguments[4..]))
    )
    (:status, [name]) => :query(:status(parse_name(name)))
    (:charts, []) => :query(:charts(none))
    (:charts, [after]) => :query(:charts(parse_name(after)))
    (:batches, [name, ..]) => :query(:batches(parse_name(name), parse_after(arguments[1..])))
    (:baselines, [name, ..]) => :query(:baselines(parse_name(name), parse_after(arguments[1..])))
    (:findings, [name]) => :query(:findings(parse_name(name), :standing, 0))
    (:findings, [name, filter, ..]) =>
      :query(:findings(parse_name(name), parse_filter(filter), parse_after(arguments[2..])))
    (:finding, [name, number]) => :query(:finding(parse_name(name), parse_number(number)))
    (:episodes, [name]) => :query(:episodes(parse_name(name), :open, 0))
    (:episodes, [name, filter, ..]) =>
      :query(:episodes(parse_name(name), parse_episode_filter(filter), parse_after(arguments[2..])))
    (:episode, [name, batch, ..]) =>
      :query(:episode(parse_name(name), parse_number(batch), parse_after(arguments[2..])))
    (:history, [name, ..]) => :query(:history(parse_name(name), parse_after(arguments[1..])))
    else => fail Rejection.bad_arguments
  }
}

fn verb_of(line: [u8]) -> Verb? {
  word = try line.words().first()?.utf8()
  Verb.all.first_where(verb => verb.word == word)
}

fn parse_chart(size: Str, low: Str, high: Str) -> Chart {
  count = size.parse_digits(10) else fail Rejection.bad_batch_size
  batch_size = BatchSize.of(count) else fail Rejection.bad_batch_size
  (lowest, highest) = (parse_value(low), parse_value(high))
  if lowest >= highest { fail Rejection.bad_specification }
  Chart { batch_size, specification: Specification { low: lowest, high: highest } }
}

fn parse_period(first: Str, last: Str) -> Period {
  Period { first: parse_number(first), last: parse_number(last) }
}

// Returns them in rising order, each once.
fn parse_batches(words: [Str]) -> List<BatchNumber> {
  var numbers: List<BatchNumber> = words.map(word => parse_number(word))
  numbers.sort()
  numbers.dedup()
  numbers
}

fn parse_acknowledgement(first: Str, last: Str, latest: Str, note: [Str]) -> Acknowledgement {
  request = Acknowledgement {
    batches: parse_period(first, last),
    latest: parse_number(latest),
    note: parse_note(note),
  }

  if request.batches.first > request.batches.last { fail Rejection.bad_arguments }
  request
}

fn parse_name(word: Str) -> Name { Name.of(word) else fail Rejection.bad_name }

fn parse_number(word: Str) -> ResultNumber {
  number = word.parse_digits(10) else fail Rejection.bad_number
  ResultNumber.of(number) else fail Rejection.bad_number
}

fn parse_note(words: [Str]) -> Note { Note.of(words.join(" ")) else fail Rejection.bad_note }

fn parse_filter(word: Str) -> FindingFilter {
  match word {
    "standing" => :standing
    "out-of-spec" => :out_of_spec
    "open" => :open
    "withdrawn" => :withdrawn
    else => fail Rejection.bad_arguments
  }
}

fn parse_episode_filter(word: Str) -> EpisodeFilter {
  match word {
    "open" => :open
    "all" => :open_or_not
    else => fail Rejection.bad_arguments
  }
}

// A listing starts after the given number, or else at its beginning.
fn parse_after(words: [Str]) -> Int {
  match words {
    [] => 0
    [word] => word.parse_digits(10) else fail Rejection.bad_number
    else => fail Rejection.bad_arguments
  }
}

fn parse_value(word: Str) -> Value {
  amount = Amount.read(word) else fail Rejection.bad_value
  Value.of(amount) else fail Rejection.bad_value
}
