// Parses a line into a request. README.md lists the commands.
import ./charts { Chart, Specification }
import ./rejection { Rejection }
import ./units { Amount, BatchSize, Name, Value }

pub type Request = query(Query) | command(Command)

pub type Query = status(name: Name)

pub type Command = create(name: Name, chart: Chart)

// Parses a connection's first line, and returns its token.
pub fn parse_sign_in(line: [u8]) -> Text {
  text = line.utf8() else fail Rejection.not_signed_in
  ["AUTH", token] = text.words().list()[..] else fail Rejection.not_signed_in
  token
}

pub fn parse(line: [u8]) -> Request {
  text = line.utf8() else fail Rejection.unknown_command
  match text.words().list()[..] {
    ["CHART", name, size, low, high] =>
      :command(:create(parse_name(name), parse_chart(size, low, high)))
    ["STATUS", name] => :query(:status(parse_name(name)))
    [word, ..] if is_command(word) => fail Rejection.bad_arguments
    else => fail Rejection.unknown_command
  }
}

fn is_command(word: Str) -> Bool { word is "CHART" | "STATUS" }

fn parse_chart(size: Str, low: Str, high: Str) -> Chart {
  count = size.parse_digits(10) else fail Rejection.bad_batch_size
  batch_size = BatchSize.of(count) else fail Rejection.bad_batch_size
  (lowest, highest) = (parse_value(low), parse_value(high))
  if lowest >= highest { fail Rejection.bad_specification }
  Chart { batch_size, specification: Specification { low: lowest, high: highest } }
}

fn parse_name(word: Str) -> Name { Name.of(word) else fail Rejection.bad_name }

fn parse_value(word: Str) -> Value {
  amount = Amount.read(word) else fail Rejection.bad_value
  Value.of(amount) else fail Rejection.bad_value
}
