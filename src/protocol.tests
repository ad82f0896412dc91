test "a malformed request is told why" {
  expect parse(each("", "HELLO", "status a")) fails :unknown_command
  expect parse(
    each("CHART a 2 0", "STATUS", "STATUS a b", "RESULT a 1", "CORRECT a 1 2 3")
  ) fails :bad_arguments
  expect parse("STATUS {each("é", "a=b", "a".repeat(101))}") fails :bad_name
  expect parse("RESULT a {each("0", "-1", "1.5", "1000000000000001")} 1") fails :bad_number
  expect parse("CORRECT a 1 2 3 {each("\u{1b}[2J", "\u{202e}")}") fails :bad_note
  expect parse("CHART a {each("1", "11", "x")} 0 1") fails :bad_batch_size
  expect parse("CHART a 2 0 {each("NaN", "1000000001", "0.0000001", "1,5")}") fails :bad_value
  expect parse("CHART a 2 1 {each("1", "0")}") fails :bad_specification
}

test "an acknowledgement's batches are compared once the rest of its line has passed" {
  expect parse(each("ACKNOWLEDGE a 2 1 1 x", "ACKNOWLEDGE a 1 1 1")) fails :bad_arguments
  expect parse("ACKNOWLEDGE é 2 1 1 x") fails :bad_name
  expect parse("ACKNOWLEDGE a {each("0 1 1", "2 0 1", "2 1 0")} x") fails :bad_number
  expect parse("ACKNOWLEDGE a 2 1 1 \u{202e}") fails :bad_note
}

test "the batches to leave out are put in rising order, each once" {
  expect parse("APPROVE a 1 22 without 10 3 010 9")
    == :command(:approve("a", Period { first: 1, last: 22 }, [3, 9, 10]))
}

test "a malformed list of batches to leave out is told why" {
  for rest in ["without", "except 3", "WITHOUT 3", "without=3", "3", "3 10", "except x"] {
    expect parse("APPROVE a 1 22 {rest}") fails :bad_arguments
  }

  for rest in ["0", "3,10", "3 -1", "3 without 4", "1000000000000001"] {
    expect parse("APPROVE a 1 22 without {rest}") fails :bad_number
  }
}

test "a malformed request for episodes is told why" {
  for line in ["EPISODES", "EPISODES a 5", "EPISODES a all 1 2", "EPISODE a", "EPISODE a 1 2 3"] {
    expect parse(line) fails :bad_arguments
  }

  expect parse(each("EPISODE a 0", "EPISODE a 1 x", "EPISODES a all x")) fails :bad_number
}

test "no line makes the parser panic" (line: List<u8>) {
  _ = parse(line) catch _ { return }
}

test "a note that isn't UTF-8 is told so, and isn't taken for another protocol" {
  // This is the word geïnstalleerd, as a terminal that uses Latin-1 sends it.
  line = concat(["RECALIBRATE m 5 ge", [0xef], "nstalleerd"])
  expect rejection_of(line) == "bad_encoding"
}

fn rejection_of(line: [u8]) -> Text {
  _ = parse(line) catch e { return e.name }
  "none"
}

test "a line is an unknown command only if its first word is one" (rest: List<u8>) {
  word = each(
    "CHART",
    "RESULT",
    "APPROVE",
    "CORRECT",
    "RECALIBRATE",
    "STATUS",
    "CHARTS",
    "BATCHES",
    "BASELINES",
    "FINDINGS",
    "FINDING",
    "HISTORY",
    "ACKNOWLEDGE",
    "EPISODES",
    "EPISODE",
  )
  expect rejection_of(concat([word, " ", rest])) != "unknown_command"
  expect rejection_of(concat([word, "? ", rest])) == "unknown_command"
}

// TOKENS takes any token that has no line break, and no whitespace around it.
test "any token that can be configured is read from AUTH as it is" (parts: List<Text>) {
  token = parts.join(each(" ", "\t", "  ")).replace("\n", "").replace("\r", "").trim()
  if token.is_empty() { return }
  expect parse_sign_in(each("AUTH {token}", " AUTH \t{token} ")) == token
}

test "a first line with no AUTH or no token doesn't sign in" {
  expect parse_sign_in(
    each("", "AUTH", "AUTH  ", "AUTHa", "AUTHa b", "auth a", "a AUTH b")
  ) fails :not_signed_in
}
