// Which standing findings are acknowledged. That's kept apart from the findings, as a mark on each
// span of their numbers. A drift of weeks raises more findings than one change could rewrite, and
// every rig would wait while it tried.
import ./findings { Finding }
import ./spans { Span }
import ./state { FindingKey, Mark, State }
import ./units { Name }

// Returns the parts of the span that have no mark. A standing finding in one of those is open.
fn unmarked(state: State, name: Name, span: Span) -> List<Span> {
  span.without(state.marks_on(name, span).map(mark => mark.findings))
}

// Returns those of these standing findings that are open.
pub fn open_among(state: State, name: Name, numbers: [Int]) -> List<Span> {
  spans.group(numbers.sorted()).flat_map(span => unmarked(state, name, span))
}

// Visits the open findings above the number `after`, in order, until `visit` returns false.
pub fn scan_open(state: State, name: Name, after: Int, visit: fn(FindingKey, Finding) -> Bool) {
  last = state.findings.count_under(name)
  if after >= last { return }
  for span in unmarked(state, name, Span { first: after + 1, last }) {
    for row in state.findings.all().from((name, span.first)).through((name, span.last)) {
      finding = row.value()
      if finding.matches(:standing) and not visit(row.key(), finding) { return }
    }
  }
}

// Marks a span of open findings as acknowledged by that entry in the history.
pub fn add(edit state: State, name: Name, findings: Span, entry: Int) {
  out_of_spec = state.count_findings_in(name, :out_of_spec, findings)
  state.marks.insert((name, findings.last), Mark { findings, entry, out_of_spec })
}

// Takes a finding out of its mark, if it has one. Call this when it's withdrawn or its values
// change.
pub fn clear(edit state: State, key: FindingKey) {
  (name, number) = key
  mark = state.mark_of(key) else return
  state.marks.remove((name, mark.findings.last))
  for rest in mark.findings.without([Span { first: number, last: number }]) {
    add(edit state, name, rest, mark.entry)
  }
}

pub fn count_open(state: State, name: Name) -> Int {
  state.count_findings(name, :standing) - state.marks.sum_by(it => it.findings, name)
}

pub fn count_open_out_of_spec(state: State, name: Name) -> Int {
  state.count_findings(name, :out_of_spec) - state.marks.sum_by(it => it.out_of_spec, name)
}
