// Which standing findings are acknowledged. That's kept apart from the findings, as marks on spans
// of their numbers. A drift of weeks raises more findings than one change could rewrite, and
// every rig would wait while it tried.
import ./findings { Finding }
import ./spans { Span }
import ./state { FindingKey, Mark, State }
import ./units { Name }

// The most rows that one acknowledgement may add.
const max_marks_per_entry = 5_000

// Returns the parts of the spans that have no mark. A standing finding in one of those is open.
pub fn unmarked(state: State, name: Name, numbers: [Span]) -> List<Span> {
  if numbers.is_empty() { return [] }
  spans.intersect(numbers, spans.cover(numbers).without(state.marked_among(name, numbers)))
}

// Visits the open findings above the number `after`, in order, until `visit` returns false.
pub fn scan_open(state: State, name: Name, after: Int, visit: fn(FindingKey, Finding) -> Bool) {
  last = state.findings.count_under(name)
  if after >= last { return }
  for span in unmarked(state, name, [Span { first: after + 1, last }]) {
    for row in state.findings.all().from((name, span.first)).through((name, span.last)) {
      finding = row.value()
      if finding.matches(:standing) and not visit(row.key(), finding) { return }
    }
  }
}

// Marks open findings as acknowledged by that entry in the history. `out_of_spec` has to include
// all of them that are. Spans only share a mark if there are too many for one each, since looking
// up a finding in a gap has to read that mark too.
pub fn add(
  edit state: State,
  name: Name,
  open: [Span],
  out_of_spec: [Span],
  entry: Int,
  max_marks: Int = max_marks_per_entry,
) {
  require open.size > 0, max_marks > 0
  claim state.marks.count_in(:all) <= (old state).marks.count_in(:all) + max_marks

  for part in open.chunks(open.size.ceil_div(max_marks)) {
    add_one(edit state, name, part, spans.count(spans.intersect(part, out_of_spec)), entry)
  }
}

fn add_one(edit state: State, name: Name, numbers: [Span], out_of_spec: Size, entry: Int) {
  findings = spans.cover(numbers)
  gaps = findings.without(numbers)
  state.marks.insert((name, findings.last), Mark { findings, entry, out_of_spec, gaps })
}

// Takes a finding out of its mark, if it has one. Call this when it's withdrawn or its values
// change.
pub fn clear(edit state: State, key: FindingKey) {
  (name, number) = key
  mark = state.mark_of(key) else return
  state.marks.remove((name, mark.findings.last))
  for side in mark.findings.without([Span { first: number, last: number }]) {
    rest = spans.intersect([side], mark.spans())
    add_one(edit state, name, rest, state.count_findings_in(name, :out_of_spec, rest), mark.entry)
  }
}

pub fn count_open(state: State, name: Name) -> Int {
  state.count_findings(name, :standing) - state.marks.sum_by(it => it.findings, name)
}

pub fn count_open_out_of_spec(state: State, name: Name) -> Int {
  state.count_findings(name, :out_of_spec) - state.marks.sum_by(it => it.out_of_spec, name)
}
