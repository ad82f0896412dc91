// Which standing findings are acknowledged. That's kept apart from the findings, as marks on spans
// of their numbers. A drift of weeks raises more findings than one change could rewrite, and
// every rig would wait while it tried.
//
// **Why a mark may have gaps.** An episode's findings mostly have consecutive numbers, so each span
// of them gets a mark of its own. But when distant parts of a chart are filled in turn, their
// findings alternate, and one acknowledgement can close more spans than a change has room for. Then
// several spans share a mark, and the numbers between them are its gaps. A finding in a gap may
// have another mark, but no finding has two.
//
// **How a mark is found.** Its key is that of its last finding. So a finding's mark is the first
// that ends at or after it, unless a mark with gaps stretches over that one. Those with gaps are
// also indexed by their reach, which says how far ahead to look for their keys.
import server/store
import ./charts { Chart, Period }
import ./findings { Finding }
import ./history { Acknowledgement }
import ./patterns { longest_pattern }
import ./spans { Span }
import ./state { BatchKey, FindingIndexes, FindingKey, State }
import ./units { Name }

// Standing findings that one entry in the history acknowledged. Renaming a field would rebuild the
// table's indexes at the next start.
pub data Mark {
  // From its first finding through its last, gaps and all. `members` has just those that it holds.
  findings: Span,
  entry: Int,
  // How many of its members are out of spec.
  out_of_spec: Size,
  gaps: List<Span> = [],
}

// Returns the numbers of the findings that it acknowledges.
pub fn Mark.members(self) -> List<Span> { @findings.without(@gaps) }

// A mark's reach is its width, gaps and all, rounded up to a power of this.
const reach_step = 4

fn Mark.reach(self) -> Int {
  var reach = 1
  while reach < @findings.size() { reach *= reach_step }
  reach
}

// The first two keep each chart's totals, so that STATUS reads no marks.
pub data MarkIndexes {
  findings: store.Index<Name>,
  out_of_spec: store.Index<Name>,
  gapped_by_reach: store.Index<(Name, Int)>,
}

pub MarkIndexes is store.Indexes<FindingKey, Mark> {
  fn add_keys(edit self, key: FindingKey, mark: Mark) {
    @findings.add_amount(key.0, spans.count(mark.members()))
    @out_of_spec.add_amount(key.0, mark.out_of_spec)
    if not mark.gaps.is_empty() { @gapped_by_reach.add((key.0, mark.reach())) }
  }
}

// ## Lookups, which the checks in audit.stet use too

// Returns none unless the finding is acknowledged.
pub fn mark_of(state: State, key: FindingKey) -> Mark? {
  (name, number) = key
  marks_on(state, name, Span { first: number, last: number })
    .first_where(mark => not mark.gaps.any(gap => gap.first <= number <= gap.last))
}

// Spans that begin in the same block of this many numbers share one lookup.
const lookup_block = 4_096

// Returns those of these findings that are acknowledged, in order.
pub fn marked_among(state: State, name: Name, numbers: [Span]) -> List<Span> {
  var marked = List<Span>()
  for block in numbers.chunks_by(span => span.first / lookup_block) {
    for mark in marks_on(state, name, spans.cover(block)) {
      marked += spans.intersect(mark.members(), block)
    }
  }

  marked.sort_by_int(span => span.first)
  marked
}

// Returns the marks that overlap the span, even if only with a gap.
fn marks_on(state: State, name: Name, span: Span) -> List<Mark> {
  // Of the marks that end past the span, one without gaps can only overlap it if it's the first.
  var found = List<Mark>()
  for row in state.marks.all().under(name).from((name, span.first)) {
    (last, mark) = (row.key().1, row.value())
    if mark.findings.first <= span.last { found.push(mark) }
    if last > span.last {
      return found + gapped_marks_across(state, name, span.last, last)
    }
  }

  found
}

// Returns the marks with gaps that begin by `start` and end after `end`. Each ends within its reach
// of `start`, so few others are read, however wide some are.
fn gapped_marks_across(state: State, name: Name, start: Int, end: Int) -> List<Mark> {
  var found = List<Mark>(), reach = 1
  loop {
    wider = state.marks.all_by(it => it.gapped_by_reach).under(name).after((name, reach))
    if wider.limit(1).keys().is_empty() { return found }

    reach *= reach_step
    gapped = state.marks.all_with_key(it => it.gapped_by_reach, (name, reach))
    nearby = gapped.after((name, end)).before((name, start + reach)).values()
    found += nearby.filter(mark => mark.findings.first <= start)
  }
}

// Returns the numbers of the standing findings that the request names, and of those among them that
// are out of spec. Both are found by their batches, so how they're numbered doesn't affect the
// time.
pub fn named_by(
  state: State,
  name: Name,
  chart: Chart,
  request: Acknowledgement,
) -> (List<Span>, List<Span>) {
  standing = named_in(state, name, chart, request, it => it.standing_at)

  // Counting is far quicker than reading, so don't read the same findings twice.
  first = (name, request.batches.first)
  last = (name, request.batches.last)
  are_all_out_of_spec = state.findings
      .all_by(it => it.out_of_spec_at)
      .from(first)
      .through(last)
      .count()
    == state.findings.all_by(it => it.standing_at).from(first).through(last).count()
  if are_all_out_of_spec { return (standing, standing) }

  (standing, named_in(state, name, chart, request, it => it.out_of_spec_at))
}

// Returns the numbers of the findings in that index which the request names, in order. Only those
// that end near the start could begin too early, so the other rows aren't read.
fn named_in(
  state: State,
  name: Name,
  chart: Chart,
  request: Acknowledgement,
  index: pure fn(FindingIndexes) -> store.Index<BatchKey>,
) -> List<Span> {
  Period { first, last } = request.batches
  edge = min(first + longest_pattern - 1, last)
  near = state.findings.all_by(index).from((name, first)).through((name, edge))
  rest = state.findings.all_by(index).after((name, edge)).through((name, last))
  inside = near.to_list().filter(((_, finding)) => finding.first_batch(chart) >= first)
  within = inside.map(((key, _)) => key.1) + rest.keys().map(key => key.1)
  spans.group(within.filter(number => number <= request.latest).sorted())
}

// ## The open findings

// Returns the parts of the spans that have no mark. A standing finding in one of those is open.
pub fn unmarked(state: State, name: Name, numbers: [Span]) -> List<Span> {
  if numbers.is_empty() { return [] }
  spans.intersect(numbers, spans.cover(numbers).without(marked_among(state, name, numbers)))
}

// Visits the open findings above the number `after`, in order, until `visit` returns false.
pub fn scan_open(state: State, name: Name, after: Int, visit: fn(FindingKey, Finding) -> Bool) {
  last = state.findings.count_under(name)
  if after >= last { return }
  for span in unmarked(state, name, [Span { first: after + 1, last }]) {
    for row in state.findings.all().from((name, span.first)).through((name, span.last)) {
      finding = row.value()
      if finding.matches(:standing) and not visit(row.key(), finding) { return }
    }
  }
}

// Returns up to `limit` of the open findings that are above the number `after`, in order.
pub fn list_open(state: State, name: Name, after: Int, limit: Size) -> List<(FindingKey, Finding)> {
  require limit > 0

  var rows = List<(FindingKey, Finding)>()
  scan_open(state, name, after, (key, finding) => {
    rows.push((key, finding))
    rows.size < limit
  })

  rows
}

pub fn count_open(state: State, name: Name) -> Int {
  state.count_findings(name, :standing) - state.marks.sum_by(it => it.findings, name)
}

pub fn count_open_out_of_spec(state: State, name: Name) -> Int {
  state.count_findings(name, :out_of_spec) - state.marks.sum_by(it => it.out_of_spec, name)
}

// ## Closing findings, and opening them again

// The most rows that one acknowledgement may add.
const max_marks_per_entry = 5_000

// Marks open findings as acknowledged by that entry in the history. `out_of_spec` has to include
// all of them that are. Spans only share a mark if there are too many for one each, since looking
// up a finding in a gap has to read that mark too.
pub fn add(
  edit state: State,
  name: Name,
  open: [Span],
  out_of_spec: [Span],
  entry: Int,
  max_marks: Int = max_marks_per_entry,
) {
  require open.size > 0, max_marks > 0
  claim state.marks.count_in(:all) <= (old state).marks.count_in(:all) + max_marks

  for part in open.chunks(open.size.ceil_div(max_marks)) {
    add_one(edit state, name, part, spans.count(spans.intersect(part, out_of_spec)), entry)
  }
}

fn add_one(edit state: State, name: Name, numbers: [Span], out_of_spec: Size, entry: Int) {
  findings = spans.cover(numbers)
  gaps = findings.without(numbers)
  state.marks.insert((name, findings.last), Mark { findings, entry, out_of_spec, gaps })
}

// Takes a finding out of its mark, if it has one. Call this when it's withdrawn or its values
// change.
pub fn clear(edit state: State, key: FindingKey) {
  (name, number) = key
  mark = mark_of(state, key) else return
  state.marks.remove((name, mark.findings.last))
  for side in mark.findings.without([Span { first: number, last: number }]) {
    rest = spans.intersect([side], mark.members())
    add_one(edit state, name, rest, state.count_findings_in(name, :out_of_spec, rest), mark.entry)
  }
}
