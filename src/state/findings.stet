// How a chart's findings are stored and looked up.
part of state

// Each chart's findings count from 1.
pub type FindingKey = (Name, Int)

pub data FindingIndexes {
  standing_at: store.Index<BatchKey>,
  out_of_spec_at: store.Index<BatchKey>,
  listed_in: store.Index<(Name, Text)>,
}

pub FindingIndexes is store.Indexes<FindingKey, Finding> {
  fn add_keys(edit self, key: FindingKey, finding: Finding) {
    if finding.matches(:standing) { @standing_at.add((key.0, finding.batch)) }
    if finding.matches(:out_of_spec) { @out_of_spec_at.add((key.0, finding.batch)) }
    for category in Category.all {
      if finding.matches(category) { @listed_in.add((key.0, category.name)) }
    }
  }
}

// Returns those that end at this batch.
pub fn State.standing_findings(
  self,
  name: Name,
  batch: BatchNumber,
) -> List<(FindingKey, Finding)> {
  @findings.all_with_key(it => it.standing_at, (name, batch)).to_list()
}

// Returns up to `limit` of them that are above the number `after`, in order.
pub fn State.list_findings(
  self,
  name: Name,
  category: Category,
  after: Int,
  limit: Size,
) -> List<(FindingKey, Finding)> {
  matching = @findings.all_with_key(it => it.listed_in, (name, category.name))
  matching.after((name, after)).limit(limit).to_list()
}

pub fn State.count_findings(self, name: Name, category: Category) -> Int {
  @findings.count_by(it => it.listed_in, (name, category.name))
}

// This makes a lookup for each span, which is too slow for all that an acknowledgement may have.
pub fn State.count_findings_in(self, name: Name, category: Category, numbers: [Span]) -> Size {
  numbers.sum(span => {
    matching = @findings.all_with_key(it => it.listed_in, (name, category.name))
    matching.from((name, span.first)).through((name, span.last)).count()
  })
}

pub fn State.add_finding(edit self, name: Name, take finding: Finding) {
  @findings.insert((name, @findings.count_under(name) + 1), finding)
}
