// The requests that only read. Each finds its rows, and replies.stet turns them into text.
import ./episodes
import ./findings { Finding, FindingFilter }
import ./marks
import ./protocol { Query }
import ./rejection { Rejection }
import ./replies {
  baseline_line, batch_line, entry_line, episode_line, finding_in_full, finding_line, listing,
  status_line,
}
import ./state { FindingKey, State }
import ./units { Name }

const page_size = 100

// Returns the reply.
pub fn run(state: State, query: Query) -> Text {
  match query {
    :status(name) => replies.status(state, name)
    :charts(after) => {
      names = state.charts.all().after(after else "").limit(page_size).keys()
      listing(names.map(name => status_line(state, name)))
    }
    :batches(name, after) => {
      chart = state.chart(name)
      rows = state.batches.all().under(name).after((name, after)).limit(page_size).to_list()
      listing(rows.map(((key, batch)) => batch_line(chart, key.1, batch)))
    }
    :baselines(name, after) => {
      _ = state.chart(name)
      later = state.baselines.all().under(name).filter(row => row.value().number > after)
      listing(later.first_items(page_size).map(row => baseline_line(row.value())))
    }
    :findings(name, filter, after) => {
      _ = state.chart(name)
      rows = page_of_findings(state, name, filter, after)
      listing(rows.map(((key, finding)) => finding_line(state, key, finding)))
    }
    :finding(name, number) => {
      chart = state.chart(name)
      finding = state.findings.get((name, number)) else fail Rejection.no_finding
      listing(finding_in_full(state, chart, (name, number), finding))
    }
    :episodes(name, filter, after) => {
      found = episodes.list(state, name, filter, after, page_size)
      listing(found.map(episode => episode_line(state, name, episode)))
    }
    :episode(name, batch, after) => {
      chart = state.chart(name)
      episode = episodes.covering(state, name, chart, batch) else fail Rejection.no_episode
      later = episode.numbers.filter(number => number > after).sorted()
      rows = state.findings.get_all(later.first_items(page_size).map(number => (name, number)))
      listing(rows.map(((key, finding)) => finding_line(state, key, finding)))
    }
    :history(name, after) => {
      _ = state.chart(name)
      rows = state.history.all().under(name).after((name, after)).limit(page_size).to_list()
      listing(rows.map(((key, entry)) => entry_line(key.1, entry)))
    }
  }
}

fn page_of_findings(
  state: State,
  name: Name,
  filter: FindingFilter,
  after: Int,
) -> List<(FindingKey, Finding)> {
  match filter {
    :standing => state.list_findings(name, :standing, after, page_size)
    :out_of_spec => state.list_findings(name, :out_of_spec, after, page_size)
    :open => marks.list_open(state, name, after, page_size)
    :withdrawn => state.list_findings(name, :withdrawn, after, page_size)
  }
}
