// The requests that only read. Each finds its rows, and replies.stet turns them into text.
import ./episodes
import ./marks
import ./protocol { Query }
import ./rejection { Rejection }
import ./replies {
  baseline_line, batch_line, entry_line, episode_line, finding_in_full, finding_line, listing,
  status_line,
}
import ./state { State }

const page_size = 100

// Returns the reply.
pub fn run(state: State, query: Query) -> Text {
  match query {
    :status(name) => replies.status(state, name)
    :charts(after) => {
      names = state.charts.all().after(after else "").limit(page_size).keys()
      listing(names.map(name => status_line(state, name)))
    }
    :batches(name, after) => {
      chart = state.chart(name)
      rows = state.batches.all().under(name).after((name, after)).limit(page_size).to_list()
      listing(rows.map(((key, batch)) => batch_line(chart, key.1, batch)))
    }
    :baselines(name, after) => {
      _ = state.chart(name)
      later = state.baselines.all().under(name).filter(row => row.value().number > after)
      listing(later.first_items(page_size).map(row => baseline_line(row.value())))
    }
    :findings(name, filter, after) => {
      _ = state.chart(name)
      matching = state.findings.all_with_key(it => it.listed_in, (name, filter.name))
      rows = matching.after((name, after)).limit(page_size).to_list()
      listing(rows.map(((key, finding)) => finding_line(state, key, finding)))
    }
    :open_findings(name, after) => {
      _ = state.chart(name)
      var lines = List<Text>()
      marks.scan_open(state, name, after, (key, finding) => {
        lines.push(finding_line(state, key, finding))
        lines.size < page_size
      })

      listing(lines)
    }
    :finding(name, number) => {
      chart = state.chart(name)
      finding = state.findings.get((name, number)) else fail Rejection.no_finding
      listing(finding_in_full(state, chart, (name, number), finding))
    }
    :episodes(name, filter, after) => {
      found = episodes.list(state, name, filter, after, page_size)
      listing(found.map(episode => episode_line(state, name, episode)))
    }
    :episode(name, batch, after) => {
      chart = state.chart(name)
      episode = episodes.covering(state, name, chart, batch) else fail Rejection.no_episode
      later = episode.numbers.filter(number => number > after).sorted()
      rows = state.findings.get_all(later.first_items(page_size).map(number => (name, number)))
      listing(rows.map(((key, finding)) => finding_line(state, key, finding)))
    }
    :history(name, after) => {
      _ = state.chart(name)
      rows = state.history.all().under(name).after((name, after)).limit(page_size).to_list()
      listing(rows.map(((key, entry)) => entry_line(key.1, entry)))
    }
  }
}
