// The requests that read. Each reply comes from the State as it was at one moment.
import ./protocol { Query }
import ./state { State }
import ./values { Name, Place, place_text }

const page_size = 500

pub fn run(state: State, query: Query) -> Text {
  match query {
    :precincts(after) => list_precincts(state, after)
    :show(place) => show(state, place)
    :sources => listing(state.ranking.best_first().map(((rank, name)) => "{name} rank={rank}"))
  }
}

fn list_precincts(state: State, after: Place?) -> Text {
  var lines = List<Text>()
  for row in state.precincts.all().after(after) {
    if lines.size == page_size { return listing(lines, has_more: true) }
    lines.push("{place_text(row.key())} registered={row.value().registered}")
  }

  listing(lines)
}

fn show(state: State, place: Place) -> Text {
  listing(state.precinct(place).reports.map(report => {
    votes = votes_text(state.candidates, report.counts)
    "{Int(report.id)} {report.source} {report.status.describe()} {votes}"
  }))
}

fn votes_text(candidates: [Name], counts: [Int]) -> Text {
  var text = "votes"
  for at, candidate in candidates { text.add(" {candidate}={counts[at]}") }

  text
}

fn listing(lines: [Text], has_more: Bool = false) -> Text {
  var reply = if has_more { "OK {lines.size} more" } else { "OK {lines.size}" }
  for line in lines { reply.add("\n{line}") }

  reply
}
