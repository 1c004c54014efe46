// The requests that read. Each reply comes from the State as it was at one moment.
import ./leads
import ./protocol { Query }
import ./rejection { Rejection }
import ./standings { Standing }
import ./state { State }
import ./values { Name, Place, place_text }

const page_size = 500

pub fn run(state: State, query: Query) -> Text {
  match query {
    :precincts(after) => list_precincts(state, after, _ => true)
    :disputes(after) => list_precincts(state, after, standing => standing.dispute is not none)
    :total(region) => {
      state.check_open()
      listing([total_line(state, region)])
    }
    :regions(after) => list_regions(state, after)
    :show(place) => show(state, place)
    :sources => list_sources(state)
  }
}

fn list_sources(state: State) -> Text {
  lines = state.ranking.best_first().map(((rank, name)) => {
    if state.ranking.trusts(name) { "{name} rank={rank} trusted" } else { "{name} rank={rank}" }
  })

  listing(lines)
}

fn list_regions(state: State, after: Name?) -> Text {
  state.check_open()
  var lines = List<Text>(), next = state.region_after(after)
  while next is some(region) {
    if lines.size == page_size { return listing(lines, has_more: true) }
    lines.push(total_line(state, region))
    next = state.region_after(region)
  }

  listing(lines)
}

fn total_line(state: State, region: Name?) -> Text {
  total = state.totals_in(region)
  if total.precincts == 0 and region is not none { fail Rejection.missing }

  lead = leads.judge(total)
  leader: Text = if lead.verdict is :tied { "*" } else { state.candidates[lead.leader] }

  var line: Text = if region is some(name) { name } else { "*" }
  line.add(" precincts={total.precincts} reporting={total.reporting} closed={total.closed}")
  line.add(" disputed={total.disputed} counted={total.votes.sum()} outstanding={total.outstanding}")
  if total.ruled_out > 0 { line.add(" ruled_out={total.ruled_out}") }
  line.add(
    " at_stake={total.at_stake} leader={leader} lead={lead.margin} verdict={lead.verdict.name}"
  )
  "{line} {votes_text(state.candidates, total.votes)}"
}

fn list_precincts(state: State, after: Place?, is_wanted: fn(Standing) -> Bool) -> Text {
  var lines = List<Text>()
  for row in state.precincts.all().after(after) {
    standing = Standing(row.value(), state.ranking)
    if not is_wanted(standing) { continue }
    if lines.size == page_size { return listing(lines, has_more: true) }
    lines.push(precinct_line(state.candidates, row.key(), standing))
  }

  listing(lines)
}

fn show(state: State, place: Place) -> Text {
  precinct = state.precinct(place)
  var lines: List<Text> = [
    precinct_line(state.candidates, place, Standing(precinct, state.ranking)),
  ]
  for report in precinct.reports {
    rank = state.ranking.rank_of(report.source).map(number => "{number}") else "none"
    about = "source={report.source} rank={rank} status={report.status.describe()}"
    numbers: Text = match report.kind {
      :count => votes_text(state.candidates, report.counts)
      :figure => "cast={report.ballots()}"
    }

    lines.push("{Int(report.id)} {about} {numbers}")
  }

  listing(lines)
}

fn precinct_line(candidates: [Name], place: Place, standing: Standing) -> Text {
  var line = "{place_text(place)} registered={standing.registered}"
  if standing.ceiling is some(cast) { line.add(" cast={cast}") }
  line.add(" counted={standing.counted()} outstanding={standing.outstanding()}")
  line.add(" dispute={standing.dispute?.name else "none"}")
  chosen = standing.chosen else return "{line} source=none"
  line.add(" source={chosen.source} report={Int(chosen.id)} status={chosen.status.describe()}")
  "{line} {votes_text(candidates, chosen.counts)}"
}

fn votes_text(candidates: [Name], counts: [Int]) -> Text {
  var text = "votes"
  for at, candidate in candidates { text.add(" {candidate}={counts[at]}") }

  text
}

fn listing(lines: [Text], has_more: Bool = false) -> Text {
  var reply = if has_more { "OK {lines.size} more" } else { "OK {lines.size}" }
  for line in lines { reply.add("\n{line}") }

  reply
}
