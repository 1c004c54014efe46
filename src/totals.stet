// Adds up precincts. Totals are worked out afresh for each request, so none can drift from the
// reports.
import ./standings { Standing }

pub data Totals {
  votes: List<Int>,  // for each candidate
  outstanding: Int,  // the most ballots that could remain
  at_stake: Int,     // how much further the disputes could move a lead
  precincts: Int,
  reporting: Int,
  closed: Int,
  disputed: Int,
}

pub fn add_up(standings: [Standing], candidate_count: Size) -> Totals {
  Totals {
    votes: List.filled_by(candidate_count, at => standings.sum(standing => standing.votes_for(at))),
    outstanding: standings.sum(standing => standing.outstanding()),
    at_stake: standings.sum(standing => standing.at_stake()),
    precincts: standings.size,
    reporting: standings.count(standing => standing.chosen is not none),
    closed: standings.count(standing => standing.is_closed()),
    disputed: standings.count(standing => standing.dispute is not none),
  }
}
