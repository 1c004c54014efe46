// Adds up precincts. Totals are worked out afresh for each request, so none can drift from the
// reports.
import ./standings { Standing }

// Held counts go far past registration, so their sum can be too large for a Size.
pub type Stake = Int where 0 <= it <= 1 << 62

pub data Totals {
  votes: List<Size>,  // for each candidate
  outstanding: Size,  // the most ballots that could remain
  ruled_out: Size,    // how much the ceilings took off that
  at_stake: Stake,    // how much further the disputes could move a lead
  precincts: Int,
  reporting: Int,
  closed: Int,
  disputed: Int,
}

pub fn add_up(standings: [Standing], candidate_count: Size) -> Totals {
  // Every total is the exact sum of one chosen report per precinct.
  claim result.votes.size == candidate_count
  claim every at in 0..candidate_count {
    result.votes[at] == standings.sum(standing => standing.chosen_votes(at))
  }

  claim result.outstanding == standings.sum(standing => standing.could_remain())
  claim result.ruled_out
    == standings.sum(standing => standing.could_remain_without_figures() - standing.could_remain())
  claim result.at_stake == standings.sum(standing => standing.at_stake())

  Totals {
    votes: List.filled_by(candidate_count, at => standings.sum(standing => standing.votes_for(at))),
    outstanding: standings.sum(standing => standing.outstanding()),
    ruled_out: standings.sum(standing => standing.ruled_out()),
    at_stake: standings.sum(standing => standing.at_stake()),
    precincts: standings.size,
    reporting: standings.count(standing => standing.chosen is not none),
    closed: standings.count(standing => standing.is_closed()),
    disputed: standings.count(standing => standing.dispute is not none),
  }
}
