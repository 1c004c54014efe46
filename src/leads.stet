// Decides whether a lead can still change.
import ./totals { Totals }

pub type Verdict =
  | tied          // Nobody is ahead.
  | in_reach      // The outstanding ballots could tie the race or turn it.
  | disputed      // They couldn't alone, but with the disputed precincts they could.
  | out_of_reach  // Nothing that the desk knows of could.

// `margin` is over the runner-up. In a tie, `leader` is just one of those who are level.
pub data Lead { leader: Size, margin: Int, verdict: Verdict }

pub fn judge(total: Totals) -> Lead {
  require total.votes.size >= 2

  leader = total.votes.find_max_by(votes => votes) else panic("there are candidates")
  var runner_up_votes = 0
  for at, votes in total.votes {
    if at != leader { runner_up_votes = max(runner_up_votes, votes) }
  }

  margin = total.votes[leader] - runner_up_votes
  Lead { leader, margin, verdict: verdict_on(margin, total) }
}

fn verdict_on(margin: Int, total: Totals) -> Verdict {
  if margin == 0 { return :tied }
  if margin <= total.outstanding { return :in_reach }
  if margin <= total.outstanding + total.at_stake { return :disputed }
  :out_of_reach
}
