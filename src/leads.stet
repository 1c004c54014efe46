// Decides whether a lead can still change.
import ./precincts { Precinct }
import ./ranks { Ranking }
import ./reports { Report }
import ./standings { Standing }
import ./state { State }
import ./totals { Totals }
import ./typos
import ./values { Name }

pub type Verdict =
  | tied          // Nobody is ahead.
  | in_reach      // The outstanding ballots could tie the race or turn it.
  | disputed      // They couldn't alone, but with the disputed precincts they could.
  | out_of_reach  // Nothing that the desk knows of could.

// `margin` is over the runner-up. In a tie, `leader` is just one of those who are level.
pub data Lead { leader: Size, margin: Int, verdict: Verdict }

pub fn judge(total: Totals) -> Lead {
  require total.votes.size >= 2

  // Every total gets a verdict.
  claim never panics

  // The margin is the leader's lead over the nearest rival.
  claim result.leader < total.votes.size
  claim every rival in 0..total.votes.size {
    rival == result.leader or total.votes[result.leader] - total.votes[rival] >= result.margin
  }

  claim any rival in 0..total.votes.size {
    rival != result.leader and total.votes[result.leader] - total.votes[rival] == result.margin
  }

  // A lead is out of reach only when it exceeds every ballot that could remain, and always when it
  // exceeds those and what's at stake.
  claim if result.verdict is :out_of_reach { result.margin > total.outstanding }
  claim (result.verdict is :out_of_reach) == (result.margin > total.outstanding + total.at_stake)

  // The other verdicts are as README.md says too, which leaves `disputed` for the rest.
  claim (result.verdict is :tied) == (result.margin == 0)
  claim (result.verdict is :in_reach) == (0 < result.margin <= total.outstanding)

  leader = total.votes.find_max_by(votes => votes) else panic("there are candidates")
  var runner_up = if leader == 0 { 1 } else { 0 }
  for at, votes in total.votes {
    if at != leader and votes > total.votes[runner_up] { runner_up = at }
  }

  margin = total.votes[leader] - total.votes[runner_up]
  Lead { leader, margin, verdict: verdict_on(margin, total) }
}

fn verdict_on(margin: Int, total: Totals) -> Verdict {
  if margin == 0 { return :tied }
  if margin <= total.outstanding { return :in_reach }
  if margin <= total.outstanding + total.at_stake { return :disputed }
  :out_of_reach
}

// ## The harm that a verdict must never do

// One way that a precinct's count could end, for the leader and for one rival.
pub data Ending { standing: Standing, leader_votes: Size, rival_votes: Size }

spec fn is_possible(ending: Ending, leader: Int, rival: Int) -> Bool {
  standing = ending.standing

  // In a disputed precinct, any count at all may turn out to be the true one.
  if standing.dispute is not none {
    return ending.leader_votes + ending.rival_votes
      <= max(standing.registered, standing.largest_held)
  }

  // Elsewhere, counted votes stay put, and the ballots that remain may go to anyone.
  leader_gain = ending.leader_votes - standing.chosen_votes(leader)
  rival_gain = ending.rival_votes - standing.chosen_votes(rival)
  leader_gain >= 0 and rival_gain >= 0 and leader_gain + rival_gain <= standing.could_remain()
}

// However the night ends, a candidate whose lead was labeled out of reach beats every rival.
pub proof fn no_call_is_overturned(endings: [Ending], candidate_count: Size, rival: Size) {
  require candidate_count >= 2 and rival < candidate_count

  claim if judge(
    totals.add_up(endings.map(ending => ending.standing), candidate_count)
  ) returns lead {
    if lead.verdict is :out_of_reach
        and rival != lead.leader
        and endings.all(ending => is_possible(ending, lead.leader, rival)) {
      endings.sum(ending => ending.leader_votes) > endings.sum(ending => ending.rival_votes)
    }
  }

  if judge(totals.add_up(endings.map(ending => ending.standing), candidate_count)) returns lead {
    if endings.all(ending => is_possible(ending, lead.leader, rival)) {
      losses_add_up(endings, lead.leader, rival)
    }
  }
}

// The same goes for the desk's own totals, where there's an ending for each precinct in the region.
pub proof fn no_call_of_the_desk_is_overturned(
  state: State,
  region: Name?,
  endings: [Ending],
  rival: Size,
) {
  require state.candidates.size >= 2 and rival < state.candidates.size
  require endings.size == state.rows_in(region).size
  require every at, (_, precinct) in state.rows_in(region) {
    endings[at].standing == Standing(precinct, state.ranking)
  }

  claim if judge(state.totals_in(region)) returns lead {
    if lead.verdict is :out_of_reach
        and rival != lead.leader
        and endings.all(ending => is_possible(ending, lead.leader, rival)) {
      endings.sum(ending => ending.leader_votes) > endings.sum(ending => ending.rival_votes)
    }
  }

  no_call_is_overturned(endings, state.candidates.size, rival)
}

// Those endings allow for every source that could be right. A ranked source's count that hasn't
// been rejected, and that gives someone more votes than the chosen one, is always among them.
pub proof fn any_report_may_be_right(
  precinct: Precinct,
  ranking: Ranking,
  report: Report,
  leader: Size,
  rival: Size,
) {
  require precinct.reports.has(report) and report.kind is :count and report.status is not :rejected
  require ranking.rank_of(report.source) is not none
  require leader != rival and leader < report.counts.size and rival < report.counts.size
  require precinct.reports.all(
    other => other.kind is :figure or other.counts.size == report.counts.size
  )

  claim if Standing(precinct, ranking) returns standing {
    if any at in 0..report.counts.size { report.counts[at] > standing.chosen_votes(at) } {
      is_possible(
        Ending { standing, leader_votes: report.counts[leader], rival_votes: report.counts[rival] },
        leader,
        rival,
      )
    }
  }

  if Standing(precinct, ranking) returns standing {
    prove report.counts[leader] + report.counts[rival] <= report.counts.sum()
    if standing.chosen is some(chosen)
        and not typos.has_more_for_someone(chosen.counts, report.counts) {
      gains_add_up(report.counts, chosen.counts, leader, rival)
    }
  }
}

proof fn gains_add_up(later: [Int], earlier: [Int], a: Int, b: Int) {
  require later.size == earlier.size and a != b
  require every at in 0..later.size { later[at] >= earlier[at] }

  claim (later.get(a) else 0)
      - (earlier.get(a) else 0)
      + (later.get(b) else 0)
      - (earlier.get(b) else 0)
    <= later.sum() - earlier.sum()

  if later.size > 0 {
    gains_add_up(later[..later.size - 1], earlier[..earlier.size - 1], a, b)
  }
}

// The least that the leader can end up ahead by in some precincts, or if it's negative, behind.
spec fn worst_margin(standings: [Standing], leader: Int, rival: Int) -> Int {
  standings.sum(standing => standing.chosen_votes(leader))
    - standings.sum(standing => standing.chosen_votes(rival))
    - standings.sum(standing => standing.could_remain())
    - standings.sum(standing => standing.at_stake())
}

proof fn losses_add_up(endings: [Ending], leader: Size, rival: Size) {
  require endings.all(ending => is_possible(ending, leader, rival))

  claim endings.sum(ending => ending.leader_votes) - endings.sum(ending => ending.rival_votes)
    >= worst_margin(endings.map(ending => ending.standing), leader, rival)

  if endings.last() is some(last) {
    prove last.standing.chosen_votes(leader) <= last.standing.counted()
    losses_add_up(endings[..endings.size - 1], leader, rival)
  }
}
