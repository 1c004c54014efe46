// Chooses the one report that a precinct adds to the totals. The choice isn't stored, so a new
// ranking applies to every precinct at once.
import ./ranks { Ranking }
import ./reports { Report }

pub fn choose(reports: [Report], ranking: Ranking) -> Report? {
  if reports.first_where(report => report.status is :final) is some(final) { return final }

  var best: Report? = none
  for report in reports {
    if not is_eligible(report, ranking) { continue }
    if best is some(rival) and not beats(report, rival, ranking) { continue }
    best = report
  }

  best
}

fn is_eligible(report: Report, ranking: Ranking) -> Bool {
  report.stands() and ranking.rank_of(report.source) is not none
}

fn beats(report: Report, rival: Report, ranking: Ranking) -> Bool {
  // Feeds send zeros as the polls close, which mustn't hide a lesser source's real count.
  if report.ballots() == 0 or rival.ballots() == 0 { return report.ballots() > rival.ballots() }

  rank = ranking.rank_of(report.source) else panic("an eligible report's source is ranked")
  rival_rank = ranking.rank_of(rival.source) else panic("an eligible report's source is ranked")
  if rank != rival_rank { rank < rival_rank } else { report.ballots() > rival.ballots() }
}
