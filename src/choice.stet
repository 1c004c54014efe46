// Chooses the one report that a precinct adds to the totals. The choice isn't stored, so a new
// ranking applies to every precinct at once.
import ./ranks { Ranking }
import ./reports { Report }

pub fn choose(reports: [Report], ranking: Ranking) -> Report? {
  // Only a report that stands is chosen, and there's a choice whenever there can be.
  claim if result is some(chosen) { reports.has(chosen) and may_count(chosen, ranking) }
  claim if result is none {
    every report in reports { not may_count(report, ranking) }
  }

  // An editor's final report comes first.
  claim if reports.any(report => report.status is :final) {
    result is some(chosen) and chosen.status is :final
  }

  // Otherwise, no source that has counted something is passed over for a worse-ranked one.
  claim if result is some(chosen) and chosen.status is not :final {
    every report in reports {
      if may_count(report, ranking) and report.counts.sum() > 0 {
        is_no_worse(chosen, report, ranking)
      }
    }
  }

  if reports.first_where(report => report.status is :final) is some(final) { return final }

  var best: Report? = none
  for report in reports {
    if not is_eligible(report, ranking) { continue }
    if best is some(rival) and not beats(report, rival, ranking) { continue }
    best = report
  }

  best
}

fn is_eligible(report: Report, ranking: Ranking) -> Bool {
  report.stands() and ranking.rank_of(report.source) is not none
}

fn beats(report: Report, rival: Report, ranking: Ranking) -> Bool {
  // Feeds send zeros as the polls close, which mustn't hide a lesser source's real count.
  if report.ballots() == 0 or rival.ballots() == 0 { return report.ballots() > rival.ballots() }

  rank = ranking.rank_of(report.source) else panic("an eligible report's source is ranked")
  rival_rank = ranking.rank_of(rival.source) else panic("an eligible report's source is ranked")
  if rank != rival_rank { rank < rival_rank } else { report.ballots() > rival.ballots() }
}

spec fn may_count(report: Report, ranking: Ranking) -> Bool {
  report.status is :final
    or (report.status is :accepted and ranking.rank_of(report.source) is not none)
}

spec fn is_no_worse(chosen: Report, other: Report, ranking: Ranking) -> Bool {
  chosen.counts.sum() > 0
    and ranking.rank_of(chosen.source) is some(rank)
    and ranking.rank_of(other.source) is some(other_rank)
    and (rank < other_rank or (rank == other_rank and chosen.counts.sum() >= other.counts.sum()))
}
