// Chooses the one report that a precinct adds to the totals. The choice isn't stored, so a new
// ranking applies to every precinct at once.
import ./ranks { Ranking }
import ./reports { Report }

pub fn choose(reports: [Report], ranking: Ranking) -> Report? {
  // Only a count that stands is chosen, and there's a choice whenever there can be.
  claim if result is some(chosen) { reports.has(chosen) and may_count(chosen, ranking) }
  claim if result is none {
    every report in reports { not may_count(report, ranking) }
  }

  // An editor's final report comes first.
  claim if reports.any(report => report.status is :final) {
    result is some(chosen) and chosen.status is :final
  }

  // Otherwise no report is passed over for a worse one, and the earliest wins a tie.
  claim if result is some(chosen) and chosen.status is not :final {
    every report in reports {
      if may_count(report, ranking) { is_no_worse(chosen, report, ranking) }
    }
  }

  claim if result is some(chosen) and chosen.status is not :final {
    any at in 0..reports.size {
      reports[at] == chosen and every earlier in 0..at {
        not (may_count(reports[earlier], ranking)
          and is_no_worse(reports[earlier], chosen, ranking))
      }
    }
  }

  if reports.first_where(report => report.status is :final) is some(final) { return final }

  var best: Report? = none
  for report in reports {
    if not is_eligible(report, ranking) { continue }
    if best is some(rival) and not beats(report, rival, ranking) { continue }
    best = report
  }

  best
}

fn is_eligible(report: Report, ranking: Ranking) -> Bool {
  report.kind is :count and report.stands() and ranking.rank_of(report.source) is not none
}

fn beats(report: Report, rival: Report, ranking: Ranking) -> Bool {
  // Feeds send zeros as the polls close, which mustn't hide a lesser source's real count.
  if (report.ballots() == 0) != (rival.ballots() == 0) { return rival.ballots() == 0 }

  rank = ranking.rank_of(report.source) else panic("an eligible report's source is ranked")
  rival_rank = ranking.rank_of(rival.source) else panic("an eligible report's source is ranked")
  if rank != rival_rank { rank < rival_rank } else { report.ballots() > rival.ballots() }
}

spec fn may_count(report: Report, ranking: Ranking) -> Bool {
  report.status is :final
    or (report.kind is :count
      and report.status is :accepted
      and ranking.rank_of(report.source) is not none)
}

// A report of all zeros comes last. Apart from that, it goes by rank and then by ballots.
spec fn is_no_worse(report: Report, other: Report, ranking: Ranking) -> Bool {
  if report.counts.sum() > 0 and other.counts.sum() == 0 { return true }
  if report.counts.sum() == 0 and other.counts.sum() > 0 { return false }
  ranking.rank_of(report.source) is some(rank)
    and ranking.rank_of(other.source) is some(other_rank)
    and (rank < other_rank or (rank == other_rank and report.counts.sum() >= other.counts.sum()))
}
