// Proofs that an old report does no harm. Nothing calls these functions. They're ordinary ones
// because a `proof fn` can't file a report.
import ./choice
import ./precincts { Precinct, ids_keep_rising, is_withdrawn }
import ./ranks { Ranking }
import ./reports { Kind, Report, has_same_standing }
import ./standings { Standing }
import ./typos
import ./values { Counts, Name }

// The chosen count and the ceiling stay as they are when a source sends numbers that the desk
// remembers, or still has.
pub fn send_again(
  edit precinct: Precinct,
  source: Name,
  kind: Kind,
  counts: Counts,
  is_resent: Bool,
  ranking: Ranking,
) {
  require is_resent
    or precinct.reports.any(kept => kept.is_from(source, kind) and kept.counts == counts)

  claim choice.choose(precinct.reports, ranking) == choice.choose((old precinct).reports, ranking)
  claim if Standing(old precinct, ranking) returns before
      and Standing(precinct, ranking) returns after {
    after.ceiling == before.ceiling
  }

  spec was = precinct
  _ = precinct.file(source, kind, counts, is_resent, ranking)
  proof only_what_stands_is_chosen(was, precinct, ranking)
}

// A source can replay its earlier counts or figures, ending with the one that stands, and leave no
// new dispute: no report is added or altered, and only holds are removed. Each of `earlier` says
// whether it's resent, since the desk may not remember them all.
pub fn replay(
  edit precinct: Precinct,
  earlier: [(Counts, Bool)],
  latest: Report,
  ranking: Ranking,
) {
  require precinct.reports.has(latest) and latest.stands()
  require every (counts, _) in earlier {
    counts.size == latest.counts.size and typos.could_follow(latest.counts, counts)
  }

  // `file` never keeps a count twice for one source.
  require every kept in precinct.reports {
    if kept.is_from(latest.source, latest.kind) and kept.counts == latest.counts { kept == latest }
  }

  claim every report in precinct.reports { (old precinct).reports.has(report) }
  claim every was in (old precinct).reports { was.status is :held(_) or precinct.reports.has(was) }

  for (counts, is_resent) in earlier {
    invariant every was in (old precinct).reports {
      was.status is :held(_) or precinct.reports.has(was)
    }

    invariant every report in precinct.reports {
      (old precinct).reports.has(report)
        or (is_withdrawn(report, latest, precinct.registered) and report.counts != latest.counts)
    }

    prove not typos.has_more_for_someone(counts, latest.counts)
    prove counts.sum() <= latest.counts.sum()
    prove counts == latest.counts or typos.has_more_for_someone(latest.counts, counts)
    prove counts == latest.counts or latest.counts.sum() > 0
    _ = precinct.file(latest.source, latest.kind, counts, is_resent, ranking)
  }

  _ = precinct.file(latest.source, latest.kind, latest.counts, is_resent: false, ranking)
}

proof fn only_what_stands_is_chosen(first: Precinct, second: Precinct, ranking: Ranking) {
  require has_same_standing(first.reports, second.reports)

  claim choice.choose(first.reports, ranking) == choice.choose(second.reports, ranking)

  ids_keep_rising(first.reports)
  ids_keep_rising(second.reports)
}
