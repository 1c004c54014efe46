// Whether a new report is accepted or held, and why. This only reads a precinct.
import ./choice
import ./precincts { Precinct, ids_keep_rising }
import ./ranks { Ranking }
import ./reports { HoldReason, Kind, Report, Status, has_same_counts, says, stands_for }
import ./typos
import ./values { Counts, Name }

// The status that a new report gets. The first line that applies decides it.
pub fn status_on_arrival(
  precinct: Precinct,
  source: Name,
  kind: Kind,
  counts: Counts,
  is_resent: Bool,
  ranking: Ranking,
) -> Status {
  require kind is :count or counts.size == 1

  claim result == due_status(precinct, source, kind, counts, is_resent, ranking)

  // A plain slip in retyping the source's own count, or the chosen one, is always held, unless a
  // second source confirms it.
  claim if kind is :count
      and not is_due_confirmation(precinct, source, kind, counts, is_resent, ranking) {
    every known in precinct.reports {
      if stands_for(known, source, :count) or choice.choose(precinct.reports, ranking) == known {
        if typos.is_with_extra_digit(counts, known.counts)
            or typos.is_with_two_traded(counts, known.counts) {
          result is :held(_)
        }
      }
    }
  }

  // No figure that could be true is accepted with its last digit missing.
  claim every meant in 0..=precinct.registered {
    if kind is :figure and counts == [meant / 10] { result is :held(_) }
  }

  if counts.sum() > precinct.registered { return :held(:over_registration) }
  if is_resent { return :held(:resent) }
  if kind is :count and is_confirmed(precinct, source, counts, ranking) { return :accepted }
  if is_after_final(precinct, kind, counts) { return :held(:after_final) }

  baselines = if kind is :count { baselines_for(precinct, source, ranking) } else { [] }
  if baselines.any(known => typos.looks_swapped(counts, known)) { return :held(:swapped) }
  if is_decrease(precinct, source, kind, counts) { return :held(:decrease) }
  if baselines.any(known => typos.has_jump(counts, known)) { return :held(:jump) }
  if kind is :figure and typos.looks_low(counts[0], precinct.registered) { return :held(:low) }
  :accepted
}

// Whether it has votes or ballots that the final report lacks.
fn is_after_final(precinct: Precinct, kind: Kind, counts: Counts) -> Bool {
  final = precinct.final_report() else return false
  match kind {
    :count => not typos.could_follow(final.counts, counts)
    :figure => counts.sum() > final.ballots()
  }
}

// Whether a second source's word clears a count of being a typo.
fn is_confirmed(precinct: Precinct, source: Name, counts: Counts, ranking: Ranking) -> Bool {
  // Every feed sends zeros.
  if counts.sum() == 0 or precinct.final_report() is not none { return false }

  // This may be part of a replay. If it took the place of the source's latest count, that would
  // come back as a new one, and could be held.
  if precinct.own_report(source, :count) is some(latest)
      and typos.could_follow(latest.counts, counts) {
    return false
  }

  precinct.reports.any(other => {
    other.kind is :count
      and other.counts == counts
      and other.source != source
      and other.status is :accepted | :held(_)
      and other.status is not :held(:resent)
      and ranking.rank_of(other.source) is not none
  })
}

// The counts that a new one is compared with for typos: its source's own, and the chosen one.
fn baselines_for(precinct: Precinct, source: Name, ranking: Ranking) -> List<Counts> {
  own = precinct.own_report(source, :count)
  chosen = choice.choose(precinct.reports, ranking)
  [own?.counts, chosen?.counts].filter_map(known => known)
}

// Another source may just be behind, but no source's own numbers should fall.
fn is_decrease(precinct: Precinct, source: Name, kind: Kind, counts: Counts) -> Bool {
  precinct.own_report(source, kind) is some(earlier)
    and not typos.could_follow(counts, earlier.counts)
}

// ## The harm that a figure must never do

// Which count is chosen, and whether a new one is held, depend on neither the figures nor who's
// trusted.
pub proof fn figures_sway_no_count(
  first: Precinct,
  second: Precinct,
  ranking: Ranking,
  other_ranking: Ranking,
  source: Name,
  counts: Counts,
  is_resent: Bool,
) {
  require first.registered == second.registered
  require has_same_counts(first.reports, second.reports)
  require every name: Name { ranking.rank_of(name) == other_ranking.rank_of(name) }

  claim choice.choose(first.reports, ranking) == choice.choose(second.reports, other_ranking)
  claim due_hold(first, source, :count, counts, is_resent, ranking)
    == due_hold(second, source, :count, counts, is_resent, other_ranking)
  claim is_due_confirmation(first, source, :count, counts, is_resent, ranking)
    == is_due_confirmation(second, source, :count, counts, is_resent, other_ranking)

  ids_keep_rising(first.reports)
  ids_keep_rising(second.reports)
}

// ## Terms for claims

// What README.md says under "Holding".
pub spec fn due_status(
  precinct: Precinct,
  source: Name,
  kind: Kind,
  counts: Counts,
  is_resent: Bool,
  ranking: Ranking,
) -> Status {
  if is_due_confirmation(precinct, source, kind, counts, is_resent, ranking) { return :accepted }
  reason = due_hold(precinct, source, kind, counts, is_resent, ranking) else return :accepted
  :held(reason)
}

// README.md's two tables of reasons to hold a report, in their order.
pub spec fn due_hold(
  precinct: Precinct,
  source: Name,
  kind: Kind,
  counts: Counts,
  is_resent: Bool,
  ranking: Ranking,
) -> HoldReason? {
  if kind is :figure {
    return due_figure_hold(precinct, source, counts.sum(), is_resent)
  }

  if counts.sum() > precinct.registered { return :over_registration }
  if is_resent { return :resent }
  if precinct.reports.any(
    known => known.status is :final and typos.has_more_for_someone(counts, known.counts)
  ) {
    return :after_final
  }

  chosen = choice.choose(precinct.reports, ranking)
  own = precinct.reports.first_where(known => stands_for(known, source, :count))
  if (own is some(known) and typos.seems_swapped(counts, known.counts))
      or (chosen is some(known) and typos.seems_swapped(counts, known.counts)) {
    return :swapped
  }

  if own is some(known) and typos.has_more_for_someone(known.counts, counts) { return :decrease }
  if (own is some(known) and typos.seems_to_jump(counts, known.counts))
      or (chosen is some(known) and typos.seems_to_jump(counts, known.counts)) {
    return :jump
  }

  none
}

spec fn due_figure_hold(
  precinct: Precinct,
  source: Name,
  cast: Int,
  is_resent: Bool,
) -> HoldReason? {
  if cast > precinct.registered { return :over_registration }
  if is_resent { return :resent }
  if precinct.reports.any(known => known.status is :final and cast > known.counts.sum()) {
    return :after_final
  }

  if precinct.reports.any(
    known => stands_for(known, source, :figure) and cast < known.counts.sum()
  ) {
    return :decrease
  }

  if 10 * cast <= precinct.registered { :low } else { none }
}

// What README.md says under "Confirming".
spec fn is_due_confirmation(
  precinct: Precinct,
  source: Name,
  kind: Kind,
  counts: Counts,
  is_resent: Bool,
  ranking: Ranking,
) -> Bool {
  kind is :count
    and not is_resent
    and precinct.reports.any(known => vouches_for(known, source, counts, ranking))
    and counts.sum() > 0
    and counts.sum() <= precinct.registered
    and precinct.reports.all(known => known.status is not :final)
    and every known in precinct.reports {
      if stands_for(known, source, :count) { typos.has_more_for_someone(counts, known.counts) }
    }
}

// Whether it's another ranked source's count, accepted or held but not as resent, with the same
// votes.
spec fn vouches_for(report: Report, source: Name, counts: Counts, ranking: Ranking) -> Bool {
  report.source != source
    and ranking.rank_of(report.source) is not none
    and says(report, report.source, :count, counts)
    and (report.status is :accepted or (report.status is :held(reason) and reason is not :resent))
}
