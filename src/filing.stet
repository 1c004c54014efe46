// What a source's report does to a precinct. holds.stet decides the status that it gets.
part of precincts

// Takes a source's cumulative counts or its figure, and returns the report that has them.
// They're resent if the source had them in a report here that was replaced or withdrawn.
pub fn Precinct.file(
  edit self,
  source: Name,
  kind: Kind,
  counts: Counts,
  is_resent: Bool,
  ranking: Ranking,
) -> Report {
  require kind is :count or counts.size == 1

  // ## The report that's returned

  // It's in the precinct, and has what the source sent.
  claim says(result, source, kind, counts) and @reports.has(result)

  // A repeat gets the report that the desk has, just as it was.
  claim if (old @reports).any(kept => says(kept, source, kind, counts)) {
    (old @reports).has(result)
  }

  // A new report gets an id that no other has ever had, and the status that README.md gives it.
  claim if not (old @reports).any(kept => says(kept, source, kind, counts)) {
    Int(result.id) > old @reports_filed
      and result.status == holds.due_status(old self, source, kind, counts, is_resent, ranking)
  }

  // ## The rest of the precinct

  // Nothing else is added or altered, so a source can't free a report that's held.
  claim @registered == old @registered
  claim every report in @reports { report == result or (old @reports).has(report) }

  // Exactly the reports that README.md says under "Replacing" are removed.
  claim if (old @reports).has(result) {
    every was in old @reports { @reports.has(was) != is_withdrawn(was, result, @registered) }
  }

  claim if not (old @reports).has(result) {
    every was in old @reports { @reports.has(was) != is_replaced(was, result, @registered) }
  }

  // ## Rules that must always hold, in their own words

  // A report above registration is held, unless an editor has already rejected it. Whatever is
  // sent, a source that has one waiting still has one of that kind, so its dispute goes on.
  claim if counts.sum() > @registered { result.status is :held(_) | :rejected }
  claim every was in old @reports {
    if is_held_above(was, @registered) {
      @reports.any(report => is_alike(report, was) and is_held_above(report, @registered))
    }
  }

  // A source can't touch another's reports, undo a rejection or replace a final report.
  claim every was in old @reports {
    if was.source != source or was.status is :rejected | :final { @reports.has(was) }
  }

  // Nothing that the source has sent before changes which reports stand. Within registration, a
  // resent report can only take the place of another.
  claim if is_resent or (old @reports).any(kept => says(kept, source, kind, counts)) {
    has_same_standing(@reports, old @reports)
  }

  claim if is_resent and counts.sum() <= @registered and not (old @reports).has(result) {
    every was in old @reports { was.status is :held(:resent) or @reports.has(was) }
  }

  // A figure leaves every count as it was.
  claim if kind is :figure { has_same_counts(@reports, old @reports) }

  // No source can confirm its own count. With a reason to hold it, a report is only accepted on the
  // word of another source, which no editor has thrown out.
  claim if not (old @reports).has(result) and result.status is not :held(_) {
    holds.due_hold(old self, source, kind, counts, is_resent, ranking) is none
      or (old @reports).any(
        other => other.source != source and other.counts == counts and other.status is not :rejected
      )
  }

  // Feeds repeat themselves and clients retry, so a repeat isn't filed again.
  if @reports.find_where(kept => kept.is_from(source, kind) and kept.counts == counts) is some(at) {
    repeat = copy @reports[at]
    @make_way_for(repeat, is_repeat: true)
    return repeat
  }

  status = holds.status_on_arrival(self, source, kind, counts, is_resent, ranking)
  @reports_filed += 1
  report = Report { id: ReportId(@reports_filed), source, counts, status, kind }

  @make_way_for(report, is_repeat: false)
  @reports.push(report)
  report
}

fn Precinct.make_way_for(edit self, report: Report, is_repeat: Bool) {
  proof ids_keep_rising(@reports)
  @reports.retain(kept => not removes(report, is_repeat, kept, @registered))
  prove ids_rise(@reports)
}

// Whether a report that has just arrived, for the first time or as a repeat, replaces or withdraws
// an earlier one. The first line that applies decides it.
fn removes(report: Report, is_repeat: Bool, earlier: Report, registered: Registered) -> Bool {
  // The proof of `file` needs this. It knows that no report that stands is above registration.
  claim if is_repeat and not (is_accepted_or_final(report) and report.counts.sum() > registered) {
    result == is_withdrawn(earlier, report, registered)
  }

  if not earlier.is_from(report.source, report.kind) { return false }
  if is_repeat and not report.stands() { return false }
  match earlier.status {
    :final | :rejected => false

    // The source's last good report stays in place until there's a better one.
    :accepted => not is_repeat and report.stands()

    // Only an editor settles a report above registration, so only another can take its place.
    :held(reason) if reason is :over_registration or earlier.ballots() > registered =>
      report.ballots() > registered

    // A feed sends zeros whenever it restarts, so those aren't a correction.
    :held(_) if report.ballots() == 0 => false

    // It's known to be old, so nothing is lost with it.
    :held(:resent) => true

    // A source that's back at the report that stands has finished any replay of its earlier ones.
    // But the repeat may only be a late retry, so a hold that gives someone more votes stays.
    :held(_) if is_repeat => typos.could_follow(report.counts, earlier.counts)

    // A source may mend a likely typo, but not with an old report.
    :held(_) => report.status is not :held(:resent)
  }
}

// ## Terms for claims

// What README.md says that a new report replaces.
spec fn is_replaced(was: Report, filed: Report, registered: Int) -> Bool {
  if not is_alike(was, filed) { return false }
  if is_held_above(was, registered) { return filed.status == :held(:over_registration) }
  if filed.status is :held(:resent) and was.status is not :held(:resent) { return false }
  if was.status is :held(_) { return filed.counts.sum() > 0 }
  was.status is :accepted and filed.status is :accepted
}

// What README.md says that a repeat withdraws.
pub spec fn is_withdrawn(was: Report, repeated: Report, registered: Int) -> Bool {
  is_accepted_or_final(repeated)
    and repeated.counts.sum() > 0
    and is_alike(was, repeated)
    and was.status is :held(_)
    and not is_held_above(was, registered)
    and (was.status is :held(:resent)
      or not typos.has_more_for_someone(was.counts, repeated.counts))
}
