// One precinct's reports, and the rules for changing them. Other modules can't write its fields.
import server/store
import ./holds
import ./ranks { Ranking }
import ./rejection { Rejection }
import ./reports {
  Kind, Report, ReportId, Status, has_same_counts, has_same_standing, is_accepted_or_final,
  is_alike, is_held_above, is_restated, says, stands_for,
}
import ./typos
import ./values { Counts, Name, Registered }

// Rejected reports are kept, so that a feed can't undo a rejection by repeating itself.
pub type Precinct {
  pub readonly registered: Registered,
  pub readonly reports: List<Report> = [],
  pub readonly reports_filed: Int = 0,
}
  // No report that can be counted is above registration.
  claim every report in @reports {
    if report.status is :accepted | :final { report.counts.sum() <= @registered }
  }

  // No id is used twice, so a decision can only reach the report that was seen.
  claim every method { @reports_filed >= old @reports_filed }
  claim every report in @reports { Int(report.id) <= @reports_filed }
  claim every at in 1..@reports.size { Int(@reports[at - 1].id) < Int(@reports[at].id) }

  // A figure is never final.
  claim every report in @reports { report.kind is :count or report.status is not :final }

  // No change leaves a figure in force at a tenth of registration or less, unless it was that low
  // already, and so needed an editor's word.
  claim every method {
    every report in @reports {
      if report.kind is :figure and report.status is :accepted {
        10 * report.counts.sum() > @registered or 10 * report.counts.sum() <= old @registered
      }
    }
  }

  // At most one report is final.
  // allow(slow-guard): The inner loop only runs for a final report.
  claim every later in 0..@reports.size {
    if @reports[later].status is :final {
      every earlier in 0..later { @reports[earlier].status is not :final }
    }
  }

  // Each source has at most one report of each kind that stands.
  // allow(slow-guard): Only a few sources cover a precinct, and even 1,000 take about 10 ms.
  claim every later in 0..@reports.size {
    if @reports[later].status is :accepted | :final {
      every earlier in 0..later {
        @reports[earlier].status is not :accepted | :final
          or @reports[earlier].source != @reports[later].source
          or @reports[earlier].kind != @reports[later].kind
      }
    }
  }

pub Precinct is store.Row

pub fn Precinct.new(registered: Registered) -> Precinct { Precinct { registered } }

pub fn Precinct.final_report(self) -> read Report? {
  @reports.first_where(report => report.status is :final)
}

// The source's report of this kind that stands.
pub fn Precinct.own_report(self, source: Name, kind: Kind) -> read Report? {
  @reports.first_where(report => report.is_from(source, kind) and report.stands())
}

// A report that's above the new registration is held, and so is a figure that it makes low. One
// that now fits still waits for an editor. A final report can't be held, since it would then be its
// source's to replace.
pub fn Precinct.set_registered(edit self, registered: Registered) {
  claim fails == (old @reports).any(was => was.status is :final and was.counts.sum() > registered)
  claim @registered == if succeeds { registered } else { old @registered }
  claim @reports.size == (old @reports).size
  claim every at, was in old @reports {
    if succeeds and is_accepted_or_final(was) and was.counts.sum() > registered {
      is_restated(@reports[at], was, :held(:over_registration))
    } else if succeeds
        and was.kind is :figure
        and was.status is :accepted
        and old @registered < 10 * was.counts.sum() <= registered {
      is_restated(@reports[at], was, :held(:low))
    } else {
      @reports[at] == was
    }
  }

  if @final_report() is some(final) and final.ballots() > registered { fail Rejection.final }
  for edit report in @reports {
    if report.stands() and report.ballots() > registered {
      report.status = :held(:over_registration)
    } else if report.stands()
        and report.kind is :figure
        and typos.looks_low(report.ballots(), registered)
        and not typos.looks_low(report.ballots(), @registered) {
      report.status = :held(:low)
    }
  }

  @registered = registered
}

// ## What sources do

// Takes a source's cumulative counts or its figure, and returns the report that has them.
// They're resent if the source had them in a report here that was replaced or withdrawn.
pub fn Precinct.file(
  edit self,
  source: Name,
  kind: Kind,
  counts: Counts,
  is_resent: Bool,
  ranking: Ranking,
) -> Report {
  require kind is :count or counts.size == 1

  claim says(result, source, kind, counts) and @reports.has(result)

  // A report above registration is held, unless an editor has already rejected it.
  claim if counts.sum() > @registered { result.status is :held(_) | :rejected }
  claim if result.status is :rejected | :final { (old @reports).has(result) }

  // Whatever is sent, a source that has a report above registration waiting for an editor still
  // has one of that kind afterward. So if it disputed the precinct, it still does.
  claim every was in old @reports {
    if is_held_above(was, @registered) {
      @reports.any(report => is_alike(report, was) and is_held_above(report, @registered))
    }
  }

  // The zeros that a feed sends as it restarts withdraw nothing.
  claim if counts.sum() == 0 {
    every report in old @reports {
      if report.status is :held(_) { @reports.has(report) }
    }
  }

  // Nothing that the source has sent before changes which reports stand.
  claim if is_resent or (old @reports).any(kept => says(kept, source, kind, counts)) {
    has_same_standing(@reports, old @reports)
  }

  // An old report is no correction. Within registration, it can only take the place of another.
  claim if is_resent and counts.sum() <= @registered and not (old @reports).has(result) {
    every report in old @reports { report.status is :held(:resent) or @reports.has(report) }
  }

  // A source can't alter another's reports, or undo a rejection.
  claim every report in old @reports {
    if report.source != source or report.status is :rejected { @reports.has(report) }
  }

  // Figures and counts never replace or withdraw each other.
  claim every report in old @reports { report.kind == kind or @reports.has(report) }
  claim if kind is :figure { has_same_counts(@reports, old @reports) }

  // A source can't free a report that's held, either by repeating it or by sending another.
  claim every report in @reports { report == result or (old @reports).has(report) }
  claim if (old @reports).any(kept => says(kept, source, kind, counts)) {
    (old @reports).has(result)
  }

  // A repeat withdraws just the reports that `is_withdrawn` says.
  claim if (old @reports).has(result) {
    every report in old @reports {
      @reports.has(report) != is_withdrawn(report, result, @registered)
    }
  }

  // It can't change the registration, or replace a final report, even its own.
  claim @registered == old @registered
  claim every report in old @reports {
    if report.status is :final { @reports.has(report) }
  }

  // A new report gets an id that no other has ever had, and the status that README.md gives it.
  claim if not (old @reports).any(kept => says(kept, source, kind, counts)) {
    Int(result.id) > old @reports_filed
      and result.status == holds.due_status(old self, source, kind, counts, is_resent, ranking)
  }

  // No source can confirm its own count. With a reason to hold it, a report is only accepted on the
  // word of another source, which no editor has thrown out.
  claim if not (old @reports).has(result) and result.status is not :held(_) {
    holds.due_hold(old self, source, kind, counts, is_resent, ranking) is none
      or (old @reports).any(
        other => other.source != source and other.counts == counts and other.status is not :rejected
      )
  }

  claim if not (old @reports).has(result) {
    every report in old @reports {
      @reports.has(report) != is_replaced(report, result, @registered)
    }
  }

  // Feeds repeat themselves and clients retry, so a repeat isn't filed again.
  if @reports.find_where(kept => kept.is_from(source, kind) and kept.counts == counts) is some(at) {
    repeat = copy @reports[at]
    @make_way_for(repeat, is_repeat: true)
    return repeat
  }

  status = holds.status_on_arrival(self, source, kind, counts, is_resent, ranking)
  @reports_filed += 1
  report = Report { id: ReportId(@reports_filed), source, counts, status, kind }

  @make_way_for(report, is_repeat: false)
  @reports.push(report)
  report
}

fn Precinct.make_way_for(edit self, report: Report, is_repeat: Bool) {
  proof ids_keep_rising(@reports)
  @reports.retain(kept => not removes(report, is_repeat, kept, @registered))
  prove ids_rise(@reports)
}

// Whether a report that has just arrived, for the first time or as a repeat, replaces or withdraws
// an earlier one. The first line that applies decides it.
fn removes(report: Report, is_repeat: Bool, earlier: Report, registered: Registered) -> Bool {
  if not earlier.is_from(report.source, report.kind) { return false }
  if is_repeat and not report.stands() { return false }
  match earlier.status {
    :final | :rejected => false

    // The source's last good report stays in place until there's a better one.
    :accepted => not is_repeat and report.stands()

    // Only an editor settles a report above registration, so only another can take its place.
    :held(reason) if reason is :over_registration or earlier.ballots() > registered =>
      report.ballots() > registered

    // A feed sends zeros whenever it restarts, so those aren't a correction.
    :held(_) if report.ballots() == 0 => false

    // It's known to be old, so nothing is lost with it.
    :held(:resent) => true

    // A source that's back at the report that stands has finished any replay of its earlier ones.
    // But the repeat may only be a late retry, so a hold that gives someone more votes stays.
    :held(_) if is_repeat => typos.could_follow(report.counts, earlier.counts)

    // A source may mend a likely typo, but not with an old report.
    :held(_) => report.status is not :held(:resent)
  }
}

// ## What editors do

pub fn Precinct.accept(edit self, id: ReportId) {
  claim if (old self).has_figure(id) { has_same_counts(@reports, old @reports) }
  claim if (old self).report_with(id) is some(report) and not is_accepted_or_final(report) {
    succeeds == (old self).may_promote(report)
      and if succeeds { @is_after_promoting(old self, report, :accepted) } else { self == old self }
  } else {
    succeeds == ((old self).report_with(id) is not none) and self == old self
  }

  if not @reports[@position_of(id)].stands() { @make_stand(id, :accepted) }
}

pub fn Precinct.mark_final(edit self, id: ReportId) {
  claim if (old self).report_with(id) is some(report) and report.status is not :final {
    succeeds == (report.kind is :count and (old self).may_promote(report))
      and if succeeds { @is_after_promoting(old self, report, :final) } else { self == old self }
  } else {
    succeeds == ((old self).report_with(id) is not none) and self == old self
  }

  if @reports[@position_of(id)].status is not :final { @make_stand(id, :final) }
}

pub fn Precinct.reject(edit self, id: ReportId) {
  claim if (old self).has_figure(id) { has_same_counts(@reports, old @reports) }
  claim succeeds == ((old self).report_with(id) is not none)
  claim @registered == old @registered and @reports.size == (old @reports).size
  claim every at, was in old @reports {
    if was.id == id { is_restated(@reports[at], was, :rejected) } else { @reports[at] == was }
  }

  at = @position_of(id)
  @reports[at].status = :rejected
}

pub fn Precinct.reopen(edit self) {
  claim @registered == old @registered and @reports.size == (old @reports).size
  claim every at, was in old @reports {
    if was.status is :final {
      is_restated(@reports[at], was, :accepted)
    } else {
      @reports[at] == was
    }
  }

  for edit report in @reports {
    if report.status is :final { report.status = :accepted }
  }
}

// Their ids stay used.
pub fn Precinct.forget_reports(edit self) { @reports.clear() }

// Puts a report in place of the one of its kind that stands for its source, unless that's later.
fn Precinct.make_stand(edit self, id: ReportId, status: Status) {
  at = @position_of(id)
  if status is :final and @reports[at].kind is :figure { fail Rejection.no_votes }
  if @reports[at].ballots() > @registered { fail Rejection.too_many }
  if @final_report() is not none { fail Rejection.final }

  source = @reports[at].source
  kind = @reports[at].kind
  if @own_report(source, kind) is some(own) and Int(own.id) > Int(id) { fail Rejection.stale }

  proof ids_keep_rising(@reports)
  @reports[at].status = status
  prove ids_rise(@reports)
  @reports.retain(kept => kept.id == id or not (kept.is_from(source, kind) and kept.stands()))
  prove ids_rise(@reports)
}

fn Precinct.position_of(self, id: ReportId) -> Int {
  @reports.find_where(report => report.id == id) else fail Rejection.gone
}

// ## Terms for claims

// What README.md says that a new report replaces.
spec fn is_replaced(was: Report, filed: Report, registered: Int) -> Bool {
  if not is_alike(was, filed) { return false }
  if is_held_above(was, registered) { return filed.status == :held(:over_registration) }
  if filed.status is :held(:resent) and was.status is not :held(:resent) { return false }
  if was.status is :held(_) { return filed.counts.sum() > 0 }
  was.status is :accepted and filed.status is :accepted
}

// What README.md says that a repeat withdraws.
pub spec fn is_withdrawn(was: Report, repeated: Report, registered: Int) -> Bool {
  is_accepted_or_final(repeated)
    and repeated.counts.sum() > 0
    and is_alike(was, repeated)
    and was.status is :held(_)
    and not is_held_above(was, registered)
    and (was.status is :held(:resent)
      or not typos.has_more_for_someone(was.counts, repeated.counts))
}

pub spec fn Precinct.report_with(self, id: ReportId) -> Report? {
  @reports.first_where(report => report.id == id)
}

pub spec fn Precinct.has_figure(self, id: ReportId) -> Bool {
  @report_with(id) is some(report) and report.kind is :figure
}

// Whether an editor may make this report stand. It has to be within registration, with no final
// report in the precinct, and no later one of its own source and kind to discard.
pub spec fn Precinct.may_promote(self, report: Report) -> Bool {
  report.counts.sum() <= @registered
    and @reports.all(other => other.status is not :final)
    and every other in @reports {
      if stands_for(other, report.source, report.kind) { Int(other.id) <= Int(report.id) }
    }
}

// Whether this is `was` with one report given a new status, in place of the one of its kind that
// stood for its source. Nothing else is added, changed or lost.
spec fn Precinct.is_after_promoting(self, was: Precinct, promoted: Report, status: Status) -> Bool {
  @registered == was.registered
    and @reports.any(report => is_restated(report, promoted, status))
    and @reports.all(report => report.id == promoted.id or was.reports.has(report))
    and was.reports.all(other => {
      other.id == promoted.id
        or @reports.has(other) != stands_for(other, promoted.source, promoted.kind)
    })
}

pub spec fn ids_rise(reports: [Report]) -> Bool {
  every later in 0..reports.size {
    every earlier in 0..later { Int(reports[earlier].id) < Int(reports[later].id) }
  }
}

// A Precinct's claim only compares neighbors, since it's tested on each one that's read from disk.
pub proof fn ids_keep_rising(reports: [Report]) {
  require every at in 1..reports.size { Int(reports[at - 1].id) < Int(reports[at].id) }

  claim ids_rise(reports)
}
