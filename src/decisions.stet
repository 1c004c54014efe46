// What editors do to a precinct.
part of precincts

// A report that's above the new registration is held, and so is a figure that it makes low. One
// that now fits still waits for an editor. A final report can't be held, since it would then be its
// source's to replace.
pub fn Precinct.set_registered(edit self, registered: Registered) {
  // It's refused only below a final report, and changes just what the comment above says.
  claim fails == (old @reports).any(was => was.status is :final and was.counts.sum() > registered)
  claim @registered == if succeeds { registered } else { old @registered }
  claim @reports.size == (old @reports).size
  claim every at, was in old @reports {
    if succeeds and is_accepted_or_final(was) and was.counts.sum() > registered {
      is_restated(@reports[at], was, :held(:over_registration))
    } else if succeeds
        and was.kind is :figure
        and was.status is :accepted
        and old @registered < 10 * was.counts.sum() <= registered {
      is_restated(@reports[at], was, :held(:low))
    } else {
      @reports[at] == was
    }
  }

  if @final_report() is some(final) and final.ballots() > registered { fail Rejection.final }
  for edit report in @reports {
    if report.stands() and report.ballots() > registered {
      report.status = :held(:over_registration)
    } else if report.stands()
        and report.kind is :figure
        and typos.looks_low(report.ballots(), registered)
        and not typos.looks_low(report.ballots(), @registered) {
      report.status = :held(:low)
    }
  }

  @registered = registered
}

pub fn Precinct.accept(edit self, id: ReportId) {
  // A decision about a figure leaves every count as it was.
  claim if (old self).has_figure(id) { has_same_counts(@reports, old @reports) }

  // The report is made to stand whenever it may be, and otherwise nothing changes.
  claim if (old self).report_with(id) is some(report) and not is_accepted_or_final(report) {
    succeeds == (old self).may_promote(report)
      and if succeeds { @is_after_promoting(old self, report, :accepted) } else { self == old self }
  } else {
    succeeds == ((old self).report_with(id) is not none) and self == old self
  }

  if not @reports[@position_of(id)].stands() { @make_stand(id, :accepted) }
}

pub fn Precinct.mark_final(edit self, id: ReportId) {
  // A count is made final whenever it may be, and otherwise nothing changes.
  claim if (old self).report_with(id) is some(report) and report.status is not :final {
    succeeds == (report.kind is :count and (old self).may_promote(report))
      and if succeeds { @is_after_promoting(old self, report, :final) } else { self == old self }
  } else {
    succeeds == ((old self).report_with(id) is not none) and self == old self
  }

  if @reports[@position_of(id)].status is not :final { @make_stand(id, :final) }
}

pub fn Precinct.reject(edit self, id: ReportId) {
  // A decision about a figure leaves every count as it was.
  claim if (old self).has_figure(id) { has_same_counts(@reports, old @reports) }

  // Any report that the desk has can be rejected, and only its status changes.
  claim succeeds == ((old self).report_with(id) is not none)
  claim @registered == old @registered and @reports.size == (old @reports).size
  claim every at, was in old @reports {
    if was.id == id { is_restated(@reports[at], was, :rejected) } else { @reports[at] == was }
  }

  at = @position_of(id)
  @reports[at].status = :rejected
}

pub fn Precinct.reopen(edit self) {
  // A final report goes back to being accepted, and nothing else changes.
  claim @registered == old @registered and @reports.size == (old @reports).size
  claim every at, was in old @reports {
    if was.status is :final {
      is_restated(@reports[at], was, :accepted)
    } else {
      @reports[at] == was
    }
  }

  for edit report in @reports {
    if report.status is :final { report.status = :accepted }
  }
}

// Puts a report in place of the one of its kind that stands for its source, unless that's later.
fn Precinct.make_stand(edit self, id: ReportId, status: Status) {
  at = @position_of(id)
  if status is :final and @reports[at].kind is :figure { fail Rejection.no_votes }
  if @reports[at].ballots() > @registered { fail Rejection.too_many }
  if @final_report() is not none { fail Rejection.final }

  source = @reports[at].source
  kind = @reports[at].kind
  if @own_report(source, kind) is some(own) and Int(own.id) > Int(id) { fail Rejection.stale }

  proof ids_keep_rising(@reports)
  @reports[at].status = status
  prove ids_rise(@reports)
  @reports.retain(kept => kept.id == id or not (kept.is_from(source, kind) and kept.stands()))
  prove ids_rise(@reports)
}

fn Precinct.position_of(self, id: ReportId) -> Int {
  @reports.find_where(report => report.id == id) else fail Rejection.gone
}

// ## Terms for claims

pub spec fn Precinct.report_with(self, id: ReportId) -> Report? {
  @reports.first_where(report => report.id == id)
}

pub spec fn Precinct.has_figure(self, id: ReportId) -> Bool {
  @report_with(id) is some(report) and report.kind is :figure
}

// Whether an editor may make this report stand. It has to be within registration, with no final
// report in the precinct, and no later one of its own source and kind to discard.
pub spec fn Precinct.may_promote(self, report: Report) -> Bool {
  report.counts.sum() <= @registered
    and @reports.all(other => other.status is not :final)
    and every other in @reports {
      if stands_for(other, report.source, report.kind) { Int(other.id) <= Int(report.id) }
    }
}

// Whether this is `was` with one report given a new status, in place of the one of its kind that
// stood for its source. Nothing else is added, changed or lost.
spec fn Precinct.is_after_promoting(self, was: Precinct, promoted: Report, status: Status) -> Bool {
  @registered == was.registered
    and @reports.any(report => is_restated(report, promoted, status))
    and @reports.all(report => report.id == promoted.id or was.reports.has(report))
    and was.reports.all(other => {
      other.id == promoted.id
        or @reports.has(other) != stands_for(other, promoted.source, promoted.kind)
    })
}
