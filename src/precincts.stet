// One precinct's reports, and the rules for changing them. Other modules can't write its fields.
import server/store
import ./reports { HoldReason, Report, ReportId, Status }
import ./values { Counts, Name, Registered }

// A source keeps two reports here at most: the one that stands, and a later one that doesn't.
pub type Precinct {
  pub readonly registered: Registered,
  pub readonly reports: List<Report> = [],
  reports_filed: Int = 0,
}
  // No report that can be counted is above registration.
  claim every report in @reports {
    if report.stands() { report.counts.sum() <= @registered }
  }

pub Precinct is store.Row

pub fn Precinct.new(registered: Registered) -> Precinct { Precinct { registered } }

// A report that's above the new registration is held. One that now fits still waits for an editor.
pub fn Precinct.set_registered(edit self, registered: Registered) {
  for edit report in @reports {
    if report.stands() and report.ballots() > registered {
      report.status = :held(:over_registration)
    }
  }

  @registered = registered
}

// Takes a source's cumulative counts, and returns the report that has them.
pub fn Precinct.file(edit self, source: Name, counts: Counts) -> Report {
  // Feeds repeat themselves and clients retry, so a repeat changes nothing.
  if @reports.first_where(kept => kept.source == source and kept.counts == counts) is some(repeat) {
    return repeat
  }

  status: Status = if @reason_to_hold(counts) is some(reason) { :held(reason) } else { :accepted }
  @reports_filed += 1
  report = Report { id: ReportId(@reports_filed), source, counts, status }

  // The source's last good count stays in place until there's a better one.
  @reports.retain(kept => kept.source != source or (kept.stands() and not report.stands()))
  @reports.push(report)
  report
}

fn Precinct.reason_to_hold(self, counts: Counts) -> HoldReason? {
  if counts.sum() > @registered { :over_registration } else { none }
}
