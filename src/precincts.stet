// One precinct's reports, and the rules for changing them. Other modules can't write its fields.
import server/store
import ./choice
import ./ranks { Ranking }
import ./reports { HoldReason, Report, ReportId, Status }
import ./typos
import ./values { Counts, Name, Registered }

// A source keeps two reports here at most: the one that stands, and a later one that doesn't.
pub type Precinct {
  pub readonly registered: Registered,
  pub readonly reports: List<Report> = [],
  reports_filed: Int = 0,
}
  // No report that can be counted is above registration.
  claim every report in @reports {
    if report.stands() { report.counts.sum() <= @registered }
  }

pub Precinct is store.Row

pub fn Precinct.new(registered: Registered) -> Precinct { Precinct { registered } }

// A report that's above the new registration is held. One that now fits still waits for an editor.
pub fn Precinct.set_registered(edit self, registered: Registered) {
  for edit report in @reports {
    if report.stands() and report.ballots() > registered {
      report.status = :held(:over_registration)
    }
  }

  @registered = registered
}

// Takes a source's cumulative counts, and returns the report that has them.
pub fn Precinct.file(edit self, source: Name, counts: Counts, ranking: Ranking) -> Report {
  // Feeds repeat themselves and clients retry, so a repeat changes nothing.
  if @reports.first_where(kept => kept.source == source and kept.counts == counts) is some(repeat) {
    return repeat
  }

  hold = @reason_to_hold(source, counts, ranking)
  status: Status = if hold is some(reason) { :held(reason) } else { :accepted }
  @reports_filed += 1
  report = Report { id: ReportId(@reports_filed), source, counts, status }

  // The source's last good count stays in place until there's a better one.
  @reports.retain(kept => kept.source != source or (kept.stands() and not report.stands()))
  @reports.push(report)
  report
}

fn Precinct.reason_to_hold(self, source: Name, counts: Counts, ranking: Ranking) -> HoldReason? {
  if counts.sum() > @registered { return :over_registration }

  own = @reports.first_where(kept => kept.source == source and kept.stands())
  chosen = choice.choose(@reports, ranking)
  baselines = [own?.counts, chosen?.counts].filter_map(known => known)
  if baselines.any(known => typos.looks_swapped(counts, known)) { return :swapped }

  // Another source may just be behind, but no source's own count should fall.
  if own is some(earlier) and not typos.could_follow(counts, earlier.counts) { return :decrease }
  if baselines.any(known => typos.has_jump(counts, known)) { return :jump }
  none
}
