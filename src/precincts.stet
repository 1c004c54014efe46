// One precinct's reports, and what always holds of them. Only this module can write its fields.
// Its parts have the ways that it changes: filing.stet for sources, and decisions.stet for editors.
part filing, decisions

import server/store
import ./holds
import ./ranks { Ranking }
import ./rejection { Rejection }
import ./reports {
  Kind, Report, ReportId, Status, has_same_counts, has_same_standing, is_accepted_or_final,
  is_alike, is_held_above, is_restated, says, stands_for,
}
import ./typos
import ./values { Counts, Name, Registered }

// Rejected reports are kept, so that a feed can't undo a rejection by repeating itself.
pub type Precinct {
  pub readonly registered: Registered,
  pub readonly reports: List<Report> = [],
  pub readonly reports_filed: Int = 0,
}
  // No report that can be counted is above registration.
  claim every report in @reports {
    if report.status is :accepted | :final { report.counts.sum() <= @registered }
  }

  // No id is used twice, so a decision can only reach the report that was seen.
  claim every method { @reports_filed >= old @reports_filed }
  claim every report in @reports { Int(report.id) <= @reports_filed }
  claim every at in 1..@reports.size { Int(@reports[at - 1].id) < Int(@reports[at].id) }

  // A figure is never final.
  claim every report in @reports { report.kind is :count or report.status is not :final }

  // No change leaves a figure in force at a tenth of registration or less, unless it was that low
  // already, and so needed an editor's word.
  claim every method {
    every report in @reports {
      if report.kind is :figure and report.status is :accepted {
        10 * report.counts.sum() > @registered or 10 * report.counts.sum() <= old @registered
      }
    }
  }

  // At most one report is final.
  // allow(slow-guard): The inner loop only runs for a final report.
  claim every later in 0..@reports.size {
    if @reports[later].status is :final {
      every earlier in 0..later { @reports[earlier].status is not :final }
    }
  }

  // Each source has at most one report of each kind that stands.
  // allow(slow-guard): Only a few sources cover a precinct, and even 1,000 take about 10 ms.
  claim every later in 0..@reports.size {
    if @reports[later].status is :accepted | :final {
      every earlier in 0..later {
        @reports[earlier].status is not :accepted | :final
          or @reports[earlier].source != @reports[later].source
          or @reports[earlier].kind != @reports[later].kind
      }
    }
  }

pub Precinct is store.Row

pub fn Precinct.new(registered: Registered) -> Precinct { Precinct { registered } }

pub fn Precinct.final_report(self) -> read Report? {
  @reports.first_where(report => report.status is :final)
}

// The source's report of this kind that stands.
pub fn Precinct.own_report(self, source: Name, kind: Kind) -> read Report? {
  @reports.first_where(report => report.is_from(source, kind) and report.stands())
}

// Their ids stay used.
pub fn Precinct.forget_reports(edit self) { @reports.clear() }

// ## Terms for claims

spec fn ids_rise(reports: [Report]) -> Bool {
  every later in 0..reports.size {
    every earlier in 0..later { Int(reports[earlier].id) < Int(reports[later].id) }
  }
}

// A Precinct's claim only compares neighbors, since it's tested on each one that's read from disk.
pub proof fn ids_keep_rising(reports: [Report]) {
  require every at in 1..reports.size { Int(reports[at - 1].id) < Int(reports[at].id) }

  claim ids_rise(reports)
}
