// What one source has said about one precinct.
import ./values { Cast, Counts, Name, Votes }

// Each precinct numbers its reports from 1.
pub type ReportId = distinct Int

// A source's counts and its figures are kept apart, so neither replaces the other.
pub type Kind =
  | count   // Each candidate's votes so far.
  | figure  // All the ballots cast, counted yet or not. Its `counts` has just that number.

// A report as its source sent it.
pub type Submission = count(votes: List<(Name, Votes)>) | figure(cast: Cast)

pub type HoldReason =
  | over_registration  // It has more ballots than the precinct has voters.
  | swapped            // Two candidates seem to have each other's votes.
  | decrease           // One of its numbers is lower than this source gave before.
  | jump               // One count seems to have an extra digit.
  | after_final        // It has votes or ballots that the final report lacks.
  | low                // It's a figure that seems to have lost a digit.
  | resent             // Its source sent it before, and it was replaced or withdrawn.

pub type Status =
  | accepted          // It can be chosen, or if it's a figure, be the ceiling.
  | held(HoldReason)  // It waits for an editor.
  | rejected          // An editor threw it out.
  | final             // An editor chose it, and said that no ballots remain.

// `kind` has a default because reports that were saved before there were figures have none.
pub data Report { id: ReportId, source: Name, counts: Counts, status: Status, kind: Kind = :count }
  where kind is :count or counts.size == 1

pub fn Report.ballots(self) -> Int { @counts.sum() }

pub fn Report.is_from(self, source: Name, kind: Kind) -> Bool {
  @source == source and @kind == kind
}

// Whether the report is fit to be used.
pub fn Report.stands(self) -> Bool { @status is :accepted | :final }

pub fn Status.describe(self) -> Text {
  match self {
    :accepted => "accepted"
    :held(reason) => "held:{reason.name}"
    :rejected => "rejected"
    :final => "final"
  }
}

// ## Terms for claims

pub spec fn is_accepted_or_final(report: Report) -> Bool { report.status is :accepted | :final }

pub spec fn says(report: Report, source: Name, kind: Kind, counts: Counts) -> Bool {
  report.source == source and report.kind == kind and report.counts == counts
}

pub spec fn stands_for(report: Report, source: Name, kind: Kind) -> Bool {
  report.source == source and report.kind == kind and is_accepted_or_final(report)
}

// Whether both are one source's counts, or both its figures.
pub spec fn is_alike(report: Report, other: Report) -> Bool {
  report.source == other.source and report.kind == other.kind
}

// Whether the lists differ only in their figures.
pub spec fn has_same_counts(reports: [Report], others: [Report]) -> Bool {
  reports.all(report => report.kind is :figure or others.has(report))
    and others.all(report => report.kind is :figure or reports.has(report))
}

// Whether the lists differ only in reports that are held or rejected.
pub spec fn has_same_standing(reports: [Report], others: [Report]) -> Bool {
  reports.all(report => not is_accepted_or_final(report) or others.has(report))
    and others.all(report => not is_accepted_or_final(report) or reports.has(report))
}

// Whether the report was held for being above registration, or is held and is above it now.
pub spec fn is_held_above(report: Report, registered: Int) -> Bool {
  report.status is :held(reason)
    and (reason is :over_registration or report.counts.sum() > registered)
}

// Whether `report` is `was` with this status.
pub spec fn is_restated(report: Report, was: Report, status: Status) -> Bool {
  report == Report { ..was, status }
}
