// What one source has said about one precinct.
import ./values { Counts, Name }

// Each precinct numbers its reports from 1.
pub type ReportId = distinct Int

pub type HoldReason =
  | over_registration  // It has more ballots than the precinct has voters.
  | swapped            // Two candidates seem to have each other's votes.
  | decrease           // A candidate has fewer votes than this source gave them before.
  | jump               // One count seems to have an extra digit.
  | after_final        // It has votes that the final report lacks.

pub type Status =
  | accepted          // It can be chosen.
  | held(HoldReason)  // It waits for an editor.
  | rejected          // An editor threw it out.
  | final             // An editor chose it, and said that no ballots remain.

pub data Report { id: ReportId, source: Name, counts: Counts, status: Status }

pub fn Report.ballots(self) -> Int { @counts.sum() }

// Whether the report is fit to be counted.
pub fn Report.stands(self) -> Bool { @status is :accepted | :final }

pub fn Status.describe(self) -> Text {
  match self {
    :accepted => "accepted"
    :held(reason) => "held:{reason.name}"
    :rejected => "rejected"
    :final => "final"
  }
}
