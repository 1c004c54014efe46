// The requests that write. Each one edits a draft of the State, which is discarded if the request
// is refused, so none has to undo its earlier edits.
import ./precincts { Precinct }
import ./protocol { Command }
import ./reports { Kind, Report, Submission, has_same_counts }
import ./state { State }
import ./values { Counts, Name, Place }

pub fn run(edit state: State, command: Command) {
  // It does what it says.
  claim if succeeds { is_carried_out(command, state) }

  // A command about a listed precinct is refused only as README.md and NOTES.md say.
  claim every place: Place {
    if names_place(command, place) and (old state).precincts.row(place) is some(precinct) {
      succeeds == is_in_order(command, precinct)
    }
  }

  // It leaves alone whatever it doesn't name.
  claim command is :open(_) or state.candidates == old state.candidates
  claim every place: Place {
    names_place(command, place) or state.precincts.row(place) == (old state).precincts.row(place)
  }

  claim every source: Name {
    names_source(command, source)
      or state.ranking.rank_of(source) == (old state).ranking.rank_of(source)
  }

  // Only TRUST starts trust in a source, and only UNTRUST or UNRANK ends it.
  claim every source: Name {
    state.ranking.trusts(source) == (old state).ranking.trusts(source)
      or command == :trust(source)
      or command == :untrust(source)
      or command == :unrank(source)
  }

  claim if command is :trust(source) {
    succeeds == ((old state).ranking.rank_of(source) is not none)
  }

  claim if command is :untrust(source) { succeeds == (old state).ranking.trusts(source) }

  // No command makes up a report or alters its votes. A report only starts to count, or becomes
  // final, if the editor asks for that by its id.
  claim follows_from(state, old state, command) by {
    // The whole search is too long for the prover.
    prove if command is :open(_) { follows_from(state, old state, command) }
    prove if command is :drop(_) { follows_from(state, old state, command) }
    prove if command is :reopen(_) { follows_from(state, old state, command) }
    prove if command is :reject(_, _) { follows_from(state, old state, command) }
    prove if command is :set_precinct(_, _) { follows_from(state, old state, command) }
    prove if command is :accept(_, _) { follows_from(state, old state, command) }
    prove if command is :mark_final(_, _) { follows_from(state, old state, command) }
  }

  // No command makes a held or final report vanish, and others go only as `may_vanish` says.
  claim every place: Place {
    every was in reports_at(old state, place) {
      reports_at(state, place).any(report => report.id == was.id)
        or may_vanish(was, reports_at(old state, place), command, place)
    }
  }

  // A decision leaves alone every report that came after the one that the editor named.
  claim if command is :accept(place, id) | :reject(place, id) | :mark_final(place, id) {
    every was in reports_at(old state, place) {
      Int(was.id) <= Int(id) or reports_at(state, place).has(was)
    }
  } by {
    cases command
  }

  // Only a change of candidates forgets a rejection.
  claim every place: Place {
    every was in (old state).reports_kept(place) {
      if was.status is :rejected and state.candidates == old state.candidates {
        state.reports_kept(place).any(report => report.id == was.id)
      }
    }
  }

  // A final report stays final until an editor reopens its precinct or rejects it.
  claim every place: Place {
    every was in reports_at(old state, place) {
      if was.status is :final and command != :reopen(place) and command != :reject(place, was.id) {
        reports_at(state, place).has(was)
      }
    }
  }

  // A decision about a figure leaves every count as it was.
  claim if command is :accept(place, id) | :reject(place, id) | :mark_final(place, id) {
    if (old state).precincts.row(place) is some(was) and was.has_figure(id) {
      has_same_counts(reports_at(state, place), was.reports)
    }
  } by {
    cases command
  }

  match command {
    :set_precinct(place, registered) => state.set_precinct(place, registered)
    :drop(place) => state.drop_precinct(place)
    :open(candidates) => state.open(candidates)
    :rank(source, rank) => state.ranking.set(source, rank)
    :unrank(source) => state.ranking.remove(source)
    :trust(source) => state.ranking.trust(source)
    :untrust(source) => state.ranking.untrust(source)
    :accept(place, id) => state.edit_precinct(place, precinct => precinct.accept(id))
    :reject(place, id) => state.edit_precinct(place, precinct => precinct.reject(id))
    :mark_final(place, id) => state.edit_precinct(place, precinct => precinct.mark_final(id))
    :reopen(place) => state.edit_precinct(place, precinct => precinct.reopen())
  }
}

// Returns the reply, which tells the source whether its report was held.
pub fn report(edit state: State, source: Name, place: Place, submission: Submission) -> Text {
  filed = state.file(source, place, submission)
  "OK {Int(filed.id)} {filed.status.describe()}"
}

// Nothing calls this. It's a proof that a source learns nothing about the other precincts: two
// desks that differ only in those give it the same reply, or the same refusal.
pub fn hides_other_precincts(
  edit first: State,
  edit second: State,
  source: Name,
  place: Place,
  submission: Submission,
) -> ProofOnly<Bool> fails nothing {
  claim result

  spec is_alike = first.candidates == second.candidates
    and identical(first.ranking, second.ranking)
    and identical(first.precincts.row(place), second.precincts.row(place))
    and every kind: Kind {
      every counts: Counts {
        first.history.remembers(place, source, kind, counts)
          == second.history.remembers(place, source, kind, counts)
      }
    }

  first_reply = report(edit first, source, place, submission) catch reason { reason.name }
  second_reply = report(edit second, source, place, submission) catch reason { reason.name }
  proof_only(not is_alike or first_reply == second_reply)
}

// ## Terms for claims

spec fn reports_at(state: State, place: Place) -> [Report] {
  precinct = state.precincts.row(place) else return []
  precinct.reports
}

spec fn is_carried_out(command: Command, state: State) -> Bool {
  match command {
    :set_precinct(place, registered) => state.precincts.row(place)?.registered == registered
    :drop(place) => state.precincts.row(place) is none
    :open(candidates) => state.candidates == candidates
    :rank(source, rank) => state.ranking.rank_of(source) == rank
    :unrank(source) => state.ranking.rank_of(source) is none and not state.ranking.trusts(source)
    :trust(source) => state.ranking.trusts(source)
    :untrust(source) => not state.ranking.trusts(source)
    :accept(place, id) => reports_at(state, place)
      .any(report => report.id == id and report.status is :accepted | :final)
    :reject(place, id) =>
      reports_at(state, place).any(report => report.id == id and report.status is :rejected)
    :mark_final(place, id) =>
      reports_at(state, place).any(report => report.id == id and report.status is :final)
    :reopen(place) => reports_at(state, place).all(report => report.status is not :final)
  }
}

spec fn is_in_order(command: Command, precinct: Precinct) -> Bool {
  reports = precinct.reports
  match command {
    :set_precinct(_, registered) =>
      reports.all(report => report.status is not :final or report.counts.sum() <= registered)
    :drop(_) => reports.all(report => report.status is :rejected)
    :accept(_, id) => precinct.report_with(id) is some(report)
      and (report.status is :accepted | :final or precinct.may_promote(report))
    :mark_final(_, id) => precinct.report_with(id) is some(report)
      and report.kind is :count
      and (report.status is :final or precinct.may_promote(report))
    :reject(_, id) => precinct.report_with(id) is not none
    :reopen(_) | :open(_) | :rank(_, _) | :unrank(_) | :trust(_) | :untrust(_) => true
  }
}

spec fn names_place(command: Command, place: Place) -> Bool {
  match command {
    :set_precinct(named, _) | :drop(named) | :reopen(named) => named == place
    :accept(named, _) | :reject(named, _) | :mark_final(named, _) => named == place
    :open(_) | :rank(_, _) | :unrank(_) | :trust(_) | :untrust(_) => false
  }
}

spec fn names_source(command: Command, source: Name) -> Bool {
  match command {
    :rank(named, _) | :unrank(named) => named == source
    else => false
  }
}

// Whether each report was there before, and has only had its status changed as the command allows.
spec fn follows_from(after: State, before: State, command: Command) -> Bool {
  every place: Place {
    every report in after.reports_kept(place) {
      any was in before.reports_kept(place) {
        (was.id, was.source, was.kind, was.counts)
            == (report.id, report.source, report.kind, report.counts)
          and may_become(was, report, command, place)
      }
    }
  }
}

// Whether the command may take a report from one status to another.
spec fn may_become(was: Report, now: Report, command: Command, place: Place) -> Bool {
  if now.status == was.status { return true }
  match now.status {
    :accepted => if was.status is :final {
      command == :reopen(place)
    } else {
      command == :accept(place, was.id)
    }
    :final => command == :mark_final(place, was.id)
    :rejected => command == :reject(place, was.id)
    :held(_) => was.status is :accepted
      and command is :set_precinct(_, registered)
      and (was.counts.sum() > registered
        or (was.kind is :figure and 10 * was.counts.sum() <= registered))
  }
}

// A rejected report leaves the list with its precinct, and an accepted one goes when an editor
// picks another of its kind from the same source.
spec fn may_vanish(was: Report, reports: [Report], command: Command, place: Place) -> Bool {
  match command {
    :drop(named) => named == place and was.status is :rejected
    :accept(named, id) | :mark_final(named, id) => named == place
      and was.status is :accepted
      and reports.any(
        picked => picked.id == id and picked.source == was.source and picked.kind == was.kind
      )
    else => false
  }
}
