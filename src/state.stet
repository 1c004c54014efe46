// The stored data, and the rules that every change to it has to follow.
import server/saved_state
import server/store
import ./history { History }
import ./precincts { Precinct }
import ./ranks { Ranking }
import ./rejection { Rejection }
import ./reports { Kind, Report, Submission }
import ./standings { Standing }
import ./totals { Totals }
import ./values { Counts, Name, Place, Registered, Votes }

const max_precincts = 50_000

// A precinct as it was when it was dropped, and the `dropped_era` that it was dropped in.
data Dropped { precinct: Precinct, era: Int }

// Saved data still has the old name of this field, and of `dropped_era`.
Dropped is store.Row { era as "ballot" }

pub type State {
  pub readonly candidates: List<Name> = [],  // This is empty until the count is opened.
  pub readonly precincts: store.Table<Place, Precinct> = store.Table(max_rows: max_precincts),
  pub ranking: Ranking = Ranking(),
  pub readonly history: History = History(),
  dropped: store.Table<Place, Dropped> = store.Table(),

  // Each change of candidates begins a new era. That forgets every dropped precinct's reports at
  // once, where rewriting each could take more than one change may write.
  //
  // History numbers the same eras for itself, and neither number can stand in for the other. Each
  // began at 0 in the release that added it, so saved data may have this one ahead by any amount,
  // and rows that are marked with each. With one number, reports would be lost or come back.
  dropped_era: Int = 0,
}

pub State is store.Tables { dropped_era as "ballot" }

pub const database = saved_state.Database<State>.new()

pub fn State.new() -> State { State {} }

pub State is saved_state.Stored {
  // This runs after every change, and nothing is saved if a rule is broken.
  fn rules(before: State, after: State, edit tx: saved_state.Tx) {
    // A report's counts are in the order of the candidates, and don't have their names.
    keeps_meaning = after.candidates == before.candidates or not before.has_reports()
    kept_meaning = tx.keeps_rule("the candidates don't change under a report", keeps_meaning)
    proved require kept_meaning

    is_complete = after.precincts.all_changes(before.precincts, (_, _, changed) => {
      precinct = changed else return true
      precinct.reports.all(
        report => report.kind is :figure or report.counts.size == after.candidates.size
      )
    })

    tx.guard_rule("a count has votes for each candidate", is_complete)

    loses_no_report = after.precincts.all_changes(before.precincts, (_, was, now) => {
      removed = was else return true
      now is not none or removed.reports.all(report => report.status is :rejected)
    })

    kept_reports =
      tx.keeps_rule("a precinct is removed only if its reports were rejected", loses_no_report)
    proved require kept_reports

    if not tx.skips_proof {
      proved require if before.has_whole_reports() { after.has_whole_reports() and is_complete }
      proved require every place: Place { keeps_ids(before, after, place) }

      proved require if after.candidates == before.candidates {
        every place: Place { keeps_history(before, after, place) }
      }

      // No report outlasts its candidates, even in a dropped precinct.
      proved require if before.has_whole_reports() and after.candidates != before.candidates {
        every place: Place { after.reports_kept(place).size == 0 }
      }
    }
  }
}

// ## Setting up

// Adds a precinct, brings back one that was dropped, or corrects its registration.
pub fn State.set_precinct(edit self, place: Place, registered: Registered) {
  if @precincts.update(place, precinct => precinct.set_registered(registered)) { return }
  if @precincts.size() >= max_precincts { fail Rejection.full }
  var precinct = @dropped_precinct(place) else Precinct(registered)
  precinct.set_registered(registered)
  @precincts.insert(place, precinct)
  @dropped.remove(place)
}

fn State.dropped_precinct(self, place: Place) -> Precinct? {
  var dropped = try @dropped.get(place)
  if dropped.era < @dropped_era { dropped.precinct.forget_reports() }
  dropped.precinct
}

// Removes a precinct that was added by mistake. Its rejections and ids are kept in case it returns.
pub fn State.drop_precinct(edit self, place: Place) {
  claim succeeds
    == ((old @precincts).row(place) is some(precinct)
      and precinct.reports.all(report => report.status is :rejected))

  precinct = @precinct(place)
  if precinct.reports.any(report => report.status is not :rejected) { fail Rejection.in_use }
  @precincts.remove(place)
  @dropped.put(place, Dropped { precinct, era: @dropped_era })
}

// Names the candidates, and starts taking reports. It can be redone until the first one arrives.
pub fn State.open(edit self, candidates: [Name]) {
  if not (2 <= candidates.size <= values.max_candidates) { fail Rejection.ballot }
  if Set.of(candidates).size < candidates.size { fail Rejection.ballot }
  if candidates == @candidates { return }
  if @has_reports() { fail Rejection.in_use }
  @candidates = copy candidates
  @dropped_era += 1
  @history.forget()
}

fn State.has_reports(self) -> Bool {
  claim result == any place: Place {
    @precincts.row(place) is some(precinct) and precinct.reports.size > 0
  }

  @precincts.all().any(row => not row.value().reports.is_empty())
}

pub fn State.check_open(self) {
  if @candidates.is_empty() { fail Rejection.not_open }
}

// ## Reports

pub fn State.precinct(self, place: Place) -> Precinct {
  @precincts.get(place) else fail Rejection.missing
}

pub fn State.edit_precinct(edit self, place: Place, change: fn(edit Precinct) fails Rejection) {
  var precinct = @precinct(place)
  change(edit precinct)
  @put_precinct(place, precinct)
}

// Saves a change to a listed precinct, and remembers the reports that it has lost.
fn State.put_precinct(edit self, place: Place, take precinct: Precinct) {
  @history.add_lost(place, @precinct(place).reports, precinct.reports)
  @precincts.put(place, precinct)
}

pub fn State.file(edit self, source: Name, place: Place, submission: Submission) -> Report {
  // A report is taken exactly when it's in order.
  claim succeeds
    == ((old @ranking).rank_of(source) is not none
      and (old @precincts).row(place) is not none
      and (old @candidates).size > 0
      and match submission {
        :count(votes) => votes.size == (old @candidates).size
          and (old @candidates).all(candidate => votes.any(((name, _)) => name == candidate))
        :figure(_) => (old @ranking).trusts(source)
      })

  // It's filed under its own source, with each count for the candidate that it names.
  claim if succeeds {
    result.source == source and match submission {
      :count(votes) => result.kind is :count
        and result.counts.size == @candidates.size
        and every at, candidate in @candidates { votes.has((candidate, result.counts[at])) }
      :figure(cast) => result.kind is :figure and result.counts == [cast]
    }
  }

  // Only its own precinct changes, and only as `Precinct.file` says.
  claim @candidates == old @candidates and identical(@ranking, old @ranking)
  claim identical(@dropped, old @dropped) and @dropped_era == old @dropped_era
  claim every other: Place {
    other == place or @precincts.row(other) == (old @precincts).row(other)
  }

  claim if succeeds {
    (old @precincts).row(place) is some(was)
      and @precincts.row(place) is some(now)
      and after_filing(
        was,
        source,
        result.kind,
        result.counts,
        (old @history).remembers(place, source, result.kind, result.counts),
        @ranking,
      ) == (now, result)
  }

  if @ranking.rank_of(source) is none { fail Rejection.unranked }
  if submission is :figure(_) and not @ranking.trusts(source) { fail Rejection.untrusted }
  @check_open()
  (kind, counts): (Kind, Counts) = match submission {
    :count(votes) => (:count, @in_candidate_order(votes))
    :figure(cast) => (:figure, [cast])
  }

  var precinct = @precinct(place)
  is_resent = @history.has(place, source, kind, counts)
  report = precinct.file(source, kind, counts, is_resent, @ranking)
  @put_precinct(place, precinct)
  report
}

fn State.in_candidate_order(self, votes: [(Name, Votes)]) -> Counts {
  // The candidates are all different, so if each is found, none was given twice.
  if votes.size != @candidates.size { fail Rejection.counts }
  @candidates.map(candidate => {
    (_, count) = votes.first_where(((name, _)) => name == candidate) else fail Rejection.counts
    count
  })
}

// ## Regions

// With no region, this covers the whole election.
pub fn State.totals_in(self, region: Name?) -> Totals {
  claim if @standings_in(region) returns standings {
    result == totals.add_up(standings, @candidates.size)
  }

  totals.add_up(@standings_in(region), @candidates.size)
}

pub fn State.standings_in(self, region: Name?) -> List<Standing> {
  // It has one standing for each of the region's precincts, and nothing else.
  claim result.size == @rows_in(region).size
  claim every at, (_, precinct) in @rows_in(region) { result[at] == Standing(precinct, @ranking) }

  rows = if region is some(name) { @precincts.all().under(name) } else { @precincts.all() }
  spec wanted = @rows_in(region)
  prove every (place, precinct) in wanted { identical(rows.rows_left().get(place), some(precinct)) }
  prove every place: Place {
    if rows.rows_left().has(place) {
      any (key, _) in wanted { key == place }
    }
  }

  prove every j in 0..wanted.size {
    every i in 0..j { wanted[i].0 < wanted[j].0 }
  }

  var standings = List<Standing>()
  for row in rows {
    invariant every i in 0..wanted.size {
      _rest.rows_left().has(wanted[i].0) == (i >= standings.size)
    }

    prove row.key() == wanted[standings.size].0
    standings.push(Standing(row.value(), @ranking))
  }

  standings
}

// A region exists for as long as it has a precinct.
pub fn State.region_after(self, region: Name?) -> Name? {
  var later = if region is some(name) { @precincts.all().after(name) } else { @precincts.all() }
  (try later.next()).key().0
}

// ## Terms for claims

// A claim can't call a method that edits, so it calls this.
fn after_filing(
  take precinct: Precinct,
  source: Name,
  kind: Kind,
  counts: Counts,
  is_resent: Bool,
  ranking: Ranking,
) -> (Precinct, Report) {
  report = precinct.file(source, kind, counts, is_resent, ranking)
  (precinct, report)
}

// The reports that the desk has for a place, even if its precinct has been dropped.
pub spec fn State.reports_kept(self, place: Place) -> [Report] {
  if @precincts.row(place) is some(precinct) { return precinct.reports }
  dropped = @dropped.row(place) else return []
  if dropped.era < @dropped_era { [] } else { dropped.precinct.reports }
}

// The highest id that has been given out at a place.
spec fn State.last_id(self, place: Place) -> Int {
  if @precincts.row(place) is some(precinct) { return precinct.reports_filed }
  dropped = @dropped.row(place) else return 0
  dropped.precinct.reports_filed
}

// An id never names two different reports at one place. The ids that were given out stay used, and
// a report either had its id already, or has one that has just been given out.
spec fn keeps_ids(before: State, after: State, place: Place) -> Bool {
  after.last_id(place) >= before.last_id(place) and every report in after.reports_kept(place) {
    before.last_id(place) < Int(report.id) <= after.last_id(place)
      or any was in before.reports_kept(place) {
        (was.id, was.source, was.kind, was.counts)
          == (report.id, report.source, report.kind, report.counts)
      }
  }
}

// A report that leaves a place is remembered until there are 100 later ones to remember, and no
// numbers are remembered unless their source had them in a report there.
spec fn keeps_history(before: State, after: State, place: Place) -> Bool {
  before.reports_kept(place).all(was => {
    after.reports_kept(place).any(report => report.id == was.id)
      or after.history.accounts_for(place, was)
  }) and after.history.follows(before.history, place, before.reports_kept(place))
}

// Whether every count has votes for each candidate, and no precinct was dropped in an era that's
// yet to come.
spec fn State.has_whole_reports(self) -> Bool {
  every place: Place {
    (if @dropped.row(place) is some(dropped) { dropped.era <= @dropped_era })
      and every report in @reports_kept(place) {
        report.kind is :figure or report.counts.size == @candidates.size
      }
  }
}

pub proof fn a_new_state_has_whole_reports() { claim State {}.has_whole_reports() }

pub spec fn State.rows_in(self, region: Name?) -> List<(Place, Precinct)> {
  // It has each of the region's precincts exactly once, and no other.
  claim result.all_distinct(((place, _)) => place)
  claim every (place, precinct) in result {
    is_in(place, region) and @precincts.row(place) == precinct
  }

  claim every place: Place {
    if is_in(place, region) and @precincts.row(place) is not none {
      any (key, _) in result { key == place }
    }
  }

  @precincts.entries().filter(((place, _)) => is_in(place, region))
}

spec fn is_in(place: Place, region: Name?) -> Bool { region is none or region == place.0 }
