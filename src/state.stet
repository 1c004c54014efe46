// The stored data, and the rules that every change to it has to follow.
import server/saved_state
import server/store
import ./precincts { Precinct }
import ./ranks { Ranking }
import ./rejection { Rejection }
import ./reports { Report }
import ./standings { Standing }
import ./values { Counts, Name, Place, Registered, Votes }

const max_precincts = 50_000

pub type State {
  pub readonly candidates: List<Name> = [],  // This is empty until the count is opened.
  pub readonly precincts: store.Table<Place, Precinct> = store.Table(max_rows: max_precincts),
  pub ranking: Ranking = Ranking(),
}

pub State is store.Tables

pub const database = saved_state.Database<State>.new()

pub fn State.new() -> State { State {} }

pub State is saved_state.Stored {
  // This runs after every change, and nothing is saved if a rule is broken.
  fn rules(before: State, after: State, edit tx: saved_state.Tx) {
    // A report's counts are in the order of the candidates, and don't have their names.
    keeps_meaning = after.candidates == before.candidates or not before.has_reports()
    tx.guard_rule("the candidates don't change under a report", keeps_meaning)

    is_complete = after.precincts.all_changes(before.precincts, (_, _, changed) => {
      precinct = changed else return true
      precinct.reports.all(report => report.counts.size == after.candidates.size)
    })

    tx.guard_rule("a report has a count for each candidate", is_complete)
  }
}

// ## Setting up

// Adds a precinct, or corrects its registration.
pub fn State.set_precinct(edit self, place: Place, registered: Registered) {
  if @precincts.update(place, precinct => precinct.set_registered(registered)) { return }
  if @precincts.size() >= max_precincts { fail Rejection.full }
  @precincts.insert(place, Precinct(registered))
}

// Removes a precinct that was added by mistake.
pub fn State.drop_precinct(edit self, place: Place) {
  if @precinct(place).reports.any(report => report.status is not :rejected) {
    fail Rejection.in_use
  }

  @precincts.remove(place)
}

// Names the candidates, and starts taking reports. It can be redone until the first one arrives.
pub fn State.open(edit self, candidates: [Name]) {
  if not (2 <= candidates.size <= values.max_candidates) { fail Rejection.ballot }
  if Set.of(candidates).size < candidates.size { fail Rejection.ballot }
  if candidates != @candidates and @has_reports() { fail Rejection.in_use }
  @candidates = copy candidates
}

fn State.has_reports(self) -> Bool {
  @precincts.all().any(row => not row.value().reports.is_empty())
}

pub fn State.check_open(self) {
  if @candidates.is_empty() { fail Rejection.not_open }
}

// ## Reports

pub fn State.precinct(self, place: Place) -> Precinct {
  @precincts.get(place) else fail Rejection.missing
}

pub fn State.precinct_to_edit(edit self, place: Place) -> edit Precinct fails Rejection {
  edit precinct = @precincts.get_to_edit(place) else fail Rejection.missing
  precinct
}

pub fn State.file(edit self, source: Name, place: Place, votes: [(Name, Votes)]) -> Report {
  if @ranking.rank_of(source) is none { fail Rejection.unranked }
  @check_open()
  counts = @in_ballot_order(votes)
  edit precinct = @precincts.get_to_edit(place) else fail Rejection.missing
  precinct.file(source, counts, @ranking)
}

fn State.in_ballot_order(self, votes: [(Name, Votes)]) -> Counts {
  // The candidates are all different, so if each is found, none was given twice.
  if votes.size != @candidates.size { fail Rejection.counts }
  @candidates.map(candidate => {
    (_, count) = votes.first_where(((name, _)) => name == candidate) else fail Rejection.counts
    count
  })
}

// ## Regions

// With no region, this covers the whole election.
pub fn State.standings_in(self, region: Name?) -> List<Standing> {
  rows = if region is some(name) { @precincts.all().under(name) } else { @precincts.all() }
  rows.map(row => Standing(row.value(), @ranking))
}

// A region exists for as long as it has a precinct.
pub fn State.region_after(self, region: Name?) -> Name? {
  var later = if region is some(name) { @precincts.all().after(name) } else { @precincts.all() }
  (try later.next()).key().0
}
