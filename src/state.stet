// The stored data, and the rules that every change to it has to follow.
import server/saved_state
import server/store
import ./precincts { Precinct }
import ./ranks { Ranking }
import ./rejection { Rejection }
import ./values { Place, Registered }

const max_precincts = 50_000

pub type State {
  pub readonly precincts: store.Table<Place, Precinct> = store.Table(max_rows: max_precincts),
  pub ranking: Ranking = Ranking(),
}

pub State is store.Tables

pub const database = saved_state.Database<State>.new()

pub fn State.new() -> State { State {} }

pub State is saved_state.Stored {
  fn rules(_before: State, _after: State, edit _tx: saved_state.Tx) {}
}

// Adds a precinct, or corrects its registration.
pub fn State.set_precinct(edit self, place: Place, registered: Registered) {
  if @precincts.update(place, precinct => precinct.set_registered(registered)) { return }
  if @precincts.size() >= max_precincts { fail Rejection.full }
  @precincts.insert(place, Precinct(registered))
}
