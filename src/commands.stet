// The requests that write. Each one edits a draft of the State, which is discarded if the request
// is refused, so none has to undo its earlier edits.
import ./protocol { Command }
import ./state { State }
import ./values { Name, Place, Votes }

pub fn run(edit state: State, command: Command) {
  match command {
    :set_precinct(place, registered) => state.set_precinct(place, registered)
    :drop(place) => state.drop_precinct(place)
    :open(candidates) => state.open(candidates)
    :rank(source, rank) => state.ranking.set(source, rank)
    :unrank(source) => state.ranking.remove(source)
    :accept(place, id) => state.edit_precinct(place, precinct => precinct.accept(id))
    :reject(place, id) => state.edit_precinct(place, precinct => precinct.reject(id))
    :mark_final(place, id) => state.edit_precinct(place, precinct => precinct.mark_final(id))
    :reopen(place) => state.edit_precinct(place, precinct => precinct.reopen())
  }
}

// Returns the reply, which tells the source whether its report was held.
pub fn report(edit state: State, source: Name, place: Place, votes: [(Name, Votes)]) -> Text {
  filed = state.file(source, place, votes)
  "OK {Int(filed.id)} {filed.status.describe()}"
}
