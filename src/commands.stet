// The requests that write. Each one edits a draft of the State, which is discarded if the request
// is refused, so none has to undo its earlier edits.
import ./protocol { Command }
import ./state { State }

pub fn run(edit state: State, command: Command) {
  match command {
    :set_precinct(place, registered) => state.set_precinct(place, registered)
    :rank(source, rank) => state.ranking.set(source, rank)
    :unrank(source) => state.ranking.remove(source)
  }
}
