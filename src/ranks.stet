// The editors' ranking of sources. A source with no rank has no say in any total.
import server/store
import ./rejection { Rejection }
import ./values { Name, Rank }

const max_sources = 1_000

data Source { rank: Rank }

pub type Ranking { sources: store.Table<Name, Source> = store.Table(max_rows: max_sources) }

pub Ranking is store.Tables

pub fn Ranking.new() -> Ranking { Ranking {} }

pub fn Ranking.rank_of(self, source: Name) -> Rank? { @sources.get(source)?.rank }

pub fn Ranking.set(edit self, source: Name, rank: Rank) {
  if @sources.size() >= max_sources and not @sources.has(source) { fail Rejection.full }
  @sources.put(source, Source { rank })
}

pub fn Ranking.remove(edit self, source: Name) {
  if not @sources.has(source) { fail Rejection.unranked }
  @sources.remove(source)
}

pub fn Ranking.best_first(self) -> List<(Rank, Name)> {
  @sources.all().map(row => (row.value().rank, row.key())).sorted()
}
