// The editors' ranking of sources. A source with no rank has no say in any total, and only a
// trusted one has a say in how many ballots were cast.
import server/store
import ./rejection { Rejection }
import ./values { Name, Rank }

const max_sources = 1_000

data Source { rank: Rank, is_trusted: Bool = false }

pub type Ranking { sources: store.Table<Name, Source> = store.Table(max_rows: max_sources) }

pub Ranking is store.Tables

pub fn Ranking.new() -> Ranking { Ranking {} }

pub fn Ranking.rank_of(self, source: Name) -> Rank? { @sources.get(source)?.rank }

pub fn Ranking.trusts(self, source: Name) -> Bool { @sources.get(source)?.is_trusted else false }

pub fn Ranking.set(edit self, source: Name, rank: Rank) {
  if @sources.size() >= max_sources and not @sources.has(source) { fail Rejection.full }
  @sources.put(source, Source { rank, is_trusted: @trusts(source) })
}

pub fn Ranking.remove(edit self, source: Name) {
  if not @sources.has(source) { fail Rejection.unranked }
  @sources.remove(source)
}

pub fn Ranking.trust(edit self, source: Name) {
  if not @sources.update(source, row => { row.is_trusted = true }) { fail Rejection.unranked }
}

pub fn Ranking.untrust(edit self, source: Name) {
  if not @trusts(source) { fail Rejection.untrusted }
  _ = @sources.update(source, row => { row.is_trusted = false })
}

pub fn Ranking.best_first(self) -> List<(Rank, Name)> {
  @sources.all().map(row => (row.value().rank, row.key())).sorted()
}
