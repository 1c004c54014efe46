// What sources said in the reports that were replaced or withdrawn, so that the desk knows an old
// one when it's sent again. It's kept apart from the precincts, since every total reads all of
// those.
import server/store
import ./reports { Kind, Report, ReportId }
import ./values { Counts, Name, Place }

// A source has this many for its counts and as many for its figures, so neither pushes the other
// out.
const max_remembered = 100

// Some numbers, and the latest report that had them.
data Past { id: ReportId, counts: Counts }

// One source's counts or figures at one place.
data Trail { pasts: List<Past> = [] }

// The era, the place, the source and the kind.
type TrailKey = (Int, Name, Name, Name, Text)

pub type History {
  trails: store.Table<TrailKey, Trail> = store.Table(),

  // Raising this forgets every trail at once, where removing each could take more than one change
  // may write.
  era: Int = 0,
}

pub History is store.Tables

pub fn History.new() -> History { History {} }

pub fn History.has(self, place: Place, source: Name, kind: Kind, counts: Counts) -> Bool {
  trail = @trails.get(@key(place, source, kind)) else return false
  trail.pasts.any(past => past.counts == counts)
}

pub fn History.add(edit self, place: Place, report: Report) {
  key = @key(place, report.source, report.kind)
  var trail = @trails.get(key) else Trail {}
  trail.add(Past { id: report.id, counts: report.counts })
  @trails.put(key, trail)
}

pub fn History.forget(edit self) { @era += 1 }

fn History.key(self, place: Place, source: Name, kind: Kind) -> TrailKey {
  (@era, place.0, place.1, source, kind.name)
}

fn Trail.add(edit self, take past: Past) {
  // The same numbers take up one place, however often they're resent.
  if @pasts.find_where(known => known.counts == past.counts) is some(at) {
    if Int(@pasts[at].id) < Int(past.id) { @pasts[at].id = past.id }
    return
  }

  // An accepted report can outlast many later ones, so the oldest isn't always the first here.
  @pasts.push(past)
  if @pasts.size > max_remembered and @pasts.find_min_by(known => Int(known.id)) is some(oldest) {
    _ = @pasts.remove(oldest)
  }
}
