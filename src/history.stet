// What sources said in the reports that were replaced or withdrawn, so that the desk knows an old
// one when it's sent again. It's kept apart from the precincts, since every total reads all of
// those.
import server/store
import ./reports { Kind, Report, ReportId }
import ./values { Counts, Name, Place }

// A source has this many for its counts and as many for its figures, so neither pushes the other
// out.
const max_remembered = 100

// Some numbers, and the latest report that had them.
data Past { id: ReportId, counts: Counts }

// One source's counts or figures at one place.
data Trail { pasts: List<Past> = [] }

// The era, the place, the source and the kind.
type TrailKey = (Int, Name, Name, Name, Text)

pub type History {
  trails: store.Table<TrailKey, Trail> = store.Table(),

  // Raising this forgets every trail at once, where removing each could take more than one change
  // may write. It goes up with `State.dropped_era`, whose comment says why they may differ.
  era: Int = 0,
}

pub History is store.Tables

pub fn History.new() -> History { History {} }

pub fn History.has(self, place: Place, source: Name, kind: Kind, counts: Counts) -> Bool {
  claim result == @remembers(place, source, kind, counts)

  trail = @trails.get(@key(place, source, kind)) else return false
  trail.pasts.any(past => past.counts == counts)
}

// Remembers each report that a precinct had before a change, and doesn't have after it.
pub fn History.add_lost(edit self, place: Place, before: [Report], after: [Report]) {
  claim every was in before {
    after.any(report => report.id == was.id) or @accounts_for(place, was)
  }

  claim @follows(old self, place, before)
  claim every other: Place { other == place or @follows(old self, other, []) }

  kept = Set.of(after.map(report => Int(report.id)))
  for report in before {
    if not kept.has(Int(report.id)) { @add(place, report) }
  }
}

fn History.add(edit self, place: Place, report: Report) {
  claim @accounts_for(place, report)
  claim @follows(old self, place, [report])
  claim every other: Place { other == place or @follows(old self, other, []) }

  key = @key(place, report.source, report.kind)
  var trail = @trails.get(key) else Trail {}
  trail.add(Past { id: report.id, counts: report.counts })
  @trails.put(key, trail)
}

pub fn History.forget(edit self) { @era += 1 }

fn History.key(self, place: Place, source: Name, kind: Kind) -> TrailKey {
  (@era, place.0, place.1, source, kind.name)
}

fn Trail.add(edit self, take past: Past) {
  claim covers(@pasts, past.id, past.counts)
  claim every id: ReportId {
    every counts: Counts {
      if covers(old @pasts, id, counts) { covers(@pasts, id, counts) }
    }
  }

  // It makes nothing up, and has no numbers twice.
  claim every known in @pasts { known == past or (old @pasts).has(known) }
  claim if (old @pasts).all_distinct(known => known.counts) {
    @pasts.all_distinct(known => known.counts)
  }

  // The same numbers take up one place, however often they're resent.
  if @pasts.find_where(known => known.counts == past.counts) is some(at) {
    if Int(@pasts[at].id) < Int(past.id) { @pasts[at].id = past.id }
    return
  }

  // An accepted report can outlast many later ones, so the oldest isn't always the first here.
  @pasts.push(past)
  if @pasts.size > max_remembered and @pasts.find_min_by(known => Int(known.id)) is some(oldest) {
    _ = @pasts.remove(oldest)
  }
}

// ## Terms for claims

spec fn History.pasts(self, place: Place, source: Name, kind: Kind) -> [Past] {
  trail = @trails.row(@key(place, source, kind)) else return []
  trail.pasts
}

pub spec fn History.remembers(
  self,
  place: Place,
  source: Name,
  kind: Kind,
  counts: Counts,
) -> Bool {
  @pasts(place, source, kind).any(past => past.counts == counts)
}

// Whether the report is remembered, or else 100 later ones of its source and kind are.
pub spec fn History.accounts_for(self, place: Place, report: Report) -> Bool {
  covers(@pasts(place, report.source, report.kind), report.id, report.counts)
}

// The 100 restates README.md on purpose. Had this used `max_remembered`, a slip there would change
// the claims along with the code.
spec fn covers(pasts: [Past], id: ReportId, counts: Counts) -> Bool {
  pasts.any(past => past.counts == counts and Int(past.id) >= Int(id))
    or (pasts.size >= 100 and pasts.all(past => Int(past.id) >= Int(id)))
}

// Whether, at one place, this accounts for all that `was` did, and has gained only the numbers in
// these reports.
pub spec fn History.follows(self, was: History, place: Place, reports: [Report]) -> Bool {
  every report: Report {
    (if was.accounts_for(place, report) { @accounts_for(place, report) })
      and if @remembers(place, report.source, report.kind, report.counts) {
        was.remembers(place, report.source, report.kind, report.counts) or reports.any(sent => {
          (sent.source, sent.kind, sent.counts) == (report.source, report.kind, report.counts)
        })
      }
  }
}
