// A desk with no network or disk, for tests that speak the protocol.
import ./commands
import ./protocol
import ./queries
import ./state { State }
import ./values { Name }

// The sources that the usual desk ranks.
pub const sources: List<Name> = ["county", "wire", "rita"]

// What an editor can do with a report.
pub table Decision | command: Str {
  accept           | "ACCEPT"
  reject           | "REJECT"
  final            | "FINAL"
}

pub type Desk { state: State = State.new() }

pub fn Desk.new() -> Desk { Desk {} }

pub fn Desk.of(take state: State) -> Desk { Desk { state } }

// A desk that's ready for reports on north/1, and trusts nobody, after any further commands.
pub fn Desk.usual(further: [Str] = []) -> Desk {
  var desk = Desk()
  desk.run(["PRECINCT north/1 1000", "RANK county 1", "RANK wire 2", "RANK rita 2", "OPEN ann bob"])
  desk.run(further)
  desk
}

// Returns the reply to a report of Ann's and Bob's votes.
pub fn Desk.report(edit self, source: Name, ann: Int, bob: Int, place: Str = "north/1") -> Text {
  @ask("REPORT {place} ann={ann} bob={bob}", source)
}

// Returns the reply to a figure of the ballots cast.
pub fn Desk.cast(edit self, source: Name, ballots: Int, place: Str = "north/1") -> Text {
  @ask("CAST {place} {ballots}", source)
}

// The usual desk, but with as many candidates as there can be, from c0 to c31.
pub fn Desk.with_32_candidates() -> Desk {
  Desk.usual(["OPEN {List.filled_by(32, at => "c{at}").join(" ")}"])
}

// Reports on north/1 for those candidates. Each of `votes` is a candidate's position and count,
// and everyone else has 1.
pub fn Desk.report_32(edit self, source: Name, votes: [(Int, Int)]) -> Text {
  var counts = List.filled(32, 1)
  for (at, count) in votes { counts[at] = count }

  @ask("REPORT north/1 {List.filled_by(32, at => "c{at}={counts[at]}").join(" ")}", source)
}

// Returns the reply to a request, without the explanation of a refusal. Only a report has a source.
pub fn Desk.ask(edit self, line: Str, source: Name = "county") -> Text {
  var draft = copy @state
  reply = respond(edit draft, line, source) catch reason { return "ERR {reason.name}" }
  @state = draft
  reply
}

// Runs an editor's commands, which all have to succeed.
pub fn Desk.run(edit self, lines: [Str]) {
  for line in lines { expect @ask(line) == "OK" }
}

// Returns north/1's line.
pub fn Desk.line(edit self) -> Text { @ask("SHOW north/1").lines()[1] }

// Returns the value of `name=value` in the first line of a listing.
pub fn Desk.field(edit self, request: Str, name: Str) -> Text {
  reply = @ask(request)
  reply.lines()[1].words().filter_map(word => word.strip_prefix("{name}=")).first()
    else panic("no {name}")
}

// Returns the source whose report is chosen for north/1.
pub fn Desk.chosen(edit self) -> Text { @field("SHOW north/1", "source") }

// Returns the id and status of each report on north/1.
pub fn Desk.statuses(edit self) -> Text {
  reports = @state.precinct(("north", "1")).reports
  reports.map(report => "{Int(report.id)} {report.status.describe()}").join(", ")
}

fn respond(edit state: State, line: Str, source: Name) -> Text {
  match protocol.parse(line) {
    :report(place, submission) => commands.report(edit state, source, place, submission)
    :query(query) => queries.run(state, query)
    :command(command) => {
      commands.run(edit state, command)
      "OK"
    }
  }
}
