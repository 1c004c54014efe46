// Parses a line into a request. README.md lists the commands.
import ./rejection { Rejection }
import ./reports { ReportId, Submission }
import ./values { Cast, Name, Place, Rank, Registered, Votes }

pub type Request = query(Query) | command(Command) | report(place: Place, submission: Submission)

pub type Query =
  | precincts(after: Place?)
  | disputes(after: Place?)
  | sources
  | total(region: Name?)
  | regions(after: Name?)
  | show(place: Place)

pub type Command =
  | set_precinct(place: Place, registered: Registered)
  | drop(place: Place)
  | open(candidates: List<Name>)
  | rank(source: Name, rank: Rank)
  | unrank(source: Name)
  | trust(source: Name)
  | untrust(source: Name)
  | accept(place: Place, id: ReportId)
  | reject(place: Place, id: ReportId)
  | mark_final(place: Place, id: ReportId)
  | reopen(place: Place)

// Returns the token in a connection's first line.
pub fn parse_sign_in(line: [u8]) -> Text {
  text = line.utf8() else fail Rejection.auth
  ["AUTH", token] = text.words().list()[..] else fail Rejection.auth
  token
}

pub fn parse(line: [u8]) -> Request {
  text = line.utf8() else fail Rejection.unknown
  words = text.words().list()
  match words[..] {
    ["REPORT", place, ..] => :report(parse_place(place), :count(words[2..].map(parse_votes)))
    ["CAST", place, cast] => :report(parse_place(place), :figure(parse_cast(cast)))
    ["OPEN", ..] => :command(:open(words[1..].map(parse_name)))
    ["PRECINCT", place, registered] =>
      :command(:set_precinct(parse_place(place), parse_registered(registered)))
    ["DROP", place] => :command(:drop(parse_place(place)))
    ["RANK", source, rank] => :command(:rank(parse_name(source), parse_rank(rank)))
    ["UNRANK", source] => :command(:unrank(parse_name(source)))
    ["TRUST", source] => :command(:trust(parse_name(source)))
    ["UNTRUST", source] => :command(:untrust(parse_name(source)))
    ["ACCEPT", place, id] => :command(:accept(parse_place(place), parse_id(id)))
    ["REJECT", place, id] => :command(:reject(parse_place(place), parse_id(id)))
    ["FINAL", place, id] => :command(:mark_final(parse_place(place), parse_id(id)))
    ["REOPEN", place] => :command(:reopen(parse_place(place)))
    ["TOTAL"] => :query(:total(none))
    ["TOTAL", region] => :query(:total(parse_name(region)))
    ["REGIONS"] => :query(:regions(none))
    ["REGIONS", after] => :query(:regions(parse_name(after)))
    ["SHOW", place] => :query(:show(parse_place(place)))
    ["SOURCES"] => :query(:sources)
    ["PRECINCTS"] => :query(:precincts(none))
    ["PRECINCTS", after] => :query(:precincts(parse_place(after)))
    ["DISPUTES"] => :query(:disputes(none))
    ["DISPUTES", after] => :query(:disputes(parse_place(after)))
    [word, ..] if is_command(word) => fail Rejection.args
    else => fail Rejection.unknown
  }
}

fn is_command(word: Str) -> Bool {
  word is "REPORT" | "PRECINCT" | "DROP" | "RANK" | "UNRANK" | "ACCEPT" | "REJECT" | "FINAL"
    | "REOPEN" | "SHOW" | "SOURCES" | "PRECINCTS" | "DISPUTES" | "TOTAL" | "REGIONS" | "TRUST"
    | "UNTRUST" | "CAST"
}

fn parse_name(word: Str) -> Name { Name.of(word) else fail Rejection.bad_name }

fn parse_place(word: Str) -> Place {
  (region, name) = word.cut('/')
  (parse_name(region), parse_name(name else fail Rejection.bad_name))
}

fn parse_number(word: Str) -> Int { word.parse_digits(10) else fail Rejection.bad_number }

fn parse_id(word: Str) -> ReportId { ReportId(parse_number(word)) }

fn parse_registered(word: Str) -> Registered {
  Registered.of(parse_number(word)) else fail Rejection.bad_number
}

fn parse_rank(word: Str) -> Rank { Rank.of(parse_number(word)) else fail Rejection.bad_number }

fn parse_cast(word: Str) -> Cast { Cast.of(parse_number(word)) else fail Rejection.bad_number }

fn parse_votes(word: Str) -> (Name, Votes) {
  (candidate, number) = word.cut('=')
  votes = Votes.of(parse_number(number else fail Rejection.counts)) else fail Rejection.bad_number
  (parse_name(candidate), votes)
}
