// Parses a line into a request. README.md lists the commands.
import ./rejection { Rejection }
import ./values { Name, Place, Rank, Registered }

pub type Request = query(Query) | command(Command)

pub type Query = precincts(after: Place?) | sources

pub type Command =
  | set_precinct(place: Place, registered: Registered)
  | rank(source: Name, rank: Rank)
  | unrank(source: Name)

// Returns the token in a connection's first line.
pub fn parse_sign_in(line: [u8]) -> Text {
  text = line.utf8() else fail Rejection.auth
  ["AUTH", token] = text.words().list()[..] else fail Rejection.auth
  token
}

pub fn parse(line: [u8]) -> Request {
  text = line.utf8() else fail Rejection.unknown
  match text.words().list()[..] {
    ["PRECINCT", place, registered] =>
      :command(:set_precinct(parse_place(place), parse_registered(registered)))
    ["RANK", source, rank] => :command(:rank(parse_name(source), parse_rank(rank)))
    ["UNRANK", source] => :command(:unrank(parse_name(source)))
    ["SOURCES"] => :query(:sources)
    ["PRECINCTS"] => :query(:precincts(none))
    ["PRECINCTS", after] => :query(:precincts(parse_place(after)))
    [word, ..] if is_command(word) => fail Rejection.args
    else => fail Rejection.unknown
  }
}

fn is_command(word: Str) -> Bool {
  word is "PRECINCT" | "RANK" | "UNRANK" | "SOURCES" | "PRECINCTS"
}

fn parse_name(word: Str) -> Name { Name.of(word) else fail Rejection.bad_name }

fn parse_place(word: Str) -> Place {
  (region, name) = word.cut('/')
  (parse_name(region), parse_name(name else fail Rejection.bad_name))
}

fn parse_number(word: Str) -> Int { word.parse_digits(10) else fail Rejection.bad_number }

fn parse_registered(word: Str) -> Registered {
  Registered.of(parse_number(word)) else fail Rejection.bad_number
}

fn parse_rank(word: Str) -> Rank { Rank.of(parse_number(word)) else fail Rejection.bad_number }
