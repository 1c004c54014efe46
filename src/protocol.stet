// Parses a line into a request. README.md lists the commands.
import ./rejection { Rejection }
import ./reports { ReportId, Submission }
import ./values { Cast, Name, Place, Rank, Registered, Votes }

pub type Request = query(Query) | command(Command) | report(place: Place, submission: Submission)

pub type Query =
  | precincts(after: Place?)
  | disputes(after: Place?)
  | sources
  | total(region: Name?)
  | regions(after: Name?)
  | show(place: Place)

pub type Command =
  | set_precinct(place: Place, registered: Registered)
  | drop(place: Place)
  | open(candidates: List<Name>)
  | rank(source: Name, rank: Rank)
  | unrank(source: Name)
  | trust(source: Name)
  | untrust(source: Name)
  | accept(place: Place, id: ReportId)
  | reject(place: Place, id: ReportId)
  | mark_final(place: Place, id: ReportId)
  | reopen(place: Place)

// Returns the token in a connection's first line.
pub fn parse_sign_in(line: [u8]) -> Text {
  text = line.utf8() else fail Rejection.auth
  ["AUTH", token] = text.words().list()[..] else fail Rejection.auth
  token
}

pub fn parse(line: [u8]) -> Request {
  text = line.utf8() else fail Rejection.unknown
  words = text.words().list()
  [verb, ..] = words[..] else fail Rejection.unknown
  args = words[1..]
  match verb {
    "REPORT" => {
      [place, ..] = args else fail Rejection.args
      :report(parse_place(place), :count(args[1..].map(parse_votes)))
    }
    "CAST" => {
      (place, cast) = two_of(args)
      :report(parse_place(place), :figure(parse_cast(cast)))
    }
    "PRECINCT" => {
      (place, registered) = two_of(args)
      :command(:set_precinct(parse_place(place), parse_registered(registered)))
    }
    "DROP" => :command(:drop(parse_place(one_of(args))))
    "RANK" => {
      (source, rank) = two_of(args)
      :command(:rank(parse_name(source), parse_rank(rank)))
    }
    "UNRANK" => :command(:unrank(parse_name(one_of(args))))
    "TRUST" => :command(:trust(parse_name(one_of(args))))
    "UNTRUST" => :command(:untrust(parse_name(one_of(args))))

    // Any number of names parses, since `State.open` says what's wrong with too few or too many.
    "OPEN" => :command(:open(args.map(parse_name)))
    "ACCEPT" => {
      (place, id) = two_of(args)
      :command(:accept(parse_place(place), parse_id(id)))
    }
    "REJECT" => {
      (place, id) = two_of(args)
      :command(:reject(parse_place(place), parse_id(id)))
    }
    "FINAL" => {
      (place, id) = two_of(args)
      :command(:mark_final(parse_place(place), parse_id(id)))
    }
    "REOPEN" => :command(:reopen(parse_place(one_of(args))))
    "TOTAL" => :query(:total(at_most_one_of(args).map(parse_name)))
    "REGIONS" => :query(:regions(at_most_one_of(args).map(parse_name)))
    "PRECINCTS" => :query(:precincts(at_most_one_of(args).map(parse_place)))
    "DISPUTES" => :query(:disputes(at_most_one_of(args).map(parse_place)))
    "SHOW" => :query(:show(parse_place(one_of(args))))
    "SOURCES" => if args.is_empty() { :query(:sources) } else { fail Rejection.args }
    else => fail Rejection.unknown
  }
}

fn at_most_one_of(args: [Str]) -> Str? {
  if args.size > 1 { fail Rejection.args }
  args.first()
}

fn one_of(args: [Str]) -> Str { at_most_one_of(args) else fail Rejection.args }

fn two_of(args: [Str]) -> (Str, Str) {
  [first, second] = args else fail Rejection.args
  (first, second)
}

fn parse_name(word: Str) -> Name { Name.of(word) else fail Rejection.bad_name }

fn parse_place(word: Str) -> Place {
  (region, name) = word.cut('/')
  (parse_name(region), parse_name(name else fail Rejection.bad_name))
}

fn parse_number(word: Str) -> Int { word.parse_digits(10) else fail Rejection.bad_number }

fn parse_id(word: Str) -> ReportId { ReportId(parse_number(word)) }

fn parse_registered(word: Str) -> Registered {
  Registered.of(parse_number(word)) else fail Rejection.bad_number
}

fn parse_rank(word: Str) -> Rank { Rank.of(parse_number(word)) else fail Rejection.bad_number }

fn parse_cast(word: Str) -> Cast { Cast.of(parse_number(word)) else fail Rejection.bad_number }

fn parse_votes(word: Str) -> (Name, Votes) {
  (candidate, number) = word.cut('=')
  votes = Votes.of(parse_number(number else fail Rejection.counts)) else fail Rejection.bad_number
  (parse_name(candidate), votes)
}
