// Runs random nights on the desk and on a plain model, which is written from README.md and shares
// no code with it. The model works out every reply for itself, including which reports are held.
import ./desk { Decision, Desk, sources }

type Three = Int where 0 <= it <= 2  // With so few, random steps often meet.
type Tens = Int where 0 <= it <= 5
type CandidateCount = Int where 2 <= it <= 4
type Position = Int where 0 <= it <= 3  // With fewer candidates, this wraps around.

// `pick` selects one of the reports that the precinct has ever had, counting back from the latest.
type Step =
  | report(precinct: Three, source: Three, tens: [Tens; 4])
  | report_more(precinct: Three, source: Three, more: [Three; 4], slip: Slip?)
  | zeros(precinct: Three, source: Three)
  | figure(precinct: Three, source: Three, tens: Tens)
  | close_figure(precinct: Three, source: Three, pick: Three, gap: Three)  // within 1 of a report
  | repeat(precinct: Three, pick: Three)
  | echo(precinct: Three, source: Three, pick: Three)  // the numbers of anyone's report
  | replay(precinct: Three, source: Three, is_figure: Bool)
  | register(precinct: Three, tens: Tens)
  | rank(source: Three, rank: Three)  // A rank of 0 removes the source.
  | trust(source: Three, is_trusted: Bool)
  | decide(precinct: Three, pick: Three, decision: Decision)
  | reopen(precinct: Three)
  | drop(precinct: Three, changes_candidates: Bool)  // If that's allowed, it's then added again.

type Slip = swap(Position, Position) | extra_digit(Position) | one_short(Position)

const places: List<Text> = ["north/1", "north/2", "south/1"]
const names: List<Text> = ["ann", "bob", "cy", "di"]

// The model never removes a report, so its id is its position plus one.
type Mark = accepted | held(Text) | rejected | final | replaced

// A figure's `votes` is just its number of ballots.
data Entry { id: Int, source: Int, is_figure: Bool, votes: List<Int>, mark: Mark }
data Rank { number: Int, is_trusted: Bool }

// `forgotten` is how many entries there were when the candidates last changed.
data Sheet { registered: Int, entries: List<Entry> = [], forgotten: Int = 0 }
data Model { candidate_count: Int, sheets: List<Sheet>, ranks: List<Rank> }

// ## Typos

fn is_within(votes: [Int], other: [Int]) -> Bool {
  every at in 0..votes.size { votes[at] <= other[at] }
}

fn conflict(votes: [Int], other: [Int]) -> Bool {
  not is_within(votes, other) and not is_within(other, votes)
}

fn traded(votes: [Int], a: Int, b: Int) -> List<Int> {
  List.filled_by(votes.size, at => votes[if at == a { b } else if at == b { a } else { at }])
}

fn seems_swapped(now: [Int], was: [Int]) -> Bool {
  any a in 0..now.size {
    any b in 0..now.size {
      (conflict(now, was) and not conflict(traded(now, a, b), was))
        or (min(was[a] + was[b], now[a] + now[b]) >= 50
          and 2 * was[a] >= 3 * was[b]
          and 3 * now[a] <= 2 * now[b])
    }
  }
}

fn seems_to_jump(now: [Int], was: [Int]) -> Bool {
  any at in 0..now.size {
    was[at] >= 20
      and now[at] >= 5 * was[at]
      and now.sum() - now[at] < max(2 * (was.sum() - was[at]), 1)
  }
}

// ## One precinct

fn Mark.text(self) -> Text {
  match self {
    :held(reason) => "held:{reason}"
    else => "{self}"
  }
}

fn Sheet.replace(edit self, source: Int, is_figure: Bool, is_replaced: fn(Entry) -> Bool) {
  for edit entry in @entries {
    if entry.source == source and entry.is_figure == is_figure and is_replaced(entry) {
      entry.mark = :replaced
    }
  }
}

fn Sheet.sent(self, source: Int, is_figure: Bool) -> List<Entry> {
  @entries[@forgotten..].filter(entry => entry.source == source and entry.is_figure == is_figure)
}

fn Sheet.heard(self, ranks: [Rank]) -> List<Entry> {
  @entries.filter(entry => {
    rank = ranks[entry.source]
    if entry.is_figure { rank.is_trusted } else { entry.mark == :final or rank.number > 0 }
  })
}

// Returns the reports that could be chosen, with the best first.
fn Sheet.usable(self, ranks: [Rank]) -> List<Entry> {
  counts = @heard(ranks).filter(entry => not entry.is_figure)
  counts.filter(entry => entry.mark is :accepted | :final).sorted_by(entry => {
    ballots = entry.votes.sum()
    (entry.mark != :final, ballots == 0, ranks[entry.source].number, -ballots)
  })
}

fn Sheet.is_confirmed(self, source: Int, votes: [Int], ranks: [Rank]) -> Bool {
  if votes.all(count => count == 0) or @entries.any(entry => entry.mark == :final) { return false }
  own = @sent(source, is_figure: false).filter(entry => entry.mark == :accepted)
  if own.any(entry => is_within(votes, entry.votes)) { return false }
  others = @heard(ranks).filter(entry => entry.source != source and not entry.is_figure)
  others.any(entry => {
    entry.mark is :accepted | :held(_) and entry.mark != :held("resent") and entry.votes == votes
  })
}

fn Sheet.mark_for(self, source: Int, votes: [Int], ranks: [Rank]) -> Mark {
  own = @sent(source, is_figure: false).filter(entry => entry.mark is :accepted | :final)
  known = own + copy @usable(ranks).first_items(1)
  if votes.sum() > @registered { return :held("over_registration") }
  if @entries.any(entry => entry.mark == :final and not is_within(votes, entry.votes)) {
    return :held("after_final")
  }

  if @is_confirmed(source, votes, ranks) { return :accepted }
  if known.any(entry => seems_swapped(votes, entry.votes)) { return :held("swapped") }
  if own.any(entry => not is_within(entry.votes, votes)) { return :held("decrease") }
  if known.any(entry => seems_to_jump(votes, entry.votes)) { return :held("jump") }
  :accepted
}

fn Sheet.mark_for_figure(self, source: Int, cast: Int) -> Mark {
  if cast > @registered { return :held("over_registration") }
  if @entries.any(entry => entry.mark == :final and cast > entry.votes.sum()) {
    return :held("after_final")
  }

  if @sent(source, is_figure: true).any(own => own.mark == :accepted and cast < own.votes[0]) {
    return :held("decrease")
  }

  if 10 * cast <= @registered { :held("low") } else { :accepted }
}

// Returns the reply that the source should get.
fn Sheet.report(edit self, source: Int, is_figure: Bool, votes: List<Int>, ranks: [Rank]) -> Text {
  if is_figure and votes[0] <= 0 { return "ERR bad_number" }
  if ranks[source].number == 0 { return "ERR unranked" }
  if is_figure and not ranks[source].is_trusted { return "ERR untrusted" }
  sent = @sent(source, is_figure)
  registered = @registered
  repeated = sent.first_where(entry => entry.mark != :replaced and entry.votes == votes)
  if repeated is some(entry) {
    if entry.mark is :accepted | :final {
      @replace(source, is_figure, earlier => {
        earlier.mark is :held(reason)
          and reason != "over_registration"
          and earlier.votes.sum() <= registered
          and votes.any(count => count > 0)
          and (reason == "resent" or is_within(earlier.votes, votes))
      })
    }

    return "OK {entry.id} {entry.mark.text()}"
  }

  mark: Mark = if votes.sum() <= registered and sent.any(entry => entry.votes == votes) {
    :held("resent")
  } else if is_figure {
    @mark_for_figure(source, votes[0])
  } else {
    @mark_for(source, votes, ranks)
  }

  @replace(source, is_figure, earlier => match earlier.mark {
    :held(reason) if reason == "over_registration" or earlier.votes.sum() > registered =>
      votes.sum() > registered
    :held(reason) if mark == :held("resent") and reason != "resent" => false
    :held(_) => votes.any(count => count > 0)
    :accepted => mark == :accepted
    :rejected | :final | :replaced => false
  })

  @entries.push(Entry { id: @entries.size + 1, source, is_figure, votes, mark })
  "OK {@entries.size} {mark.text()}"
}

// Returns the reply that the editor should get.
fn Sheet.decide(edit self, at: Int, decision: Decision) -> Text {
  entry = @entries[at]
  if entry.mark == :replaced { return "ERR gone" }
  if decision == :reject {
    @entries[at].mark = :rejected
    return "OK"
  }

  if entry.is_figure and decision == :final { return "ERR no_votes" }
  if entry.mark == :final or (entry.mark == :accepted and decision == :accept) { return "OK" }
  if entry.votes.sum() > @registered { return "ERR too_many" }
  if @entries.any(other => other.mark == :final) { return "ERR final" }
  own = @sent(entry.source, entry.is_figure)
  if own.any(other => other.mark == :accepted and other.id > entry.id) { return "ERR stale" }
  @replace(entry.source, entry.is_figure, earlier => earlier.mark == :accepted)
  @entries[at].mark = if decision == :final { :final } else { :accepted }
  "OK"
}

// Returns the reply that the editor should get.
fn Sheet.register(edit self, registered: Int) -> Text {
  if @entries.any(entry => entry.mark == :final and entry.votes.sum() > registered) {
    return "ERR final"
  }

  was = @registered
  @registered = registered
  for edit entry in @entries {
    if entry.mark == :accepted and entry.is_figure and was < 10 * entry.votes[0] <= registered {
      entry.mark = :held("low")
    }

    if entry.mark == :accepted and entry.votes.sum() > registered {
      entry.mark = :held("over_registration")
    }
  }

  "OK"
}

fn Sheet.ceiling(self, ranks: [Rank]) -> Int? {
  figures = @heard(ranks).filter(entry => entry.is_figure and entry.mark == :accepted)
  figures.map(entry => entry.votes[0]).max()
}

// Returns the ceiling, unless a final report overrules it.
fn Sheet.ceiling_in_force(self, ranks: [Rank]) -> Int? {
  if @entries.any(entry => entry.mark == :final) { none } else { @ceiling(ranks) }
}

fn Sheet.dispute(self, ranks: [Rank]) -> Text {
  if @heard(ranks).any(entry => entry.mark is :held(_)) { return "held" }
  usable = @usable(ranks)
  chosen = usable.first() else return "none"
  has_conflict = usable.any(entry => {
    conflict(entry.votes, chosen.votes)
      or (chosen.mark == :final and not is_within(entry.votes, chosen.votes))
  })

  if has_conflict { return "conflict" }
  cast = @ceiling_in_force(ranks) else return "none"
  if usable.any(entry => entry.votes.sum() > cast) { "cast" } else { "none" }
}

fn Sheet.counted(self, ranks: [Rank]) -> Int { @usable(ranks).first()?.votes.sum() else 0 }

fn Sheet.is_closed(self, ranks: [Rank]) -> Bool {
  @entries.any(entry => entry.mark == :final) and @dispute(ranks) == "none"
}

fn Sheet.outstanding(self, ranks: [Rank]) -> Int {
  if @dispute(ranks) == "none" and @ceiling_in_force(ranks) is some(cast) {
    return cast - @counted(ranks)
  }

  @uncounted_voters(ranks)
}

fn Sheet.uncounted_voters(self, ranks: [Rank]) -> Int {
  if @is_closed(ranks) { 0 } else { @registered - @counted(ranks) }
}

fn Sheet.at_stake(self, ranks: [Rank]) -> Int {
  if @dispute(ranks) == "none" { return 0 }
  held = @heard(ranks).filter(entry => entry.mark is :held(_))
  excess = held.map(entry => entry.votes.sum() - @registered).max() else 0
  2 * @counted(ranks) + max(excess, 0)
}

// ## Steps

fn Model.take_step(edit self, edit desk: Desk, step: Step) {
  match step {
    :report(precinct, source, tens) =>
      @report(edit desk, precinct, source, List.filled_by(@candidate_count, at => 10 * tens[at]))
    :report_more(precinct, source, more, slip) => {
      latest = @sheets[precinct].entries.last_where(
        entry => not entry.is_figure and entry.mark is :accepted | :final
      )
      votes = List.filled_by(@candidate_count, at => {
        gain = if at % 2 == 0 { 10 * more[at] } else { more[at] }
        gain + if latest is some(entry) { entry.votes[at] } else { 0 }
      })

      @report(edit desk, precinct, source, mistyped(votes, slip))
    }
    :zeros(precinct, source) =>
      @report(edit desk, precinct, source, List.filled(@candidate_count, 0))
    :figure(precinct, source, tens) => {
      cast = @sheets[precinct].registered * (2 * tens + 1) / 10
      @report(edit desk, precinct, source, [cast], is_figure: true)
    }
    :close_figure(precinct, source, pick, gap) => {
      entry = copy @sheets[precinct].entries.reversed().get(pick) else return
      @report(edit desk, precinct, source, [entry.votes.sum() + gap - 1], is_figure: true)
    }
    :repeat(precinct, pick) => {
      entry = copy @sheets[precinct].entries.reversed().get(pick) else return
      @report(edit desk, precinct, entry.source, entry.votes, entry.is_figure)
    }
    :echo(precinct, source, pick) => {
      entry = copy @sheets[precinct].entries.reversed().get(pick) else return
      @report(edit desk, precinct, source, entry.votes, entry.is_figure)
    }
    :replay(precinct, source, is_figure) => @replay(edit desk, precinct, source, is_figure)
    :register(precinct, tens) => {
      registered = 5 * @candidate_count * tens
      reply = desk.ask("PRECINCT {places[precinct]} {registered}")
      expect reply == @sheets[precinct].register(registered)
    }
    :rank(source, rank) => {
      if rank > 0 { desk.run(["RANK {sources[source]} {rank}"]) }
      if rank == 0 and @ranks[source].number > 0 { desk.run(["UNRANK {sources[source]}"]) }
      @ranks[source] = Rank { number: rank, is_trusted: rank > 0 and @ranks[source].is_trusted }
    }
    :trust(source, true) => {
      is_ranked = @ranks[source].number > 0
      expect desk.ask("TRUST {sources[source]}") == if is_ranked { "OK" } else { "ERR unranked" }
      @ranks[source].is_trusted = is_ranked
    }
    :trust(source, false) => {
      reply = desk.ask("UNTRUST {sources[source]}")
      expect reply == if @ranks[source].is_trusted { "OK" } else { "ERR untrusted" }
      @ranks[source].is_trusted = false
    }
    :decide(precinct, pick, decision) => {
      id = @sheets[precinct].entries.size - pick
      reply = desk.ask("{decision.command} {places[precinct]} {max(id, 0)}")
      expect reply == if id < 1 { "ERR gone" } else { @sheets[precinct].decide(id - 1, decision) }
    }
    :reopen(precinct) => {
      desk.run(["REOPEN {places[precinct]}"])
      for edit entry in @sheets[precinct].entries {
        if entry.mark == :final { entry.mark = :accepted }
      }
    }
    :drop(precinct, changes_candidates) => {
      is_free = @sheets[precinct].entries.all(entry => entry.mark is :rejected | :replaced)
      expect desk.ask("DROP {places[precinct]}") == if is_free { "OK" } else { "ERR in_use" }
      if not is_free { return }
      expect desk.ask("SHOW {places[precinct]}") == "ERR missing"
      if changes_candidates { @change_candidates(edit desk, dropped: precinct) }
      @sheets[precinct].registered = 1_000
      desk.run(["PRECINCT {places[precinct]} 1000"])
    }
  }
}

// Tries to change the candidates, and then changes them back.
fn Model.change_candidates(edit self, edit desk: Desk, dropped: Int) {
  is_free = every at in 0..places.size { at == dropped or @report_lines(at).is_empty() }
  expect desk.ask("OPEN eli flo") == if is_free { "OK" } else { "ERR in_use" }
  desk.run(["OPEN {names[..@candidate_count].join(" ")}"])
  if not is_free { return }
  for edit entry in @sheets[dropped].entries { entry.mark = :replaced }

  @sheets[dropped].forgotten = @sheets[dropped].entries.size
}

// Sends a source's earlier counts or figures again, up to the one that stands. Whatever the model
// says of each reply, the desk mustn't end up with a report or a dispute that it didn't have.
fn Model.replay(edit self, edit desk: Desk, precinct: Int, source: Int, is_figure: Bool) {
  sent = @sheets[precinct].sent(source, is_figure)
  latest = sent.first_where(entry => entry.mark is :accepted | :final) else return
  show = "SHOW {places[precinct]}"
  before = desk.ask(show)

  // Each count goes once, or every replay would double the next one.
  for votes in Set.of(sent.map(entry => entry.votes)) {
    if is_within(votes, latest.votes) { @report(edit desk, precinct, source, votes, is_figure) }
  }

  @report(edit desk, precinct, source, latest.votes, is_figure)
  expect desk.ask(show).lines()[2..].all(line => before.lines().has(line))
  if before.contains(" dispute=none ") { expect desk.field(show, "dispute") == "none" }
}

fn mistyped(take votes: List<Int>, slip: Slip?) -> List<Int> {
  size = votes.size
  match slip {
    none => {}
    some(:swap(a, b)) => votes.swap(a % size, b % size)
    some(:extra_digit(at)) => votes[at % size] *= 10
    some(:one_short(at)) => votes[at % size] = max(votes[at % size] - 1, 0)
  }

  votes
}

fn Model.report(
  edit self,
  edit desk: Desk,
  precinct: Int,
  source: Int,
  votes: List<Int>,
  is_figure: Bool = false,
) {
  reply = if is_figure {
    desk.cast(sources[source], votes[0], places[precinct])
  } else {
    desk.ask("REPORT {places[precinct]} {votes_text(votes)}", sources[source])
  }

  expect reply == @sheets[precinct].report(source, is_figure, votes, @ranks)
}

// ## What an editor should read

fn votes_text(votes: [Int]) -> Text {
  List.filled_by(votes.size, at => "{names[at]}={votes[at]}").join(" ")
}

fn listing(lines: [Text]) -> Text { "OK {lines.size}" + lines.map(line => "\n{line}").join("") }

fn Model.total_line(self, label: Str, sheets: [Sheet]) -> Text {
  chosen = sheets.flat_map(sheet => copy sheet.usable(@ranks).first_items(1))
  votes = List.filled_by(@candidate_count, at => chosen.sum(entry => entry.votes[at]))
  closed = sheets.count(sheet => sheet.is_closed(@ranks))
  disputed = sheets.count(sheet => sheet.dispute(@ranks) != "none")
  outstanding = sheets.sum(sheet => sheet.outstanding(@ranks))
  ruled_out = sheets.sum(sheet => sheet.uncounted_voters(@ranks)) - outstanding
  ruled_out_text: Text = if ruled_out == 0 { "" } else { " ruled_out={ruled_out}" }
  at_stake = sheets.sum(sheet => sheet.at_stake(@ranks))

  order = List.filled_by(@candidate_count, at => at).sorted_by(at => -votes[at])
  lead = votes[order[0]] - votes[order[1]]
  leader = if lead > 0 { names[order[0]][..] } else { "*" }
  var verdict = if lead > 0 { "in_reach" } else { "tied" }
  if lead > outstanding { verdict = "disputed" }
  if lead > outstanding + at_stake { verdict = "out_of_reach" }
  "{label} precincts={sheets.size} reporting={chosen.size} closed={closed} disputed={disputed} "
    + "counted={votes.sum()} outstanding={outstanding}{ruled_out_text} at_stake={at_stake} "
    + "leader={leader} lead={lead} verdict={verdict} votes {votes_text(votes)}"
}

fn Model.precinct_line(self, precinct: Int) -> Text {
  sheet = @sheets[precinct]
  ceiling = sheet.ceiling(@ranks).map(cast => " cast={cast}") else ""
  line =
    "{places[precinct]} registered={sheet.registered}{ceiling} counted={sheet.counted(@ranks)} "
      + "outstanding={sheet.outstanding(@ranks)} dispute={sheet.dispute(@ranks)}"
  usable = sheet.usable(@ranks)
  chosen = usable.first() else return "{line} source=none"
  "{line} source={sources[chosen.source]} report={chosen.id} status={chosen.mark.text()} "
    + "votes {votes_text(chosen.votes)}"
}

fn Model.report_lines(self, precinct: Int) -> List<Text> {
  @sheets[precinct].entries.filter(entry => entry.mark != :replaced).map(entry => {
    number = @ranks[entry.source].number
    rank: Text = if number > 0 { "{number}" } else { "none" }
    "{entry.id} source={sources[entry.source]} rank={rank} status={entry.mark.text()} "
      + if entry.is_figure { "cast={entry.votes[0]}" } else { "votes {votes_text(entry.votes)}" }
  })
}

fn check_night(candidate_count: CandidateCount, trusted: [Bool], steps: [Step]) {
  // The first precinct is tight enough for counts to pass its registration, and the others have
  // room for an extra digit.
  sheets = [30 * candidate_count, 1_000, 1_000].map(registered => Sheet { registered })
  ranks = [1, 2, 2].map(number => Rank { number, is_trusted: false })
  var desk = Desk.usual(), model = Model { candidate_count, sheets, ranks }
  desk.run(["OPEN {names[..candidate_count].join(" ")}"])
  for at, sheet in model.sheets { desk.run(["PRECINCT {places[at]} {sheet.registered}"]) }

  for source, is_trusted in trusted { model.take_step(edit desk, :trust(source, is_trusted)) }

  for step in steps {
    model.take_step(edit desk, step)
    north = model.total_line("north", model.sheets[..2])
    south = model.total_line("south", model.sheets[2..])
    expect desk.ask("REGIONS") == listing([north, south])
    expect desk.ask("TOTAL") == listing([model.total_line("*", model.sheets)])

    lines = List.filled_by(places.size, at => model.precinct_line(at))
    expect desk.ask("PRECINCTS") == listing(lines)
    expect desk.ask("DISPUTES") == listing(lines.filter(line => not line.contains("dispute=none")))
    for at, place in places {
      expect desk.ask("SHOW {place}") == listing([lines[at]] + model.report_lines(at))
    }
  }
}

test "every reply agrees with the model" (
  candidate_count: CandidateCount,
  trusted: [Bool; 3],
  steps: List<Step>,
) {
  check_night(candidate_count, trusted, steps)
}

// Even on a long night, a source seldom sends another's held count. So here each round has a count
// on one precinct, then any step, and then an echo of that precinct's latest report.
test "every reply agrees with the model when sources often agree" (
  candidate_count: CandidateCount,
  trusted: [Bool; 3],
  rounds: [(Three, [Tens; 4], Step, Three); 12],
) {
  var steps = List<Step>()
  for (first, tens, between, second) in rounds {
    steps += [:report(0, first, tens), between, :echo(0, second, 0)]
  }

  check_night(candidate_count, trusted, steps)
}

// Generated lists tend to be short, and a precinct takes a while to gather reports.
test "every reply agrees with the model on a long night" (
  candidate_count: CandidateCount,
  trusted: [Bool; 3],
  steps: [Step; 86],
) {
  check_night(candidate_count, trusted, steps)
}
