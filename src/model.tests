// Runs random nights on the desk and on a plain model, which is written from README.md and shares
// no code with it. The model asks the desk only whether a report looks like a typo, since
// typos.tests covers that.
import ./desk { Desk }
import ./values

type Three = Int where 0 <= it <= 2  // With so few, random steps often meet.
type Tens = Int where 0 <= it <= 5

// `pick` selects one of the reports that the precinct has ever had, counting back from the latest.
type Step =
  | report(precinct: Three, source: Three, ann: Tens, bob: Tens)
  | report_more(precinct: Three, source: Three, ann: Three, bob: Three)
  | register(precinct: Three, tens: Tens)
  | rank(source: Three, rank: Three)  // A rank of 0 removes the source.
  | decide(precinct: Three, pick: Three, decision: Decision)
  | reopen(precinct: Three)

table Decision | command: Str {
  accept       | "ACCEPT"
  reject       | "REJECT"
  final        | "FINAL"
}

const places: List<Text> = ["north/1", "north/2", "south/1"]
const sources: List<values.Name> = ["county", "wire", "rita"]

// The model never removes a report, so its id is its position plus one.
type Mark = accepted | held | rejected | final | replaced
data Entry { source: Int, ann: Int, bob: Int, mark: Mark }
data Sheet { registered: Int = 60, entries: List<Entry> = [] }
data Model { sheets: List<Sheet>, ranks: List<Int> }

fn Entry.total(self) -> Int { @ann + @bob }

fn Entry.is_within(self, other: Entry) -> Bool { @ann <= other.ann and @bob <= other.bob }

fn Sheet.replace(edit self, source: Int, mark: Mark) {
  for edit entry in @entries {
    if entry.source == source and entry.mark == mark { entry.mark = :replaced }
  }
}

fn Sheet.report(edit self, source: Int, ann: Int, bob: Int, reply: Str) {
  repeat = @entries.find_where(entry => {
    entry.mark != :replaced and (entry.source, entry.ann, entry.bob) == (source, ann, bob)
  })

  if repeat is some(at) {
    expect reply.starts_with("OK {at + 1} {@entries[at].mark.name}")
    return
  }

  entry = Entry { source, ann, bob, mark: if reply.contains("held") { :held } else { :accepted } }
  expect reply.starts_with("OK {@entries.size + 1} {entry.mark.name}")
  expect reply.ends_with("over_registration") == (ann + bob > @registered)
  for earlier in @entries {
    is_own = earlier.source == source and earlier.mark is :accepted | :final
    if is_own and not earlier.is_within(entry) { expect entry.mark == :held }
    if earlier.mark == :final and not entry.is_within(earlier) { expect entry.mark == :held }
  }

  @replace(source, :held)
  if entry.mark == :accepted { @replace(source, :accepted) }
  @entries.push(entry)
}

// Returns the reply that the editor should get.
fn Sheet.decide(edit self, at: Int, decision: Decision) -> Text {
  entry = @entries[at]
  if entry.mark == :replaced { return "ERR gone" }
  if decision == :reject {
    @entries[at].mark = :rejected
    return "OK"
  }

  if entry.mark == :final or (entry.mark == :accepted and decision == :accept) { return "OK" }
  if entry.total() > @registered { return "ERR too_many" }
  if @entries.any(other => other.mark == :final) { return "ERR final" }
  @replace(entry.source, :accepted)
  @entries[at].mark = if decision == :final { :final } else { :accepted }
  "OK"
}

fn Model.take_step(edit self, edit desk: Desk, step: Step) {
  match step {
    :report(precinct, source, ann, bob) => @report(edit desk, precinct, source, 10 * ann, 10 * bob)
    :report_more(precinct, source, ann, bob) => {
      latest = @sheets[precinct].entries.last_where(entry => entry.mark is :accepted | :final)
      @report(
        edit desk,
        precinct,
        source,
        (latest?.ann else 0) + 10 * ann,
        (latest?.bob else 0) + bob,
      )
    }
    :register(precinct, tens) => {
      desk.run(["PRECINCT {places[precinct]} {10 * tens}"])
      @sheets[precinct].registered = 10 * tens
      for edit entry in @sheets[precinct].entries {
        if entry.mark is :accepted | :final and entry.total() > 10 * tens { entry.mark = :held }
      }
    }
    :rank(source, rank) => {
      if rank > 0 { desk.run(["RANK {sources[source]} {rank}"]) }
      if rank == 0 and @ranks[source] > 0 { desk.run(["UNRANK {sources[source]}"]) }
      @ranks[source] = rank
    }
    :decide(precinct, pick, decision) => {
      id = @sheets[precinct].entries.size - pick
      reply = desk.ask("{decision.command} {places[precinct]} {max(id, 0)}")
      expect reply == if id < 1 { "ERR gone" } else { @sheets[precinct].decide(id - 1, decision) }
    }
    :reopen(precinct) => {
      desk.run(["REOPEN {places[precinct]}"])
      for edit entry in @sheets[precinct].entries {
        if entry.mark == :final { entry.mark = :accepted }
      }
    }
  }
}

fn Model.report(edit self, edit desk: Desk, precinct: Int, source: Int, ann: Int, bob: Int) {
  reply = desk.report(sources[source], ann, bob, places[precinct])
  if @ranks[source] == 0 {
    expect reply == "ERR unranked"
  } else {
    @sheets[precinct].report(source, ann, bob, reply)
  }
}

fn Model.total_line(self, label: Str, sheets: [Sheet]) -> Text {
  var ann = 0, bob = 0, outstanding = 0, at_stake = 0, reporting = 0, closed = 0, disputed = 0
  for sheet in sheets {
    heard = sheet.entries.filter(entry => entry.mark == :final or @ranks[entry.source] > 0)
    held = heard.filter(entry => entry.mark == :held)
    usable = heard
      .filter(entry => entry.mark is :accepted | :final)
      .sorted_by(
        entry => (entry.mark != :final, entry.total() == 0, @ranks[entry.source], -entry.total())
      )
    chosen = usable.first() else Entry { source: 0, ann: 0, bob: 0, mark: :replaced }
    is_disputed = not held.is_empty() or usable.any(entry => {
      not entry.is_within(chosen) and (chosen.mark == :final or not chosen.is_within(entry))
    })

    ann += chosen.ann
    bob += chosen.bob
    if not usable.is_empty() { reporting += 1 }
    if chosen.mark == :final and not is_disputed {
      closed += 1
    } else {
      outstanding += sheet.registered - chosen.total()
    }

    if is_disputed {
      disputed += 1
      excess = held.map(entry => entry.total() - sheet.registered).max() else 0
      at_stake += 2 * chosen.total() + max(excess, 0)
    }
  }

  lead = (ann - bob).abs()
  leader = if ann > bob { "ann" } else if bob > ann { "bob" } else { "*" }
  var verdict = if lead > 0 { "in_reach" } else { "tied" }
  if lead > outstanding { verdict = "disputed" }
  if lead > outstanding + at_stake { verdict = "out_of_reach" }
  "{label} precincts={sheets.size} reporting={reporting} closed={closed} disputed={disputed} "
    + "counted={ann + bob} outstanding={outstanding} at_stake={at_stake} "
    + "leader={leader} lead={lead} verdict={verdict} votes ann={ann} bob={bob}"
}

fn check_night(steps: [Step]) {
  var desk = Desk.opened(), model = Model { sheets: List.filled(3, Sheet {}), ranks: [1, 2, 2] }
  for place in places { desk.run(["PRECINCT {place} 60"]) }

  for step in steps {
    model.take_step(edit desk, step)
    north = model.total_line("north", model.sheets[..2])
    south = model.total_line("south", model.sheets[2..])
    expect desk.ask("REGIONS") == "OK 2\n{north}\n{south}"
    expect desk.ask("TOTAL") == "OK 1\n{model.total_line("*", model.sheets)}"
  }
}

test "every total agrees with the model" (steps: List<Step>) { check_night(steps) }

// Generated lists tend to be short, and a precinct takes a while to gather reports.
test "every total agrees with the model on a long night" (steps: [Step; 60]) { check_night(steps) }
