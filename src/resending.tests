import ./desk { Decision, Desk, sources }
import ./values { Name }

// ## Resent reports

test "a resent count is an ordinary hold, which can be repeated, withdrawn or rejected" {
  var desk = Desk.usual()
  _ = desk.report("county", 60, 40)
  _ = desk.report("county", 90, 60)
  for _ in 0..2 { expect desk.report("county", 60, 40) == "OK 3 held:resent" }

  expect desk.report("county", 120, 80) == "OK 4 accepted"
  expect desk.statuses() == "4 accepted"
  expect desk.report("county", 60, 40) == "OK 5 held:resent"
  desk.run(["REJECT north/1 5"])
  expect desk.report("county", 60, 40) == "OK 5 rejected"
}

test "a resent count is held as above registration first, and for no other reason" {
  var desk = Desk.usual()
  _ = desk.report("county", 600, 500)
  _ = desk.report("county", 700, 600)
  _ = desk.report("county", 60, 40)
  desk.run(["FINAL north/1 3"])
  expect desk.report("county", 90, 40) == "OK 4 held:after_final"
  expect desk.report("county", 600, 500) == "OK 5 held:over_registration"
  expect desk.statuses() == "3 final, 5 held:over_registration"
  expect desk.report("county", 90, 40) == "OK 6 held:resent"
}

test "a resent figure is held as that under a final report, and a new figure withdraws it" {
  var desk = Desk.usual(["TRUST county"])
  expect desk.cast("county", 90) == "OK 1 held:low"
  expect desk.cast("county", 550) == "OK 2 accepted"
  expect desk.report("county", 300, 200) == "OK 3 accepted"
  desk.run(["FINAL north/1 3"])
  expect desk.cast("county", 90) == "OK 4 held:resent"
  expect desk.cast("county", 600) == "OK 5 held:after_final"
  expect desk.cast("county", 550) == "OK 2 accepted"
  expect desk.statuses() == "2 accepted, 3 final, 5 held:after_final"
  expect desk.line().contains(" cast=550 counted=500 outstanding=500 dispute=held ")
}

test "zeros don't withdraw a resent count, whether they're resent or repeated" {
  var desk = Desk.usual()
  for ann in [0, 60, 90] { _ = desk.report("county", ann, 0) }

  expect desk.report("county", 60, 0) == "OK 4 held:resent"
  expect desk.report("county", 0, 0) == "OK 5 held:resent"
  desk.run(["ACCEPT north/1 5"])
  expect desk.report("county", 0, 0) == "OK 5 accepted"
  expect desk.statuses() == "4 held:resent, 5 accepted"
}

test "a late retry doesn't undo an editor's decision, even if another source agrees with it" {
  var desk = Desk.usual(["TRUST county"])
  expect desk.report("county", 100, 600) == "OK 1 accepted"
  expect desk.report("wire", 100, 600) == "OK 2 accepted"
  expect desk.report("county", 600, 100) == "OK 3 held:swapped"
  desk.run(["ACCEPT north/1 3"])
  expect desk.report("county", 100, 600) == "OK 4 held:resent"
  expect desk.statuses() == "2 accepted, 3 accepted, 4 held:resent"
  expect desk.line().contains(" dispute=held source=county report=3 ")
}

test "a count that a rejected one replaced is held if it's sent again, and can be accepted" {
  var desk = Desk.usual(["TRUST county"])
  expect desk.report("county", 100, 50) == "OK 1 accepted"
  expect desk.report("county", 200, 90) == "OK 2 accepted"
  desk.run(["REJECT north/1 2"])
  expect desk.line()
    == "north/1 registered=1000 counted=0 outstanding=1000 dispute=none source=none"
  expect desk.report("county", 100, 50) == "OK 3 held:resent"
  desk.run(["ACCEPT north/1 3"])
  expect desk.line().contains(" counted=150 outstanding=850 dispute=none source=county report=3 ")
}

test "a count that an editor's decision replaced is held if it's sent again, and can be final" {
  var desk = Desk.usual(["TRUST county"])
  expect desk.report("county", 100, 50) == "OK 1 accepted"
  expect desk.report("county", 200, 90) == "OK 2 accepted"
  expect desk.report("county", 100, 50) == "OK 3 held:resent"
  desk.run(["ACCEPT north/1 3"])
  expect desk.report("county", 200, 90) == "OK 4 held:resent"
  desk.run(["FINAL north/1 4"])
  expect desk.statuses() == "4 final"
  expect desk.ask("TOTAL").contains(
    " closed=1 disputed=0 counted=290 outstanding=0 at_stake=0 leader=ann lead=110 "
      + "verdict=out_of_reach "
  )
}

// ## Replays

test "a replayed count is resent even if a source that's behind has it, and leaves no dispute" {
  var desk = Desk.usual(["RANK rita 3"])
  _ = desk.report("rita", 20, 20)
  for (ann, bob) in [(20, 20), (60, 30), (150, 35)] { _ = desk.report("wire", ann, bob) }

  // Had the first been accepted, the second would be a jump.
  expect desk.report("wire", 20, 20) == "OK 5 held:resent"
  expect desk.report("wire", 150, 35) == "OK 4 accepted"
  expect desk.statuses() == "1 accepted, 4 accepted"
  expect desk.ask("DISPUTES") == "OK 0"
}

test "a replay of one small step leaves no dispute, even if the choice changes meanwhile" {
  var desk = Desk.usual(["RANK rita 3"])
  _ = desk.report("rita", 590, 100)
  for ann in [590, 600] { _ = desk.report("wire", ann, 100) }

  expect desk.report("wire", 590, 100) == "OK 4 held:resent"
  expect desk.report("county", 100, 90) == "OK 5 accepted"
  expect desk.report("wire", 600, 100) == "OK 3 accepted"
  expect desk.ask("DISPUTES") == "OK 0"
}

test "two feeds that replay their nights in step are left with just their latest counts" {
  var desk = Desk.usual()
  for _ in 0..2 {
    for (ann, bob) in [(0, 0), (60, 40), (120, 90), (300, 200)] {
      _ = desk.report("wire", ann, bob)
      _ = desk.report("county", ann, bob)
    }

    expect desk.statuses() == "7 accepted, 8 accepted"
  }
}

test "a replay doesn't bring back a figure that was mended" {
  var desk = Desk.usual(["TRUST county"])
  expect desk.cast("county", 550) == "OK 1 accepted"
  expect desk.cast("county", 990) == "OK 2 accepted"
  expect desk.cast("county", 560) == "OK 3 held:decrease"
  desk.run(["ACCEPT north/1 3"])
  expect desk.cast("county", 550) == "OK 4 held:resent"
  expect desk.cast("county", 990) == "OK 5 held:resent"
  expect desk.statuses() == "3 accepted, 5 held:resent"
  expect desk.line().contains(" cast=560 counted=0 outstanding=1000 dispute=held ")
  expect desk.cast("county", 560) == "OK 3 accepted"
  expect desk.statuses() == "3 accepted"
  expect desk.line().contains(" outstanding=560 dispute=none ")
}

test "a replay doesn't withdraw a newer hold" {
  var desk = Desk.usual(["TRUST county"])
  expect desk.report("county", 100, 20) == "OK 1 accepted"
  expect desk.report("county", 300, 100) == "OK 2 accepted"
  desk.run(["FINAL north/1 2"])
  expect desk.report("county", 300, 650) == "OK 3 held:after_final"
  expect desk.report("county", 100, 20) == "OK 4 held:resent"
  expect desk.report("county", 300, 100) == "OK 2 final"
  expect desk.statuses() == "2 final, 3 held:after_final"
  expect desk.ask("TOTAL").contains(
    " closed=0 disputed=1 counted=400 outstanding=600 at_stake=800 leader=ann lead=200 "
      + "verdict=in_reach "
  )
}

// ## Random nights
// These have one precinct, where sources often send an old request again. There's no model here,
// and no rule for holding: this only looks at SHOW, for harm that must never happen.

type Source = Int where 0 <= it <= 2
type Hundreds = Int where 0 <= it <= 6
type Pick = Int where 0 <= it <= 7  // This counts back from the latest, and wraps around.

type Step =
  | count(source: Source, ann: Hundreds, bob: Hundreds)
  | figure(source: Source, cast: Hundreds)
  | decide(pick: Pick, decision: Decision)
  | register(registered: Hundreds)
  | reopen

data Request { source: Name, line: Text }
type Night { desk: Desk, sent: List<Request> = [] }

fn Night.take_step(edit self, step: Step) {
  match step {
    :count(source, ann, bob) =>
      @send(Request { source: sources[source], line: "REPORT north/1 ann={ann}00 bob={bob}00" })
    :figure(source, cast) =>
      @send(Request { source: sources[source], line: "CAST north/1 {200 * cast + 50}" })
    :decide(pick, decision) => {
      reports = @report_lines().reversed()
      if reports.is_empty() { return }
      _ = @desk.ask("{decision.command} north/1 {reports[pick % reports.size].cut(' ').0}")
    }
    :register(registered) => _ = @desk.ask("PRECINCT north/1 {500 + 200 * registered}")
    :reopen => @desk.run(["REOPEN north/1"])
  }
}

fn Night.send(edit self, request: Request) {
  counted = @counted()
  listed = @report_lines()
  reply = @desk.ask(request.line, request.source)
  ["OK", id, status] = reply.words().list() else panic("{request.line} got {reply}")
  if not @sent.has(request) { return @sent.push(request) }

  expect @counted() == counted
  if status == "held:over_registration" or listed.any(line => line.starts_with("{id} ")) { return }
  for line in listed {
    expect line.contains("held:resent") or @report_lines().has(line)
  }
}

fn Night.resend(edit self, pick: Pick) {
  if not @sent.is_empty() { @send(@sent.reversed()[pick % @sent.size]) }
}

fn Night.report_lines(edit self) -> List<Text> {
  @desk.ask("SHOW north/1").lines()[2..].map(line => copy line)
}

// Returns the ceiling and each candidate's total.
fn Night.counted(edit self) -> List<Text> {
  words = @desk.line().words().list()
  words.filter(word => word.cut('=').0 is "cast" | "ann" | "bob").map(word => copy word)
}

test "sending an old report again changes no total or ceiling, and withdraws no newer hold" (
  rounds: [(Step, Step, Pick); 20],
) {
  var night = Night { desk: Desk.usual(["TRUST county", "TRUST wire", "TRUST rita"]) }
  for (first, second, pick) in rounds {
    night.take_step(first)
    night.take_step(second)
    night.resend(pick)
  }
}
