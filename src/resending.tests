// Runs random nights on one precinct, on which sources often send an old request again. There's no
// model here, and no rule for holding: this only looks at SHOW, for harm that must never happen.
import ./desk { Decision, Desk, sources }
import ./values { Name }

type Source = Int where 0 <= it <= 2
type Hundreds = Int where 0 <= it <= 6
type Pick = Int where 0 <= it <= 7  // This counts back from the latest, and wraps around.

type Step =
  | count(source: Source, ann: Hundreds, bob: Hundreds)
  | figure(source: Source, cast: Hundreds)
  | decide(pick: Pick, decision: Decision)
  | register(registered: Hundreds)
  | reopen

data Request { source: Name, line: Text }
type Night { desk: Desk, sent: List<Request> = [] }

fn Night.take_step(edit self, step: Step) {
  match step {
    :count(source, ann, bob) =>
      @send(Request { source: sources[source], line: "REPORT north/1 ann={ann}00 bob={bob}00" })
    :figure(source, cast) =>
      @send(Request { source: sources[source], line: "CAST north/1 {200 * cast + 50}" })
    :decide(pick, decision) => {
      reports = @report_lines().reversed()
      if reports.is_empty() { return }
      _ = @desk.ask("{decision.command} north/1 {reports[pick % reports.size].cut(' ').0}")
    }
    :register(registered) => _ = @desk.ask("PRECINCT north/1 {500 + 200 * registered}")
    :reopen => @desk.run(["REOPEN north/1"])
  }
}

fn Night.send(edit self, request: Request) {
  counted = @counted()
  listed = @report_lines()
  reply = @desk.ask(request.line, request.source)
  ["OK", id, status] = reply.words().list() else panic("{request.line} got {reply}")
  if not @sent.has(request) { return @sent.push(request) }

  expect @counted() == counted
  if status == "held:over_registration" or listed.any(line => line.starts_with("{id} ")) { return }
  for line in listed {
    expect line.contains("held:resent") or @report_lines().has(line)
  }
}

fn Night.resend(edit self, pick: Pick) {
  if not @sent.is_empty() { @send(@sent.reversed()[pick % @sent.size]) }
}

fn Night.report_lines(edit self) -> List<Text> {
  @desk.ask("SHOW north/1").lines()[2..].map(line => copy line)
}

// Returns the ceiling and each candidate's total.
fn Night.counted(edit self) -> List<Text> {
  words = @desk.line().words().list()
  words.filter(word => word.cut('=').0 is "cast" | "ann" | "bob").map(word => copy word)
}

test "sending an old report again changes no total or ceiling, and withdraws no newer hold" (
  rounds: [(Step, Step, Pick); 20],
) {
  var night = Night { desk: Desk.usual(["TRUST county", "TRUST wire", "TRUST rita"]) }
  for (first, second, pick) in rounds {
    night.take_step(first)
    night.take_step(second)
    night.resend(pick)
  }
}
