// A desk with no network or disk, for tests that speak the protocol.
import ./commands
import ./protocol
import ./queries
import ./state { State }

pub type Desk { state: State = State.new() }

pub fn Desk.new() -> Desk { Desk {} }

// Returns the reply to an editor's request, without the explanation of a refusal.
pub fn Desk.ask(edit self, line: Str) -> Text {
  var draft = copy @state
  reply = respond(edit draft, line) catch reason { return "ERR {reason.name}" }
  @state = draft
  reply
}

// Runs an editor's commands, which all have to succeed.
pub fn Desk.run(edit self, lines: [Str]) {
  for line in lines { expect @ask(line) == "OK" }
}

fn respond(edit state: State, line: Str) -> Text {
  match protocol.parse(line) {
    :query(query) => queries.run(state, query)
    :command(command) => {
      commands.run(edit state, command)
      "OK"
    }
  }
}
