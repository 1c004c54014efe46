// Handles one connection. A write gets its reply only once it's on disk, and a read sees only
// what's on disk.
import error
import net
import server/listener
import server/rules
import server/saved_state
import server/store
import ./access { Client }
import ./commands
import ./protocol { Command, Request }
import ./queries
import ./rejection { Rejection }
import ./state { State, database }
import ./values { Name }

const max_line_size = 4_096

pub const options: listener.Options = listener.Options {
  request_read_timeout: 30s,
  shutdown_timeout: 4s,
  files_per_connection: 0,
}

pub fn handle_connection(edit connection: listener.Connection, tokens: access.Tokens) {
  // Only editors run the desk or read it, and a source reports only under its own name.
  claim before commands.run(_, _) { access.Tokens.identify returned :editor(_) }
  claim before queries.run(_, _) { access.Tokens.identify returned :editor(_) }
  claim before State.file(_, source, _, _) {
    any access.Tokens.identify(_, _, _) returned client { client == :source(source) }
  }

  claim access.Tokens.identify.calls.size <= 1

  connection.mark_idle()
  first_line = connection.read_line(max_line_size)

  // A stranger may be speaking another protocol, so its later lines mustn't be tried.
  client = tokens.identify(connection.socket, protocol.parse_sign_in(first_line)) catch reason {
    return connection.send("{refusal(reason)}\n")
  }

  connection.send(match client {
    :editor(name) => "OK editor {name}\n"
    :source(name) => "OK source {name}\n"
  })

  connection.idle_timeout = 12h  // A reporter may wait most of the night for the next count.

  // Otherwise a feed that leaks connections could fill the listener for all of that time.
  if client is :source(_) { connection.evict_when_full = :any_idle }
  answer_requests(edit connection, client)
}

fn answer_requests(edit connection: listener.Connection, client: Client) {
  loop {
    connection.mark_idle()  // A shutdown doesn't wait for a connection that is between requests.
    line = connection.read_line(max_line_size)
    reply = respond(client, protocol.parse(line)) catch e {
      match e {
        Rejection(reason) => refusal(reason)
        error.Error(failure) => {
          Log.line("the store failed: {failure}")
          return connection.send("ERR down this may not have been saved, so send it again\n")
        }
      }
    }

    connection.send("{reply}\n")
    connection.flush()  // Otherwise it would be held back while the requests behind it are saved.
  }
}

fn refusal(reason: Rejection) -> Text { "ERR {reason.name} {reason.explanation}" }

// This is the only place that decides who may do what.
fn respond(client: Client, request: Request) -> Text {
  // A request for the other kind of client is denied, without a look at the desk.
  claim if (client is :source(_)) != (request is :report(_, _)) {
    fails Rejection.denied
      and saved_state.Database.state never called
      and saved_state.Database.change never called
  }

  // A source is told only what `commands.report` returns, which hides the other precincts.
  claim if succeeds and client is :source(_) {
    any commands.report(_, _, _, _) returned reply { reply == result }
  }

  // A write is confirmed only once the store has said that it's on disk.
  claim if succeeds and request is not :query(_) { saved_state.Database.change returned _ }

  // What's carried out is what was asked for, and nothing is confirmed without being carried out.
  claim before queries.run(_, query) { request == :query(query) }
  claim before commands.run(_, command) { request == :command(command) }
  claim before State.file(_, source, place, submission) {
    client == :source(source)
      and request is :report(named, given)
      and named == place
      and given == submission
  }

  claim if succeeds and request is :command(_) { commands.run returned _ }
  claim if succeeds and request is :report(_, _) { State.file returned _ }

  match (client, request) {
    // A read runs in a task of its own, so that a long one doesn't hold up other clients.
    (:editor(_), :query(query)) =>
      store.read_state(database.state(), state => queries.run(state, query))
    (:editor(name), :command(command)) => {
      run_command(name, command)
      "OK"
    }
    (:source(name), :report(place, submission)) => database.change(
      rules.no_caller(),
      (state, _) => commands.report(edit state, name, place, submission),
    )
    (:source(_), :query(_) | :command(_)) | (:editor(_), :report(_, _)) => fail Rejection.denied
  }
}

// The command is logged first, since one that ends in a crash or a failure may still be saved.
fn run_command(editor: Name, command: Command) {
  claim before saved_state.Database.change(_, _, _) { Log.line called }

  Log.line("editor {editor}: {describe(command)}")
  database.change(
    rules.no_caller(),
    (state, _) => commands.run(edit state, command),
  ) catch Rejection(reason) {
    Log.line("editor {editor} was refused with {reason.name}: {describe(command)}")
    fail reason
  }
}

fn describe(command: Command) -> LogLine {
  :open(candidates) = command else return "{command}"

  // The log cuts a value off at 1,000 bytes, and the list of candidates can be longer.
  var line: LogLine = "open"
  for candidate in candidates { line.add(" {candidate}") }

  line
}

// The listener calls this whenever a connection ends, unless handle_connection returned normally.
pub fn send_goodbye(socket: net.Conn, reason: listener.EndReason) {
  match reason {
    :full => _ = Net.write(socket, "{refusal(:busy)}\n")
    :too_long => _ = Net.write(socket, "ERR too_long a line is at most {max_line_size} bytes\n")
    :draining | :idle | :stopped(_) | :closed | :aborted => {}
  }
}
