// Handles one connection. A write gets its reply only once it's on disk, and a read sees only
// what's on disk.
import error
import net
import server/listener
import server/rules
import server/store
import ./commands
import ./protocol
import ./queries
import ./rejection { Rejection }
import ./state { database }

const max_line_size = 4_096

pub const options: listener.Options = listener.Options {
  request_read_timeout: 30s,
  shutdown_timeout: 4s,
  files_per_connection: 0,
}

pub fn handle_connection(edit connection: listener.Connection) {
  loop {
    connection.mark_idle()  // A shutdown doesn't wait for a connection that is between requests.
    line = connection.read_line(max_line_size)
    reply = respond(line) catch e {
      match e {
        // The client may be speaking another protocol, so its later lines mustn't run as commands.
        Rejection(:unknown) => return connection.send("{refusal(:unknown)}\n")
        Rejection(reason) => refusal(reason)
        error.Error(failure) => {
          Log.line("the store failed: {failure}")
          return connection.send("ERR down this may not have been saved, so send it again\n")
        }
      }
    }

    connection.send("{reply}\n")
  }
}

fn refusal(reason: Rejection) -> Text { "ERR {reason.name} {reason.explanation}" }

fn respond(line: [u8]) -> Text {
  match protocol.parse(line) {
    // A read runs in a task of its own, so that a long one doesn't hold up other clients.
    :query(query) => store.read_state(database.state(), state => queries.run(state, query))
    :command(command) => {
      database.change(rules.no_caller(), (state, _) => commands.run(edit state, command))
      "OK"
    }
  }
}

// The listener calls this whenever a connection ends, unless handle_connection returned normally.
pub fn send_goodbye(socket: net.Conn, reason: listener.EndReason) {
  match reason {
    :full => _ = Net.write(socket, "ERR busy try again later\n")
    :too_long => _ = Net.write(socket, "ERR too_long a line is at most {max_line_size} bytes\n")
    :draining | :idle | :stopped(_) | :closed | :aborted => {}
  }
}
