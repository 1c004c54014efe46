// returns-desk --listen HOST:PORT [--data DIR]
//
// Collects running vote counts on election night. It takes its clients' tokens from EDITOR_TOKENS
// and SOURCE_TOKENS. README.md describes the protocol.
import cli
import net
import system
import tasks
import server/listener
import server/saved_state
import ./access
import ./state { database }
import ./talk

// Nothing reads or changes the desk without going through the check of who's asking. The owner has
// approved these three exceptions.
claim never uses saved_state.Store except [
  talk.respond,
  saved_state.Database.open_in,
  saved_state.Database.attend,
]

claim never uses talk.respond except [talk.handle_connection]

data Options is cli.Cli {
  listen: net.Address,  // where editors and sources connect
  data: cli.File?,      // the folder that holds the election (data by default)
}

fn run_listener(address: net.Address, tokens: access.Tokens) {
  has_listened = listener.serve(
    address.host,
    address.port,
    talk.options,
    port => Console.line("listening on {address.line_with_port(port)}"),
    connection => talk.handle_connection(edit connection, tokens),
    talk.send_goodbye,
  )
  if not has_listened { tasks.quit(1) }
}

// The exit code is 2 for a bad setting, 3 if the data is in use, 4 if it's damaged, and 1 for any
// other failure.
fn main() {
  system.private_file_modes()  // so that this machine's other users can't read what it saves
  options = cli.read<Options>("returns-desk")
  tokens = access.read_tokens()
  folder: Path = options.data?.path() else "data"
  with saved_state.Store = database.open_in(folder) {
    database.upkeep().run(() => run_listener(options.listen, tokens))
  }
}
