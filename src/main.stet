// incline --listen HOST:PORT [--data DIR]
//
// Leads naval architects through a ship's inclining test, in a dialogue over TCP. README.md lists
// the commands.
import cli
import net
import system
import tasks
import server/listener
import server/saved_state
import ./preview_proof
import ./privacy
import ./replies
import ./state { database, State }
import ./talk

// privacy.stet covers these five functions, so nothing else may reach a stored test.
claim never uses State.add except [replies.start]
claim never uses State.replace except [replies.apply]
claim never uses State.find except [replies.apply, replies.preview, replies.show, replies.prompt]

data Options is cli.Cli {
  listen: net.Address,  // where architects connect
  data: cli.File?,      // the folder that holds the tests (data by default)
}

fn run_listener(address: net.Address) {
  has_listened = listener.serve(
    address.host,
    address.port,
    talk.options,
    port => Console.line("listening on {address.line_with_port(port)}"),
    connection => talk.handle_connection(edit connection),
    talk.send_goodbye,
  )
  if not has_listened { tasks.quit(1) }
}

// The exit code is 2 for a bad option, 3 if the data is in use, 4 if it's damaged, and 1 for any
// other failure.
fn main() {
  system.private_file_modes()
  options = cli.read<Options>("incline")
  folder: Path = options.data?.path() else "data"
  with saved_state.Store = database.open_in(folder, saved_state.Options {}) {
    database.upkeep().run(() => run_listener(options.listen))
  }
}
