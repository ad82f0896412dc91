// TOKENS=NAME:TOKEN,… drift --listen HOST:PORT [--data DIR] [--engineer NAME]…
//
// Collects measurements from test rigs, and keeps control charts of them. README.md lists the
// commands.
import cli
import net
import system
import tasks
import server/listener
import server/saved_state
import server/saved_state_disk
import ./access { Users }
import ./queries
import ./state { database }
import ./talk

// `talk.respond` checks who may do what, so nothing else may make a change or run a query.
claim never uses saved_state.Database.change except [talk.respond]
claim never uses queries.run except [talk.respond]

data Options is cli.Cli {
  listen: net.Address,        // where rigs and engineers connect
  data: cli.File?,            // the folder that holds the charts (data by default)
  engineer: List<Text> = [],  // a name in TOKENS that is an engineer, and not a rig
}

fn run_listener(address: net.Address, users: Users) {
  has_listened = listener.serve(
    address.host,
    address.port,
    talk.options,
    port => Console.line("listening on {address.line_with_port(port)}"),
    connection => talk.handle_connection(edit connection, users),
    talk.send_goodbye,
  )
  if not has_listened { tasks.quit(1) }
}

// The exit code is 2 for a bad setting, 3 if the data is in use, 4 if it's damaged, and 1 for any
// other failure.
fn main() {
  system.private_file_modes()  // so that this machine's other users can't read what it saves
  options = cli.read<Options>("drift")
  users = Users.from_settings(options.engineer)
  data: Path = options.data?.path() else "data"
  with saved_state.Store = saved_state_disk.open_in(database, data) {
    database.upkeep().run(() => run_listener(options.listen, users))
  }
}
