// A garage broker that tells just the people whose cars must move, and in what order. README.md
// describes its protocol.
import cli
import net
import system
import tasks
import server/listener
import server/saved_state
import ./state { database }
import ./talk

data Options is cli.Cli {
  listen: net.Address,  // where clients connect
  data: cli.File?,      // the folder that holds the broker's state (data by default)
}

fn run_listener(address: net.Address) {
  has_listened = listener.serve(
    address.host,
    address.port,
    talk.options,
    port => Console.line("listening on {address.line_with_port(port)}"),
    connection => talk.handle_connection(edit connection),
    talk.send_goodbye,
  )
  if not has_listened { tasks.quit(1) }
}

fn main() {
  system.private_file_modes()  // so that this machine's other users can't read what it saves
  options = cli.read<Options>("garage")
  data: Path = options.data?.path() else "data"
  with saved_state.Store = database.open_in(data) {
    database.upkeep().run(() => run_listener(options.listen))
  }
}
