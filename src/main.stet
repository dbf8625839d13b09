// A garage broker that tells just the people whose cars must move, and in what order. README.md
// describes its protocol.
import cli
import io
import net
import system
import tasks
import server/auth
import server/auth_throttle
import server/config
import server/listener
import server/saved_state
import ./garage { Garage, Timing }
import ./layout { Layout }
import ./people { People }
import ./site { Site }
import ./state { database }
import ./talk
import ./timer

// These end each change with a plan that's right, which is what the claims on outlooks are
// about.
claim never uses saved_state.Database.change except [talk.run_command, timer.refresh, timer.resume]

// No client is served, and the timer doesn't run, until the first plan has been saved.
claim before run_listener(_, _) { timer.resume returned _ }
claim never uses listener.serve except [run_listener]

// Only `holder_of` checks a token. Only `sign_in` calls that, once for each try that's counted.
claim never uses auth.by_token except [People.holder_of]
claim never uses auth.verify_token except [People.holder_of]
claim never uses auth.verify_token_text
claim never uses auth.by_basic_token
claim never uses People.holder_of except [People.sign_in]
claim before People.holder_of(_, _) inside auth_throttle.attempt { not People.holder_of called }

const max_layout_bytes = 1 << 20

data Options is cli.Cli {
  listen: net.Address,      // where clients connect
  layout: cli.File,         // the file that describes the garage's lanes
  tokens: cli.File,         // the file that lists each person's name, role and token
  data: cli.File?,          // the folder that holds the broker's state (data by default)
  notice: Duration = 5m,    // how long before a departure its blockers are asked
  window: Duration = 5m,    // how much later a departure can be, and still share another's batch
  patience: Duration = 2m,  // how long a driver has to answer, before another route is tried
  grace: Duration = 10m,    // how long a driver who is coming has to move a car, once it's due
}

fn read_layout(file: Path) -> Layout {
  layout.parse(io.read_text(file, max_layout_bytes)) catch e {
    fail config.exit_error(2, "can't use --layout: {e}")
  }
}

// A car that's left off the map would be missing from the lists of cars to move.
fn check_saved_places(layout: Layout) {
  for car in database.state().cars.all().values() {
    if car.position is :parked(place) and layout.find(place) is none {
      fail config.exit_error(2, "a car is parked at {place}, which isn't in the layout")
    }
  }
}

// A car's requests would go to someone who can't sign in.
fn check_saved_drivers(known: People) {
  for plate, car in database.state().cars.all().to_map() {
    if car.custody.driver() is some(name) and not known.has_driver(name) {
      fail config.exit_error(2, "car {plate} belongs to {name}, who isn't a driver in --tokens")
    }
  }
}

fn run_listener(address: net.Address, site: Site) {
  has_listened = listener.serve(
    address.host,
    address.port,
    talk.options,
    port => Console.line("listening on {address.line_with_port(port)}"),
    connection => talk.handle_connection(edit connection, site),
    talk.send_goodbye,
    background: () => timer.run(site.garage),
  )
  if not has_listened { tasks.quit(1) }
}

// The exit code is 2 for a bad setting, 3 if the data is in use, 4 if it's damaged, and 1 for any
// other failure.
fn main() {
  system.private_file_modes()  // so that this machine's other users can't read what it saves
  options = cli.read<Options>("garage")
  garage = Garage {
    layout: read_layout(options.layout.path()),
    timing: Timing {
      notice: options.notice,
      window: options.window,
      patience: options.patience,
      grace: options.grace,
    },
  }

  site = Site { garage, people: people.load(options.tokens.path()) }
  data: Path = options.data?.path() else "data"
  with saved_state.Store = database.open_in(data) {
    check_saved_places(garage.layout)
    check_saved_drivers(site.people)
    timer.resume(garage)
    database.upkeep().run(() => run_listener(options.listen, site))
  }
}
