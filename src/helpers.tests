// A broker with no network or disk, whose clock starts at midnight and is moved by the test.
import ./commands
import ./dispatch
import ./feed { View }
import ./garage { Garage, Timing }
import ./layout
import ./names { Name }
import ./people { Person }
import ./protocol
import ./state { State }

pub const patience = 2m
pub const grace = 3m

pub data Broker {
  garage: Garage,
  state: State = State {},
  now: Moment = Moment.epoch(),
  views: Map<Text, View> = Map(),
}

// "desk" stands for the attendants, and any other name for a driver.
fn person(name: Str) -> Person {
  if name == "desk" { :attendants } else { :driver(Name.of(name) else panic("not a name")) }
}

// Each of `cars` is the arguments of a PARK. Everyone has already heard about those.
// Blockers get five minutes' notice, and departures within three are combined.
pub fn broker_with(lanes: Str, cars: [Text]) -> Broker {
  timing = Timing { notice: 5m, window: 3m, patience, grace }
  var broker = Broker { garage: Garage { layout: layout.parse(lanes), timing } }
  for car in cars { broker.run("desk", "PARK {car}") }
  for name in ["desk", "ann", "bob", "cy", "dee", "eve"] { _ = broker.heard(name) }
  broker
}

pub fn Broker.run(edit self, name: Str, line: Str) {
  :command(command) = protocol.parse(line) else panic("not a command")
  var draft = copy @state
  commands.run(edit draft, @garage, @now, person(name), command)
  @state = draft
}

// Lets time pass, and then does what the timer would.
pub fn Broker.wait(edit self, time: Duration) {
  @now += time
  if dispatch.is_due(@state, @garage.timing, @now) { dispatch.refresh(edit @state, @garage, @now) }
}

// The broker is down for this long, and then starts again.
pub fn Broker.restart(edit self, outage: Duration) {
  @now += outage
  dispatch.resume(edit @state, @garage, @now)
}

// Returns what the person has been told since the last call, with times as in 00:05:00.
pub fn Broker.heard(edit self, name: Str) -> Text {
  latest = feed.view_for(@state, person(name))
  notices = feed.changes(@views.get(name) else View {}, latest)
  @views[name] = latest
  notices.replace("1970-01-01T", "").replace(".000Z", "").trim_end()
}
