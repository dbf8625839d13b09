// What people do in a scene, and what they hear. Each has a connection that has their name.
import server/scenarios { checkpoint, close, kill, power_loss, start, wait, write_bytes }

pub const everyone: List<Text> = ["desk", "ann", "bob", "cy", "di", "dee", "eve"]

// Opens a connection that has the person's name.
pub fn sign_in(name: Str) { expect send(name, "HELLO secret-token-of-{name}") == "OK" }

// Signs in and subscribes, and returns what the person is told at once.
pub fn subscribe(name: Str) -> Text {
  sign_in(name)
  send(name, "SUBSCRIBE")
}

pub fn reconnect(name: Str) -> Text {
  close(name)
  subscribe(name)
}

// ## Sending

// Sends a line on the named connection, which stays open, and returns what arrives within a second.
pub fn send(connection: Str, line: Str) -> Text {
  write_bytes(connection, "{line}\n", 1s).bytes().utf8_lossy().trim_end()
}

// Sends a command that has to be accepted, and returns when it was sent.
pub fn command(name: Str, line: Str) -> Moment {
  sent_at = server_time()
  expect send(name, line).lines().has("OK")
  sent_at
}

// Sends a command, and returns all that each person hears of it, with times as T.
pub fn heard_after(sender: Str, line: Str) -> Map<Text, Text> {
  reply = send(sender, line).strip_suffix("OK") else panic("a command wasn't accepted")
  Map.of(
    everyone,
    name => (name, timeless(if name == sender { reply } else { heard_so_far(name) })),
  )
}

// Expects the command to be accepted, and nobody to hear of it.
pub fn goes_unheard(sender: Str, line: Str) {
  for _, lines in heard_after(sender, line) { expect lines == "" }
}

// ## Listening

// Waits up to a second for notices, which also lets that time pass if there are none.
pub fn heard_within_a_second(connection: Str) -> Text {
  write_bytes(connection, "", 1s).bytes().utf8_lossy().trim_end()
}

// Returns the notices that have arrived already, without waiting for more.
pub fn heard_so_far(connection: Str) -> Text {
  write_bytes(connection, "", 1ms).bytes().utf8_lossy().trim_end()
}

pub fn skip_notices() {
  for name in everyone { _ = heard_so_far(name) }
}

// Lets this much time pass, in which nobody may hear anything.
pub fn expect_quiet_for(time: Duration) {
  wait(time)
  for name in everyone { expect heard_so_far(name) == "" }
}

// Replaces each time with a T.
pub fn timeless(lines: Str) -> Text {
  lines.lines()
    .map(line => line.words().map(word => if word.has(':') { "T" } else { word }).join(" "))
    .join("\n")
}

// ## Time

pub fn server_time() -> Moment { Moment.from_ms(checkpoint().at) }

// Starts the broker again, and returns the time of that.
pub fn start_again() -> Moment {
  started = server_time()
  start([])
  started
}

// Returns the desk's next notices, which have to come at this time or up to a second or so later.
pub fn desk_hears_at(due: Moment) -> List<Text> {
  wait(due - server_time() - 10ms)
  expect heard_so_far("desk") == ""
  write_bytes("desk", "", 1200ms).bytes().utf8_lossy().lines().map(line => Text(line))
}

// ## GOTO and NOPLACE

pub fn directions_in(lines: Str) -> List<Text> {
  lines.lines().filter(line => line.cut(' ').0 is "GOTO" | "NOPLACE").map(line => Text(line))
}

// Expects the desk to have heard just these directions, and each driver just those for their car.
fn expect_directions(heard: Map<Text, Text>, expected: [Text]) {
  for name, lines in heard {
    expect directions_in(lines)
      == expected.filter(line => name == "desk" or line.contains(" {name.upper_ascii()}1"))
  }
}

// Sends a command that has to cause just these directions, and returns all that each person heard.
pub fn directs(sender: Str, line: Str, expected: [Text]) -> Map<Text, Text> {
  heard = heard_after(sender, line)
  expect_directions(heard, expected)
  heard
}

// Crashes and restarts the broker, and expects a new subscriber to get just these directions.
pub fn expect_after_restart(expected: [Text]) {
  if each(true, false) { kill() } else { power_loss() }
  start([])
  expect_directions(Map.of(everyone, name => (name, reconnect(name))), expected)
}
