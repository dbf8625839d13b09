// Runs the built broker on real sockets, with the largest garages that it allows.
import exec
import io
import net
import settings
import streams

const car_count = 2_000
const subscriber_count = 200

unique type Client { socket: net.Conn, lines: streams.LineReader }

fn sign_in(port: net.Port, name: Str) -> Client {
  socket = net.connect("127.0.0.1", port)
  var client = Client { socket, lines: streams.LineReader.new_fail_fast(1 << 20) }
  _ = client.send("HELLO secret-token-of-{name}")
  client
}

// Returns the notices that come before the OK.
fn Client.send(edit self, command: Str) -> List<Text> {
  @socket.add("{command}\n".bytes)
  var notices = List<Text>()
  while @socket.next_line(edit @lines) {
    line = @lines.line().utf8_lossy()
    if line == "OK" { return notices }
    if line.starts_with("ERR") { break }
    notices.push(line)
  }

  panic("a command wasn't accepted")
}

fn check(holds: Bool, problem: Literal) {
  if not holds { panic(problem) }
}

fn plate(car: Int) -> Text { "PLATE-{car.zero_pad(10)}" }

fn start_broker(name: Literal, port: net.Port, lanes: Str) -> exec.Child {
  io.save("garage.txt", lanes)
  program = Env.get("PROGRAM") else panic("PROGRAM isn't set")
  options = "--layout garage.txt --tokens tokens.txt --window 2h --patience 1h"
  arguments = "--listen 127.0.0.1:{port} --data {name} {options}".words().map(word => Text(word))
  :started(server) = exec.start(exec.any_program(program, arguments), exec.Start {
    output: :pipe,
    error: :inherit,
  }) else panic("the broker didn't start")

  check(Exec.stream(server, :output)?.next() is not none, "the broker didn't start")
  server
}

// Every place has a car, and then all of them leave in one batch. `deepest` is how many cars are in
// the way of the last one.
fn empty_the_garage(name: Literal, port: net.Port, lanes: Str, deepest: Int) {
  server = start_broker(name, port, lanes)
  var desk = sign_in(port, "desk")
  for car in 0..car_count { _ = desk.send("PARK {plate(car)} p{car} d{car}") }

  var drivers = List<Client>()
  for car in 0..subscriber_count {
    drivers.push(sign_in(port, "d{car}"))
    _ = drivers[car].send("SUBSCRIBE")
  }

  // Eight departures is the most that gets the exact search.
  for car in car_count - 8..car_count { _ = desk.send("LEAVE {plate(car)}") }
  for car in car_count - 8..car_count { _ = desk.send("STAY {plate(car)}") }

  // The last of these is due, and brings all the others into its batch.
  for car in 0..car_count - 1 { _ = desk.send("LEAVE {plate(car)} 60") }
  _ = desk.send("LEAVE {plate(car_count - 1)}")

  blocked = desk.send("SUBSCRIBE").filter(line => line.starts_with("BLOCKED"))
  check(blocked.size == car_count - 1, "all cars but the first should be blocked")
  check(blocked[blocked.size - 1].words().count() == 3 + deepest, "the last car's route is wrong")
  check(
    drivers[0].send("CAN {plate(0)}").any(line => line.starts_with("MOVE 2")),
    "the first driver wasn't asked",
  )

  // This changes every route at once.
  notices = desk.send("GONE {plate(0)}")
  check(notices.any(line => line.starts_with("CLEAR {plate(1)}")), "the second car should be clear")
  check(exec.stop(server, :term, 20s) is :exited(0), "the broker didn't stop cleanly")
}

// Hundreds of cars have had a way cleared, and each could then go round by another's blocker.
fn offer_detours(port: net.Port) {
  forks = car_count / 5
  lanes = List.filled_by(forks, i => "exit a{i} hub{i} b{i} exit\nhub{i} s{i}\nb{i} t{i}\n")
  server = start_broker("forks", port, lanes.join(""))
  var desk = sign_in(port, "desk")
  for i in 0..forks {
    for car in ["A{i} a{i}", "B{i} b{i} d0", "S{i} s{i}", "T{i} t{i}"] {
      _ = desk.send("PARK {car}")
    }
  }

  _ = desk.send("CANT B0")
  for i in 0..forks {
    for line in ["LEAVE S{i}", "LEAVE T{i}", "OUT A{i}"] { _ = desk.send(line) }
  }

  _ = desk.send("CAN B0")
  notices = desk.send("SUBSCRIBE")
  check(notices.count(line => line.starts_with("CLEAR S")) == forks, "a cleared way was given up")
  check(notices.count(line => line.starts_with("BLOCKED T")) == forks, "a blocked car has no list")
  check(exec.stop(server, :term, 20s) is :exited(0), "the broker didn't stop cleanly")
}

// A command has to take under a second with 50 cars outside.
fn Client.send_quickly(edit self, command: Str) -> List<Text> {
  started = Clock.monotonic()
  notices = @send(command)
  check(Clock.monotonic() - started < 1s, "a command took a second or more")
  notices
}

// Every place has a star, and the last has a car. The only way in is through p0. `room` is
// how many of 50 arrivals can be sent somewhere.
fn send_arrivals(name: Literal, port: net.Port, lanes: Str, room: Int) {
  stars = List.filled_by(car_count, place => "p{place}*\n").join("")
  server = start_broker(name, port, "{lanes}\n{stars}")
  var desk = sign_in(port, "desk")
  for line in ["PARK DEEP p{car_count - 1}", "SUBSCRIBE"] { _ = desk.send(line) }
  for car in 0..50 { _ = desk.send_quickly("ARRIVE {plate(car)} d{car}") }

  // Every car loses its place, and then they all choose at once.
  _ = desk.send_quickly("PARK GATE p0")
  sent = desk.send_quickly("GONE GATE").filter(line => line.starts_with("GOTO"))
  check(sent.size == room, "the wrong number of cars have a place")
  _ = desk.send_quickly("LEAVE DEEP")

  // They all want the only way in, which would shut in the car that's leaving.
  for car in 0..50 {
    notices = desk.send_quickly("WANT {plate(car)} p0")
    check(not notices.any(line => line.ends_with(" p0")), "a car was sent into the way in")
  }

  for line in ["PARK GATE p0", "GONE GATE", "STAY DEEP"] { _ = desk.send_quickly(line) }
  check(exec.stop(server, :term, 20s) is :exited(0), "the broker didn't stop cleanly")
}

fn main() {
  port = settings.port("PORT") else panic("PORT isn't set")
  driver_tokens = List.filled_by(car_count, car => "d{car} 0 secret-token-of-d{car}\n")
  io.save("tokens.txt", "desk 1 secret-token-of-desk\n{driver_tokens.join("")}")

  // One long aisle has the longest lists of cars to move.
  aisle = "exit " + List.filled_by(car_count, place => "p{place}").join(" ")
  empty_the_garage("aisle", port, aisle, deepest: car_count - 1)

  // A floor with nearly 10,000 links has the most routes to choose from.
  var floor = "exit p0\n"
  for place in 0..car_count {
    for step in [1, 2, 39, 40, 41] {
      if place + step < car_count { floor.add("p{place} p{place + step}\n") }
    }
  }

  empty_the_garage("floor", port, floor, deepest: 49)
  offer_detours(port)

  send_arrivals("starred-floor", port, floor, room: 50)

  // Each place in an aisle is tried and refused, and each try searches this knot of links first.
  var knot = aisle + "\n"
  for place in 0..125 {
    for other in 0..place { knot.add("p{place} p{other}\n") }
  }

  send_arrivals("starred-aisle", port, aisle, room: 1)
  send_arrivals("starred-knot", port, knot, room: 50)
}
