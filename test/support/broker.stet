// Starts the built broker for the scripts, with the largest garages that it allows.
import exec
import io
import net
import streams

pub const car_count = 2_000

pub unique type Client { socket: net.Conn, lines: streams.LineReader }

pub fn sign_in(port: net.Port, name: Str) -> Client {
  socket = net.connect("127.0.0.1", port)
  var client = Client { socket, lines: streams.LineReader.new_fail_fast(1 << 20) }
  _ = client.send("HELLO secret-token-of-{name}")
  client
}

// Returns the notices that come before the OK.
pub fn Client.send(edit self, command: Str) -> List<Text> {
  @socket.add("{command}\n".bytes)
  var notices = List<Text>()
  while @socket.next_line(edit @lines) {
    line = @lines.line().utf8_lossy()
    if line == "OK" { return notices }
    if line.starts_with("ERR") { break }
    notices.push(line)
  }

  panic("a command wasn't accepted")
}

pub fn check(holds: Bool, problem: Literal) {
  if not holds { panic(problem) }
}

pub fn plate(car: Int) -> Text { "PLATE-{car.zero_pad(10)}" }

pub fn start_broker(name: Literal, port: net.Port, lanes: Str) -> exec.Child {
  driver_tokens = List.filled_by(car_count, car => "d{car} 0 secret-token-of-d{car}\n")
  io.save("tokens.txt", "desk 1 secret-token-of-desk\n{driver_tokens.join("")}")
  io.save("garage.txt", lanes)
  program = Env.get("PROGRAM") else panic("PROGRAM isn't set")
  options = "--layout garage.txt --tokens tokens.txt --window 2h --patience 1h"
  arguments = "--listen 127.0.0.1:{port} --data {name} {options}".words().map(word => Text(word))
  :started(server) = exec.start(exec.any_program(program, arguments), exec.Start {
    output: :pipe,
    error: :inherit,
  }) else panic("the broker didn't start")

  check(Exec.stream(server, :output)?.next() is not none, "the broker didn't start")
  server
}

// One long aisle has the longest lists of cars to move.
pub fn aisle() -> Text {
  "exit " + List.filled_by(car_count, place => "p{place}").join(" ")
}

// A floor with nearly 10,000 links has the most routes to choose from.
pub fn floor() -> Text {
  var lanes = "exit p0\n"
  for place in 0..car_count {
    for step in [1, 2, 39, 40, 41] {
      if place + step < car_count { lanes.add("p{place} p{place + step}\n") }
    }
  }

  lanes
}
