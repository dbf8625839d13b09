// These tests run the real main on a simulated network, disk and clock.
import tasks
import server/scenarios { checkpoint, power_loss, run_command, send_sigterm, start, write_bytes }

with scenarios

// The bays s1 and s2 are at the end of two aisles, a short one and a long one.
const lanes = """
  exit a1 hub b2 b1 exit
  s1 hub s2
  """

fn with_server(scenario: fn()) {
  scenarios.run(
    main,
    settings: ["--listen", "127.0.0.1:8090", "--layout", "garage.txt"],
    files: [("garage.txt", lanes), ("smaller.txt", "exit a1")],
    scenario,
  )
}

// Sends a line on the named connection, which stays open, and returns what arrives within a second.
fn send(connection: Str, line: Str) -> Text {
  write_bytes(connection, "{line}\n", 1s).bytes().utf8_lossy().trim_end()
}

test "a place holds one car, even after a power failure" {
  with_server(() => {
    expect send("desk", "PARK ann1 a1") == "OK"
    power_loss()
    start([])
    expect send("later", "PARK BOB1 a1") == "ERR place_taken"
    expect send("later", "PARK ANN1 b1") == "OK"
    expect send("later", "PARK BOB1 a1") == "OK"
  })
}

test "when two attendants fill a place at once, one of them is refused" {
  with_server(() => {
    replies = simulate(only: [], () => tasks.map_index(2, i => send("desk-{i}", "PARK CAR{i} a1")))
    expect replies.sorted() == ["ERR place_taken", "OK"]
  })
}

test "a line that isn't a command closes the connection, and bad arguments don't" {
  with_server(() => {
    expect send("desk", "PARK A,B a1") == "ERR bad_arguments"
    expect send("desk", "PARK ANN1 roof") == "ERR no_such_place"
    reply = write_bytes("desk", "DANCE\nPARK ANN1 a1\n", 1s)
    expect reply.bytes() == "ERR unknown_command\n"
    expect reply.is_closed()
    expect send("long", "PARK {"A".repeat(600)}") == "ERR too_long"
  })
}

test "a shutdown doesn't wait for an idle client" {
  with_server(() => {
    expect send("desk", "PARK ANN1 a1") == "OK"
    since = checkpoint()
    send_sigterm()
    expect since.exit_codes() == [0]
    expect checkpoint().at - since.at < 1000
  })
}

test "the broker won't start on a layout that leaves out a parked car" {
  with_server(() => {
    expect send("desk", "PARK ANN1 s1") == "OK"
    send_sigterm()
    outcome = run_command("--listen 127.0.0.1:8090 --layout smaller.txt")
    expect outcome.exit_code == 2 and outcome.stderr.contains("s1")
  })
}
