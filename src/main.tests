// A *scene* runs the real main on a simulated network, disk and clock. Those here are about
// starting the broker, and src/scenes has the rest.
import server/scenarios { run_command, send_sigterm, start, start_command, stored_rows, write_file }
import ./scenes/clients { command, heard_after, reconnect, send, sign_in }
import ./scenes/garages { ann_leaves, fork, in_the_fork, ring, with_four_drivers, with_garage }

with scenarios

// The bays s1 and s2 are at the end of two aisles, a short one and a long one.
pub const two_aisles = """
  exit a1 hub b2 b1 exit
  s1 hub s2
  """

pub const tokens = """
  desk 1 secret-token-of-desk
  gate 1 secret-token-of-gate
  ann 0 secret-token-of-ann
  bob 0 secret-token-of-bob
  cy 0 secret-token-of-cy
  di 0 secret-token-of-di
  dee 0 secret-token-of-dee
  eve 0 secret-token-of-eve
  """

pub const command_line = "--listen 127.0.0.1:8090 --layout garage.txt --tokens tokens.txt"

// Starts the broker, with no cars and nobody connected. Every scene begins here.
pub fn with_broker(lanes: Str = two_aisles, flags: Str = "", scene: fn()) {
  scenarios.run(
    main,
    settings: "{command_line} {flags}".words().list(),
    files: [("garage.txt", lanes), ("tokens.txt", tokens)],
    scene,
  )
}

test "a second broker won't start on the same data, and does the first no harm" {
  with_garage(fork, in_the_fork, () => {
    expect run_command(command_line.replace("8090", "8091")).exit_code == 3
    expect heard_after("desk", "LEAVE ANN1")["ann"] == "BLOCKED ANN1 T BOB1"
  })
}

// ## Refusing a layout

test "the broker won't start on a layout that leaves out a parked car" {
  with_broker(() => {
    sign_in("desk")
    expect send("desk", "PARK ANN1 s1") == "OK"
    send_sigterm()
    write_file("garage.txt", "exit a1")
    outcome = run_command(command_line)
    expect outcome.exit_code == 2 and outcome.stderr.contains("s1")
  })
}

test "the broker won't start on a layout with a starred exit or a double star" {
  with_broker(() => {
    send_sigterm()
    write_file("garage.txt", each("exit* a1", "exit a1**"))
    outcome = run_command(command_line)
    expect outcome.exit_code == 2 and outcome.stderr.contains("line 1 of the layout has a name")
  })
}

// ## Refusing a tokens file

test "the broker won't start if someone has two roles, an unknown role or a bad name" {
  with_broker(() => {
    send_sigterm()
    write_file("tokens.txt", "{tokens}\n{each("ann 1", "zed 2", "Zed 0")} another-secret-token\n")
    expect run_command(command_line).exit_code == 2
  })
}

test "the broker won't start without the driver of a parked car, until the car is gone" {
  with_four_drivers(1h, () => {
    departure = ann_leaves("")
    send_sigterm()
    without_bob = tokens.replace("bob 0 secret-token-of-bob", each("", "bob 1 secret-token-of-bob"))
    write_file("tokens.txt", without_bob)
    outcome = run_command(command_line)
    expect outcome.exit_code == 2
    expect outcome.stderr.contains("BOB1") and outcome.stderr.contains("bob")

    write_file("tokens.txt", tokens)
    start([])
    expect reconnect("bob") == "PARKED BOB1 a1 bob\nMOVE 1 BOB1 turn 1 for ANN1 at {departure}\nOK"
    _ = reconnect("desk")
    _ = command("desk", "GONE BOB1")
    write_file("tokens.txt", without_bob)
    start([])
    expect reconnect("ann") == "PARKED ANN1 s1 ann\nCLEAR ANN1 {departure}\nOK"
  })
}

test "the broker won't start with no attendant, even for an empty garage" {
  cars: List<Text> = each(["VAN a1", "CY1 b1 cy", "ANN1 s1 ann"], [])
  with_garage(ring, cars.map(car => "PARK {car}"), () => {
    send_sigterm()
    saved = stored_rows()
    write_file("tokens.txt", each("ann 0 secret-token-of-ann\ncy 0 secret-token-of-cy\n", "\n", ""))
    broker = start_command(command_line)
    expect broker.wait_for_exit(5s) == 2
    expect broker.stderr().contains("the tokens file has no attendant")
    expect stored_rows() == saved

    write_file("tokens.txt", tokens)
    start([])
    expect reconnect("desk") == cars.sorted().map(car => "PARKED {car}\n").join("") + "OK"
  })
}

type CarFate = parked | outside | gone | left_to_visitor
type LineFate = kept | new_token | removed | other_role
data Fate { car: CarFate, gave_keys: Bool, line: LineFate }

fn token_line(name: Str, role: Int, fate: LineFate) -> Text {
  match fate {
    :kept => "{name} {role} secret-token-of-{name}\n"
    :new_token => "{name} {role} another-token-of-{name}\n"
    :removed => "# {name} {role} secret-token-of-{name}\n"
    :other_role => "{name} {1 - role} secret-token-of-{name}\n"
  }
}

test "the broker starts just if all who may be asked can sign in, and otherwise saves nothing" (
  fates: [Fate; 3],
  desk_fate: LineFate,
) {
  with_broker(() => {
    sign_in("desk")
    var file = token_line("desk", 1, desk_fate), lost = List<Str>()
    for i, (name, place) in [("ann", "hub"), ("bob", "a1"), ("cy", "b1")] {
      fate = fates[i]
      _ = command("desk", "PARK {name}1 {place} {name} {if fate.gave_keys { "KEYS" } else { "" }}")
      match fate.car {
        :parked => {}
        :outside => _ = command("desk", "OUT {name}1")
        :gone => _ = command("desk", "GONE {name}1")
        :left_to_visitor => _ = command("desk", "PARK {name}1 {place}")
      }

      file.add(token_line(name, 0, fate.line))
      if fate.car is :parked | :outside and fate.line is :removed | :other_role { lost.push(name) }
    }

    // Whoever this asks to move would get their patience again from a start.
    for line in ["PARK V s1", "LEAVE V"] { _ = command("desk", line) }
    send_sigterm()
    saved = stored_rows()
    write_file("tokens.txt", file)
    broker = start_command(command_line)
    attendant = file.lines()
      .filter_map(line => if line.words().list() is [_, "1", token] { token } else { none })
      .first()
    if lost.is_empty() and attendant is some(token) {
      expect broker.wait_for_exit(5s) is none
      expect send("attendant", "HELLO {token}") == "OK"
      expect send("attendant", "SUBSCRIBE").contains("PARKED V s1")
    } else {
      expect broker.wait_for_exit(5s) == 2
      message = broker.stderr()
      if attendant is none {
        expect message.contains("no attendant")
      } else {
        expect lost.any(
          name => message.contains("{name.upper_ascii()}1") and message.contains(name)
        )
      }

      expect stored_rows() == saved
    }
  })
}
