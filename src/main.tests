// These tests run the real main on a simulated network, disk and clock.
import tasks
import server/scenarios {
  run_command, send_sigterm, start, start_command, stored_rows, wait, write_file,
}
import ./scenes/clients {
  command, directions_in, directs, everyone, expect_after_restart, goes_unheard, heard_after,
  heard_so_far, heard_within_a_second, reconnect, send, sign_in, skip_notices, timeless,
}
import ./scenes/garages {
  ann_leaves, on_the_ring, ring, starred_aisle, with_four_drivers, with_garage,
}

with scenarios

// The bays s1 and s2 are at the end of two aisles, a short one and a long one.
pub const two_aisles = """
  exit a1 hub b2 b1 exit
  s1 hub s2
  """

pub const tokens = """
  desk 1 secret-token-of-desk
  gate 1 secret-token-of-gate
  ann 0 secret-token-of-ann
  bob 0 secret-token-of-bob
  cy 0 secret-token-of-cy
  di 0 secret-token-of-di
  dee 0 secret-token-of-dee
  eve 0 secret-token-of-eve
  """

pub const command_line = "--listen 127.0.0.1:8090 --layout garage.txt --tokens tokens.txt"

// Starts the broker, with no cars and nobody connected. Every scene begins here.
pub fn with_broker(lanes: Str = two_aisles, flags: Str = "", scene: fn()) {
  scenarios.run(
    main,
    settings: "{command_line} {flags}".words().list(),
    files: [("garage.txt", lanes), ("tokens.txt", tokens)],
    scene,
  )
}

test "the broker won't start on a layout that leaves out a parked car" {
  with_broker(() => {
    sign_in("desk")
    expect send("desk", "PARK ANN1 s1") == "OK"
    send_sigterm()
    write_file("garage.txt", "exit a1")
    outcome = run_command(command_line)
    expect outcome.exit_code == 2 and outcome.stderr.contains("s1")
  })
}

test "the broker won't start on a layout with a starred exit or a double star" {
  with_broker(() => {
    send_sigterm()
    write_file("garage.txt", each("exit* a1", "exit a1**"))
    outcome = run_command(command_line)
    expect outcome.exit_code == 2 and outcome.stderr.contains("line 1 of the layout has a name")
  })
}

test "the broker won't start if someone has two roles, an unknown role or a bad name" {
  with_broker(() => {
    send_sigterm()
    write_file("tokens.txt", "{tokens}\n{each("ann 1", "zed 2", "Zed 0")} another-secret-token\n")
    expect run_command(command_line).exit_code == 2
  })
}

test "the broker won't start without the driver of a parked car, until the car is gone" {
  with_four_drivers(1h, () => {
    departure = ann_leaves("")
    send_sigterm()
    without_bob = tokens.replace("bob 0 secret-token-of-bob", each("", "bob 1 secret-token-of-bob"))
    write_file("tokens.txt", without_bob)
    outcome = run_command(command_line)
    expect outcome.exit_code == 2
    expect outcome.stderr.contains("BOB1") and outcome.stderr.contains("bob")

    write_file("tokens.txt", tokens)
    start([])
    expect reconnect("bob") == "PARKED BOB1 a1 bob\nMOVE 1 BOB1 turn 1 for ANN1 at {departure}\nOK"
    _ = reconnect("desk")
    _ = command("desk", "GONE BOB1")
    write_file("tokens.txt", without_bob)
    start([])
    expect reconnect("ann") == "PARKED ANN1 s1 ann\nCLEAR ANN1 {departure}\nOK"
  })
}

test "the broker won't start with no attendant, even for an empty garage" {
  cars: List<Text> = each(["VAN a1", "CY1 b1 cy", "ANN1 s1 ann"], [])
  with_garage(ring, cars.map(car => "PARK {car}"), () => {
    send_sigterm()
    saved = stored_rows()
    write_file("tokens.txt", each("ann 0 secret-token-of-ann\ncy 0 secret-token-of-cy\n", "\n", ""))
    broker = start_command(command_line)
    expect broker.wait_for_exit(5s) == 2
    expect broker.stderr().contains("the tokens file has no attendant")
    expect stored_rows() == saved

    write_file("tokens.txt", tokens)
    start([])
    expect reconnect("desk") == cars.sorted().map(car => "PARKED {car}\n").join("") + "OK"
  })
}

type CarFate = parked | outside | gone | left_to_visitor
type LineFate = kept | new_token | removed | other_role
data Fate { car: CarFate, gave_keys: Bool, line: LineFate }

fn token_line(name: Str, role: Int, fate: LineFate) -> Text {
  match fate {
    :kept => "{name} {role} secret-token-of-{name}\n"
    :new_token => "{name} {role} another-token-of-{name}\n"
    :removed => "# {name} {role} secret-token-of-{name}\n"
    :other_role => "{name} {1 - role} secret-token-of-{name}\n"
  }
}

test "the broker starts just if all who may be asked can sign in, and otherwise saves nothing" (
  fates: [Fate; 3],
  desk_fate: LineFate,
) {
  with_broker(() => {
    sign_in("desk")
    var file = token_line("desk", 1, desk_fate), lost = List<Str>()
    for i, (name, place) in [("ann", "hub"), ("bob", "a1"), ("cy", "b1")] {
      fate = fates[i]
      _ = command("desk", "PARK {name}1 {place} {name} {if fate.gave_keys { "KEYS" } else { "" }}")
      match fate.car {
        :parked => {}
        :outside => _ = command("desk", "OUT {name}1")
        :gone => _ = command("desk", "GONE {name}1")
        :left_to_visitor => _ = command("desk", "PARK {name}1 {place}")
      }

      file.add(token_line(name, 0, fate.line))
      if fate.car is :parked | :outside and fate.line is :removed | :other_role { lost.push(name) }
    }

    // Whoever this asks to move would get their patience again from a start.
    for line in ["PARK V s1", "LEAVE V"] { _ = command("desk", line) }
    send_sigterm()
    saved = stored_rows()
    write_file("tokens.txt", file)
    broker = start_command(command_line)
    attendant = file.lines()
      .filter_map(line => if line.words().list() is [_, "1", token] { token } else { none })
      .first()
    if lost.is_empty() and attendant is some(token) {
      expect broker.wait_for_exit(5s) is none
      expect send("attendant", "HELLO {token}") == "OK"
      expect send("attendant", "SUBSCRIBE").contains("PARKED V s1")
    } else {
      expect broker.wait_for_exit(5s) == 2
      message = broker.stderr()
      if attendant is none {
        expect message.contains("no attendant")
      } else {
        expect lost.any(
          name => message.contains("{name.upper_ascii()}1") and message.contains(name)
        )
      }

      expect stored_rows() == saved
    }
  })
}

test "arrivals are sent to the stalls, and to the aisle only once that shuts nobody out" {
  with_garage(starred_aisle, [], () => {
    heard = directs("desk", "ARRIVE ANN1 ann", ["GOTO ANN1 a3"])
    for name in ["desk", "ann"] { expect heard[name] == "OUTSIDE ANN1 ann\nGOTO ANN1 a3" }
    _ = directs("desk", "ARRIVE BOB1 bob KEYS", ["GOTO BOB1 s1"])
    _ = directs("desk", "ARRIVE VAN", ["GOTO VAN s2"])
    _ = directs("desk", "ARRIVE CY1 cy", ["NOPLACE CY1"])
    _ = directs("desk", "PARK ANN1 a3 ann", [])
    _ = directs("desk", "PARK VAN s2", ["GOTO CY1 a2"])
  })
}

test "a car that's to stay out is sent to another place, and parking there ends its move" {
  with_garage(starred_aisle, ["PARK ANN1 s2 ann", "PARK BOB1 a2 bob", "LEAVE ANN1"], () => {
    moved = directs("desk", "OUT BOB1", ["GOTO BOB1 a3"])
    expect moved["ann"] == "CLEAR ANN1 T"
    expect moved["bob"] == "OUTSIDE BOB1 bob\nUPDATE 1 BOB1 stay out for ANN1 at T\nGOTO BOB1 a3"
    parked = directs("desk", "PARK BOB1 a3 bob", [])
    expect parked["bob"] == "PARKED BOB1 a3 bob\nRELEASE 1" and parked["ann"] == ""
  })
}

const ann_and_visitors: List<Text> = ["PARK ANN1 s2 ann", "PARK V1 a3", "PARK V2 s1"]

test "a car that drove out chooses before an earlier arrival, even after a restart" {
  with_garage(starred_aisle, ann_and_visitors + ["PARK BOB1 a2 bob", "LEAVE ANN1"], () => {
    _ = directs("desk", "ARRIVE CY1 cy", ["NOPLACE CY1"])
    _ = directs("desk", "OUT BOB1", ["NOPLACE BOB1"])
    expect_after_restart(["NOPLACE BOB1", "NOPLACE CY1"])
    expect directs("desk", "GONE ANN1", ["GOTO BOB1 s2"])["bob"] == "RELEASE 1\nGOTO BOB1 s2"
    _ = directs("desk", "PARK BOB1 s2 bob", ["GOTO CY1 a2"])
  })
}

test "a car keeps its place through a restart, until that's needed or taken" {
  with_garage(starred_aisle, ann_and_visitors, () => {
    _ = directs("desk", "ARRIVE BOB1 bob", ["GOTO BOB1 a2"])
    _ = directs("desk", "GONE V2", [])
    expect_after_restart(["GOTO BOB1 a2"])
    expect directs("ann", "LEAVE ANN1", ["GOTO BOB1 s1"])["ann"] == "CLEAR ANN1 T"
    _ = directs("desk", "PARK V3 s1", ["NOPLACE BOB1"])
    _ = directs("ann", "STAY ANN1", ["GOTO BOB1 a2"])
  })
}

test "a car is sent in front of one that leaves later" {
  commands: List<Text> = ["PARK ANN1 s1 ann", "PARK CY1 s2 cy", "LEAVE ANN1 120", "LEAVE CY1 480"]
  with_garage("exit a1* s1*\nexit b1* s2*", commands, () => {
    _ = directs("desk", "ARRIVE BOB1 bob", ["GOTO BOB1 a1"])
    _ = directs("bob", "LEAVE BOB1 240", ["GOTO BOB1 b1"])
    _ = directs("bob", "STAY BOB1", ["GOTO BOB1 a1"])
    expect directs("bob", "LEAVE BOB1", ["NOPLACE BOB1"])["bob"] == "CLEAR BOB1 T\nNOPLACE BOB1"
  })
}

test "a released car's old place is kept for it, and counts as taken" {
  star = each("*", "")
  commands: List<Text> = [
    "PARK ANN1 s1 ann", "PARK BOB1 a1 bob", "PARK CY1 b1 cy", "CANT CY1", "LEAVE ANN1",
  ]
  with_garage("exit a1{star} hub b1* exit\nhub s1*", commands, () => {
    _ = directs("desk", "ARRIVE VAN", ["NOPLACE VAN"])
    _ = directs("desk", "OUT BOB1", ["NOPLACE BOB1"])
    heard = directs("desk", "GONE CY1", if star == "*" { ["GOTO BOB1 a1"] } else { [] })
    expect heard["bob"].starts_with("RELEASE 1")
  })
}

test "a car may be parked at another's place, which sends that one elsewhere" {
  with_garage("exit a1* a2*\nexit b1*", [], () => {
    _ = directs("desk", "ARRIVE ANN1 ann", ["GOTO ANN1 a2"])
    _ = directs("desk", "ARRIVE BOB1 bob", ["GOTO BOB1 b1"])
    _ = directs("desk", "ARRIVE CY1 cy", ["NOPLACE CY1"])
    _ = directs("desk", "PARK BOB1 a2 bob", ["GOTO ANN1 b1", "GOTO CY1 a1"])
  })
}

test "when two cars arrive at once, just one is sent to the last place" {
  with_garage("exit s1*", [], () => {
    sign_in("gate")
    _ = simulate(
      only: [],
      () => tasks.all(() => send("desk", "ARRIVE ANN1 ann"), () => send("gate", "ARRIVE BOB1 bob")),
    )
    heard =
      directions_in(heard_within_a_second("ann")) + directions_in(heard_within_a_second("bob"))
    expect heard == ["GOTO ANN1 s1", "NOPLACE BOB1"] or heard == ["NOPLACE ANN1", "GOTO BOB1 s1"]
  })
}

test "whatever fails, an arrival is saved with its place, and kept once confirmed" {
  with_garage("exit s1*", [], () => {
    reply = simulate(() => send("desk", "ARRIVE ANN1 ann"))
    wait(10s)  // A slow save can outlast its connection.
    saved = reconnect("ann")
    expect saved == "OUTSIDE ANN1 ann\nGOTO ANN1 s1\nOK"
      or (saved == "OK" and not reply.contains("ANN1"))
  })
}

test "a car is sent to the place that it wants, until the wish is withdrawn" {
  with_garage(starred_aisle, [], () => {
    _ = directs("desk", "ARRIVE ANN1 ann", ["GOTO ANN1 a3"])
    heard = directs("ann", "WANT ANN1 s1", ["GOTO ANN1 s1"])
    expect heard["ann"] == "GOTO ANN1 s1" and heard["desk"] == "GOTO ANN1 s1" and heard["bob"] == ""
    _ = directs("desk", "WANT ANN1 s2", ["GOTO ANN1 s2"])
    _ = directs("ann", "WANT ANN1", ["GOTO ANN1 a3"])
  })
}

test "a car may want a place that's in a parked car's way, but doesn't get one that's taken" {
  with_garage(starred_aisle, ["PARK V1 s2"], () => {
    _ = directs("desk", "ARRIVE ANN1 ann", ["GOTO ANN1 a3"])
    goes_unheard("ann", "WANT ANN1 s2")
    _ = directs("ann", "WANT ANN1 a2", ["GOTO ANN1 a2"])
    expect directs("ann", "LEAVE ANN1 240", [])["ann"] == "PLANNED ANN1 T"
  })
}

test "a wish doesn't take another car's place, and isn't acted on when that comes free" {
  with_garage(starred_aisle, [], () => {
    _ = directs("desk", "ARRIVE BOB1 bob", ["GOTO BOB1 a3"])
    _ = directs("desk", "ARRIVE ANN1 ann", ["GOTO ANN1 s1"])
    goes_unheard("ann", "WANT ANN1 a3")
    _ = directs("desk", "PARK BOB1 s2 bob", [])
    _ = directs("ann", "WANT ANN1 a3", ["GOTO ANN1 a3"])
  })
}

test "a wish lasts through a restart and a change of keys, but not a change of driver" {
  with_garage(starred_aisle, ["PARK ANN1 s1 ann"], () => {
    goes_unheard("ann", "WANT ANN1 s2")
    expect_after_restart([])
    _ = directs("desk", "OUT ANN1", ["GOTO ANN1 s2"])
    _ = directs("desk", "PARK ANN1 s1 ann KEYS", [])
    _ = directs("desk", "OUT ANN1", ["GOTO ANN1 s2"])
    _ = directs("desk", "PARK ANN1 s1 bob", [])
    heard = heard_after("desk", "OUT ANN1")
    for name in ["desk", "bob"] { expect heard[name] == "OUTSIDE ANN1 bob\nGOTO ANN1 a3" }
    expect heard["ann"] == ""
  })
}

test "a wish reserves nothing" {
  with_garage(starred_aisle, ["PARK ANN1 s2 ann"], () => {
    goes_unheard("ann", "WANT ANN1 a3")
    _ = directs("desk", "ARRIVE BOB1 bob", ["GOTO BOB1 a3"])
    _ = directs("desk", "OUT ANN1", ["GOTO ANN1 s1"])
  })
}

test "a car that's leaving has no place whatever it wants, and its wish ends when it's gone" {
  with_garage(starred_aisle, [], () => {
    _ = directs("desk", "ARRIVE ANN1 ann", ["GOTO ANN1 a3"])
    expect directs("ann", "LEAVE ANN1", ["NOPLACE ANN1"])["ann"] == "CLEAR ANN1 T\nNOPLACE ANN1"
    goes_unheard("ann", "WANT ANN1 s2")
    _ = directs("ann", "STAY ANN1", ["GOTO ANN1 s2"])
    _ = directs("desk", "GONE ANN1", [])
    _ = directs("desk", "ARRIVE ANN1 ann", ["GOTO ANN1 a3"])
  })
}

test "a refused WANT changes nothing, and a wish is ignored while its place has no star" {
  with_garage("exit a1 s1*\na1 s2*", [], () => {
    _ = directs("desk", "ARRIVE ANN1 ann", ["GOTO ANN1 s1"])
    _ = directs("ann", "WANT ANN1 s2", ["GOTO ANN1 s2"])
    for (sender, reason, lines) in [
      ("ann", "no_such_place", "WANT ANN1 a1, WANT ANN1 exit, WANT ANN1 zz"),
      ("bob", "no_such_car", "WANT ANN1 s1, WANT ANN1 zz, WANT ANN1"),
      ("desk", "no_such_car", "WANT X zz, WANT X"),
      ("desk", "bad_arguments", "WANT, WANT ANN1 s1 s2, WANT ANN1 s1*"),
    ] {
      for line in lines.split(',') { expect send(sender, line.trim()) == "ERR {reason}" }
    }

    for name in everyone { expect heard_so_far(name) == "" }
    goes_unheard("ann", "STAY ANN1")

    write_file("garage.txt", each("exit a1 s1*\na1 s2", "exit a1 s1*"))
    expect_after_restart(["GOTO ANN1 s1"])
    write_file("garage.txt", "exit a1 s1*\na1 s2*")
    expect_after_restart(["GOTO ANN1 s1"])
    _ = directs("ann", "STAY ANN1", ["GOTO ANN1 s2"])
  })
}

test "when two drivers want the same place at once, just one is sent there" {
  with_garage("exit s1*\nexit s2*\nexit s3*", ["ARRIVE ANN1 ann", "ARRIVE BOB1 bob"], () => {
    replies =
      simulate(only: [], () => tasks.map(["ann", "bob"], name => send(name, "WANT {name}1 s3")))

    // If Ann is first, Bob chooses after she has given up s1.
    expect replies == ["GOTO ANN1 s3\nOK", "GOTO BOB1 s1\nOK"]
      or replies == ["OK", "GOTO BOB1 s3\nOK"]
  })
}

test "a wish that races with a change of driver never passes to the new one" {
  with_garage("exit s1*\nexit s2*", ["PARK CAR s1 ann"], () => {
    _ = simulate(
      only: [],
      () => tasks.all(() => send("ann", "WANT CAR s2"), () => send("desk", "PARK CAR s1 bob")),
    )
    expect directions_in(send("desk", "OUT CAR")) == ["GOTO CAR s1"]
  })
}

test "whatever fails, a wish is saved with its place, and kept once confirmed" {
  with_garage("exit s1*\nexit s2*", ["ARRIVE ANN1 ann"], () => {
    reply = simulate(() => send("ann", "WANT ANN1 s2"))
    wait(10s)  // A slow save can outlast its connection.
    saved = directions_in(reconnect("ann"))
    expect saved == ["GOTO ANN1 s2"]
      or (saved == ["GOTO ANN1 s1"] and not reply.contains("GOTO") and not reply.contains("OK"))

    // Choosing again makes no difference, so the wish and the place agree.
    expect send("ann", "STAY ANN1") == "OK"
  })
}

// Bob and Cy are both outside. Ann can leave through Bob's old place, or through Cy's and Dee's new
// one.
fn with_three_sent(scene: fn()) {
  commands: List<Text> = [
    "PARK BOB1 a1 bob", "PARK CY1 c1 cy", "PARK ANN1 s1 ann", "PARK V1 t1", "PARK V2 t2",
    "LEAVE V1", "LEAVE V2", "LEAVE ANN1", "OUT BOB1", "OUT CY1", "GONE V2", "GONE V1",
    "ARRIVE DEE1 dee",
  ]
  with_garage("exit a1 s1 c1 g* exit\na1 t1\nc1 t2\nexit y*\nexit z*", commands, () => {
    state = timeless(send("desk", "SUBSCRIBE"))
    expect directions_in(state) == ["GOTO BOB1 y", "GOTO CY1 z", "GOTO DEE1 g"]
    expect state.contains("CLEAR ANN1 T")
    scene()
  })
}

test "a car that parks where it was sent doesn't take away another's place" {
  with_three_sent(() => {
    parked = directs("desk", "PARK CY1 z cy", [])
    expect parked["ann"] == "" and parked["bob"] == ""
    goes_unheard("ann", "WANT ANN1")
    goes_unheard("desk", "STAY CY1")
    expect_after_restart(["GOTO BOB1 y", "GOTO DEE1 g"])
    expect timeless(reconnect("ann")) == "PARKED ANN1 s1 ann\nCLEAR ANN1 T\nOK"
    expect timeless(reconnect("bob")).contains("MOVE 1 BOB1 stay out for ANN1 at T")

    second = directs("desk", "PARK DEE1 g dee", [])
    expect second["ann"] == "" and second["bob"] == ""
    last = directs("desk", "PARK BOB1 y bob", [])
    expect last["ann"] == "" and last["bob"] == "PARKED BOB1 y bob\nRELEASE 1"
  })
}

test "a car that's staying out for another's place is released once she wants a different one" {
  with_three_sent(() => {
    _ = directs("desk", "PARK CY1 z cy", [])
    goes_unheard("dee", "WANT DEE1 g")
    wait(2s)
    for name in everyone { expect heard_so_far(name) == "" }

    _ = directs("desk", "GONE CY1", [])
    _ = directs("dee", "WANT DEE1 z", ["GOTO DEE1 z"])
    wait(2s)
    expect timeless(heard_so_far("bob")) == "RELEASE 1"
    for name in ["ann", "dee"] { expect heard_so_far(name) == "" }
  })
}

test "a parked car's wish doesn't swap anyone's list for another that's as good" {
  commands = on_the_ring + ["PARK V1 t1", "PARK V2 t2", "LEAVE V2", "LEAVE ANN1", "LEAVE V1"]
  with_garage("{ring}\na1 t1\nb1 t2", commands, () => goes_unheard("bob", "WANT BOB1"))
}

test "a parked car's wish changes nothing in a large batch with silent drivers" {
  garage = """
    exit a1 a2 a3 a4 a5 a6
    a1 s1
    a2 s2
    a3 s3
    exit b1 b2 a4
    exit g* c1 t1 b1
    exit z*
    """
  commands = ["PARK BOB1 a1 bob", "PARK CY1 b1 cy", "PARK EVE1 z eve"]
    + "a2 a3 a4 a5 a6 s1 s2 s3 b2 c1 t1".words().map(place => "PARK {place} {place}")
  with_garage(garage, commands, "--patience 2s", () => {
    _ = directs("desk", "ARRIVE ANN1 ann", ["GOTO ANN1 g"])
    _ = command("desk", "LEAVE A3")
    wait(3s)
    expect timeless(heard_so_far("desk")).contains("DRIVER bob SILENT")
    for car in ["A5", "A2", "A4", "T1"] { _ = command("desk", "LEAVE {car}") }
    wait(3s)
    heard = timeless(heard_so_far("desk")).lines().map(line => Text(line))
    expect ["DRIVER cy SILENT", "BLOCKED T1 T C1", "NOPLACE ANN1"].all(line => heard.has(line))
    for car in ["S2", "A6", "S3", "S1"] { _ = command("desk", "LEAVE {car}") }
    wait(10s)
    skip_notices()
    goes_unheard("eve", "WANT EVE1 z")
  })
}
