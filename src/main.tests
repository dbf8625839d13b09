// These tests run the real main on a simulated network, disk and clock.
import fake_net
import net
import streams
import tasks
import server/scenarios {
  checkpoint, close, kill, power_loss, run_command, send_sigterm, set_disk_fault, start,
  start_command, stored_rows, wait, write_bytes, write_file,
}
import ./scenes/clients {
  command, desk_hears_at, directions_in, directs, everyone, expect_after_restart, goes_unheard,
  heard_after, heard_so_far, heard_within_a_second, reconnect, send, server_time, sign_in,
  skip_notices, start_again, subscribe, timeless,
}
import ./scenes/garages {
  ann_leaves, fill_garage, on_the_ring, ring, starred_aisle, with_four_drivers, with_garage,
}

with scenarios

// The bays s1 and s2 are at the end of two aisles, a short one and a long one.
pub const two_aisles = """
  exit a1 hub b2 b1 exit
  s1 hub s2
  """

pub const tokens = """
  desk 1 secret-token-of-desk
  gate 1 secret-token-of-gate
  ann 0 secret-token-of-ann
  bob 0 secret-token-of-bob
  cy 0 secret-token-of-cy
  di 0 secret-token-of-di
  dee 0 secret-token-of-dee
  eve 0 secret-token-of-eve
  """

pub const command_line = "--listen 127.0.0.1:8090 --layout garage.txt --tokens tokens.txt"

// Starts the broker, with no cars and nobody connected. Every scene begins here.
pub fn with_broker(lanes: Str = two_aisles, flags: Str = "", scene: fn()) {
  scenarios.run(
    main,
    settings: "{command_line} {flags}".words().list(),
    files: [("garage.txt", lanes), ("tokens.txt", tokens)],
    scene,
  )
}

test "a place holds one car, even after a power failure" {
  with_broker(() => {
    sign_in("desk")
    expect send("desk", "PARK ann1 a1") == "OK"
    power_loss()
    start([])
    close("desk")
    sign_in("desk")
    expect send("desk", "PARK BOB1 a1") == "ERR place_taken"
    expect send("desk", "PARK ANN1 b1") == "OK"
    expect send("desk", "PARK BOB1 a1") == "OK"
  })
}

test "when two attendants fill a place at once, one of them is refused" {
  with_broker(() => {
    for name in ["desk", "gate"] { sign_in(name) }
    replies =
      simulate(only: [], () => tasks.map(["desk", "gate"], name => send(name, "PARK {name} a1")))
    expect replies.sorted() == ["ERR place_taken", "OK"]
  })
}

test "a line that isn't a command closes the connection, and bad arguments don't" {
  with_broker(() => {
    sign_in("desk")
    expect send("desk", "PARK A,B a1") == "ERR bad_arguments"
    expect send("desk", "PARK ANN1 roof") == "ERR no_such_place"
    reply = write_bytes("desk", "DANCE\nPARK ANN1 a1\n", 1s)
    expect reply.bytes() == "ERR unknown_command\n"
    expect reply.is_closed()
    expect send("long", "PARK {"A".repeat(600)}") == "ERR too_long"
  })
}

test "a shutdown doesn't wait for an idle client" {
  with_broker(() => {
    sign_in("desk")
    expect send("desk", "PARK ANN1 a1") == "OK"
    since = checkpoint()
    send_sigterm()
    expect since.exit_codes() == [0]
    expect checkpoint().at - since.at < 1000
  })
}

test "the broker won't start on a layout that leaves out a parked car" {
  with_broker(() => {
    sign_in("desk")
    expect send("desk", "PARK ANN1 s1") == "OK"
    send_sigterm()
    write_file("garage.txt", "exit a1")
    outcome = run_command(command_line)
    expect outcome.exit_code == 2 and outcome.stderr.contains("s1")
  })
}

test "a place is free again once its car is out or gone" {
  with_broker(() => {
    sign_in("desk")
    for line in [
      "PARK ANN1 a1 ann",
      "OUT ANN1",
      "PARK BOB1 a1 bob KEYS",
      "GONE BOB1",
      "PARK V a1",
    ] {
      expect send("desk", line) == "OK"
    }

    expect send("desk", "{each("OUT", "GONE")} BOB1") == "ERR no_such_car"
    expect send("desk", "PARK BOB1 s1 {each("bobb", "gate")}") == "ERR no_such_driver"
  })
}

test "an arrival is recorded once, by an attendant, and with no stars it isn't sent anywhere" {
  with_broker(() => {
    write_file("garage.txt", "exit a1 a2")
    start([])
    for name in ["desk", "ann", "bob"] { _ = subscribe(name) }
    expect send("desk", "ARRIVE ANN1 ann") == "OUTSIDE ANN1 ann\nOK"
    expect heard_within_a_second("ann") == "OUTSIDE ANN1 ann"
    expect send("desk", "ARRIVE ANN1 ann") == "ERR already_here"
    expect send("desk", "PARK ANN1 a2 ann") == "PARKED ANN1 a2 ann\nOK"
    expect send("desk", "ARRIVE ANN1 ann") == "ERR already_here"
    for line in ["ARRIVE X zed", "ARRIVE X gate KEYS", "ARRIVE ANN1 zed"] {
      expect send("desk", line) == "ERR no_such_driver"
    }

    for line in [
      "ARRIVE",
      "ARRIVE A,B",
      "ARRIVE X KEYS",
      "ARRIVE X ann a1",
      "ARRIVE X ann KEYS a1",
    ] {
      expect send("desk", line) == "ERR bad_arguments"
    }

    for line in ["ARRIVE BOB1 bob", "ARRIVE ANN1", "ARRIVE X zed"] {
      expect send("bob", line) == "ERR not_allowed"
    }
  })
}

test "the broker won't start on a layout with a starred exit or a double star" {
  with_broker(() => {
    send_sigterm()
    write_file("garage.txt", each("exit* a1", "exit a1**"))
    outcome = run_command(command_line)
    expect outcome.exit_code == 2 and outcome.stderr.contains("line 1 of the layout has a name")
  })
}

test "nothing can be done without a token" {
  with_broker(() => {
    first_line = each("PARK ANN1 a1", "HELLO", "HELLO ann")
    reply = write_bytes("stranger", "{first_line}\nHELLO secret-token-of-desk\n", 1s)
    expect reply.bytes() == "ERR bad_token\n"
    expect reply.is_closed()
  })
}

test "only attendants say where a car is" {
  with_broker(() => {
    for name in ["desk", "ann"] { sign_in(name) }
    expect send("desk", "PARK ANN1 s1 ann") == "OK"
    for line in ["PARK ANN1 a1 ann", "PARK X a1 nobody", "OUT ANN1", "GONE ANN1"] {
      expect send("ann", line) == "ERR not_allowed"
    }
  })
}

test "the broker won't start if someone has two roles, an unknown role or a bad name" {
  with_broker(() => {
    send_sigterm()
    write_file("tokens.txt", "{tokens}\n{each("ann 1", "zed 2", "Zed 0")} another-secret-token\n")
    expect run_command(command_line).exit_code == 2
  })
}

test "a token with an unknown role doesn't act in the role of its owner's other token" {
  with_broker(() => {
    write_file("tokens.txt", "{tokens}\n{each("desk", "ann")} {each(2, 99)} another-secret-token\n")
    start([])
    expect send("other", "HELLO another-secret-token") == "ERR bad_token"
    for name in ["desk", "ann"] { sign_in(name) }
  })
}

test "anyone whose name is allowed can sign in" {
  with_broker(() => {
    name = each("-", "_", ".", "..", "0", "attendants", "anonymous", "a".repeat(32))
    write_file("tokens.txt", "{tokens}\n{name} {each(0, 1)} secret-token-of-{name}\n")
    start([])
    sign_in(name)
  })
}

test "a driver follows only their own cars, and attendants follow all of them" {
  with_broker(() => {
    sign_in("desk")
    expect send("desk", "PARK ANN1 s1 ann\nPARK BOB1 s2 bob KEYS\nPARK V a1") == "OK\nOK\nOK"
    expect subscribe("ann") == "PARKED ANN1 s1 ann\nOK"
    expect subscribe("gate") == "PARKED ANN1 s1 ann\nPARKED BOB1 s2 bob KEYS\nPARKED V a1\nOK"
    expect subscribe("cy") == "OK"

    wait(5m)  // A subscriber isn't dropped for being silent.
    expect send("gate", "OUT BOB1") == "OUTSIDE BOB1 bob KEYS\nOK"
    expect heard_within_a_second("ann") == ""
    expect send("desk", "PARK ANN1 s1 cy") == "OK"
    expect heard_within_a_second("ann") == "GONE ANN1"
    expect heard_within_a_second("cy") == "PARKED ANN1 s1 cy"
  })
}

test "a refusal moves the request to the other aisle, until it runs out" {
  with_broker(() => {
    fill_garage()
    for name in ["ann", "bob", "cy"] { _ = subscribe(name) }
    expect timeless(send("ann", "LEAVE ANN1")) == "BLOCKED ANN1 T BOB1\nOK"
    expect timeless(heard_within_a_second("bob")) == "MOVE 1 BOB1 turn 1 for ANN1 at T"
    expect heard_within_a_second("cy") == ""

    expect timeless(send("bob", "CANT BOB1 1")) == "AWAY BOB1 T\nRELEASE 1\nOK"
    expect timeless(heard_within_a_second("cy")) == "MOVE 1 CY1 turn 1 for ANN1 at T"
    expect timeless(heard_within_a_second("ann")) == "BLOCKED ANN1 T CY1 V"

    wait(1m)
    expect timeless(heard_within_a_second("bob")) == "BACK BOB1\nMOVE 2 BOB1 turn 1 for ANN1 at T"
    expect heard_within_a_second("cy") == "RELEASE 1"
  })
}

test "a driver who was offline through a power failure is asked, and later released" {
  with_broker(() => {
    fill_garage()
    expect send("desk", "LEAVE ANN1") == "OK"
    power_loss()
    start([])
    expect timeless(subscribe("bob")) == "PARKED BOB1 a1 bob\nMOVE 1 BOB1 turn 1 for ANN1 at T\nOK"
    close("bob")

    sign_in("ann")
    expect send("ann", "STAY ANN1") == "OK"
    power_loss()
    start([])
    expect subscribe("bob") == "PARKED BOB1 a1 bob\nRELEASE 1\nOK"
  })
}

test "the broker asks ahead of a departure, and gives up on a silent driver, by the clock" {
  with_broker(() => {
    fill_garage()
    for name in ["bob", "cy"] { _ = subscribe(name) }
    expect send("desk", "LEAVE ANN1 6") == "OK"
    wait(50s)
    expect heard_within_a_second("bob") == ""
    wait(15s)
    expect timeless(heard_within_a_second("bob")) == "MOVE 1 BOB1 turn 1 for ANN1 at T"
    wait(105s)
    expect heard_within_a_second("cy") == ""
    wait(15s)
    expect heard_within_a_second("bob") == "RELEASE 1"
    expect timeless(heard_within_a_second("cy")) == "MOVE 1 CY1 turn 1 for ANN1 at T"
  })
}

test "a driver who says CAN and never comes is given up on after ten minutes" {
  with_broker(() => {
    fill_garage()
    for name in ["ann", "bob"] { _ = subscribe(name) }
    expect timeless(send("ann", "LEAVE ANN1")) == "BLOCKED ANN1 T BOB1\nOK"
    expect timeless(send("bob", "CAN BOB1")) == "MOVE 1 BOB1 turn 1 for ANN1 at T\nOK"
    wait(10m - 2s)
    expect heard_within_a_second("ann") == ""
    wait(3s)
    expect timeless(heard_within_a_second("ann")) == "BLOCKED ANN1 T CY1 V"
  })
}

test "a restart with new lanes brings the saved plan up to date" {
  with_broker(() => {
    fill_garage()
    expect send("desk", "LEAVE ANN1") == "OK"
    write_file("garage.txt", "{two_aisles}\ns1 exit")
    start([])
    expect subscribe("bob") == "PARKED BOB1 a1 bob\nRELEASE 1\nOK"
  })
}

test "when two drivers leave at once, the one who blocks them both gets one request" {
  with_broker(() => {
    fill_garage()
    expect send("desk", "PARK CY2 s2 cy") == "OK"
    for name in ["ann", "bob", "cy"] { _ = subscribe(name) }
    _ = simulate(
      only: [],
      () => tasks.all(() => send("ann", "LEAVE ANN1"), () => send("cy", "LEAVE CY2")),
    )
    lines = heard_within_a_second("bob").lines().map(line => Text(line))
    expect lines[0].starts_with("MOVE 1 BOB1 turn 1")
    expect lines[1..].all(line => line.starts_with("UPDATE 1 BOB1 turn 1"))
  })
}

test "a refusal that races with a departure leaves the request with the other aisle" {
  with_broker(() => {
    fill_garage()
    for name in ["ann", "bob", "cy"] { _ = subscribe(name) }
    delay = each(0ms, 20ms)  // With no delay, both are saved before Bob hears of either.
    (_, reply) = simulate(
      only: [],
      () => tasks.all(
        () => send("ann", "LEAVE ANN1"),
        () => {
          wait(delay)
          send("bob", "CANT BOB1")
        },
      ),
    )
    heard = reply + heard_within_a_second("bob")
    if heard.contains("MOVE 1") { expect heard.contains("RELEASE 1") }
    expect timeless(heard_within_a_second("cy")) == "MOVE 1 CY1 turn 1 for ANN1 at T"
  })
}

// These are all the notices that something has ended. SUBSCRIBE only repeats the last of them.
const endings: List<(Text, Text)> = [
  ("STAY ANN1", "STAYING ANN1"),
  ("GONE CY1", "GONE CY1"),
  ("CAN CY1", "BACK CY1"),
  ("CANT BOB1", "DRIVER bob IDLE"),
  ("CANT V", "RELEASE 1"),
]

test "someone who subscribes again just as something ends is still told of that" {
  with_broker(() => {
    fill_garage()
    expect send("desk", "CANT CY1\nPARK V hub\nLEAVE ANN1") == "OK\nOK\nOK"
    (name, (line, notice)) = each([("ann", endings[0])] + endings.map(ending => ("gate", ending)))
    _ = subscribe(name)
    (reply, _) = simulate(
      only: [],
      () => tasks.all(
        () => send(name, "SUBSCRIBE\n".repeat(200) + "SUBSCRIBE"),
        () => send("desk", line),
      ),
    )
    expect (reply + heard_within_a_second(name)).contains(notice)
  })
}

// This runs many times, each with a different fault: a crash, a power loss, a full disk or a failed
// sync, at each write and sync in turn.
test "whatever fails, a departure and its requests are saved together, and kept once confirmed" {
  with_broker(() => {
    fill_garage()
    reply = simulate(() => send("desk", "LEAVE ANN1"))
    wait(10s)  // A slow save can outlast its connection, and mustn't land between the two reads.
    is_leaving = subscribe("ann").contains("BLOCKED ANN1")
    expect subscribe("bob").contains("MOVE 1 BOB1") == is_leaving
    expect is_leaving or reply != "OK"
  })
}

test "a request that falls due while the disk is full goes out once there's room" {
  with_broker(() => {
    fill_garage()
    _ = subscribe("bob")
    expect send("desk", "LEAVE ANN1 6") == "OK"
    set_disk_fault(:full)
    expect send("desk", "STAY ANN1") == "ERR down"
    wait(70s)
    expect heard_within_a_second("bob") == ""
    set_disk_fault(:ok)
    wait(10s)
    expect timeless(heard_within_a_second("bob")) == "MOVE 1 BOB1 turn 1 for ANN1 at T"
  })
}

test "a driver may send 60 commands a minute, which doesn't hold up anyone else" {
  with_broker(() => {
    fill_garage()
    for name in ["ann", "bob"] { sign_in(name) }
    expect send("ann", "STAY ANN1\n".repeat(60) + "STAY ANN1") == "OK\n".repeat(60) + "ERR too_fast"
    expect send("bob", "STAY BOB1") == "OK"
    wait(2m)
    expect send("ann", "STAY ANN1") == "OK"
  })
}

test "a driver is sent the same bytes whatever has become of someone else's car" {
  with_broker(() => {
    sign_in("desk")
    expect send("desk", "PARK ANN1 s1 ann") == "OK"  // She's in nobody's way here.
    _ = subscribe("ann")
    secret = each(
      "SUBSCRIBE",
      "PARK X b2",
      "PARK X b2 bob",
      "PARK X b2 bob KEYS",
      "PARK X b2 bob\nOUT X",
      "PARK X b2 bob\nPARK Y b1 cy\nPARK V a1\nLEAVE X\nCANT V",
    )
    expect not send("desk", secret).contains("ERR")

    for line in ["LEAVE X", "LEAVE X 60", "STAY X", "CAN X", "CANT X"] {
      expect send("ann", line) == "ERR no_such_car"
    }

    for line in ["OUT X", "GONE X", "PARK X b2", "PARK Z b2 bob", "PARK Z roof nobody"] {
      expect send("ann", line) == "ERR not_allowed"
    }

    expect send("ann", "SUBSCRIBE") == "PARKED ANN1 s1 ann\nOK"
  })
}

fn expect_long_aisle_at(due: Moment, departure: Str) {
  skip_notices()
  expect desk_hears_at(due).has("DRIVER bob SILENT")
  expect heard_so_far("bob") == "RELEASE 1"
  expect heard_so_far("ann") == "BLOCKED ANN1 {departure} CY1 DI1"
  expect heard_so_far("cy") == "MOVE 1 CY1 turn 1 for ANN1 at {departure}"
  expect heard_so_far("di") == "MOVE 1 DI1 turn 2 after CY1 for ANN1 at {departure}"
}

test "another route is tried when the grace runs out" {
  with_four_drivers(1h, () => {
    departure = ann_leaves("")
    expect_long_aisle_at(command("bob", "CAN BOB1") + 4s, departure)
  })
}

test "another CAN starts the grace again, without telling the desk anything new" {
  with_four_drivers(1h, () => {
    departure = ann_leaves("")
    first = command("bob", "CAN BOB1")
    skip_notices()
    wait(first + 3s - server_time())
    expect send(each("bob", "desk"), "CAN BOB1") == "OK"
    expect heard_so_far("desk") == ""
    expect_long_aisle_at(first + 7s, departure)
  })
}

test "parking a car doesn't start the grace again" {
  with_four_drivers(1h, () => {
    departure = ann_leaves("")
    first = command("bob", "CAN BOB1")
    wait(first + 3s - server_time())
    _ = command("desk", each("PARK BOB1 a1 bob", "PARK VAN s2"))
    expect_long_aisle_at(first + 4s, departure)
  })
}

test "a driver whose grace has run out is still asked if there's no other route" {
  with_four_drivers(1h, () => {
    _ = command("cy", "CANT CY1")
    _ = ann_leaves("")
    first = command("bob", "CAN BOB1")
    skip_notices()
    expect desk_hears_at(first + 4s) == ["DRIVER bob SILENT"]
    expect heard_so_far("ann") == "" and heard_so_far("bob") == ""

    second = command("bob", "CAN BOB1")
    expect heard_so_far("desk") == "DRIVER bob COMING"
    expect desk_hears_at(second + 4s) == ["DRIVER bob SILENT"]
    expect timeless(send("bob", "SUBSCRIBE")).ends_with("MOVE 1 BOB1 turn 1 for ANN1 at T\nOK")
  })
}

test "waiting for a turn and staying out don't count against a driver" {
  with_four_drivers(1h, () => {
    _ = command("bob", "CANT BOB1")
    _ = ann_leaves("")
    _ = command("di", "CAN DI1")
    expect heard_so_far("desk").ends_with("DRIVER di COMING")
    wait(8s)
    expect heard_so_far("desk") == ""

    expect desk_hears_at(command("desk", "OUT CY1") + 4s) == ["DRIVER di SILENT"]
    wait(20m, jumps: 10)
    expect heard_so_far("desk") == ""
    expect send("desk", "SUBSCRIBE").contains("DRIVER cy COMING")
  })
}

test "being asked early doesn't count against a driver" {
  with_four_drivers(1h, () => {
    announced = server_time()
    departure = ann_leaves("1")
    _ = command("bob", "CAN BOB1")
    expect_long_aisle_at(announced + 64s, departure)
  })
}

test "a driver who was asked just before an outage still has time to answer" {
  with_four_drivers(4s, () => {
    departure = ann_leaves("")
    kill()
    wait(8s)
    started = start_again()
    expect reconnect("ann") == "PARKED ANN1 s1 ann\nBLOCKED ANN1 {departure} BOB1\nOK"
    expect reconnect("bob") == "PARKED BOB1 a1 bob\nMOVE 1 BOB1 turn 1 for ANN1 at {departure}\nOK"
    expect reconnect("desk").ends_with("DRIVER bob ASKED\nOK")
    expect desk_hears_at(started + 4s).has("DRIVER bob SILENT")

    _ = start_again()
    expect reconnect("desk").contains("DRIVER bob SILENT")
  })
}

test "a driver who said CAN just before an outage still has time to come" {
  with_four_drivers(4s, () => {
    _ = ann_leaves("")
    _ = command("bob", "CAN BOB1")
    kill()
    wait(8s)
    started = start_again()
    expect reconnect("desk").ends_with("DRIVER bob COMING\nOK")
    expect desk_hears_at(started + 4s).has("DRIVER bob SILENT")
  })
}

type Stop = killed | unplugged | terminated | held_up | busy

// It comes after up to 2.55 seconds of running, and lasts for up to 25.5.
data Outage { after_centiseconds: u8, stop: Stop, deciseconds: u8 }

// The broker is still working through these commands, which change nothing in the end.
fn shut_down_while_busy() {
  set_disk_fault(:slow(600ms))
  _ = write_bytes("desk", "PARK V s2\nGONE V\nPARK V s2\nGONE V\n", 1ms)
  send_sigterm()
  set_disk_fault(:ok)
}

test "however the broker goes down, nothing changes but that a driver's time starts again" (
  is_coming: Bool,
  outages: [Outage; 2],
) {
  with_four_drivers(4s, () => {
    _ = command("cy", "CANT CY1")
    _ = ann_leaves("")
    if is_coming { _ = command("bob", "CAN BOB1") }
    _ = heard_so_far("desk")
    before = send("desk", "SUBSCRIBE")

    var started = server_time()
    for outage in outages {
      wait(10ms * outage.after_centiseconds)
      match outage.stop {
        :killed => kill()
        :unplugged => power_loss()
        :terminated => send_sigterm()
        :held_up => {
          _ = write_bytes("desk", "STAY", 1ms)
          send_sigterm()
        }
        :busy => shut_down_while_busy()
      }

      wait(100ms * outage.deciseconds)
      started = start_again()
      expect reconnect("desk") == before
    }

    expect desk_hears_at(started + 4s) == ["DRIVER bob SILENT"]
  })
}

test "a driver's time doesn't run out while the broker is shutting down" {
  with_four_drivers(4s, () => {
    _ = ann_leaves("")
    wait(2s)
    _ = write_bytes("cy", "STAY", 1ms)  // Half a line holds up the shutdown.
    send_sigterm()
    _ = start_again()
    expect reconnect("desk").ends_with("DRIVER bob ASKED\nOK")
  })
}

test "the broker won't start without the driver of a parked car, until the car is gone" {
  with_four_drivers(1h, () => {
    departure = ann_leaves("")
    send_sigterm()
    without_bob = tokens.replace("bob 0 secret-token-of-bob", each("", "bob 1 secret-token-of-bob"))
    write_file("tokens.txt", without_bob)
    outcome = run_command(command_line)
    expect outcome.exit_code == 2
    expect outcome.stderr.contains("BOB1") and outcome.stderr.contains("bob")

    write_file("tokens.txt", tokens)
    start([])
    expect reconnect("bob") == "PARKED BOB1 a1 bob\nMOVE 1 BOB1 turn 1 for ANN1 at {departure}\nOK"
    _ = reconnect("desk")
    _ = command("desk", "GONE BOB1")
    write_file("tokens.txt", without_bob)
    start([])
    expect reconnect("ann") == "PARKED ANN1 s1 ann\nCLEAR ANN1 {departure}\nOK"
  })
}

test "the broker won't start with no attendant, even for an empty garage" {
  cars: List<Text> = each(["VAN a1", "CY1 b1 cy", "ANN1 s1 ann"], [])
  with_garage(ring, cars.map(car => "PARK {car}"), () => {
    send_sigterm()
    saved = stored_rows()
    write_file("tokens.txt", each("ann 0 secret-token-of-ann\ncy 0 secret-token-of-cy\n", "\n", ""))
    broker = start_command(command_line)
    expect broker.wait_for_exit(5s) == 2
    expect broker.stderr().contains("the tokens file has no attendant")
    expect stored_rows() == saved

    write_file("tokens.txt", tokens)
    start([])
    expect reconnect("desk") == cars.sorted().map(car => "PARKED {car}\n").join("") + "OK"
  })
}

type CarFate = parked | outside | gone | left_to_visitor
type LineFate = kept | new_token | removed | other_role
data Fate { car: CarFate, gave_keys: Bool, line: LineFate }

fn token_line(name: Str, role: Int, fate: LineFate) -> Text {
  match fate {
    :kept => "{name} {role} secret-token-of-{name}\n"
    :new_token => "{name} {role} another-token-of-{name}\n"
    :removed => "# {name} {role} secret-token-of-{name}\n"
    :other_role => "{name} {1 - role} secret-token-of-{name}\n"
  }
}

test "the broker starts just if all who may be asked can sign in, and otherwise saves nothing" (
  fates: [Fate; 3],
  desk_fate: LineFate,
) {
  with_broker(() => {
    sign_in("desk")
    var file = token_line("desk", 1, desk_fate), lost = List<Str>()
    for i, (name, place) in [("ann", "hub"), ("bob", "a1"), ("cy", "b1")] {
      fate = fates[i]
      _ = command("desk", "PARK {name}1 {place} {name} {if fate.gave_keys { "KEYS" } else { "" }}")
      match fate.car {
        :parked => {}
        :outside => _ = command("desk", "OUT {name}1")
        :gone => _ = command("desk", "GONE {name}1")
        :left_to_visitor => _ = command("desk", "PARK {name}1 {place}")
      }

      file.add(token_line(name, 0, fate.line))
      if fate.car is :parked | :outside and fate.line is :removed | :other_role { lost.push(name) }
    }

    // Whoever this asks to move would get their patience again from a start.
    for line in ["PARK V s1", "LEAVE V"] { _ = command("desk", line) }
    send_sigterm()
    saved = stored_rows()
    write_file("tokens.txt", file)
    broker = start_command(command_line)
    attendant = file.lines()
      .filter_map(line => if line.words().list() is [_, "1", token] { token } else { none })
      .first()
    if lost.is_empty() and attendant is some(token) {
      expect broker.wait_for_exit(5s) is none
      expect send("attendant", "HELLO {token}") == "OK"
      expect send("attendant", "SUBSCRIBE").contains("PARKED V s1")
    } else {
      expect broker.wait_for_exit(5s) == 2
      message = broker.stderr()
      if attendant is none {
        expect message.contains("no attendant")
      } else {
        expect lost.any(
          name => message.contains("{name.upper_ascii()}1") and message.contains(name)
        )
      }

      expect stored_rows() == saved
    }
  })
}

// Returns the answer to a HELLO on a new connection. `send` can only connect from this machine.
fn hello_from(address: Str, token: Str) -> Text {
  fake_net.at(address)
  socket = net.connect("127.0.0.1", 8090)
  socket.add("HELLO {token}\n".bytes)
  var lines = streams.LineReader.new_fail_fast(100)
  expect socket.next_line(edit lines)
  lines.line().utf8_lossy()
}

test "a public address gets 30 wrong guesses at a token, and a local or private one isn't limited" {
  with_broker(() => {
    (address, last_answer) = each(
      ("93.184.216.34", "ERR busy"),
      ("192.168.1.7", "ERR bad_token"),
      ("127.0.0.1", "ERR bad_token"),
    )
    for _ in 0..30 { expect hello_from(address, "wrong") == "ERR bad_token" }
    expect hello_from(address, "wrong") == last_answer
  })
}

test "an address that is out of guesses can't try a short token, but a long one is still checked" {
  with_broker(() => {
    write_file("tokens.txt", "{tokens}\ned 0 short\n")
    start([])
    for _ in 0..30 { _ = hello_from("93.184.216.34", "wrong") }
    expect hello_from("93.184.216.34", "short") == "ERR busy"
    expect hello_from("93.184.216.34", "secret-token-of-ann") == "OK"
    expect hello_from("93.184.216.35", "short") == "OK"
  })
}

test "arrivals are sent to the stalls, and to the aisle only once that shuts nobody out" {
  with_garage(starred_aisle, [], () => {
    heard = directs("desk", "ARRIVE ANN1 ann", ["GOTO ANN1 a3"])
    for name in ["desk", "ann"] { expect heard[name] == "OUTSIDE ANN1 ann\nGOTO ANN1 a3" }
    _ = directs("desk", "ARRIVE BOB1 bob KEYS", ["GOTO BOB1 s1"])
    _ = directs("desk", "ARRIVE VAN", ["GOTO VAN s2"])
    _ = directs("desk", "ARRIVE CY1 cy", ["NOPLACE CY1"])
    _ = directs("desk", "PARK ANN1 a3 ann", [])
    _ = directs("desk", "PARK VAN s2", ["GOTO CY1 a2"])
  })
}

test "a car that's to stay out is sent to another place, and parking there ends its move" {
  with_garage(starred_aisle, ["PARK ANN1 s2 ann", "PARK BOB1 a2 bob", "LEAVE ANN1"], () => {
    moved = directs("desk", "OUT BOB1", ["GOTO BOB1 a3"])
    expect moved["ann"] == "CLEAR ANN1 T"
    expect moved["bob"] == "OUTSIDE BOB1 bob\nUPDATE 1 BOB1 stay out for ANN1 at T\nGOTO BOB1 a3"
    parked = directs("desk", "PARK BOB1 a3 bob", [])
    expect parked["bob"] == "PARKED BOB1 a3 bob\nRELEASE 1" and parked["ann"] == ""
  })
}

const ann_and_visitors: List<Text> = ["PARK ANN1 s2 ann", "PARK V1 a3", "PARK V2 s1"]

test "a car that drove out chooses before an earlier arrival, even after a restart" {
  with_garage(starred_aisle, ann_and_visitors + ["PARK BOB1 a2 bob", "LEAVE ANN1"], () => {
    _ = directs("desk", "ARRIVE CY1 cy", ["NOPLACE CY1"])
    _ = directs("desk", "OUT BOB1", ["NOPLACE BOB1"])
    expect_after_restart(["NOPLACE BOB1", "NOPLACE CY1"])
    expect directs("desk", "GONE ANN1", ["GOTO BOB1 s2"])["bob"] == "RELEASE 1\nGOTO BOB1 s2"
    _ = directs("desk", "PARK BOB1 s2 bob", ["GOTO CY1 a2"])
  })
}

test "a car keeps its place through a restart, until that's needed or taken" {
  with_garage(starred_aisle, ann_and_visitors, () => {
    _ = directs("desk", "ARRIVE BOB1 bob", ["GOTO BOB1 a2"])
    _ = directs("desk", "GONE V2", [])
    expect_after_restart(["GOTO BOB1 a2"])
    expect directs("ann", "LEAVE ANN1", ["GOTO BOB1 s1"])["ann"] == "CLEAR ANN1 T"
    _ = directs("desk", "PARK V3 s1", ["NOPLACE BOB1"])
    _ = directs("ann", "STAY ANN1", ["GOTO BOB1 a2"])
  })
}

test "a car is sent in front of one that leaves later" {
  commands: List<Text> = ["PARK ANN1 s1 ann", "PARK CY1 s2 cy", "LEAVE ANN1 120", "LEAVE CY1 480"]
  with_garage("exit a1* s1*\nexit b1* s2*", commands, () => {
    _ = directs("desk", "ARRIVE BOB1 bob", ["GOTO BOB1 a1"])
    _ = directs("bob", "LEAVE BOB1 240", ["GOTO BOB1 b1"])
    _ = directs("bob", "STAY BOB1", ["GOTO BOB1 a1"])
    expect directs("bob", "LEAVE BOB1", ["NOPLACE BOB1"])["bob"] == "CLEAR BOB1 T\nNOPLACE BOB1"
  })
}

test "a released car's old place is kept for it, and counts as taken" {
  star = each("*", "")
  commands: List<Text> = [
    "PARK ANN1 s1 ann", "PARK BOB1 a1 bob", "PARK CY1 b1 cy", "CANT CY1", "LEAVE ANN1",
  ]
  with_garage("exit a1{star} hub b1* exit\nhub s1*", commands, () => {
    _ = directs("desk", "ARRIVE VAN", ["NOPLACE VAN"])
    _ = directs("desk", "OUT BOB1", ["NOPLACE BOB1"])
    heard = directs("desk", "GONE CY1", if star == "*" { ["GOTO BOB1 a1"] } else { [] })
    expect heard["bob"].starts_with("RELEASE 1")
  })
}

test "a car may be parked at another's place, which sends that one elsewhere" {
  with_garage("exit a1* a2*\nexit b1*", [], () => {
    _ = directs("desk", "ARRIVE ANN1 ann", ["GOTO ANN1 a2"])
    _ = directs("desk", "ARRIVE BOB1 bob", ["GOTO BOB1 b1"])
    _ = directs("desk", "ARRIVE CY1 cy", ["NOPLACE CY1"])
    _ = directs("desk", "PARK BOB1 a2 bob", ["GOTO ANN1 b1", "GOTO CY1 a1"])
  })
}

test "when two cars arrive at once, just one is sent to the last place" {
  with_garage("exit s1*", [], () => {
    sign_in("gate")
    _ = simulate(
      only: [],
      () => tasks.all(() => send("desk", "ARRIVE ANN1 ann"), () => send("gate", "ARRIVE BOB1 bob")),
    )
    heard =
      directions_in(heard_within_a_second("ann")) + directions_in(heard_within_a_second("bob"))
    expect heard == ["GOTO ANN1 s1", "NOPLACE BOB1"] or heard == ["NOPLACE ANN1", "GOTO BOB1 s1"]
  })
}

test "whatever fails, an arrival is saved with its place, and kept once confirmed" {
  with_garage("exit s1*", [], () => {
    reply = simulate(() => send("desk", "ARRIVE ANN1 ann"))
    wait(10s)  // A slow save can outlast its connection.
    saved = reconnect("ann")
    expect saved == "OUTSIDE ANN1 ann\nGOTO ANN1 s1\nOK"
      or (saved == "OK" and not reply.contains("ANN1"))
  })
}

test "a car is sent to the place that it wants, until the wish is withdrawn" {
  with_garage(starred_aisle, [], () => {
    _ = directs("desk", "ARRIVE ANN1 ann", ["GOTO ANN1 a3"])
    heard = directs("ann", "WANT ANN1 s1", ["GOTO ANN1 s1"])
    expect heard["ann"] == "GOTO ANN1 s1" and heard["desk"] == "GOTO ANN1 s1" and heard["bob"] == ""
    _ = directs("desk", "WANT ANN1 s2", ["GOTO ANN1 s2"])
    _ = directs("ann", "WANT ANN1", ["GOTO ANN1 a3"])
  })
}

test "a car may want a place that's in a parked car's way, but doesn't get one that's taken" {
  with_garage(starred_aisle, ["PARK V1 s2"], () => {
    _ = directs("desk", "ARRIVE ANN1 ann", ["GOTO ANN1 a3"])
    goes_unheard("ann", "WANT ANN1 s2")
    _ = directs("ann", "WANT ANN1 a2", ["GOTO ANN1 a2"])
    expect directs("ann", "LEAVE ANN1 240", [])["ann"] == "PLANNED ANN1 T"
  })
}

test "a wish doesn't take another car's place, and isn't acted on when that comes free" {
  with_garage(starred_aisle, [], () => {
    _ = directs("desk", "ARRIVE BOB1 bob", ["GOTO BOB1 a3"])
    _ = directs("desk", "ARRIVE ANN1 ann", ["GOTO ANN1 s1"])
    goes_unheard("ann", "WANT ANN1 a3")
    _ = directs("desk", "PARK BOB1 s2 bob", [])
    _ = directs("ann", "WANT ANN1 a3", ["GOTO ANN1 a3"])
  })
}

test "a wish lasts through a restart and a change of keys, but not a change of driver" {
  with_garage(starred_aisle, ["PARK ANN1 s1 ann"], () => {
    goes_unheard("ann", "WANT ANN1 s2")
    expect_after_restart([])
    _ = directs("desk", "OUT ANN1", ["GOTO ANN1 s2"])
    _ = directs("desk", "PARK ANN1 s1 ann KEYS", [])
    _ = directs("desk", "OUT ANN1", ["GOTO ANN1 s2"])
    _ = directs("desk", "PARK ANN1 s1 bob", [])
    heard = heard_after("desk", "OUT ANN1")
    for name in ["desk", "bob"] { expect heard[name] == "OUTSIDE ANN1 bob\nGOTO ANN1 a3" }
    expect heard["ann"] == ""
  })
}

test "a wish reserves nothing" {
  with_garage(starred_aisle, ["PARK ANN1 s2 ann"], () => {
    goes_unheard("ann", "WANT ANN1 a3")
    _ = directs("desk", "ARRIVE BOB1 bob", ["GOTO BOB1 a3"])
    _ = directs("desk", "OUT ANN1", ["GOTO ANN1 s1"])
  })
}

test "a car that's leaving has no place whatever it wants, and its wish ends when it's gone" {
  with_garage(starred_aisle, [], () => {
    _ = directs("desk", "ARRIVE ANN1 ann", ["GOTO ANN1 a3"])
    expect directs("ann", "LEAVE ANN1", ["NOPLACE ANN1"])["ann"] == "CLEAR ANN1 T\nNOPLACE ANN1"
    goes_unheard("ann", "WANT ANN1 s2")
    _ = directs("ann", "STAY ANN1", ["GOTO ANN1 s2"])
    _ = directs("desk", "GONE ANN1", [])
    _ = directs("desk", "ARRIVE ANN1 ann", ["GOTO ANN1 a3"])
  })
}

test "a refused WANT changes nothing, and a wish is ignored while its place has no star" {
  with_garage("exit a1 s1*\na1 s2*", [], () => {
    _ = directs("desk", "ARRIVE ANN1 ann", ["GOTO ANN1 s1"])
    _ = directs("ann", "WANT ANN1 s2", ["GOTO ANN1 s2"])
    for (sender, reason, lines) in [
      ("ann", "no_such_place", "WANT ANN1 a1, WANT ANN1 exit, WANT ANN1 zz"),
      ("bob", "no_such_car", "WANT ANN1 s1, WANT ANN1 zz, WANT ANN1"),
      ("desk", "no_such_car", "WANT X zz, WANT X"),
      ("desk", "bad_arguments", "WANT, WANT ANN1 s1 s2, WANT ANN1 s1*"),
    ] {
      for line in lines.split(',') { expect send(sender, line.trim()) == "ERR {reason}" }
    }

    for name in everyone { expect heard_so_far(name) == "" }
    goes_unheard("ann", "STAY ANN1")

    write_file("garage.txt", each("exit a1 s1*\na1 s2", "exit a1 s1*"))
    expect_after_restart(["GOTO ANN1 s1"])
    write_file("garage.txt", "exit a1 s1*\na1 s2*")
    expect_after_restart(["GOTO ANN1 s1"])
    _ = directs("ann", "STAY ANN1", ["GOTO ANN1 s2"])
  })
}

test "when two drivers want the same place at once, just one is sent there" {
  with_garage("exit s1*\nexit s2*\nexit s3*", ["ARRIVE ANN1 ann", "ARRIVE BOB1 bob"], () => {
    replies =
      simulate(only: [], () => tasks.map(["ann", "bob"], name => send(name, "WANT {name}1 s3")))

    // If Ann is first, Bob chooses after she has given up s1.
    expect replies == ["GOTO ANN1 s3\nOK", "GOTO BOB1 s1\nOK"]
      or replies == ["OK", "GOTO BOB1 s3\nOK"]
  })
}

test "a wish that races with a change of driver never passes to the new one" {
  with_garage("exit s1*\nexit s2*", ["PARK CAR s1 ann"], () => {
    _ = simulate(
      only: [],
      () => tasks.all(() => send("ann", "WANT CAR s2"), () => send("desk", "PARK CAR s1 bob")),
    )
    expect directions_in(send("desk", "OUT CAR")) == ["GOTO CAR s1"]
  })
}

test "whatever fails, a wish is saved with its place, and kept once confirmed" {
  with_garage("exit s1*\nexit s2*", ["ARRIVE ANN1 ann"], () => {
    reply = simulate(() => send("ann", "WANT ANN1 s2"))
    wait(10s)  // A slow save can outlast its connection.
    saved = directions_in(reconnect("ann"))
    expect saved == ["GOTO ANN1 s2"]
      or (saved == ["GOTO ANN1 s1"] and not reply.contains("GOTO") and not reply.contains("OK"))

    // Choosing again makes no difference, so the wish and the place agree.
    expect send("ann", "STAY ANN1") == "OK"
  })
}

// Ann and Dee are both leaving, and Dee's only way out is past Bob.
fn with_both_behind_bob(flags: Str, scene: fn()) {
  with_garage("{ring}\na1 t1", on_the_ring + ["PARK DEE1 t1 dee"], flags, () => {
    expect heard_after("desk", "LEAVE ANN1")["ann"] == "BLOCKED ANN1 T BOB1"
    expect heard_after("desk", "LEAVE DEE1")["dee"] == "BLOCKED DEE1 T BOB1"
    scene()
  })
}

test "a driver goes round one who never comes, even if somebody else has to wait for him" {
  with_both_behind_bob("--patience 1h --grace 2s", () => {
    answered = command("bob", "CAN BOB1")
    skip_notices()
    expect desk_hears_at(answered + 2s).has("DRIVER bob SILENT")
    expect timeless(heard_so_far("ann")) == "BLOCKED ANN1 T CY1"
    expect timeless(heard_so_far("cy")) == "MOVE 1 CY1 turn 1 for ANN1 at T"
    expect heard_so_far("dee") == ""
    expect timeless(heard_so_far("bob")) == "UPDATE 1 BOB1 turn 1 for DEE1 at T"

    before = send("desk", "SUBSCRIBE")
    start([])
    expect reconnect("desk") == before
    expect timeless(reconnect("cy")).ends_with("MOVE 1 CY1 turn 1 for ANN1 at T\nOK")
    expect timeless(reconnect("bob")).ends_with("MOVE 1 BOB1 turn 1 for DEE1 at T\nOK")
  })
}

test "another's departure doesn't put a driver back behind one who is silent" {
  with_both_behind_bob("--patience 2s", () => {
    wait(3s)
    expect timeless(heard_so_far("ann")) == "BLOCKED ANN1 T CY1"
    _ = command("cy", "CAN CY1")
    skip_notices()
    stayed = heard_after("desk", "STAY DEE1")
    expect stayed["bob"] == "RELEASE 1"
    left = heard_after("desk", "LEAVE DEE1")
    expect left["dee"] == "BLOCKED DEE1 T BOB1"
      and left["bob"] == "MOVE 2 BOB1 turn 1 for DEE1 at T"
    wait(5s)
    for name in ["ann", "cy"] { expect stayed[name] + left[name] + heard_so_far(name) == "" }
    expect heard_after("desk", "OUT CY1")["ann"] == "CLEAR ANN1 T"
  })
}

// Eve's departure keeps the batch open, and with it the drivers' silence.
const eve_leaves: List<Text> = ["PARK EVE1 z eve", "LEAVE EVE1"]

test "a driver who missed somebody else's request is tried when mine falls silent" {
  commands = on_the_ring + ["PARK DEE1 t1 dee"] + eve_leaves
  with_garage("{ring}\nb1 t1\nexit z", commands, "--patience 2s --grace 2s", () => {
    _ = command("desk", "LEAVE DEE1")
    wait(3s)
    expect timeless(heard_so_far("desk")) == "DRIVER cy SILENT"
    for line in ["STAY DEE1", "GONE CY1", "PARK CY1 b1 cy"] { _ = command("desk", line) }
    expect heard_after("desk", "LEAVE ANN1")["ann"] == "BLOCKED ANN1 T BOB1"
    answered = command("bob", "CAN BOB1")
    skip_notices()
    expect desk_hears_at(answered + 2s).has("DRIVER bob SILENT")
    expect timeless(heard_so_far("ann")) == "BLOCKED ANN1 T CY1"
    expect timeless(heard_so_far("cy")) == "MOVE 2 CY1 turn 1 for ANN1 at T"
    expect timeless(heard_so_far("bob")) == "RELEASE 1"
  })
}

test "a new departure tries each of two silent drivers once, and then the list stays as it is" {
  with_garage("{ring}\nexit z", on_the_ring + eve_leaves, "--patience 2s", () => {
    _ = command("desk", "LEAVE ANN1")
    wait(7s)
    expect ["bob", "cy"].all(name => send("desk", "SUBSCRIBE").contains("DRIVER {name} SILENT"))
    _ = command("desk", "STAY ANN1")
    skip_notices()
    left = server_time()
    expect heard_after("desk", "LEAVE ANN1")["ann"] == "BLOCKED ANN1 T BOB1"
    expect desk_hears_at(left + 2s).map(line => timeless(line)) == ["BLOCKED ANN1 T CY1"]
    expect timeless(heard_so_far("ann")) == "BLOCKED ANN1 T CY1"
    expect timeless(heard_so_far("cy")) == "MOVE 2 CY1 turn 1 for ANN1 at T"
    skip_notices()
    wait(10s)
    for name in everyone { expect heard_so_far(name) == "" }
  })
}

// Bob and Cy are both outside. Ann can leave through Bob's old place, or through Cy's and Dee's new
// one.
fn with_three_sent(scene: fn()) {
  commands: List<Text> = [
    "PARK BOB1 a1 bob", "PARK CY1 c1 cy", "PARK ANN1 s1 ann", "PARK V1 t1", "PARK V2 t2",
    "LEAVE V1", "LEAVE V2", "LEAVE ANN1", "OUT BOB1", "OUT CY1", "GONE V2", "GONE V1",
    "ARRIVE DEE1 dee",
  ]
  with_garage("exit a1 s1 c1 g* exit\na1 t1\nc1 t2\nexit y*\nexit z*", commands, () => {
    state = timeless(send("desk", "SUBSCRIBE"))
    expect directions_in(state) == ["GOTO BOB1 y", "GOTO CY1 z", "GOTO DEE1 g"]
    expect state.contains("CLEAR ANN1 T")
    scene()
  })
}

test "a car that parks where it was sent doesn't take away another's place" {
  with_three_sent(() => {
    parked = directs("desk", "PARK CY1 z cy", [])
    expect parked["ann"] == "" and parked["bob"] == ""
    goes_unheard("ann", "WANT ANN1")
    goes_unheard("desk", "STAY CY1")
    expect_after_restart(["GOTO BOB1 y", "GOTO DEE1 g"])
    expect timeless(reconnect("ann")) == "PARKED ANN1 s1 ann\nCLEAR ANN1 T\nOK"
    expect timeless(reconnect("bob")).contains("MOVE 1 BOB1 stay out for ANN1 at T")

    second = directs("desk", "PARK DEE1 g dee", [])
    expect second["ann"] == "" and second["bob"] == ""
    last = directs("desk", "PARK BOB1 y bob", [])
    expect last["ann"] == "" and last["bob"] == "PARKED BOB1 y bob\nRELEASE 1"
  })
}

test "a car that's staying out for another's place is released once she wants a different one" {
  with_three_sent(() => {
    _ = directs("desk", "PARK CY1 z cy", [])
    goes_unheard("dee", "WANT DEE1 g")
    wait(2s)
    for name in everyone { expect heard_so_far(name) == "" }

    _ = directs("desk", "GONE CY1", [])
    _ = directs("dee", "WANT DEE1 z", ["GOTO DEE1 z"])
    wait(2s)
    expect timeless(heard_so_far("bob")) == "RELEASE 1"
    for name in ["ann", "dee"] { expect heard_so_far(name) == "" }
  })
}

test "a parked car's wish doesn't swap anyone's list for another that's as good" {
  commands = on_the_ring + ["PARK V1 t1", "PARK V2 t2", "LEAVE V2", "LEAVE ANN1", "LEAVE V1"]
  with_garage("{ring}\na1 t1\nb1 t2", commands, () => goes_unheard("bob", "WANT BOB1"))
}

test "a parked car's wish changes nothing in a large batch with silent drivers" {
  garage = """
    exit a1 a2 a3 a4 a5 a6
    a1 s1
    a2 s2
    a3 s3
    exit b1 b2 a4
    exit g* c1 t1 b1
    exit z*
    """
  commands = ["PARK BOB1 a1 bob", "PARK CY1 b1 cy", "PARK EVE1 z eve"]
    + "a2 a3 a4 a5 a6 s1 s2 s3 b2 c1 t1".words().map(place => "PARK {place} {place}")
  with_garage(garage, commands, "--patience 2s", () => {
    _ = directs("desk", "ARRIVE ANN1 ann", ["GOTO ANN1 g"])
    _ = command("desk", "LEAVE A3")
    wait(3s)
    expect timeless(heard_so_far("desk")).contains("DRIVER bob SILENT")
    for car in ["A5", "A2", "A4", "T1"] { _ = command("desk", "LEAVE {car}") }
    wait(3s)
    heard = timeless(heard_so_far("desk")).lines().map(line => Text(line))
    expect ["DRIVER cy SILENT", "BLOCKED T1 T C1", "NOPLACE ANN1"].all(line => heard.has(line))
    for car in ["S2", "A6", "S3", "S1"] { _ = command("desk", "LEAVE {car}") }
    wait(10s)
    skip_notices()
    goes_unheard("eve", "WANT EVE1 z")
  })
}
