// Lines, subscriptions and the limits on a connection.
import tasks
import server/scenarios { checkpoint, send_sigterm, wait, write_bytes }
import ../main { with_broker }
import ./clients {
  command, heard_after, heard_so_far, heard_within_a_second, send, sign_in, skip_notices, subscribe,
  timeless,
}
import ./garages { fill_garage, fork, in_the_fork, with_garage }

with scenarios

test "a line that isn't a command closes the connection, and bad arguments don't" {
  with_broker(() => {
    sign_in("desk")
    expect send("desk", "PARK A,B a1") == "ERR bad_arguments"
    expect send("desk", "PARK ANN1 roof") == "ERR no_such_place"
    reply = write_bytes("desk", "DANCE\nPARK ANN1 a1\n", 1s)
    expect reply.bytes() == "ERR unknown_command\n"
    expect reply.is_closed()
    expect send("long", "PARK {"A".repeat(600)}") == "ERR too_long"
  })
}

test "lines may end in CRLF and have any blanks between words, but a command is in capitals" {
  with_garage("exit a1 s1\r\nexit b1\r\n", [], () => {
    for line in ["PARK bob1 a1 bob\r", "PARK\tann1  s1 ann\r"] { _ = command("desk", line) }
    skip_notices()
    expect heard_after("ann", "LEAVE ann1\r")["ann"] == "BLOCKED ANN1 T BOB1"
    reply = write_bytes("ann", "leave ANN1\n", 1s)
    expect reply.bytes() == "ERR unknown_command\n" and reply.is_closed()
  })
}

test "a shutdown doesn't wait for an idle client" {
  with_broker(() => {
    sign_in("desk")
    expect send("desk", "PARK ANN1 a1") == "OK"
    since = checkpoint()
    send_sigterm()
    expect since.exit_codes() == [0]
    expect checkpoint().at - since.at < 1000
  })
}

test "a driver may send 60 commands a minute, which doesn't hold up anyone else" {
  with_broker(() => {
    fill_garage()
    for name in ["ann", "bob"] { sign_in(name) }
    expect send("ann", "STAY ANN1\n".repeat(60) + "STAY ANN1") == "OK\n".repeat(60) + "ERR too_fast"
    expect send("bob", "STAY BOB1") == "OK"
    wait(2m)
    expect send("ann", "STAY ANN1") == "OK"
  })
}

// ## Subscribing

test "a driver follows only their own cars, and attendants follow all of them" {
  with_broker(() => {
    sign_in("desk")
    expect send("desk", "PARK ANN1 s1 ann\nPARK BOB1 s2 bob KEYS\nPARK V a1") == "OK\nOK\nOK"
    expect subscribe("ann") == "PARKED ANN1 s1 ann\nOK"
    expect subscribe("gate") == "PARKED ANN1 s1 ann\nPARKED BOB1 s2 bob KEYS\nPARKED V a1\nOK"
    expect subscribe("cy") == "OK"

    wait(5m)  // A subscriber isn't dropped for being silent.
    expect send("gate", "OUT BOB1") == "OUTSIDE BOB1 bob KEYS\nOK"
    expect heard_within_a_second("ann") == ""
    expect send("desk", "PARK ANN1 s1 cy") == "OK"
    expect heard_within_a_second("ann") == "GONE ANN1"
    expect heard_within_a_second("cy") == "PARKED ANN1 s1 cy"
  })
}

test "each of a driver's connections is told, and a second HELLO closes just the one it's on" {
  with_garage(fork, in_the_fork, () => {
    expect send("bob again", "HELLO secret-token-of-bob") == "OK"
    _ = command("bob again", "SUBSCRIBE")
    request = "MOVE 1 BOB1 turn 1 for ANN1 at T"
    expect heard_after("desk", "LEAVE ANN1")["bob"] == request
    expect timeless(heard_so_far("bob again")) == request
    expect heard_after("bob again", "CAN BOB1")["desk"] == "DRIVER bob COMING"

    reply = write_bytes("bob again", "HELLO secret-token-of-bob\n", 1s)
    expect reply.bytes() == "ERR unknown_command\n" and reply.is_closed()
    expect heard_after("desk", "STAY ANN1")["bob"] == "RELEASE 1"
  })
}

// These are all the notices that something has ended. SUBSCRIBE only repeats the last of them.
const endings: List<(Text, Text)> = [
  ("STAY ANN1", "STAYING ANN1"),
  ("GONE CY1", "GONE CY1"),
  ("CAN CY1", "BACK CY1"),
  ("CANT BOB1", "DRIVER bob IDLE"),
  ("CANT V", "RELEASE 1"),
]

test "someone who subscribes again just as something ends is still told of that" {
  with_broker(() => {
    fill_garage()
    expect send("desk", "CANT CY1\nPARK V hub\nLEAVE ANN1") == "OK\nOK\nOK"
    (name, (line, notice)) = each([("ann", endings[0])] + endings.map(ending => ("gate", ending)))
    _ = subscribe(name)
    (reply, _) = simulate(
      only: [],
      () => tasks.all(
        () => send(name, "SUBSCRIBE\n".repeat(200) + "SUBSCRIBE"),
        () => send("desk", line),
      ),
    )
    expect (reply + heard_within_a_second(name)).contains(notice)
  })
}
