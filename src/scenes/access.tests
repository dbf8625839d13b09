// Who can sign in, and what they may do and know.
import fake_net
import net
import streams
import server/scenarios { start, write_bytes, write_file }
import ../main { tokens, with_broker }
import ./clients { send, sign_in, subscribe }

with scenarios

test "nothing can be done without a token" {
  with_broker(() => {
    first_line = each("PARK ANN1 a1", "HELLO", "HELLO ann")
    reply = write_bytes("stranger", "{first_line}\nHELLO secret-token-of-desk\n", 1s)
    expect reply.bytes() == "ERR bad_token\n"
    expect reply.is_closed()
  })
}

test "a token with an unknown role doesn't act in the role of its owner's other token" {
  with_broker(() => {
    write_file("tokens.txt", "{tokens}\n{each("desk", "ann")} {each(2, 99)} another-secret-token\n")
    start([])
    expect send("other", "HELLO another-secret-token") == "ERR bad_token"
    for name in ["desk", "ann"] { sign_in(name) }
  })
}

test "anyone whose name is allowed can sign in" {
  with_broker(() => {
    name = each("-", "_", ".", "..", "0", "attendants", "anonymous", "a".repeat(32))
    write_file("tokens.txt", "{tokens}\n{name} {each(0, 1)} secret-token-of-{name}\n")
    start([])
    sign_in(name)
  })
}

test "only attendants say where a car is" {
  with_broker(() => {
    for name in ["desk", "ann"] { sign_in(name) }
    expect send("desk", "PARK ANN1 s1 ann") == "OK"
    for line in ["PARK ANN1 a1 ann", "PARK X a1 nobody", "OUT ANN1", "GONE ANN1"] {
      expect send("ann", line) == "ERR not_allowed"
    }
  })
}

test "a driver is sent the same bytes whatever has become of someone else's car" {
  with_broker(() => {
    sign_in("desk")
    expect send("desk", "PARK ANN1 s1 ann") == "OK"  // She's in nobody's way here.
    _ = subscribe("ann")
    secret = each(
      "SUBSCRIBE",
      "PARK X b2",
      "PARK X b2 bob",
      "PARK X b2 bob KEYS",
      "PARK X b2 bob\nOUT X",
      "PARK X b2 bob\nPARK Y b1 cy\nPARK V a1\nLEAVE X\nCANT V",
    )
    expect not send("desk", secret).contains("ERR")

    for line in ["LEAVE X", "LEAVE X 60", "STAY X", "CAN X", "CANT X"] {
      expect send("ann", line) == "ERR no_such_car"
    }

    for line in ["OUT X", "GONE X", "PARK X b2", "PARK Z b2 bob", "PARK Z roof nobody"] {
      expect send("ann", line) == "ERR not_allowed"
    }

    expect send("ann", "SUBSCRIBE") == "PARKED ANN1 s1 ann\nOK"
  })
}

// ## Guessing tokens

// Returns the answer to a HELLO on a new connection. `send` can only connect from this machine.
fn hello_from(address: Str, token: Str) -> Text {
  fake_net.at(address)
  socket = net.connect("127.0.0.1", 8090)
  socket.add("HELLO {token}\n".bytes)
  var lines = streams.LineReader.new_fail_fast(100)
  expect socket.next_line(edit lines)
  lines.line().utf8_lossy()
}

test "a public address gets 30 wrong guesses at a token, and a local or private one isn't limited" {
  with_broker(() => {
    (address, last_answer) = each(
      ("93.184.216.34", "ERR busy"),
      ("192.168.1.7", "ERR bad_token"),
      ("127.0.0.1", "ERR bad_token"),
    )
    for _ in 0..30 { expect hello_from(address, "wrong") == "ERR bad_token" }
    expect hello_from(address, "wrong") == last_answer
  })
}

test "an address that is out of guesses can't try a short token, but a long one is still checked" {
  with_broker(() => {
    write_file("tokens.txt", "{tokens}\ned 0 short\n")
    start([])
    for _ in 0..30 { _ = hello_from("93.184.216.34", "wrong") }
    expect hello_from("93.184.216.34", "short") == "ERR busy"
    expect hello_from("93.184.216.34", "secret-token-of-ann") == "OK"
    expect hello_from("93.184.216.35", "short") == "OK"
  })
}
