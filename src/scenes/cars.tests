// The attendants say where each car is.
import tasks
import server/scenarios { close, power_loss, start, write_file }
import ../main { with_broker }
import ./clients { heard_within_a_second, send, sign_in, subscribe }

with scenarios

test "a place holds one car, even after a power failure" {
  with_broker(() => {
    sign_in("desk")
    expect send("desk", "PARK ann1 a1") == "OK"
    power_loss()
    start([])
    close("desk")
    sign_in("desk")
    expect send("desk", "PARK BOB1 a1") == "ERR place_taken"
    expect send("desk", "PARK ANN1 b1") == "OK"
    expect send("desk", "PARK BOB1 a1") == "OK"
  })
}

test "when two attendants fill a place at once, one of them is refused" {
  with_broker(() => {
    for name in ["desk", "gate"] { sign_in(name) }
    replies =
      simulate(only: [], () => tasks.map(["desk", "gate"], name => send(name, "PARK {name} a1")))
    expect replies.sorted() == ["ERR place_taken", "OK"]
  })
}

test "a place is free again once its car is out or gone" {
  with_broker(() => {
    sign_in("desk")
    for line in [
      "PARK ANN1 a1 ann",
      "OUT ANN1",
      "PARK BOB1 a1 bob KEYS",
      "GONE BOB1",
      "PARK V a1",
    ] {
      expect send("desk", line) == "OK"
    }

    expect send("desk", "{each("OUT", "GONE")} BOB1") == "ERR no_such_car"
    expect send("desk", "PARK BOB1 s1 {each("bobb", "gate")}") == "ERR no_such_driver"
  })
}

test "an arrival is recorded once, by an attendant, and with no stars it isn't sent anywhere" {
  with_broker(() => {
    write_file("garage.txt", "exit a1 a2")
    start([])
    for name in ["desk", "ann", "bob"] { _ = subscribe(name) }
    expect send("desk", "ARRIVE ANN1 ann") == "OUTSIDE ANN1 ann\nOK"
    expect heard_within_a_second("ann") == "OUTSIDE ANN1 ann"
    expect send("desk", "ARRIVE ANN1 ann") == "ERR already_here"
    expect send("desk", "PARK ANN1 a2 ann") == "PARKED ANN1 a2 ann\nOK"
    expect send("desk", "ARRIVE ANN1 ann") == "ERR already_here"
    for line in ["ARRIVE X zed", "ARRIVE X gate KEYS", "ARRIVE ANN1 zed"] {
      expect send("desk", line) == "ERR no_such_driver"
    }

    for line in [
      "ARRIVE",
      "ARRIVE A,B",
      "ARRIVE X KEYS",
      "ARRIVE X ann a1",
      "ARRIVE X ann KEYS a1",
    ] {
      expect send("desk", line) == "ERR bad_arguments"
    }

    for line in ["ARRIVE BOB1 bob", "ARRIVE ANN1", "ARRIVE X zed"] {
      expect send("bob", line) == "ERR not_allowed"
    }
  })
}
