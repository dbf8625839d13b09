// A car that parks where it was sent costs nobody else their place.
import server/scenarios { kill, start, wait }
import ./clients {
  directions_in, directs, expect_after_restart, expect_quiet_for, goes_unheard, heard_so_far,
  reconnect, send, timeless,
}
import ./garages { with_garage }

with scenarios

// Bob and Cy are both outside. Ann can leave through Bob's old place, or through Cy's and Dee's new
// one.
fn with_three_sent(scene: fn()) {
  commands: List<Text> = [
    "PARK BOB1 a1 bob", "PARK CY1 c1 cy", "PARK ANN1 s1 ann", "PARK V1 t1", "PARK V2 t2",
    "LEAVE V1", "LEAVE V2", "LEAVE ANN1", "OUT BOB1", "OUT CY1", "GONE V2", "GONE V1",
    "ARRIVE DEE1 dee",
  ]
  with_garage("exit a1 s1 c1 g* exit\na1 t1\nc1 t2\nexit y*\nexit z*", commands, () => {
    state = timeless(send("desk", "SUBSCRIBE"))
    expect directions_in(state) == ["GOTO BOB1 y", "GOTO CY1 z", "GOTO DEE1 g"]
    expect state.contains("CLEAR ANN1 T")
    scene()
  })
}

test "a car that parks where it was sent doesn't take away another's place" {
  with_three_sent(() => {
    parked = directs("desk", "PARK CY1 z cy", [])
    expect parked["ann"] == "" and parked["bob"] == ""
    goes_unheard("ann", "WANT ANN1")
    goes_unheard("desk", "STAY CY1")
    expect_after_restart(["GOTO BOB1 y", "GOTO DEE1 g"])
    expect timeless(reconnect("ann")) == "PARKED ANN1 s1 ann\nCLEAR ANN1 T\nOK"
    expect timeless(reconnect("bob")).contains("MOVE 1 BOB1 stay out for ANN1 at T")

    second = directs("desk", "PARK DEE1 g dee", [])
    expect second["ann"] == "" and second["bob"] == ""
    last = directs("desk", "PARK BOB1 y bob", [])
    expect last["ann"] == "" and last["bob"] == "PARKED BOB1 y bob\nRELEASE 1"
  })
}

test "a car that's staying out for another's place is released once she wants a different one" {
  with_three_sent(() => {
    _ = directs("desk", "PARK CY1 z cy", [])
    goes_unheard("dee", "WANT DEE1 g")
    expect_quiet_for(2s)

    _ = directs("desk", "GONE CY1", [])
    _ = directs("dee", "WANT DEE1 z", ["GOTO DEE1 z"])
    wait(2s)
    expect timeless(heard_so_far("bob")) == "RELEASE 1"
    for name in ["ann", "dee"] { expect heard_so_far(name) == "" }
  })
}

test "a car that's staying out for another's place is released as soon as she's gone" {
  with_three_sent(() => {
    _ = directs("desk", "PARK CY1 z cy", [])
    heard = directs("desk", "GONE DEE1", [])
    expect heard["bob"] == "RELEASE 1" and heard["ann"] == ""
  })
}

test "a car that's staying out for a place that was given up is released after a crash" {
  with_three_sent(() => {
    for line in ["PARK CY1 z cy", "GONE CY1"] { _ = directs("desk", line, []) }
    heard = directs("dee", "WANT DEE1 z", ["GOTO DEE1 z"])
    expect heard["bob"] == ""  // The timer hasn't planned again yet.
    kill()
    start([])
    expect timeless(reconnect("ann")) == "PARKED ANN1 s1 ann\nCLEAR ANN1 T\nOK"
    expect reconnect("dee") == "OUTSIDE DEE1 dee\nGOTO DEE1 z\nOK"
    expect reconnect("bob") == "OUTSIDE BOB1 bob\nRELEASE 1\nGOTO BOB1 y\nOK"
  })
}
