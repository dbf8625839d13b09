// Where outside cars are sent to park.
import tasks
import server/scenarios { wait }
import ./clients {
  directions_in, directs, expect_after_restart, heard_within_a_second, reconnect, send, sign_in,
}
import ./garages { starred_aisle, with_garage }

with scenarios

test "arrivals are sent to the stalls, and to the aisle only once that shuts nobody out" {
  with_garage(starred_aisle, [], () => {
    heard = directs("desk", "ARRIVE ANN1 ann", ["GOTO ANN1 a3"])
    for name in ["desk", "ann"] { expect heard[name] == "OUTSIDE ANN1 ann\nGOTO ANN1 a3" }
    _ = directs("desk", "ARRIVE BOB1 bob KEYS", ["GOTO BOB1 s1"])
    _ = directs("desk", "ARRIVE VAN", ["GOTO VAN s2"])
    _ = directs("desk", "ARRIVE CY1 cy", ["NOPLACE CY1"])
    _ = directs("desk", "PARK ANN1 a3 ann", [])
    _ = directs("desk", "PARK VAN s2", ["GOTO CY1 a2"])
  })
}

test "a car that's to stay out is sent to another place, and parking there ends its move" {
  with_garage(starred_aisle, ["PARK ANN1 s2 ann", "PARK BOB1 a2 bob", "LEAVE ANN1"], () => {
    moved = directs("desk", "OUT BOB1", ["GOTO BOB1 a3"])
    expect moved["ann"] == "CLEAR ANN1 T"
    expect moved["bob"] == "OUTSIDE BOB1 bob\nUPDATE 1 BOB1 stay out for ANN1 at T\nGOTO BOB1 a3"
    parked = directs("desk", "PARK BOB1 a3 bob", [])
    expect parked["bob"] == "PARKED BOB1 a3 bob\nRELEASE 1" and parked["ann"] == ""
  })
}

const ann_and_visitors: List<Text> = ["PARK ANN1 s2 ann", "PARK V1 a3", "PARK V2 s1"]

test "a car that drove out chooses before an earlier arrival, even after a restart" {
  with_garage(starred_aisle, ann_and_visitors + ["PARK BOB1 a2 bob", "LEAVE ANN1"], () => {
    _ = directs("desk", "ARRIVE CY1 cy", ["NOPLACE CY1"])
    _ = directs("desk", "OUT BOB1", ["NOPLACE BOB1"])
    expect_after_restart(["NOPLACE BOB1", "NOPLACE CY1"])
    expect directs("desk", "GONE ANN1", ["GOTO BOB1 s2"])["bob"] == "RELEASE 1\nGOTO BOB1 s2"
    _ = directs("desk", "PARK BOB1 s2 bob", ["GOTO CY1 a2"])
  })
}

test "a car keeps its place through a restart, until that's needed or taken" {
  with_garage(starred_aisle, ann_and_visitors, () => {
    _ = directs("desk", "ARRIVE BOB1 bob", ["GOTO BOB1 a2"])
    _ = directs("desk", "GONE V2", [])
    expect_after_restart(["GOTO BOB1 a2"])
    expect directs("ann", "LEAVE ANN1", ["GOTO BOB1 s1"])["ann"] == "CLEAR ANN1 T"
    _ = directs("desk", "PARK V3 s1", ["NOPLACE BOB1"])
    _ = directs("ann", "STAY ANN1", ["GOTO BOB1 a2"])
  })
}

test "a car is sent in front of one that leaves later" {
  commands: List<Text> = ["PARK ANN1 s1 ann", "PARK CY1 s2 cy", "LEAVE ANN1 120", "LEAVE CY1 480"]
  with_garage("exit a1* s1*\nexit b1* s2*", commands, () => {
    _ = directs("desk", "ARRIVE BOB1 bob", ["GOTO BOB1 a1"])
    _ = directs("bob", "LEAVE BOB1 240", ["GOTO BOB1 b1"])
    _ = directs("bob", "STAY BOB1", ["GOTO BOB1 a1"])
    expect directs("bob", "LEAVE BOB1", ["NOPLACE BOB1"])["bob"] == "CLEAR BOB1 T\nNOPLACE BOB1"
  })
}

test "a released car's old place is kept for it, and counts as taken" {
  star = each("*", "")
  commands: List<Text> = [
    "PARK ANN1 s1 ann", "PARK BOB1 a1 bob", "PARK CY1 b1 cy", "CANT CY1", "LEAVE ANN1",
  ]
  with_garage("exit a1{star} hub b1* exit\nhub s1*", commands, () => {
    _ = directs("desk", "ARRIVE VAN", ["NOPLACE VAN"])
    _ = directs("desk", "OUT BOB1", ["NOPLACE BOB1"])
    heard = directs("desk", "GONE CY1", if star == "*" { ["GOTO BOB1 a1"] } else { [] })
    expect heard["bob"].starts_with("RELEASE 1")
  })
}

test "a car may be parked at another's place, which sends that one elsewhere" {
  with_garage("exit a1* a2*\nexit b1*", [], () => {
    _ = directs("desk", "ARRIVE ANN1 ann", ["GOTO ANN1 a2"])
    _ = directs("desk", "ARRIVE BOB1 bob", ["GOTO BOB1 b1"])
    _ = directs("desk", "ARRIVE CY1 cy", ["NOPLACE CY1"])
    _ = directs("desk", "PARK BOB1 a2 bob", ["GOTO ANN1 b1", "GOTO CY1 a1"])
  })
}

// ## Races and faults

test "when two cars arrive at once, just one is sent to the last place" {
  with_garage("exit s1*", [], () => {
    sign_in("gate")
    _ = simulate(
      only: [],
      () => tasks.all(() => send("desk", "ARRIVE ANN1 ann"), () => send("gate", "ARRIVE BOB1 bob")),
    )
    heard =
      directions_in(heard_within_a_second("ann")) + directions_in(heard_within_a_second("bob"))
    expect heard == ["GOTO ANN1 s1", "NOPLACE BOB1"] or heard == ["NOPLACE ANN1", "GOTO BOB1 s1"]
  })
}

test "whatever fails, an arrival is saved with its place, and kept once confirmed" {
  with_garage("exit s1*", [], () => {
    reply = simulate(() => send("desk", "ARRIVE ANN1 ann"))
    wait(10s)  // A slow save can outlast its connection.
    saved = reconnect("ann")
    expect saved == "OUTSIDE ANN1 ann\nGOTO ANN1 s1\nOK"
      or (saved == "OK" and not reply.contains("ANN1"))
  })
}
