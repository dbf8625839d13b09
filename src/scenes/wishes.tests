// A driver asks for a particular place.
import tasks
import server/scenarios { wait, write_file }
import ./clients {
  command, directions_in, directs, everyone, expect_after_restart, goes_unheard, heard_after,
  heard_so_far, reconnect, send, skip_notices, timeless,
}
import ./garages { on_the_ring, ring, starred_aisle, with_garage }

with scenarios

test "a car is sent to the place that it wants, until the wish is withdrawn" {
  with_garage(starred_aisle, [], () => {
    _ = directs("desk", "ARRIVE ANN1 ann", ["GOTO ANN1 a3"])
    heard = directs("ann", "WANT ANN1 s1", ["GOTO ANN1 s1"])
    expect heard["ann"] == "GOTO ANN1 s1" and heard["desk"] == "GOTO ANN1 s1" and heard["bob"] == ""
    _ = directs("desk", "WANT ANN1 s2", ["GOTO ANN1 s2"])
    _ = directs("ann", "WANT ANN1", ["GOTO ANN1 a3"])
  })
}

test "a car may want a place that's in a parked car's way, but doesn't get one that's taken" {
  with_garage(starred_aisle, ["PARK V1 s2"], () => {
    _ = directs("desk", "ARRIVE ANN1 ann", ["GOTO ANN1 a3"])
    goes_unheard("ann", "WANT ANN1 s2")
    _ = directs("ann", "WANT ANN1 a2", ["GOTO ANN1 a2"])
    expect directs("ann", "LEAVE ANN1 240", [])["ann"] == "PLANNED ANN1 T"
  })
}

test "a wish doesn't take another car's place, and isn't acted on when that comes free" {
  with_garage(starred_aisle, [], () => {
    _ = directs("desk", "ARRIVE BOB1 bob", ["GOTO BOB1 a3"])
    _ = directs("desk", "ARRIVE ANN1 ann", ["GOTO ANN1 s1"])
    goes_unheard("ann", "WANT ANN1 a3")
    _ = directs("desk", "PARK BOB1 s2 bob", [])
    _ = directs("ann", "WANT ANN1 a3", ["GOTO ANN1 a3"])
  })
}

test "a wish lasts through a restart and a change of keys, but not a change of driver" {
  with_garage(starred_aisle, ["PARK ANN1 s1 ann"], () => {
    goes_unheard("ann", "WANT ANN1 s2")
    expect_after_restart([])
    _ = directs("desk", "OUT ANN1", ["GOTO ANN1 s2"])
    _ = directs("desk", "PARK ANN1 s1 ann KEYS", [])
    _ = directs("desk", "OUT ANN1", ["GOTO ANN1 s2"])
    _ = directs("desk", "PARK ANN1 s1 bob", [])
    heard = heard_after("desk", "OUT ANN1")
    for name in ["desk", "bob"] { expect heard[name] == "OUTSIDE ANN1 bob\nGOTO ANN1 a3" }
    expect heard["ann"] == ""
  })
}

test "a wish reserves nothing" {
  with_garage(starred_aisle, ["PARK ANN1 s2 ann"], () => {
    goes_unheard("ann", "WANT ANN1 a3")
    _ = directs("desk", "ARRIVE BOB1 bob", ["GOTO BOB1 a3"])
    _ = directs("desk", "OUT ANN1", ["GOTO ANN1 s1"])
  })
}

test "a car that's leaving has no place whatever it wants, and its wish ends when it's gone" {
  with_garage(starred_aisle, [], () => {
    _ = directs("desk", "ARRIVE ANN1 ann", ["GOTO ANN1 a3"])
    expect directs("ann", "LEAVE ANN1", ["NOPLACE ANN1"])["ann"] == "CLEAR ANN1 T\nNOPLACE ANN1"
    goes_unheard("ann", "WANT ANN1 s2")
    _ = directs("ann", "STAY ANN1", ["GOTO ANN1 s2"])
    _ = directs("desk", "GONE ANN1", [])
    _ = directs("desk", "ARRIVE ANN1 ann", ["GOTO ANN1 a3"])
  })
}

test "a refused WANT changes nothing, and a wish is ignored while its place has no star" {
  with_garage("exit a1 s1*\na1 s2*", [], () => {
    _ = directs("desk", "ARRIVE ANN1 ann", ["GOTO ANN1 s1"])
    _ = directs("ann", "WANT ANN1 s2", ["GOTO ANN1 s2"])
    for (sender, reason, lines) in [
      ("ann", "no_such_place", "WANT ANN1 a1, WANT ANN1 exit, WANT ANN1 zz"),
      ("bob", "no_such_car", "WANT ANN1 s1, WANT ANN1 zz, WANT ANN1"),
      ("desk", "no_such_car", "WANT X zz, WANT X"),
      ("desk", "bad_arguments", "WANT, WANT ANN1 s1 s2, WANT ANN1 s1*"),
    ] {
      for line in lines.split(',') { expect send(sender, line.trim()) == "ERR {reason}" }
    }

    for name in everyone { expect heard_so_far(name) == "" }
    goes_unheard("ann", "STAY ANN1")

    write_file("garage.txt", each("exit a1 s1*\na1 s2", "exit a1 s1*"))
    expect_after_restart(["GOTO ANN1 s1"])
    write_file("garage.txt", "exit a1 s1*\na1 s2*")
    expect_after_restart(["GOTO ANN1 s1"])
    _ = directs("ann", "STAY ANN1", ["GOTO ANN1 s2"])
  })
}

// ## Races and faults

test "when two drivers want the same place at once, just one is sent there" {
  with_garage("exit s1*\nexit s2*\nexit s3*", ["ARRIVE ANN1 ann", "ARRIVE BOB1 bob"], () => {
    replies =
      simulate(only: [], () => tasks.map(["ann", "bob"], name => send(name, "WANT {name}1 s3")))

    // If Ann is first, Bob chooses after she has given up s1.
    expect replies == ["GOTO ANN1 s3\nOK", "GOTO BOB1 s1\nOK"]
      or replies == ["OK", "GOTO BOB1 s3\nOK"]
  })
}

test "a wish that races with a change of driver never passes to the new one" {
  with_garage("exit s1*\nexit s2*", ["PARK CAR s1 ann"], () => {
    _ = simulate(
      only: [],
      () => tasks.all(() => send("ann", "WANT CAR s2"), () => send("desk", "PARK CAR s1 bob")),
    )
    expect directions_in(send("desk", "OUT CAR")) == ["GOTO CAR s1"]
  })
}

test "whatever fails, a wish is saved with its place, and kept once confirmed" {
  with_garage("exit s1*\nexit s2*", ["ARRIVE ANN1 ann"], () => {
    reply = simulate(() => send("ann", "WANT ANN1 s2"))
    wait(10s)  // A slow save can outlast its connection.
    saved = directions_in(reconnect("ann"))
    expect saved == ["GOTO ANN1 s2"]
      or (saved == ["GOTO ANN1 s1"] and not reply.contains("GOTO") and not reply.contains("OK"))

    // Choosing again makes no difference, so the wish and the place agree.
    expect send("ann", "STAY ANN1") == "OK"
  })
}

// ## Bystanders' wishes

test "a parked car's wish doesn't swap anyone's list for another that's as good" {
  commands = on_the_ring + ["PARK V1 t1", "PARK V2 t2", "LEAVE V2", "LEAVE ANN1", "LEAVE V1"]
  with_garage("{ring}\na1 t1\nb1 t2", commands, () => goes_unheard("bob", "WANT BOB1"))
}

test "a parked car's wish changes nothing in a large batch with silent drivers" {
  garage = """
    exit a1 a2 a3 a4 a5 a6
    a1 s1
    a2 s2
    a3 s3
    exit b1 b2 a4
    exit g* c1 t1 b1
    exit z*
    """
  commands = ["PARK BOB1 a1 bob", "PARK CY1 b1 cy", "PARK EVE1 z eve"]
    + "a2 a3 a4 a5 a6 s1 s2 s3 b2 c1 t1".words().map(place => "PARK {place} {place}")
  with_garage(garage, commands, "--patience 2s", () => {
    _ = directs("desk", "ARRIVE ANN1 ann", ["GOTO ANN1 g"])
    _ = command("desk", "LEAVE A3")
    wait(3s)
    expect timeless(heard_so_far("desk")).contains("DRIVER bob SILENT")
    for car in ["A5", "A2", "A4", "T1"] { _ = command("desk", "LEAVE {car}") }
    wait(3s)
    heard = timeless(heard_so_far("desk")).lines().map(line => Text(line))
    expect ["DRIVER cy SILENT", "BLOCKED T1 T C1", "NOPLACE ANN1"].all(line => heard.has(line))
    for car in ["S2", "A6", "S3", "S1"] { _ = command("desk", "LEAVE {car}") }
    wait(10s)
    skip_notices()
    goes_unheard("eve", "WANT EVE1 z")
  })
}
