// Departures, and the requests that they cause.
import tasks
import server/scenarios { close, power_loss, set_disk_fault, start, wait, write_file }
import ../main { two_aisles, with_broker }
import ./clients {
  heard_after, heard_so_far, heard_within_a_second, send, sign_in, subscribe, timeless,
}
import ./garages { fill_garage, fork, in_the_fork, with_garage }

with scenarios

test "README.md's example follows a departure to its end" {
  with_broker(() => {
    fill_garage()
    for name in ["ann", "bob"] { _ = subscribe(name) }
    expect timeless(send("ann", "LEAVE ANN1")) == "BLOCKED ANN1 T BOB1\nOK"
    expect timeless(heard_so_far("bob")) == "MOVE 1 BOB1 turn 1 for ANN1 at T"
    expect send("bob", "CAN BOB1") == "OK"
    for (line, to_ann, to_bob) in [
      ("OUT BOB1", "CLEAR ANN1 T", "OUTSIDE BOB1 bob\nUPDATE 1 BOB1 stay out for ANN1 at T"),
      ("GONE ANN1", "GONE ANN1", "RELEASE 1"),
      ("PARK BOB1 a1 bob", "", "PARKED BOB1 a1 bob"),
    ] {
      expect send("desk", line) == "OK"
      expect timeless(heard_so_far("ann")) == to_ann and timeless(heard_so_far("bob")) == to_bob
    }
  })
}

test "a refusal moves the request to the other aisle, until it runs out" {
  with_broker(() => {
    fill_garage()
    for name in ["ann", "bob", "cy"] { _ = subscribe(name) }
    expect timeless(send("ann", "LEAVE ANN1")) == "BLOCKED ANN1 T BOB1\nOK"
    expect timeless(heard_within_a_second("bob")) == "MOVE 1 BOB1 turn 1 for ANN1 at T"
    expect heard_within_a_second("cy") == ""

    expect timeless(send("bob", "CANT BOB1 1")) == "AWAY BOB1 T\nRELEASE 1\nOK"
    expect timeless(heard_within_a_second("cy")) == "MOVE 1 CY1 turn 1 for ANN1 at T"
    expect timeless(heard_within_a_second("ann")) == "BLOCKED ANN1 T CY1 V"

    wait(1m)
    expect timeless(heard_within_a_second("bob")) == "BACK BOB1\nMOVE 2 BOB1 turn 1 for ANN1 at T"
    expect heard_within_a_second("cy") == "RELEASE 1"
  })
}

test "the broker asks ahead of a departure, and gives up on a silent driver, by the clock" {
  with_broker(() => {
    fill_garage()
    for name in ["bob", "cy"] { _ = subscribe(name) }
    expect send("desk", "LEAVE ANN1 6") == "OK"
    wait(50s)
    expect heard_within_a_second("bob") == ""
    wait(15s)
    expect timeless(heard_within_a_second("bob")) == "MOVE 1 BOB1 turn 1 for ANN1 at T"
    wait(105s)
    expect heard_within_a_second("cy") == ""
    wait(15s)
    expect heard_within_a_second("bob") == "RELEASE 1"
    expect timeless(heard_within_a_second("cy")) == "MOVE 1 CY1 turn 1 for ANN1 at T"
  })
}

test "by default, a departure is due five minutes ahead, and takes in those five minutes later" {
  with_garage(fork, in_the_fork, () => {
    expect heard_after("desk", "LEAVE CY1 10")["cy"] == "PLANNED CY1 T"
    first = heard_after("desk", "LEAVE ANN1 4")
    expect first["ann"] == "BLOCKED ANN1 T BOB1" and first["cy"] == ""
    second = heard_after("desk", "LEAVE CY1 8")
    expect second["cy"] == "BLOCKED CY1 T BOB1" and second["bob"] == ""
  })
}

test "--notice says when a departure is due, and --window which others share its batch" {
  with_garage(fork, in_the_fork, "--notice 20m --window 1m", () => {
    expect heard_after("desk", "LEAVE ANN1 20")["ann"] == "BLOCKED ANN1 T BOB1"
    expect heard_after("desk", "LEAVE CY1 22")["cy"] == "PLANNED CY1 T"
    put_off = heard_after("desk", "LEAVE ANN1 31")
    expect put_off["ann"] == "PLANNED ANN1 T" and put_off["bob"] == "RELEASE 1"
  })
}

// ## Races

test "when two drivers leave at once, the one who blocks them both gets one request" {
  with_broker(() => {
    fill_garage()
    expect send("desk", "PARK CY2 s2 cy") == "OK"
    for name in ["ann", "bob", "cy"] { _ = subscribe(name) }
    _ = simulate(
      only: [],
      () => tasks.all(() => send("ann", "LEAVE ANN1"), () => send("cy", "LEAVE CY2")),
    )
    lines = heard_within_a_second("bob").lines().map(line => Text(line))
    expect lines[0].starts_with("MOVE 1 BOB1 turn 1")
    expect lines[1..].all(line => line.starts_with("UPDATE 1 BOB1 turn 1"))
  })
}

test "a refusal that races with a departure leaves the request with the other aisle" {
  with_broker(() => {
    fill_garage()
    for name in ["ann", "bob", "cy"] { _ = subscribe(name) }
    delay = each(0ms, 20ms)  // With no delay, both are saved before Bob hears of either.
    (_, reply) = simulate(
      only: [],
      () => tasks.all(
        () => send("ann", "LEAVE ANN1"),
        () => {
          wait(delay)
          send("bob", "CANT BOB1")
        },
      ),
    )
    heard = reply + heard_within_a_second("bob")
    if heard.contains("MOVE 1") { expect heard.contains("RELEASE 1") }
    expect timeless(heard_within_a_second("cy")) == "MOVE 1 CY1 turn 1 for ANN1 at T"
  })
}

// ## Restarts and faults

test "a driver who was offline through a power failure is asked, and later released" {
  with_broker(() => {
    fill_garage()
    expect send("desk", "LEAVE ANN1") == "OK"
    power_loss()
    start([])
    expect timeless(subscribe("bob")) == "PARKED BOB1 a1 bob\nMOVE 1 BOB1 turn 1 for ANN1 at T\nOK"
    close("bob")

    sign_in("ann")
    expect send("ann", "STAY ANN1") == "OK"
    power_loss()
    start([])
    expect subscribe("bob") == "PARKED BOB1 a1 bob\nRELEASE 1\nOK"
  })
}

test "a restart with new lanes brings the saved plan up to date" {
  with_broker(() => {
    fill_garage()
    expect send("desk", "LEAVE ANN1") == "OK"
    write_file("garage.txt", "{two_aisles}\ns1 exit")
    start([])
    expect subscribe("bob") == "PARKED BOB1 a1 bob\nRELEASE 1\nOK"
  })
}

// This runs many times, each with a different fault: a crash, a power loss, a full disk or a failed
// sync, at each write and sync in turn.
test "whatever fails, a departure and its requests are saved together, and kept once confirmed" {
  with_broker(() => {
    fill_garage()
    reply = simulate(() => send("desk", "LEAVE ANN1"))
    wait(10s)  // A slow save can outlast its connection, and mustn't land between the two reads.
    is_leaving = subscribe("ann").contains("BLOCKED ANN1")
    expect subscribe("bob").contains("MOVE 1 BOB1") == is_leaving
    expect is_leaving or reply != "OK"
  })
}

test "a request that falls due while the disk is full goes out once there's room" {
  with_broker(() => {
    fill_garage()
    _ = subscribe("bob")
    expect send("desk", "LEAVE ANN1 6") == "OK"
    set_disk_fault(:full)
    expect send("desk", "STAY ANN1") == "ERR down"
    wait(70s)
    expect heard_within_a_second("bob") == ""
    set_disk_fault(:ok)
    wait(10s)
    expect timeless(heard_within_a_second("bob")) == "MOVE 1 BOB1 turn 1 for ANN1 at T"
  })
}
