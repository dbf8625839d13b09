// Drivers who don't answer, or don't come.
import server/scenarios { start, wait }
import ../main { with_broker }
import ./clients {
  command, desk_hears_at, expect_quiet_for, heard_after, heard_so_far, heard_within_a_second,
  reconnect, send, server_time, skip_notices, subscribe, timeless,
}
import ./garages { ann_leaves, fill_garage, on_the_ring, ring, with_four_drivers, with_garage }

with scenarios

// ## Their grace

test "a driver who says CAN and never comes is given up on after ten minutes" {
  with_broker(() => {
    fill_garage()
    for name in ["ann", "bob"] { _ = subscribe(name) }
    expect timeless(send("ann", "LEAVE ANN1")) == "BLOCKED ANN1 T BOB1\nOK"
    expect timeless(send("bob", "CAN BOB1")) == "MOVE 1 BOB1 turn 1 for ANN1 at T\nOK"
    wait(10m - 2s)
    expect heard_within_a_second("ann") == ""
    wait(3s)
    expect timeless(heard_within_a_second("ann")) == "BLOCKED ANN1 T CY1 V"
  })
}

fn expect_long_aisle_at(due: Moment, departure: Str) {
  skip_notices()
  expect desk_hears_at(due).has("DRIVER bob SILENT")
  expect heard_so_far("bob") == "RELEASE 1"
  expect heard_so_far("ann") == "BLOCKED ANN1 {departure} CY1 DI1"
  expect heard_so_far("cy") == "MOVE 1 CY1 turn 1 for ANN1 at {departure}"
  expect heard_so_far("di") == "MOVE 1 DI1 turn 2 after CY1 for ANN1 at {departure}"
}

test "another route is tried when the grace runs out" {
  with_four_drivers(1h, () => {
    departure = ann_leaves("")
    expect_long_aisle_at(command("bob", "CAN BOB1") + 4s, departure)
  })
}

test "another CAN starts the grace again, without telling the desk anything new" {
  with_four_drivers(1h, () => {
    departure = ann_leaves("")
    first = command("bob", "CAN BOB1")
    skip_notices()
    wait(first + 3s - server_time())
    expect send(each("bob", "desk"), "CAN BOB1") == "OK"
    expect heard_so_far("desk") == ""
    expect_long_aisle_at(first + 7s, departure)
  })
}

test "parking a car doesn't start the grace again" {
  with_four_drivers(1h, () => {
    departure = ann_leaves("")
    first = command("bob", "CAN BOB1")
    wait(first + 3s - server_time())
    _ = command("desk", each("PARK BOB1 a1 bob", "PARK VAN s2"))
    expect_long_aisle_at(first + 4s, departure)
  })
}

test "a driver whose grace has run out is still asked if there's no other route" {
  with_four_drivers(1h, () => {
    _ = command("cy", "CANT CY1")
    _ = ann_leaves("")
    first = command("bob", "CAN BOB1")
    skip_notices()
    expect desk_hears_at(first + 4s) == ["DRIVER bob SILENT"]
    expect heard_so_far("ann") == "" and heard_so_far("bob") == ""

    second = command("bob", "CAN BOB1")
    expect heard_so_far("desk") == "DRIVER bob COMING"
    expect desk_hears_at(second + 4s) == ["DRIVER bob SILENT"]
    expect timeless(send("bob", "SUBSCRIBE")).ends_with("MOVE 1 BOB1 turn 1 for ANN1 at T\nOK")
  })
}

test "waiting for a turn and staying out don't count against a driver" {
  with_four_drivers(1h, () => {
    _ = command("bob", "CANT BOB1")
    _ = ann_leaves("")
    _ = command("di", "CAN DI1")
    expect heard_so_far("desk").ends_with("DRIVER di COMING")
    wait(8s)
    expect heard_so_far("desk") == ""

    expect desk_hears_at(command("desk", "OUT CY1") + 4s) == ["DRIVER di SILENT"]
    wait(20m, jumps: 10)
    expect heard_so_far("desk") == ""
    expect send("desk", "SUBSCRIBE").contains("DRIVER cy COMING")
  })
}

test "being asked early doesn't count against a driver" {
  with_four_drivers(1h, () => {
    announced = server_time()
    departure = ann_leaves("1")
    _ = command("bob", "CAN BOB1")
    expect_long_aisle_at(announced + 64s, departure)
  })
}

// ## Routes round them

// Ann and Dee are both leaving, and Dee's only way out is past Bob.
fn with_both_behind_bob(flags: Str, scene: fn()) {
  with_garage("{ring}\na1 t1", on_the_ring + ["PARK DEE1 t1 dee"], flags, () => {
    expect heard_after("desk", "LEAVE ANN1")["ann"] == "BLOCKED ANN1 T BOB1"
    expect heard_after("desk", "LEAVE DEE1")["dee"] == "BLOCKED DEE1 T BOB1"
    scene()
  })
}

test "a driver goes round one who never comes, even if somebody else has to wait for him" {
  with_both_behind_bob("--patience 1h --grace 2s", () => {
    answered = command("bob", "CAN BOB1")
    skip_notices()
    expect desk_hears_at(answered + 2s).has("DRIVER bob SILENT")
    expect timeless(heard_so_far("ann")) == "BLOCKED ANN1 T CY1"
    expect timeless(heard_so_far("cy")) == "MOVE 1 CY1 turn 1 for ANN1 at T"
    expect heard_so_far("dee") == ""
    expect timeless(heard_so_far("bob")) == "UPDATE 1 BOB1 turn 1 for DEE1 at T"

    before = send("desk", "SUBSCRIBE")
    start([])
    expect reconnect("desk") == before
    expect timeless(reconnect("cy")).ends_with("MOVE 1 CY1 turn 1 for ANN1 at T\nOK")
    expect timeless(reconnect("bob")).ends_with("MOVE 1 BOB1 turn 1 for DEE1 at T\nOK")
  })
}

test "another's departure doesn't put a driver back behind one who is silent" {
  with_both_behind_bob("--patience 2s", () => {
    wait(3s)
    expect timeless(heard_so_far("ann")) == "BLOCKED ANN1 T CY1"
    _ = command("cy", "CAN CY1")
    skip_notices()
    stayed = heard_after("desk", "STAY DEE1")
    expect stayed["bob"] == "RELEASE 1"
    left = heard_after("desk", "LEAVE DEE1")
    expect left["dee"] == "BLOCKED DEE1 T BOB1"
      and left["bob"] == "MOVE 2 BOB1 turn 1 for DEE1 at T"
    wait(5s)
    for name in ["ann", "cy"] { expect stayed[name] + left[name] + heard_so_far(name) == "" }
    expect heard_after("desk", "OUT CY1")["ann"] == "CLEAR ANN1 T"
  })
}

// ## Trying them again

// Eve's departure keeps the batch open, and with it the drivers' silence.
const eve_leaves: List<Text> = ["PARK EVE1 z eve", "LEAVE EVE1"]

test "a driver who missed somebody else's request is tried when mine falls silent" {
  commands = on_the_ring + ["PARK DEE1 t1 dee"] + eve_leaves
  with_garage("{ring}\nb1 t1\nexit z", commands, "--patience 2s --grace 2s", () => {
    _ = command("desk", "LEAVE DEE1")
    wait(3s)
    expect timeless(heard_so_far("desk")) == "DRIVER cy SILENT"
    for line in ["STAY DEE1", "GONE CY1", "PARK CY1 b1 cy"] { _ = command("desk", line) }
    expect heard_after("desk", "LEAVE ANN1")["ann"] == "BLOCKED ANN1 T BOB1"
    answered = command("bob", "CAN BOB1")
    skip_notices()
    expect desk_hears_at(answered + 2s).has("DRIVER bob SILENT")
    expect timeless(heard_so_far("ann")) == "BLOCKED ANN1 T CY1"
    expect timeless(heard_so_far("cy")) == "MOVE 2 CY1 turn 1 for ANN1 at T"
    expect timeless(heard_so_far("bob")) == "RELEASE 1"
  })
}

// Bob and Cy have both fallen silent. Ann has then left anew, so Bob has just been asked again.
fn with_bob_tried_again(scene: fn(Moment)) {
  with_garage("{ring}\nexit z", on_the_ring + eve_leaves, "--patience 2s", () => {
    _ = command("desk", "LEAVE ANN1")
    wait(7s)
    expect ["bob", "cy"].all(name => send("desk", "SUBSCRIBE").contains("DRIVER {name} SILENT"))
    _ = command("desk", "STAY ANN1")
    skip_notices()
    asked_at = server_time()
    heard = heard_after("desk", "LEAVE ANN1")
    expect heard["ann"] == "BLOCKED ANN1 T BOB1"
    expect heard["bob"] == "MOVE 2 BOB1 turn 1 for ANN1 at T"
    scene(asked_at)
  })
}

test "a new departure tries each of two silent drivers once, and then the list stays as it is" {
  with_bob_tried_again(asked_at => {
    expect desk_hears_at(asked_at + 2s).map(line => timeless(line)) == ["BLOCKED ANN1 T CY1"]
    expect timeless(heard_so_far("ann")) == "BLOCKED ANN1 T CY1"
    expect timeless(heard_so_far("cy")) == "MOVE 2 CY1 turn 1 for ANN1 at T"
    skip_notices()
    expect_quiet_for(10s)
  })
}

test "a driver who is tried again and says CAN is waited for" {
  with_bob_tried_again(_ => {
    expect heard_after("bob", "CAN BOB1")["desk"] == "DRIVER bob COMING"
    expect_quiet_for(4s)
    moved = heard_after("desk", "OUT BOB1")
    expect moved["ann"] == "CLEAR ANN1 T"
    expect moved["bob"] == "OUTSIDE BOB1 bob\nUPDATE 2 BOB1 stay out for ANN1 at T"
  })
}

test "a driver who is tried again and says CANT is no longer silent, and is preferred once back" {
  with_bob_tried_again(_ => {
    refused = heard_after("bob", "CANT BOB1")
    expect refused["desk"] == "BLOCKED ANN1 T CY1\nAWAY BOB1 T\nDRIVER bob IDLE"
    expect refused["ann"] == "BLOCKED ANN1 T CY1"
    expect refused["bob"] == "AWAY BOB1 T\nRELEASE 2"
    expect refused["cy"] == "MOVE 2 CY1 turn 1 for ANN1 at T"
    expect_quiet_for(4s)

    back = heard_after("bob", "CAN BOB1")
    expect back["desk"] == "BLOCKED ANN1 T BOB1\nBACK BOB1\nDRIVER bob ASKED"
    expect back["ann"] == "BLOCKED ANN1 T BOB1"
    expect back["bob"] == "BACK BOB1\nMOVE 3 BOB1 turn 1 for ANN1 at T"
    expect back["cy"] == "RELEASE 2"
  })
}
