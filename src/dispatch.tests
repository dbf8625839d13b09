import ./answers { Answer }
import ./helpers { Broker, broker_with, grace }

const aisle = "exit a1 a2 a3 a4"

test "a departing driver follows the cars in their way as they go and come" {
  var broker = broker_with(aisle, ["A a4 ann", "B a3 bob", "C a1 cy"])
  broker.run("ann", "LEAVE A")
  expect broker.heard("ann") == "BLOCKED A 00:00:00 C B"
  broker.run("desk", "OUT C")
  expect broker.heard("ann") == "BLOCKED A 00:00:00 B"
  broker.run("desk", "PARK V a2")
  expect broker.heard("ann") == "BLOCKED A 00:00:00 V B"
  for line in ["GONE V", "OUT B"] { broker.run("desk", line) }
  expect broker.heard("ann") == "CLEAR A 00:00:00"
  broker.run("desk", "GONE A")
  expect broker.heard("ann") == "GONE A"
}

test "a departure follows its car to another place, but not to another driver" {
  var broker = broker_with(aisle, ["A a4 ann", "B a2 bob"])
  broker.run("ann", "LEAVE A")
  broker.run("desk", "OUT A")
  expect broker.heard("ann") == "OUTSIDE A ann\nCLEAR A 00:00:00"
  broker.run("desk", "PARK A a3 ann KEYS")
  expect broker.heard("ann") == "PARKED A a3 ann KEYS\nBLOCKED A 00:00:00 B"
  broker.run("desk", "PARK A a3 cy")
  expect broker.heard("cy") == "PARKED A a3 cy"
}

test "a departure can be called off" {
  var broker = broker_with(aisle, ["A a4 ann"])
  broker.run("desk", "LEAVE A")
  expect broker.heard("ann") == "CLEAR A 00:00:00"
  broker.run("ann", "STAY A")
  expect broker.heard("ann") == "STAYING A"
}

test "a departure never runs out" {
  var broker = broker_with(aisle, ["A a2 ann", "B a1 bob"])
  for line in ["LEAVE A", "OUT B"] { broker.run("desk", line) }
  broker.wait(24h * 365)
  broker.run("desk", "PARK V a4")
  expect broker.heard("ann") == "CLEAR A 00:00:00"
  expect broker.heard("bob") == "OUTSIDE B bob\nMOVE 1 B stay out for A at 00:00:00"
}

test "a driver can't speak for another car, or find out whether it's here" {
  var broker = broker_with(aisle, ["A a4 ann", "V a1"])
  expect broker.run("bob", "{each("LEAVE", "STAY")} {each("A", "V", "NOWHERE")}") fails :no_such_car
}

// ## Requests

// The bay s has two ways out.
const two_lanes = "exit a1 a2 s b2 b1 exit"

test "just the drivers in the way are asked, and each is told when it's their turn" {
  var broker = broker_with(aisle, ["A a3 ann", "B a2 bob", "C a1 cy", "D a4 dee"])
  broker.run("ann", "LEAVE A")
  expect broker.heard("cy") == "MOVE 1 C turn 1 for A at 00:00:00"
  expect broker.heard("bob") == "MOVE 1 B turn 2 after C for A at 00:00:00"
  expect broker.heard("dee") == ""
  expect broker.heard("desk") == "BLOCKED A 00:00:00 C B\nDRIVER bob ASKED\nDRIVER cy ASKED"

  broker.run("desk", "GONE C")
  expect broker.heard("cy") == "GONE C\nRELEASE 1"
  expect broker.heard("bob") == "UPDATE 1 B turn 1 for A at 00:00:00"
}

test "the attendants are asked for a visitor's car, and for one whose keys they hold" {
  var broker = broker_with(aisle, ["A a3 ann", "B a2 bob KEYS", "V a1"])
  broker.run("ann", "LEAVE A")
  expect broker.heard("bob") == ""
  expect broker.heard("desk").lines()[1]
    == "MOVE 1 V turn 1 for A at 00:00:00, B turn 2 after V for A at 00:00:00"
}

test "a request goes with the keys" {
  var broker = broker_with(aisle, ["A a3 ann", "B a2 bob"])
  broker.run("ann", "LEAVE A")
  for name in ["bob", "desk"] { _ = broker.heard(name) }
  broker.run("desk", "PARK B a2 bob KEYS")
  expect broker.heard("bob") == "PARKED B a2 bob KEYS\nRELEASE 1"
  expect broker.heard("desk")
    == "PARKED B a2 bob KEYS\nMOVE 1 B turn 1 for A at 00:00:00\nDRIVER bob IDLE"
}

test "a driver who blocks several departures gets one request, until the last is over" {
  var broker = broker_with("exit a1 s1\na1 s2", ["A s1 ann", "C s2 cy", "B a1 bob"])
  broker.run("cy", "LEAVE C")
  expect broker.heard("bob") == "MOVE 1 B turn 1 for C at 00:00:00"
  broker.now += 30s
  broker.run("ann", "LEAVE A")
  expect broker.heard("bob") == ""
  broker.run("cy", "STAY C")
  expect broker.heard("bob") == "UPDATE 1 B turn 1 for A at 00:00:30"
  broker.run("ann", "STAY A")
  expect broker.heard("bob") == "RELEASE 1"
}

test "a driver with a car in each of two ways gets one request for both" {
  var broker =
    broker_with("exit a1 s1\nexit b1 s2", ["A s1 ann", "C s2 cy", "B1 a1 bob", "B2 b1 bob"])
  broker.run("ann", "LEAVE A")
  broker.run("cy", "LEAVE C")
  expect broker.heard("bob") == "MOVE 1 B1 turn 1 for A at 00:00:00, B2 turn 1 for C at 00:00:00"
}

test "a driver is released for a better route, but not for one that's only as good" {
  var broker = broker_with(two_lanes, ["A s ann", "B b1 bob", "C a1 cy", "D a2 dee"])
  broker.run("ann", "LEAVE A")
  expect broker.heard("bob") == "MOVE 1 B turn 1 for A at 00:00:00"
  broker.run("desk", "GONE D")
  expect broker.heard("bob") == ""
  broker.run("desk", "GONE C")
  expect broker.heard("bob") == "RELEASE 1"
}

test "a driver who missed the end of one request hears of it before the next" {
  var broker = broker_with(aisle, ["A a2 ann", "B a1 bob"])
  broker.run("ann", "LEAVE A")
  _ = broker.heard("bob")
  for line in ["STAY A", "LEAVE A"] { broker.run("ann", line) }
  expect broker.heard("bob") == "RELEASE 1\nMOVE 2 B turn 1 for A at 00:00:00"
}

test "a driver who has moved is kept out until every departure has passed their place" {
  var broker = broker_with("exit a1 s1\na1 s2", ["A s1 ann", "C s2 cy", "B a1 bob"])
  broker.run("ann", "LEAVE A")
  broker.run("cy", "LEAVE C")
  _ = broker.heard("bob")
  broker.run("desk", "OUT B")
  expect broker.heard("bob") == "OUTSIDE B bob\nUPDATE 1 B stay out for A at 00:00:00"
  broker.run("desk", "GONE A")
  expect broker.heard("bob") == "UPDATE 1 B stay out for C at 00:00:00"

  // Coming back too soon doesn't start a second request.
  broker.run("desk", "PARK B a1 bob")
  expect broker.heard("bob") == "PARKED B a1 bob\nUPDATE 1 B turn 1 for C at 00:00:00"
  for line in ["OUT B", "GONE C"] { broker.run("desk", line) }
  expect broker.heard("bob") == "OUTSIDE B bob\nRELEASE 1"
}

test "a driver who is waiting outside is released once the way no longer crosses their place" {
  var broker = broker_with(two_lanes, ["A s ann", "B b1 bob", "C a1 cy", "D a2 dee"])
  broker.run("ann", "LEAVE A")
  broker.run("desk", "OUT B")
  _ = broker.heard("bob")
  for line in ["GONE C", "GONE D"] { broker.run("desk", line) }
  expect broker.heard("bob") == "RELEASE 1"
}

test "a car that's found another place is released at once" {
  var broker = broker_with(aisle, ["A a2 ann", "B a1 bob"])
  broker.run("ann", "LEAVE A")
  _ = broker.heard("bob")
  broker.run("desk", "PARK B a4 bob")
  expect broker.heard("bob") == "PARKED B a4 bob\nRELEASE 1"
}

// ## People who can't come

test "another route is tried when someone can't come, and the rest of the first is released" {
  var broker = broker_with("exit a1 a2 s b3 b2 b1 exit", [
    "A s ann", "B a1 bob", "C a2 cy", "D b1 dee", "E b2 eve", "V b3",
  ])
  broker.run("ann", "LEAVE A")
  for name in ["ann", "bob", "cy"] { _ = broker.heard(name) }
  broker.run("bob", "CANT B")
  expect broker.heard("ann") == "BLOCKED A 00:00:00 D E V"
  expect broker.heard("bob") == "AWAY B 00:30:00\nRELEASE 1"
  expect broker.heard("cy") == "RELEASE 1"
  expect broker.heard("dee") == "MOVE 1 D turn 1 for A at 00:00:00"
}

test "a driver with no other route is stuck until the blocker is back, or hands over the keys" {
  var broker = broker_with(aisle, ["A a3 ann", "B a2 bob", "C a1 cy"])
  broker.run("bob", "CANT B 10")
  broker.run("ann", "LEAVE A")
  broker.wait(599s)
  expect broker.heard("ann") == "STUCK A 00:00:00"
  expect broker.heard("cy") == ""  // It would do no good for C to move.

  match each(0..3) {
    0 => broker.wait(1s)
    1 => broker.run("bob", "CAN B")
    else => broker.run("desk", "PARK B a2 bob KEYS")
  }

  expect broker.heard("ann") == "BLOCKED A 00:00:00 C B"
}

test "a driver's refusal covers all the cars whose keys they hold" {
  var broker = broker_with(aisle, ["B1 a1 bob", "B2 a2 bob", "B3 a3 bob KEYS"])
  broker.run(each("bob", "desk"), "CANT B1 5")
  expect broker.heard("bob") == "AWAY B1 00:05:00\nAWAY B2 00:05:00"
}

test "a driver's refusal doesn't cover a car whose keys they get later" {
  var broker = broker_with(aisle, ["A a2 ann", "B1 a3 bob", "B2 a4 bob KEYS"])
  broker.run("bob", "CANT B1")
  plate = each("B2", "B3")
  broker.run("desk", "PARK {plate} a1 bob")
  broker.run("ann", "LEAVE A")
  expect broker.heard("ann") == "BLOCKED A 00:00:00 {plate}"
}

test "only the attendants answer for a car whose keys they hold" {
  var broker = broker_with(aisle, ["B a1 bob KEYS", "V a2"])
  expect broker.run("bob", "CANT B") fails :not_allowed
  expect broker.run("cy", "CANT B") fails :no_such_car
  broker.run("desk", "CANT B 5")
  expect broker.heard("desk") == "AWAY B 00:05:00"
}

// ## Later departures

test "nobody is asked until five minutes before a departure" {
  var broker = broker_with(aisle, ["A a2 ann", "B a1 bob"])
  broker.run("ann", "LEAVE A 60")
  broker.wait(55m - 1s)
  expect broker.heard("ann") == "PLANNED A 01:00:00"
  expect broker.heard("bob") == ""
  broker.wait(1s)
  expect broker.heard("bob") == "MOVE 1 B turn 1 for A at 01:00:00"

  broker.run("ann", "LEAVE A 60")
  expect broker.heard("bob") == "RELEASE 1"
}

test "departures that are close in time share a route, and those that aren't don't" {
  // Ann and Cy each have a lane with one car, and Bob's car alone would free them both.
  var broker = broker_with("exit a1 s1 hub s2 b1 exit\nexit hub", [
    "A s1 ann", "C s2 cy", "D a1 dee", "E b1 eve", "B hub bob",
  ])
  is_close = each(true, false)
  broker.run("ann", "LEAVE A 10")
  broker.run("cy", "LEAVE C {if is_close { 13 } else { 14 }}")
  broker.wait(5m)
  if is_close {
    expect broker.heard("bob") == "MOVE 1 B turn 1 for A at 00:10:00"
    expect broker.heard("cy") == "BLOCKED C 00:13:00 B"
    expect broker.heard("dee") == "" and broker.heard("eve") == ""
  } else {
    expect broker.heard("dee") == "MOVE 1 D turn 1 for A at 00:10:00"
    expect broker.heard("cy") == "PLANNED C 00:14:00"
  }
}

test "a departure that joined the batch early stays in it after the first has gone" {
  var broker = broker_with("exit a1 s1\na1 s2", ["A s1 ann", "C s2 cy", "B a1 bob"])
  broker.run("ann", "LEAVE A 5")
  broker.run("cy", "LEAVE C 8")
  _ = broker.heard("bob")
  for line in ["OUT B", "GONE A"] { broker.run("desk", line) }
  expect broker.heard("bob") == "OUTSIDE B bob\nUPDATE 1 B stay out for C at 00:08:00"
}

test "a driver who is leaving a little later is asked to go first" {
  var broker = broker_with(aisle, ["A a2 ann", "B a1 bob"])
  broker.run("bob", "LEAVE B 3")
  broker.run("ann", "LEAVE A")
  expect broker.heard("bob") == "CLEAR B 00:03:00\nMOVE 1 B turn 1 for A at 00:00:00"
}

test "minutes have to be a whole number, for a day at most" {
  var broker = broker_with(aisle, ["A a2 ann"])
  broker.run("ann", "LEAVE A 1440")
  expect broker.run("ann", "CANT A 0") fails :bad_arguments
  minutes = each("1441", "-1", "1.5", "99999999999999999999")
  expect broker.run("ann", "{each("LEAVE", "CANT")} A {minutes}") fails :bad_arguments
}

// ## People who don't answer

// Ann is leaving, and Bob has just been asked. Her other way is past Cy and a visitor.
fn waiting_for_bob() -> Broker {
  var broker = broker_with(two_lanes, ["A s ann", "B a1 bob", "C b1 cy", "V b2"])
  broker.run("ann", "LEAVE A")
  for name in ["ann", "bob", "desk"] { _ = broker.heard(name) }
  broker
}

test "another route is tried after two minutes of silence, which is forgotten with the batch" {
  var broker = waiting_for_bob()
  broker.wait(119s)
  expect broker.heard("ann") == ""
  broker.wait(1s)
  expect broker.heard("ann") == "BLOCKED A 00:00:00 C V"
  expect broker.heard("bob") == "RELEASE 1"
  expect broker.heard("desk").ends_with("DRIVER bob SILENT\nDRIVER cy ASKED")

  for line in ["STAY A", "LEAVE A"] { broker.run("ann", line) }
  expect broker.heard("ann") == "BLOCKED A 00:02:00 B"
}

test "a driver who has answered keeps their request for the grace, and for good once out" {
  var broker = waiting_for_bob()
  (name, line, time) =
    each(("bob", "CAN B", grace - 1ms), ("desk", "CAN B", grace - 1ms), ("desk", "OUT B", 1h))
  broker.run(name, line)
  broker.wait(time)
  expect broker.heard("desk").ends_with("DRIVER bob COMING")
  expect broker.heard("cy") == ""
}

test "OUT for a car that's outside already makes a driver who is asked or silent count as coming" {
  var broker = broker_with(aisle, ["A a3 ann", "B1 a1 bob", "B2 a4 bob"])
  (outside, again) = each(("OUT B2", "OUT B2"), ("ARRIVE B3 bob", "OUT B3"))
  for line in [outside, "CANT B1 1", "LEAVE A"] { broker.run("desk", line) }
  broker.wait(1m)
  (time, answer) = each((0s, "ASKED"), (helpers.patience, "SILENT"))
  broker.wait(time)
  expect broker.heard("desk").ends_with("DRIVER bob {answer}")
  broker.run("desk", again)
  expect broker.heard("desk") == "DRIVER bob COMING"
}

// Bob has two cars in Ann's only way, and a third elsewhere. He said CAN two minutes ago.
fn bob_is_late() -> Broker {
  var broker = broker_with(aisle, ["A a3 ann", "B1 a1 bob", "B2 a2 bob", "B3 a4 bob"])
  for line in ["OUT B3", "LEAVE A", "CAN B1"] { broker.run("desk", line) }
  broker.wait(2m)
  broker
}

// Expects Bob to fall silent after exactly this long.
fn Broker.expect_silence_in(edit self, time: Duration) {
  @wait(time - 1ms)
  expect not @heard("desk").contains("SILENT")
  @wait(1ms)
  expect @heard("desk") == "DRIVER bob SILENT"
}

test "a driver gets their grace again when one of their cars drives out, but not for other news" {
  var broker = bob_is_late()
  (line, time_left) = each(
    ("OUT B1", grace),
    ("OUT B2", grace),
    ("OUT B3", grace - 2m),  // It was outside already.
    ("GONE B1", grace - 2m),
    ("PARK B1 a1 bob", grace - 2m),
    ("LEAVE A", grace - 2m),
    ("LEAVE B2", grace - 2m),
  )
  broker.run("desk", line)
  broker.expect_silence_in(time_left)
}

test "the grace starts from nothing after a break in it" {
  var broker = bob_is_late()
  if each(true, false) {
    broker.run("ann", "LEAVE A 4")
    broker.wait(4m)
  } else {
    broker.run("desk", "PARK B1 a1 bob KEYS")  // The attendants go first, and aren't timed.
    broker.wait(1h)
    broker.run("desk", "OUT B1")
  }

  broker.expect_silence_in(grace)
}

test "a driver who refused while one car was outside has to answer again for the other" {
  var broker = broker_with("exit a1 s1\nexit b1 s2 c2 c1 exit", [
    "A s1 ann", "B1 a1 bob", "C s2 cy", "B2 b1 bob", "V1 c1", "V2 c2",
  ])
  for line in ["LEAVE A", "LEAVE C", "OUT B1"] { broker.run("desk", line) }
  broker.run("bob", "CANT B2 5")
  broker.wait(5m)
  expect broker.heard("cy") == "BLOCKED C 00:00:00 B2"
  broker.wait(2m)
  expect broker.heard("cy") == "BLOCKED C 00:00:00 V1 V2"
}

test "a silent driver is still asked if there's no other route" {
  var broker = waiting_for_bob()
  broker.run("desk", "CANT V")
  broker.wait(10m)
  expect broker.heard("ann") == "" and broker.heard("bob") == ""
}

test "when nobody answers, the plan settles down" {
  var broker = waiting_for_bob()
  for _ in 0..2 { broker.wait(2m) }
  expect broker.heard("bob") == "RELEASE 1\nMOVE 2 B turn 1 for A at 00:00:00"
  expect not is_due(broker.state, broker.garage.timing, broker.now + 24h)
}

test "of two silent drivers, the one who is leaving anyway is asked" {
  var broker = broker_with("exit a1 s b1 exit", ["A s ann", "B a1 bob", "C b1 cy"])
  broker.run("bob", "LEAVE B 5")
  broker.run("ann", "LEAVE A")
  broker.wait(2m)
  expect broker.heard("ann") == "BLOCKED A 00:00:00 C"
  broker.wait(2m)
  expect broker.heard("ann") == "BLOCKED A 00:00:00 B"
}

// Ann has just left again, behind Bob. He and Cy both fell silent in a batch that's still open.
fn trying_bob_again() -> Broker {
  var broker = broker_with("exit a1 s b1 exit\nexit z", ["A s ann", "B a1 bob", "C b1 cy", "E z"])
  for line in ["LEAVE E", "LEAVE A"] { broker.run("desk", line) }
  for _ in 0..2 { broker.wait(2m) }
  for line in ["STAY A", "LEAVE A"] { broker.run("ann", line) }
  expect broker.heard("ann") == "BLOCKED A 00:04:00 B"
  broker
}

test "a silent driver who is tried again has their whole patience, and all of it after an outage" {
  var broker = trying_bob_again()
  if each(true, false) {
    broker.wait(1m)
    broker.restart(1h)
  }

  broker.wait(1m)
  broker.run("desk", "STAY B")
  broker.wait(1m - 1ms)
  expect broker.heard("ann") == ""
  broker.wait(1ms)
  expect broker.heard("ann") == "BLOCKED A 00:04:00 C"
}

test "drivers who were saved as silent before there were times are each tried once more" {
  var broker = trying_bob_again()
  names: List<Name> = ["bob", "cy"]
  for name in names { broker.state.answers.put(name, Answer.upgrade(:silent)) }
  _ = broker.state.cars.update("A", car => {
    if edit car.departure is some(departure) { departure.joined = none }
  })

  broker.restart(1h)
  expect broker.heard("ann") == ""
  broker.wait(2m)
  expect broker.heard("ann") == "BLOCKED A 00:04:00 C"
  broker.wait(2m)
  expect broker.heard("ann") == ""
  expect not is_due(broker.state, broker.garage.timing, broker.now + 24h)
}

test "a silent driver who turns up is preferred to one who is still silent" {
  var broker =
    broker_with("exit gate a1 s b1 gate", ["A s ann", "B a1 bob", "E1 gate eve", "E2 b1 eve"])
  broker.run("ann", "LEAVE A")
  broker.wait(2m)
  expect broker.heard("ann") == "BLOCKED A 00:00:00 E1 B"
  broker.run("desk", "OUT E1")
  expect broker.heard("ann") == "BLOCKED A 00:00:00 E2"
}

// ## Ways that have been cleared

// Ann at s1 can leave by a1 or b1, and Cy at s2 only by b1.
const fork = "exit a1 hub b1 exit\nhub s1\nb1 s2"
const around_ann: List<Text> = ["BOB1 a1 bob", "CY1 s2 cy", "DI1 b1 di"]

// Returns what each of the drivers has been told since the last call, leaving out where cars are.
fn Broker.heard_by_drivers(edit self) -> List<Text> {
  var lines = List<Text>()
  for name in ["ann", "bob", "cy", "di", "ed"] {
    for line in @heard(name).lines() {
      if line.cut(' ').0 is not "PARKED" | "OUTSIDE" | "GONE" { lines.push("{name}: {line}") }
    }
  }

  lines
}

// Bob moves for Ann, and half a minute passes.
fn Broker.clear_bob(edit self) {
  @run("ann", "LEAVE ANN1")
  @run("desk", "OUT BOB1")
  @wait(30s)
}

const di_is_asked_for_cy: List<Text> = [
  "cy: BLOCKED CY1 00:00:30 DI1",
  "di: MOVE 1 DI1 turn 1 for CY1 at 00:00:30",
]

// Bob is outside for Ann, and Di has been asked to move for Cy.
fn ann_clear_and_cy_blocked() -> Broker {
  var broker = broker_with(fork, around_ann + ["ANN1 s1 ann"])
  broker.clear_bob()
  broker.run("cy", "LEAVE CY1")
  _ = broker.heard_by_drivers()
  broker
}

test "a driver with an empty way stays clear when another's blocker is asked, in any batch" {
  var lanes = Text(fork), cars = around_ann + ["ANN1 s1 ann"]
  other_departures = each(0, 8)
  for i in 1..=other_departures {
    lanes.add("\nexit x{i} y{i}")
    cars.extend(["X{i} x{i}", "Y{i} y{i}"])
  }

  var broker = broker_with(lanes, cars)
  for i in 1..=other_departures { broker.run("desk", "LEAVE Y{i}") }
  broker.clear_bob()
  expect broker.heard_by_drivers()
    == ["ann: CLEAR ANN1 00:00:00", "bob: MOVE 1 BOB1 stay out for ANN1 at 00:00:00"]
  broker.run("cy", "LEAVE CY1")
  expect broker.heard_by_drivers() == di_is_asked_for_cy
}

test "a driver who stayed out for one departure is released when it has gone" {
  var broker = ann_clear_and_cy_blocked()
  broker.run("desk", "GONE ANN1")
  expect broker.heard_by_drivers() == ["bob: RELEASE 1"]
}

test "a refusal on another way doesn't disturb the one that's clear" {
  var broker = ann_clear_and_cy_blocked()
  broker.run("di", "CANT DI1")
  expect broker.heard_by_drivers()
    == ["cy: STUCK CY1 00:00:30", "di: AWAY DI1 00:30:30", "di: RELEASE 1"]
  broker.views.swap_remove("bob")  // He subscribes again.
  expect broker.heard_by_drivers() == ["bob: MOVE 1 BOB1 stay out for ANN1 at 00:00:00"]
}

test "a driver who is waiting outside is released when another empty way serves as well" {
  var broker = ann_clear_and_cy_blocked()
  broker.run("desk", "OUT DI1")
  expect broker.heard_by_drivers() == [
    "bob: RELEASE 1",
    "cy: CLEAR CY1 00:00:30",
    "di: UPDATE 1 DI1 stay out for ANN1 at 00:00:00",
  ]
}

// Di has driven out too. That serves both departures, so Bob has been released, but isn't back yet.
fn bob_on_his_way_back() -> Broker {
  var broker = ann_clear_and_cy_blocked()
  broker.run("desk", "OUT DI1")
  _ = broker.heard_by_drivers()
  broker
}

test "a driver isn't released in favor of a place that another is coming back to" {
  var broker = bob_on_his_way_back()
  broker.run("desk", "GONE CY1")
  expect broker.heard_by_drivers() == []
  broker.run("desk", "PARK BOB1 a1 bob")
  expect broker.heard_by_drivers() == []
}

test "a driver who is on the way back is asked to stay out if the batch needs their place again" {
  var broker = bob_on_his_way_back()
  broker.run("desk", "PARK DI1 b1 di")
  expect broker.heard_by_drivers() == [
    "bob: MOVE 2 BOB1 stay out for ANN1 at 00:00:00",
    "cy: BLOCKED CY1 00:00:30 DI1",
    "di: UPDATE 1 DI1 turn 1 for CY1 at 00:00:30",
  ]

  // There's nothing for him to answer.
  broker.wait(2m)
  expect not broker.heard("desk").contains("DRIVER bob")
}

test "a released driver is left alone once the batch is over, or their place has been taken" {
  var broker = bob_on_his_way_back()
  lines: List<Text> = each(["STAY ANN1", "STAY CY1", "LEAVE ANN1"], ["PARK V a1", "GONE V"])
  for line in lines + ["PARK DI1 b1 di"] { broker.run("desk", line) }
  expect broker.state.cars.get("ANN1")?.departure?.outlook is some(:clear)
  expect broker.heard("bob") == ""
}

test "a driver whose empty way is filled shares the blocker that has been asked" {
  var broker = ann_clear_and_cy_blocked()
  broker.run("desk", "PARK BOB1 a1 bob")
  expect broker.heard_by_drivers() == [
    "ann: BLOCKED ANN1 00:00:00 DI1",
    "bob: RELEASE 1",
    "di: UPDATE 1 DI1 turn 1 for ANN1 at 00:00:00",
  ]
}

test "a way that's partly cleared doesn't gain another's blocker" {
  var broker = broker_with("{fork}\ns1 s0", around_ann + ["ANN1 s0 ann", "ED1 s1 ed"])
  broker.clear_bob()
  expect broker.heard_by_drivers() == [
    "ann: BLOCKED ANN1 00:00:00 ED1",
    "bob: MOVE 1 BOB1 stay out for ANN1 at 00:00:00",
    "ed: MOVE 1 ED1 turn 1 for ANN1 at 00:00:00",
  ]
  broker.run("cy", "LEAVE CY1")
  expect broker.heard_by_drivers() == di_is_asked_for_cy
}

test "a way that's partly cleared is given up for one that disturbs fewer cars" {
  lanes = "exit a1 a2 hub b1 exit\nhub s1\nb1 s2"
  var broker = broker_with(lanes, around_ann + ["ANN1 s1 ann", "ED1 a2 ed"])
  broker.run("di", "CANT DI1")
  broker.clear_bob()
  broker.run("di", "CAN DI1")
  expect broker.heard_by_drivers().has("ann: BLOCKED ANN1 00:00:00 ED1")
  broker.run("cy", "LEAVE CY1")
  expect broker.heard_by_drivers() == [
    "ann: BLOCKED ANN1 00:00:00 DI1",
    "bob: RELEASE 1",
    "cy: BLOCKED CY1 00:00:30 DI1",
    "di: MOVE 1 DI1 turn 1 for ANN1 at 00:00:00",
    "ed: RELEASE 1",
  ]
}
