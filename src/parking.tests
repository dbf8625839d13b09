import ./helpers { Broker, broker_with }

// Sends the desk's commands, and returns the directions that it hears.
fn Broker.directs(edit self, lines: [Text]) -> List<Text> {
  for line in lines { @run("desk", line) }
  @heard("desk")
    .lines()
    .filter(line => line.cut(' ').0 is "GOTO" | "NOPLACE")
    .map(line => Text(line))
}

test "an outside car's driver and the desk are told where it goes, until it's parked or gone" {
  var broker = broker_with("exit a1 s1*", [])
  custody = each("ann", "ann KEYS")
  broker.run("desk", "ARRIVE A {custody}")
  for name in ["ann", "desk"] {
    for _ in 0..2 {
      expect broker.heard(name) == "OUTSIDE A {custody}\nGOTO A s1"
      broker.views.swap_remove(name)  // They subscribe again.
    }
  }

  expect broker.heard("bob") == ""
  _ = broker.heard("ann")
  (line, notice) = each(("PARK A a1 ann", "PARKED A a1 ann"), ("GONE A", "GONE A"))
  broker.run("desk", line)
  expect broker.heard("ann") == notice
}

test "a client that missed a car's parking gets its directions after the next OUTSIDE" {
  var broker = broker_with("exit s1*", [])
  expect broker.directs(["ARRIVE A ann"]) == ["GOTO A s1"]
  expect broker.directs(["PARK A s1 bob", "OUT A"]) == ["GOTO A s1"]
}

test "nobody is sent where they'd shut out another car that has been sent" {
  var broker = broker_with("s1* a1* exit", [])
  expect broker.directs(["ARRIVE A", "ARRIVE B"]) == ["GOTO A s1", "NOPLACE B"]
  expect broker.directs(["PARK A s1"]) == ["GOTO B a1"]
}

test "nobody is sent into the way of a departure, until it's over" {
  var broker = broker_with("exit a1* a2 a3 a4", ["A a4 ann"] + each([], ["B a2 bob"]))
  expect broker.directs(["LEAVE A 10", "ARRIVE V"]) == ["GOTO V a1"]
  broker.wait(5m)
  expect broker.directs([]) == ["NOPLACE V"]
  expect broker.directs(["STAY A"]) == ["GOTO V a1"]
}

test "a departure that's stuck has no list to spoil" {
  var broker = broker_with("exit a1* a2 a3", ["A a3 ann", "B a2 bob"])
  expect broker.directs(["CANT B", "LEAVE A", "ARRIVE V"]) == ["GOTO V a1"]
  expect broker.directs(["CAN B"]) == ["NOPLACE V"]
}

test "cars that drove out choose before arrivals, and each kind by how long it has been outside" {
  var broker = broker_with("exit s*\nexit a\nexit b", ["V s", "Y a", "X b"])
  _ = broker.directs(["ARRIVE B", "OUT Y", "ARRIVE A", "OUT X", "OUT Y", "OUT B"])
  expect broker.directs(["GONE V"]) == ["GOTO Y s"]
  for (gone, next) in [("Y", "X"), ("X", "B"), ("B", "A")] {
    expect broker.directs(["GONE {gone}"]) == ["GOTO {next} s"]
  }
}

test "cars that were saved as outside before there was an order come first, by plate" {
  var broker = broker_with("exit s*\nexit a", ["V s", "A a"])
  for plate in ["Z", "Y"] {
    broker.state.cars.put(plate, Car { custody: :visitor, position: :outside })
  }

  broker.restart(1h)
  expect broker.directs(["OUT A", "OUT Y", "GONE V"]) == ["NOPLACE A", "GOTO Y s", "NOPLACE Z"]
  expect broker.directs(["GONE Y"]) == ["GOTO Z s"]
}

test "a car keeps its place however long it takes, until its own LEAVE or STAY" {
  var broker = broker_with("exit s1*\nexit s2*", ["V s1"])
  expect broker.directs(["ARRIVE A ann"]) == ["GOTO A s2"]
  broker.wait(24h * 365)
  expect broker.directs(["GONE V", "OUT A", "CANT A", "CAN A"]) == []
  broker.run(each("ann", "desk"), each("LEAVE A 60", "STAY A"))
  expect broker.directs([]) == ["GOTO A s1"]
}

test "a car gives up its place when its departure joins the batch" {
  var broker = broker_with("exit s*", [])
  expect broker.directs(["ARRIVE A ann", "LEAVE A 6", "ARRIVE B"]) == ["GOTO A s", "NOPLACE B"]
  broker.wait(1m)
  expect broker.directs([]) == ["NOPLACE A", "GOTO B s"]
}

test "a new layout takes back a place that has gone or lost its star" {
  var broker = broker_with("exit s1*\nexit s2*", [])
  expect broker.directs(["ARRIVE A"]) == ["GOTO A s1"]
  (lanes, notices) = each(
    ("exit s2*\nexit s1*", "OUTSIDE A\nGOTO A s1"),
    ("exit s2*\nexit s1", "OUTSIDE A\nGOTO A s2"),
    ("exit s2*", "OUTSIDE A\nGOTO A s2"),
    ("exit s1 s2", "OUTSIDE A"),
  )
  broker.garage.layout = layout.parse(lanes)
  broker.restart(1m)
  broker.views.clear()
  expect broker.heard("desk") == notices
}

// ## Choosing

test "a car is in the way of those that are blocked already, unless they have as good a way round" {
  (way_round, place) = each(("", "b1"), ("c1 exit", "a1"), ("c1 c2 exit", "b1"))
  parked: List<Text> =
    ["A1 a2", "A2 a3", "B b2"] + way_round.words().filter(it => it != "exit").map(it => "{it} {it}")
  var broker = broker_with("exit a1* a2 a3 {way_round}\nexit b1* b2", parked)
  if way_round != "" and each(true, false) { broker.run("desk", "CANT C1") }
  expect broker.directs(["ARRIVE V"]) == ["GOTO V {place}"]
}

test "a place that shuts off no starred place is best, and then the one that's named first" {
  var broker = broker_with("exit a1* a2 a3*\nexit b1* b2\nexit c1*", [])
  expect broker.directs(["ARRIVE A", "ARRIVE B"]) == ["GOTO A a3", "GOTO B b1"]
}

test "only a car that leaves later isn't counted, so one that leaves at the same time is" {
  var broker = broker_with("exit a1* s1\nexit b1* s2", ["A s1 ann", "C s2 cy"])
  (minutes, place) = each((119, "b1"), (120, "a1"))
  expect broker.directs(["LEAVE C 120", "ARRIVE B", "LEAVE B {minutes}"]) == ["GOTO B {place}"]
}

test "a starred place that has no empty way already isn't shut off" {
  var broker = broker_with("exit a1* a2 a3*\nexit b1* b2", ["A a2", "B b2"])
  expect broker.directs(["ARRIVE V"]) == ["GOTO V a1"]
}

// ## Wishes

test "a car isn't sent to a place that it wants but can't get to" {
  var broker = broker_with("exit a1 s1*\nexit b1*", ["V a1"])
  expect broker.directs(["ARRIVE A", "WANT A s1"]) == ["GOTO A b1"]
  expect broker.directs(["GONE V"]) == []
  expect broker.directs(["STAY A"]) == ["GOTO A s1"]
}

test "a wish doesn't shut out a car that has been sent, even one that's later in the queue" {
  var broker = broker_with("exit b1*\nexit a1* s1*", [])
  expect broker.directs(["ARRIVE A", "ARRIVE B"]) == ["GOTO A b1", "GOTO B s1"]
  expect broker.directs(["WANT A {each("a1", "s1")}"]) == []
}

test "a car isn't sent to a place that it wants if another's place is in the way" {
  var broker = broker_with("exit b1*\nexit a1* s1*", [])
  expect broker.directs(["ARRIVE A", "WANT A a1", "ARRIVE B"]) == ["GOTO A a1", "GOTO B b1"]
  expect broker.directs(["WANT B s1"]) == []
}

test "a wish doesn't put a car in the way of a departure that's in the batch" {
  var broker = broker_with("exit a1* a2 a3\nexit b1*", ["A a3 ann"] + each([], ["B a2 bob"]))
  expect broker.directs(["LEAVE A 10", "ARRIVE V", "WANT V a1"]) == ["GOTO V a1"]
  broker.wait(5m)
  expect broker.directs([]) == ["GOTO V b1"]
  expect broker.directs(["WANT V a1"]) == []
}

test "nobody's wish gets a place that a car is kept out of, and just its own once it's released" {
  var broker = broker_with("exit a1* s1\nexit b1*\nexit c1*\nexit d1", ["A s1", "B a1", "D d1"])
  lines: List<Text> = ["LEAVE D", "LEAVE A", "OUT B", "ARRIVE V"]
  expect broker.directs(lines) == ["GOTO B b1", "GOTO V c1"]
  expect broker.directs(["WANT V a1", "WANT B a1"]) == []
  expect broker.directs(["STAY A", "WANT V a1"]) == []
  expect broker.directs(["WANT B a1"]) == ["GOTO B a1"]
}

test "a car that gives up its place may lose it to one that's ahead of it" {
  var broker = broker_with("exit s*\nexit a", ["B a"])
  expect broker.directs(["ARRIVE A", "OUT B", "WANT B s"]) == ["GOTO A s", "NOPLACE B"]
  line = each("WANT A s", "WANT A", "STAY A", "LEAVE A 60")
  expect broker.directs([line]) == ["NOPLACE A", "GOTO B s"]
}
