import ./helpers { Broker, broker_with }

test "a new car is refused once the broker knows of 10,000, but a known one can still park" {
  var broker = broker_with("exit a1 a2", [])
  for i in 0..9_999 {
    plate = Plate.of("C{i}") else panic("not a plate")
    broker.state.cars.put(plate, Car { custody: :visitor, position: :outside })
  }

  broker.run("desk", "PARK LAST a1")
  expect broker.run("desk", "PARK EXTRA a2") fails :full
  expect broker.run("desk", "ARRIVE EXTRA") fails :full
  expect broker.run("desk", "ARRIVE LAST") fails :already_here
  broker.run("desk", "PARK C0 a2")
}

test "an arrival is outside with any driver and keys, and an earlier CANT doesn't cover it" {
  var broker = broker_with("exit a1 a2", ["B a1 bob"])
  broker.run("bob", "CANT B")
  _ = broker.heard("desk")
  custody = each("", " bob", " bob KEYS")
  broker.run("desk", "ARRIVE new-1{custody}")
  expect broker.heard("desk") == "OUTSIDE NEW-1{custody}"
}

fn Broker.wish(self, plate: Plate) -> Name? { @state.cars.get(plate)?.wanted }

test "a car's driver or the desk can record its wish, change it and withdraw it" {
  var broker = broker_with("exit a1 s1*\na1 s2*", ["A s1 ann{each("", " KEYS")}"])
  sender = each("ann", "desk")
  for (line, wish) in [("WANT a s2", some("s2")), ("WANT A s1", some("s1")), ("WANT A", none)] {
    broker.run(sender, line)
    expect broker.wish("A") == wish
    for name in ["desk", "ann", "bob"] { expect broker.heard(name) == "" }
  }
}

test "a wish lasts until the car is gone or has another driver" {
  var broker = broker_with("exit a1 s1*\na1 s2*", ["A s1 ann"])
  broker.run("ann", "WANT A s2")
  for line in ["OUT A", "LEAVE A", "STAY A", "CANT A", "PARK A s2 ann KEYS", "PARK A a1 ann"] {
    broker.run("desk", line)
    expect broker.wish("A") == "s2"
  }

  for line in each<List<Text>>(["PARK A a1 bob"], ["PARK A a1"], ["GONE A", "ARRIVE A ann"]) {
    broker.run("desk", line)
  }

  expect broker.wish("A") is none
}

test "only the desk can speak for a visitor, whose wish lasts until the car has a driver" {
  var broker = broker_with("exit a1 s1*", ["V a1"])
  expect broker.run("ann", "WANT V s1") fails :no_such_car
  for line in ["WANT V s1", "OUT V", "PARK V a1"] { broker.run("desk", line) }
  expect broker.wish("V") == "s1"
  broker.run("desk", "PARK V a1 ann")
  expect broker.wish("V") is none
}

test "with no stars, no place can be wanted, but a wish can be withdrawn" {
  var broker = broker_with("exit a1 s1", ["A a1 ann"])
  expect broker.run("ann", "WANT A s1") fails :no_such_place
  broker.run("ann", "WANT A")
}
