import ./helpers { broker_with }

test "a new car is refused once the broker knows of 10,000, but a known one can still park" {
  var broker = broker_with("exit a1 a2", [])
  for i in 0..9_999 {
    plate = Plate.of("C{i}") else panic("not a plate")
    broker.state.cars.put(plate, Car { custody: :visitor, position: :outside })
  }

  broker.run("desk", "PARK LAST a1")
  expect broker.run("desk", "PARK EXTRA a2") fails :full
  expect broker.run("desk", "ARRIVE EXTRA") fails :full
  expect broker.run("desk", "ARRIVE LAST") fails :already_here
  broker.run("desk", "PARK C0 a2")
}

test "an arrival is outside with any driver and keys, and an earlier CANT doesn't cover it" {
  var broker = broker_with("exit a1 a2", ["B a1 bob"])
  broker.run("bob", "CANT B")
  _ = broker.heard("desk")
  custody = each("", " bob", " bob KEYS")
  broker.run("desk", "ARRIVE new-1{custody}")
  expect broker.heard("desk") == "OUTSIDE NEW-1{custody}"
}
