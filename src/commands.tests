import ./helpers { broker_with }

test "a new car is refused once the broker knows of 10,000, but a known one can still park" {
  var broker = broker_with("exit a1 a2", [])
  for i in 0..9_999 {
    plate = Plate.of("C{i}") else panic("not a plate")
    broker.state.cars.put(plate, Car { custody: :visitor, position: :outside })
  }

  broker.run("desk", "PARK LAST a1")
  expect broker.run("desk", "PARK EXTRA a2") fails :full
  broker.run("desk", "PARK C0 a2")
}
