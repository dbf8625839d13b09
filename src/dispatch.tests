import ./helpers { broker_with }

const aisle = "exit a1 a2 a3 a4"

test "a departing driver follows the cars in their way as they go and come" {
  var broker = broker_with(aisle, ["A a4 ann", "B a3 bob", "C a1 cy"])
  broker.run("ann", "LEAVE A")
  expect broker.heard("ann") == "BLOCKED A 00:00:00 C B"
  broker.run("desk", "OUT C")
  expect broker.heard("ann") == "BLOCKED A 00:00:00 B"
  broker.run("desk", "PARK V a2")
  expect broker.heard("ann") == "BLOCKED A 00:00:00 V B"
  for line in ["GONE V", "OUT B"] { broker.run("desk", line) }
  expect broker.heard("ann") == "CLEAR A 00:00:00"
  broker.run("desk", "GONE A")
  expect broker.heard("ann") == "GONE A"
}

test "a departure follows its car to another place, but not to another driver" {
  var broker = broker_with(aisle, ["A a4 ann", "B a2 bob"])
  broker.run("ann", "LEAVE A")
  broker.run("desk", "OUT A")
  expect broker.heard("ann") == "OUTSIDE A ann\nCLEAR A 00:00:00"
  broker.run("desk", "PARK A a3 ann KEYS")
  expect broker.heard("ann") == "PARKED A a3 ann KEYS\nBLOCKED A 00:00:00 B"
  broker.run("desk", "PARK A a3 cy")
  expect broker.heard("cy") == "PARKED A a3 cy"
}

test "a departure can be called off" {
  var broker = broker_with(aisle, ["A a4 ann"])
  broker.run("desk", "LEAVE A")
  expect broker.heard("ann") == "CLEAR A 00:00:00"
  broker.run("ann", "STAY A")
  expect broker.heard("ann") == "STAYING A"
}

test "a driver can't speak for another car, or find out whether it's here" {
  var broker = broker_with(aisle, ["A a4 ann", "V a1"])
  expect broker.run("bob", "{each("LEAVE", "STAY")} {each("A", "V", "NOWHERE")}") fails :no_such_car
}
