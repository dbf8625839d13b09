// The lists and requests on random days. `listen_and_check` judges them after each step.
import ./checks { may_wait_for }
import ./client { Client }
import ./draws { busy_day, crowded_day }

test "the order works, just the right people are asked, and all are released in the end" (
  seed: Int,
) {
  var day = busy_day(seed)
  for plate in day.broker.state.cars.all().keys() { day.broker.run("desk", "STAY {plate}") }
  day.listen()
  for _, client in day.clients { expect client.request is none }
}

test "if everyone takes their turn, nobody else is asked, and every route comes clear" (seed: Int) {
  var day = busy_day(seed)
  loop {
    asked = day.clients.values().flat_map(client => client.tasks.keys())
    next = day.desk().first_blockers().first() else break
    was_silent = day.desk().is_silent(next)
    day.send("OUT {next}")
    day.listen_and_check()

    // A silent driver who turns up opens new routes, which may be better.
    if was_silent { continue }
    for _, client in day.clients { expect client.tasks.keys().all(car => asked.has(car)) }
  }
}

// Blockers drive out while more departures keep joining the batch.
test "on a crowded evening, nobody is told to wait for a car that isn't in their way" (seed: Int) {
  var day = crowded_day(seed)
  for _ in 0..12 {
    blockers = day.desk().first_blockers()
    if not blockers.is_empty() and day.rng.below(3) > 0 {
      day.send_for_one("OUT", blockers)
    } else {
      day.send_for_one("LEAVE", day.desk().places.keys())
    }
  }
}

// Departures come and go, and those who are released take their time.
test "in a long batch, every list would still work if all the released cars came back" (seed: Int) {
  var day = crowded_day(seed)
  for _ in 0..30 {
    desk = copy day.desk()
    match day.rng.below(6) {
      0..=2 => day.send_for_one("OUT", desk.first_blockers())
      3..=4 => day.send_for_one("LEAVE", desk.places.keys())
      else => day.send_for_one(day.pick(["STAY", "GONE"]), desk.routes.keys())
    }
  }
}

// ## The fewest cars

// The ranking in NOTES.md of a plan that moves these cars, with the most important count first.
fn trouble(desk: Client, gone: [Text], were_asked: [Text]) -> List<Int> {
  [
    gone.count(car => desk.is_silent(car)),
    gone.count(car => not desk.routes.has(car)),
    gone.count(car => not were_asked.has(car)),
    gone.size,
  ]
}

// Expects no set of cars that ranks better to free every departure. `allowed` has the cars that
// each may be told to wait for.
fn check_fewest(desk: Client, were_asked: [Text], allowed: Map<Text, List<Text>>) {
  lists = desk.routes.values().filter_map(route => route)
  if lists.count(list => not list.is_empty()) > 8 { return }

  least = trouble(desk, Set.of(lists.flat_map(list => list)).keys(), were_asked)
  var better: List<List<Text>> = if trouble(desk, [], were_asked) < least { [[]] } else { [] }
  for car in desk.movable() {
    better.append(
      better.map(gone => gone + [car]).filter(gone => trouble(desk, gone, were_asked) < least)
    )
  }

  for gone in better {
    expect desk.routes.any((plate, route) => {
      route is not none and not desk.can_leave(plate, gone.filter(car => allowed[plate].has(car)))
    })
  }
}

test "while people leave, refuse and fail to answer, no other cars would rank better" (seed: Int) {
  var day = crowded_day(seed)
  for _ in 0..10 {
    parked = day.desk().places.keys()
    if parked.is_empty() { break }
    were_asked = day.to_clear.keys()
    match day.rng.below(8) {
      0..=3 => day.send("LEAVE {day.pick(parked)}")
      4 => day.send("{day.pick(["CAN", "CANT", "OUT"])} {day.pick(parked)}")
      else => day.wait(2m)
    }

    day.listen()
    desk = copy day.desk()
    check_fewest(desk, were_asked, Map.of(desk.routes.keys(), car => (car, may_wait_for(day, car))))
  }
}
