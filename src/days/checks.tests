// What's expected at each step of a random day. The numbers are those of the rules in NOTES.md.
import ./client { Client }
import ./day { Day, drivers }
import ./parking_model { Model }

// Rule 6: the driver is only sent what they may know. `before` is what they knew until then.
pub fn check_privacy(desk: Client, driver: Text, before: Client, lines: [Text]) {
  known = before.places.keys() + before.outside
  for line in lines { expect desk.may_tell(driver, known, line) }
}

// ## Lists

pub fn check_lists(day: Day) {
  desk = day.desk()
  for plate, route in desk.routes {
    if route is some(blockers) {
      check_order(desk, plate, blockers)
      check_each_is_in_the_way(desk, plate, blockers)
      check_silent_drivers(day, plate, blockers)
    } else {
      expect not desk.can_leave(plate, desk.movable())  // Rule 5: it really is stuck.
    }
  }

  expect lists_work_with(desk, day.released.values())  // The released cars may all come back.
}

// Rules 1 and 5.
fn check_order(desk: Client, plate: Text, blockers: [Text]) {
  for i, car in blockers {
    expect desk.can_leave(car, blockers[..i]) and not desk.away.has(car)
  }

  expect desk.can_leave(plate, blockers)
}

// Rules 7 and 8.
fn check_each_is_in_the_way(desk: Client, plate: Text, blockers: [Text]) {
  for car in blockers {
    expect not desk.can_leave(plate, blockers.filter(other => other != car))
  }
}

// Rule 9.
fn check_silent_drivers(day: Day, plate: Text, blockers: [Text]) {
  if blockers.any(car => day.desk().is_silent(car)) {
    expect Set.of(may_wait_for(day, plate)).has_all(Set.of(blockers))
  }
}

// The cars that a departure may be told to wait for. They have no silent driver if that leaves it a
// route, and otherwise none who has run out of time since it joined, if that does.
pub fn may_wait_for(day: Day, plate: Text) -> List<Text> {
  desk = day.desk()
  movable = desk.movable()
  willing = movable.filter(car => not desk.is_silent(car))
  if desk.can_leave(plate, willing) { return willing }
  untried =
    movable.filter(car => willing.has(car) or not day.stopwatch.has_missed(desk.movers[car], plate))
  if desk.can_leave(plate, untried) { untried } else { movable }
}

// Whether every list would still work if cars came back to those of `refilled` that are empty.
fn lists_work_with(take desk: Client, refilled: [Text]) -> Bool {
  for place in refilled {
    if not desk.places.values().has(place) { desk.places["back at {place}"] = place }
  }

  every plate, route in desk.routes {
    if route is some(blockers) { desk.can_leave(plate, blockers) } else { true }
  }
}

// ## Requests

pub fn check_requests(day: Day) {
  check_each_blocker_is_asked(day)
  for name, client in day.clients {
    for car, task in client.tasks {
      if task == "stay out" {
        check_has_to_stay_out(day, car)
      } else {
        check_has_to_move(day.desk(), car, name)
      }
    }
  }

  // Nobody counts as coming unless they've given reason to expect them.
  for name, answer in day.desk().answers { expect answer != "COMING" or day.willing.has(name) }
}

// Whoever has a blocker's keys is told of the turn that it has in each list.
fn check_each_blocker_is_asked(day: Day) {
  desk = day.desk()
  for _, route in desk.routes {
    blockers = route else continue
    for i, car in blockers {
      turn: Text = if i == 0 { "turn 1" } else { "turn {i + 1} after {blockers[i - 1]}" }
      expect day.clients[desk.movers[car]].tasks.get(car) == turn
    }
  }
}

// Rule 2: the car is on a list, and `mover` has its keys. If that's a driver, they're waited for.
fn check_has_to_move(desk: Client, car: Text, mover: Text) {
  expect desk.blockers().has(car) and desk.movers[car] == mover
  expect mover == "desk" or desk.answer(mover) is "ASKED" | "COMING" | "SILENT"
}

// The car is outside, and some list would stop working if it came back.
fn check_has_to_stay_out(day: Day, car: Text) {
  desk = day.desk()
  expect not desk.places.has(car) and not desk.routes.is_empty()
  spared = if day.may_spare { desk.directions.values().filter_map(it => it) } else { [] }
  expect not lists_work_with(desk, day.released.values() + spared + [day.to_clear[car]])
}

// ## Directions

// The day as the slow model of parking sees it.
pub fn model_of(day: Day) -> Model {
  desk = day.desk()
  Model {
    lanes: day.lanes,
    parked: desk.places,
    lists: desk.routes,
    leave_times: desk.leave_times,
    kept_out_of: day.to_clear.filter((car, _) => desk.outside.has(car)).values(),
    released: day.released,
    wishes: day.wishes,
  }
}

// Each outside car is sent just where the model would send it, and its driver is told that too.
pub fn check_directions(day: Day) {
  desk = day.desk()
  queue = desk.outside.sorted_by(car => desk.arrivals.has(car))
  expect desk.directions == model_of(day).directions(queue, day.held)
  for name in drivers {
    theirs = desk.directions.filter((car, _) => desk.owners[car] == name)
    expect day.clients[name].directions == theirs
  }
}
