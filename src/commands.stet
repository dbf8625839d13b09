// The commands that change the state. Each edits a draft, which is discarded if it's rejected.
import ./cars { Car, Custody, Departure }
import ./dispatch
import ./layout { Layout }
import ./names { Name, Plate }
import ./people { Person }
import ./protocol { Command }
import ./rejection { Rejection }
import ./state { State, max_cars }

pub fn run(edit state: State, layout: Layout, now: Moment, who: Person, command: Command) {
  apply(edit state, layout, now, who, command)
  dispatch.refresh(edit state, layout)
}

fn apply(edit state: State, layout: Layout, now: Moment, who: Person, command: Command) {
  plate = command.plate
  if who is :driver(name) {
    if command.action is :park(_, _) | :pull_out | :forget { fail Rejection.not_allowed }

    // This doesn't give away whether someone else's car is here.
    if state.cars.get(plate)?.custody.driver() != name { fail Rejection.no_such_car }
  }

  match command.action {
    :park(place, custody) => park(edit state, layout, plate, place, custody)
    :pull_out => update(edit state, plate, car => { car.position = :outside })
    :forget => {
      if not state.cars.has(plate) { fail Rejection.no_such_car }
      state.cars.remove(plate)
    }
    :leave => update(edit state, plate, car => { car.departure = Departure { at: now } })
    :stay => update(edit state, plate, car => { car.departure = none })
  }
}

fn update(edit state: State, plate: Plate, make_edit: fn(edit Car)) {
  if not state.cars.update(plate, make_edit) { fail Rejection.no_such_car }
}

fn park(edit state: State, layout: Layout, plate: Plate, place: Name, custody: Custody) {
  if layout.find(place) is none { fail Rejection.no_such_place }

  var car = Car { custody, position: :parked(place) }
  if state.cars.get(plate) is some(known) {
    if known.custody.driver() == custody.driver() { car.departure = known.departure }
    car.asked_to_clear = known.asked_to_clear
  } else if state.cars.size() >= max_cars {
    fail Rejection.full
  }

  if state.cars.has_conflict(plate, car) { fail Rejection.place_taken }
  state.cars.put(plate, car)
}
