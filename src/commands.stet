// The commands that change the state. Each edits a draft, which is discarded if it's rejected.
import ./cars { Car, Custody }
import ./layout { Layout }
import ./names { Name, Plate }
import ./people { Person }
import ./protocol { Command }
import ./rejection { Rejection }
import ./state { State, max_cars }

pub fn run(edit state: State, layout: Layout, who: Person, command: Command) {
  if who is not :attendants { fail Rejection.not_allowed }
  match command {
    :park(plate, place, custody) => park(edit state, layout, plate, place, custody)
    :pull_out(plate) => {
      car = state.cars.get(plate) else fail Rejection.no_such_car
      state.cars.put(plate, Car { ..car, position: :outside })
    }
    :forget(plate) => {
      if not state.cars.has(plate) { fail Rejection.no_such_car }
      state.cars.remove(plate)
    }
  }
}

fn park(edit state: State, layout: Layout, plate: Plate, place: Name, custody: Custody) {
  if layout.find(place) is none { fail Rejection.no_such_place }
  if state.cars.size() >= max_cars and not state.cars.has(plate) { fail Rejection.full }
  car = Car { custody, position: :parked(place) }
  if state.cars.has_conflict(plate, car) { fail Rejection.place_taken }
  state.cars.put(plate, car)
}
