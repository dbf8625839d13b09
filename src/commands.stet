// The commands that change the state. Each edits a draft, which is discarded if it's rejected.
import ./layout { Layout }
import ./names { Name, Plate }
import ./protocol { Command }
import ./rejection { Rejection }
import ./state { Car, State, max_cars }

pub fn run(edit state: State, layout: Layout, command: Command) {
  match command {
    :park(plate, place) => park(edit state, layout, plate, place)
  }
}

fn park(edit state: State, layout: Layout, plate: Plate, place: Name) {
  if layout.find(place) is none { fail Rejection.no_such_place }
  if state.cars.size() >= max_cars and not state.cars.has(plate) { fail Rejection.full }
  car = Car { place }
  if state.cars.has_conflict(plate, car) { fail Rejection.place_taken }
  state.cars.put(plate, car)
}
