// The stored data.
import server/saved_state
import server/store
import ./cars { Car }
import ./names { Plate }

pub const max_cars = 10_000

pub data CarIndexes { place: store.Index<Text>, driver: store.Index<Text> }

pub CarIndexes is store.Indexes<Plate, Car> {
  fn add_keys(edit self, _plate: Plate, car: Car) {
    if car.position is :parked(place) { @place.add_unique(place) }
    if car.custody.driver() is some(name) { @driver.add(name) }
  }
}

pub data State {
  cars: store.Table<Plate, Car, store.InMemory, CarIndexes> = store.Table(max_rows: max_cars),
}

pub State is store.Tables

pub State is saved_state.Stored {
  fn rules(_before: State, _after: State, edit _tx: saved_state.Tx) {}
}

pub const database = saved_state.Database<State>.new()
