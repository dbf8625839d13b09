// The stored data.
import server/saved_state
import server/store
import ./answers { Answers }
import ./cars { Car }
import ./names { Plate }
import ./promises { keeps_requests_right }
import ./requests { Request }
import ./sparing { Sparing }

pub const max_cars = 10_000

pub data CarIndexes { place: store.Index<Text>, driver: store.Index<Text> }

pub CarIndexes is store.Indexes<Plate, Car> {
  fn add_keys(edit self, _plate: Plate, car: Car) {
    if car.position is :parked(place) { @place.add_unique(place) }
    if car.custody.driver() is some(name) { @driver.add(name) }
  }
}

pub data State {
  cars: store.Table<Plate, Car, store.InMemory, CarIndexes> = store.Table(max_rows: max_cars),
  requests: store.Table<Text, Request> = store.Table(),  // by Person.key
  answers: Answers = store.Table(),
  sparing: Sparing = Sparing(),
}

pub State is store.Tables {
  sparing as "is_sparing_places"
  removed = ["has_lost_spared_place"]  // This only called for a new plan, which every start makes.
}

pub State is saved_state.Stored {
  // This runs after every change, and nothing is saved if the rule is broken.
  fn rules(before: State, after: State, edit tx: saved_state.Tx) {
    requests_follow = after.requests.all_changes(
      before.requests,
      (_, earlier, later) => (later else Request()).follows(earlier else Request()),
    )
    kept_requests_follow =
      tx.keeps_rule("a request to move only ends with a release", requests_follow)
    proved require kept_requests_follow

    // This is too slow to test at each change, but every change has to prove it. `timer.resume` is
    // proved to make the requests right at startup, whatever they were.
    if not tx.skips_proof {
      proved require keeps_requests_right(before, after)
    }
  }
}

pub const database = saved_state.Database<State>.new()
