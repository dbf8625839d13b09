// The stored data.
import server/saved_state
import server/store
import ./answers { Answers }
import ./cars { Car }
import ./layout { Layout }
import ./names { Plate }
import ./promises { directions_are_right, has_same_lists, outlooks_are_true, requests_are_right }
import ./requests { Request }
import ./sparing { Sparing }

pub const max_cars = 10_000

pub data CarIndexes { place: store.Index<Text>, driver: store.Index<Text> }

pub CarIndexes is store.Indexes<Plate, Car> {
  fn add_keys(edit self, _plate: Plate, car: Car) {
    if car.position is :parked(place) { @place.add_unique(place) }
    if car.custody.driver() is some(name) { @driver.add(name) }
  }
}

pub data State {
  cars: store.Table<Plate, Car, store.InMemory, CarIndexes> = store.Table(max_rows: max_cars),
  requests: store.Table<Text, Request> = store.Table(),  // by Person.key
  answers: Answers = store.Table(),
  sparing: Sparing = Sparing(),
}

// Whether all that the tables say is the same, apart from wishes and where outside cars are sent.
pub spec fn has_same_plan(before: State, after: State) -> Bool {
  identical(after.requests, before.requests)
    and identical(after.answers, before.answers)
    and has_same_lists(before.cars.contents(), after.cars.contents())
}

// Whether the lists, the requests and the directions are right, if they were before.
pub spec fn stays_right(layout: Layout, before: State, after: State) -> Bool {
  (every horizon: Moment {
    if outlooks_are_true(layout, before.cars.contents(), horizon) {
      outlooks_are_true(layout, after.cars.contents(), horizon)
        and if directions_are_right(layout, before.cars.contents()) {
          directions_are_right(layout, after.cars.contents())
        }
    }
  }) and keeps_requests_right(before, after)
}

spec fn keeps_requests_right(before: State, after: State) -> Bool {
  if requests_are_right(before.cars.contents(), before.requests.contents()) {
    requests_are_right(after.cars.contents(), after.requests.contents())
  }
}

pub State is store.Tables {
  sparing as "is_sparing_places"
  removed = ["has_lost_spared_place"]  // This only called for a new plan, which every start makes.
}

pub State is saved_state.Stored {
  // This runs after every change, and nothing is saved if the rule is broken.
  fn rules(before: State, after: State, edit tx: saved_state.Tx) {
    requests_follow = after.requests.all_changes(
      before.requests,
      (_, earlier, later) => (later else Request()).follows(earlier else Request()),
    )
    kept_requests_follow =
      tx.keeps_rule("a request to move only ends with a release", requests_follow)
    proved require kept_requests_follow

    // This is too slow to test at each change, but every change has to prove it. The plan that's
    // made at startup makes the requests right, whatever they were.
    if not tx.skips_proof {
      proved require keeps_requests_right(before, after)
    }
  }
}

pub const database = saved_state.Database<State>.new()
