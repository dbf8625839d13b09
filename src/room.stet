// Works out which places are allowed for an outside car.
part proofs/room, proofs/lists

import ./cars { Car, Outlook }
import ./floor { Floor, place_of }
import ./layout { Layout, Place }
import ./names { Plate }
import ./promises {
  Cars, all_get_in, are_alike_for_parking, blockers_of, can_add, can_leave, free_places, gets_out,
  has_list, is_at, is_available, is_free, is_true, is_way_out, list_works, lists_work,
  needs_them_all, order_works, outlooks_are_true, released_places,
}
import ./search
import ./ways { exit_has_way, has_open_way, is_open_way, stays_open, way_goes_on }

// Cars are only sent to places with an empty way from the street, and a list only needs those to
// get its first car out. If a later car could use them, the list would have a needless car, which
// rule 8 forbids. So just the `first_cars` have to be checked.
pub type Room {
  pub readonly ground: Floor,
  pub readonly cars: ProofOnly<Cars>,
  is_empty: List<Bool>,
  stays_empty: List<Bool>,  // It's empty even if every released car comes back.
  first_cars: List<Place>,  // Where each CLEAR car is, and the first on each BLOCKED list.
}

pub fn measure(cars: Map<Plate, Car>, take ground: Floor, layout: Layout) -> Room {
  proved require ground.shows(layout, SpecMap.of(cars))
    and ground.shows_owed(layout, SpecMap.of(cars))
  claim result.is_right(layout) and identical(result.cars, SpecMap.of(cars))

  var first_cars = List<Place>()
  for plate, car in cars {
    invariant every place in first_cars { is_first(layout, SpecMap.of(cars), place) }
    invariant every done: Plate {
      every place: Place {
        if not _rest.has(done) and starts_at(layout, SpecMap.of(cars), done, place) {
          first_cars.has(place)
        }
      }
    }

    first = first_to_go(plate, car) else continue
    if cars[first].position is :parked(name) { first_cars.push(place_of(layout, name)) }
  }

  Room {
    is_empty: ground.spots.map(spot => not spot.has_car()),
    stays_empty: ground.spots.map(spot => not spot.has_car() and spot is not :released),
    first_cars,
    ground,
    cars: proof_only(SpecMap.of(cars)),
  }
}

// Returns the car that drives out first for this one's departure, if that has a way out.
fn first_to_go(plate: Plate, car: Car) -> Plate? {
  match (try car.departure).outlook {
    :clear => plate
    :blocked(blockers) => blockers[0]
    :planned | :stuck => none
  }
}

// Whether there's room for a car at `place`, as well as at each of `given`. They all need an empty
// way in, and every list has to work.
pub fn Room.has_room(self, layout: Layout, given: [Place], place: Place) -> Bool {
  proved require @is_right(layout)
  claim if result {
    not given.has(place) and all_fit(layout, @cars, given + [place])
  }

  claim if not result { not can_add(layout, @cars, given, place) }

  if given.has(place) { return false }
  taken = given + [place]
  proof checks_are_exact(layout, @cars, self, taken)
  can_reach_all(layout, @is_empty, taken, taken)
    and can_reach_all(layout, @stays_empty, taken, @first_cars)
}

fn can_reach_all(layout: Layout, take is_open: List<Bool>, taken: [Place], goals: [Place]) -> Bool {
  claim result == every goal in goals { has_open_way(layout, without(old is_open, taken), goal) }

  if goals.is_empty() { return true }
  for place in taken { is_open[place] = false }
  prove is_open == without(old is_open, taken)
  is_reached = search.reachable(layout, is_open)
  goals.all(place => is_reached[place])
}

// Whether the place is starred and empty, and isn't being kept for a departure or for another car.
pub fn Room.offers(self, layout: Layout, plate: Plate, place: Place) -> Bool {
  proved require @is_right(layout)
  claim result == is_available(layout, @cars, plate, place)

  layout.starred.has(place) and match @ground.spots[place] {
    :empty => true
    :released => @ground.owed_to[place].all(owner => owner == plate)
    else => false
  }
}
