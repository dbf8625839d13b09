// What's at each place. This turns cars into the planner's spots, and its routes back into cars.
part proofs/floor

import ./answers { Answers }
import ./cars { Car, Outlook }
import ./layout { Layout, Place }
import ./names { Name, Plate }
import ./promises {
  Cars, blockers_in, can_be_moved, can_leave, has_no_route, is_at, is_owed, is_released_to, is_true,
  is_waiting, is_way_out, needs_them_all, order_works,
}
import ./routes { Route }
import ./spots { Spot }
import ./ways {
  agree, are_in_the_way, is_clear, is_fair, is_in_the_way, is_shut_in, is_sound, leads_to,
}

// `owed_to` has the cars that are outside and mean to go back to an empty place.
pub data Floor { spots: List<Spot>, plates: Map<Place, Plate>, owed_to: Map<Place, List<Plate>> }

// Whether the floor has each parked car at its place and no others, and closes a place just if
// nobody can come for its car.
pub spec fn Floor.shows(self, layout: Layout, cars: Cars) -> Bool {
  @spots.size == layout.names.size
    and (every place, plate in @plates { is_at(layout, cars, plate, place) })
    and (every plate: Plate {
      every place: Place {
        if is_at(layout, cars, plate, place) { @plates.get(place) == plate }
      }
    })
    and spots_match(cars, @spots, @plates)
    and every _, owners in @owed_to {
      every plate in owners { is_waiting(cars, plate) }
    }
}

spec fn spots_match(cars: Cars, spots: [Spot], plates: Map<Place, Plate>) -> Bool {
  every place, spot in spots {
    match plates.get(place) {
      some(plate) => spot.has_car() and (spot is not :immovable) == can_be_moved(cars, plate)
      none => not spot.has_car()
    }
  }
}

// Whether the floor says just which cars each empty place is owed to, and if any is released.
pub spec fn Floor.shows_owed(self, layout: Layout, cars: Cars) -> Bool {
  are_owed(layout, cars, @plates, @owed_to)
    and every place, spot in @spots { spot.has_car() or is_owed_spot(layout, cars, place, spot) }
}

spec fn are_owed(
  layout: Layout,
  cars: Cars,
  plates: Map<Place, Plate>,
  owed_to: Map<Place, List<Plate>>,
) -> Bool {
  (every place, owners in owed_to {
    not owners.is_empty() and every plate in owners { is_owed(layout, cars, plate, place) }
  })
    and every plate: Plate {
      every place: Place {
        if is_owed(layout, cars, plate, place) and not plates.has(place) {
          owed_to.get(place) is some(owners) and owners.has(plate)
        }
      }
    }
}

spec fn is_owed_spot(layout: Layout, cars: Cars, place: Place, spot: Spot) -> Bool {
  (spot is :empty) == (not any plate: Plate { is_owed(layout, cars, plate, place) })
    and (spot is :released) == any plate: Plate { is_released_to(layout, cars, plate, place) }
}

pub fn place_of(layout: Layout, name: Name) -> Place {
  layout.find(name) else panic("places are checked by PARK, and again at startup")
}

pub fn survey(
  cars: Map<Plate, Car>,
  leaving: Set<Plate>,
  answers: Answers,
  layout: Layout,
) -> Floor {
  claim result.shows(layout, SpecMap.of(cars))
  claim result.shows_owed(layout, SpecMap.of(cars))

  var spots = List.filled(layout.names.size, Spot.empty), plates = Map<Place, Plate>()
  for plate, car in cars {
    invariant spots.size == layout.names.size and spots_match(SpecMap.of(cars), spots, plates)
    invariant every spot in spots { spot.has_car() or spot is :empty }
    invariant every place, other in plates { is_at(layout, SpecMap.of(cars), other, place) }
    invariant every other: Plate {
      every place: Place {
        if not _rest.has(other) and is_at(layout, SpecMap.of(cars), other, place) {
          plates.get(place) == other
        }
      }
    }

    :parked(name) = car.position else continue
    place = place_of(layout, name)
    if plates.has(place) { panic("the store's index allows one car at a place") }
    spots[place] = car.spot(leaving.has(plate), car.silent_since(answers))
    plates[place] = plate
  }

  owed_to = owed_places(cars, plates, layout)
  for place, owners in owed_to {
    invariant spots.size == layout.names.size and spots_match(SpecMap.of(cars), spots, plates)
    invariant every other, spot in spots {
      spot.has_car()
        or if _rest.has(other) {
          spot is :empty
        } else {
          is_owed_spot(layout, SpecMap.of(cars), other, spot)
        }
    }

    is_released = owners.any(plate => cars[plate].released_to is not none)
    spots[place] = if is_released { :released } else { :vacated }
  }

  Floor { spots, plates, owed_to }
}

fn owed_places(
  cars: Map<Plate, Car>,
  plates: Map<Place, Plate>,
  layout: Layout,
) -> Map<Place, List<Plate>> {
  claim every place, _ in result { not plates.has(place) }
  claim are_owed(layout, SpecMap.of(cars), plates, result)
  claim every _, owners in result {
    every plate in owners { is_waiting(SpecMap.of(cars), plate) }
  }

  var owed_to = Map<Place, List<Plate>>()
  for plate, car in cars {
    invariant every place, owners in owed_to {
      every owner in owners { is_owed(layout, SpecMap.of(cars), owner, place) }
    }

    invariant every done: Plate {
      every place: Place {
        if not _rest.has(done)
            and is_owed(layout, SpecMap.of(cars), done, place)
            and not plates.has(place) {
          owed_to.get(place) is some(owners) and owners.has(done)
        }
      }
    }

    place = layout.find(car.vacated_place() else continue) else continue  // The layout may be new.
    if not plates.has(place) { owed_to.get_or_insert(place, []).push(plate) }
  }

  owed_to
}

pub spec fn Floor.tells_of(self, found: Route?, outlook: Outlook) -> Bool {
  match outlook {
    :planned => false
    :clear => found is some(route) and route.blockers.is_empty()
    :blocked(blockers) =>
      found is some(route) and not blockers.is_empty() and @are_at(blockers, route.blockers)
    :stuck => found is none
  }
}

pub fn Floor.outlook(self, found: Route?) -> Outlook {
  claim @tells_of(found, result)

  route = found else return :stuck
  if route.blockers.is_empty() { return :clear }
  :blocked(route.blockers.map(place => @plates[place]))
}

// Returns the cars that have to stay outside, as the route crosses their places.
pub fn Floor.kept_out(self, found: Route?) -> List<Plate> {
  claim found is not none or result.is_empty()
  claim every plate in result {
    any _, owners in @owed_to { owners.has(plate) }
  }

  route = found else return []
  var waiting = List<Plate>()
  for place in route.way { waiting.extend(@owed_to.get(place) else continue) }
  waiting
}
