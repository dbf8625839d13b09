// Gives each outside car a place to park. The plan for the departures is made first, and takes no
// notice of these places unless it's sparing them.
part proofs/parking

import ./answers { Answers }
import ./cars { Car, Directions }
import ./floor { survey }
import ./layout { Layout, Place }
import ./names { Plate }
import ./promises {
  Cars, all_can_park, are_alike_for_parking, can_add, directions_are_right, given_places,
  given_to_others, has_same_directions, is_available, is_free, is_given, is_in_batch, is_outside,
  keeps_its_place, nobody_waits_needlessly, outlooks_are_true,
}
import ./ranking
import ./room { Room, all_fit, fewer_fit, is_no_harder, lists_survive, same_are_available }

// Returns directions for each outside car, unless the layout has no stars.
pub fn directions(
  cars: Map<Plate, Car>,
  leaving: Set<Plate>,
  answers: Answers,
  layout: Layout,
) -> Map<Plate, Directions> {
  claim are_good(layout, SpecMap.of(cars), result)
  claim repeats_places(layout, SpecMap.of(cars), result)

  if layout.starred.is_empty() { return Map() }
  outside = cars.filter((_, car) => car.position is :outside).keys()
  if outside.is_empty() { return Map() }

  queue = outside
    .filter(plate => cars[plate].departure?.outlook is none | some(:planned))
    .sorted_by(plate => turn_of(plate, cars[plate]))
  space = room.measure(cars, survey(cars, leaving, answers, layout), layout)
  var given = kept_places(cars, queue, space, layout)
  choose_places(edit given, cars, queue, space, layout)

  sent = Map.of(outside, plate => (plate, to_directions(layout, given.get(plate))))
  prove every plate: Plate {
    sent.get(plate)
      == if is_outside(SpecMap.of(cars), plate) {
        some(to_directions(layout, given.get(plate)))
      } else {
        none
      }
  }

  prove every plate: Plate {
    queue.has(plate)
      == (is_outside(SpecMap.of(cars), plate) and not is_in_batch(SpecMap.of(cars), plate))
  }

  prove every _, place in given { layout.starred.has(place) }
  prove tells_of(layout, SpecMap.of(cars), given, sent)
  sent
}

// Outside cars keep and choose their places in this order.
pub fn turn_of(plate: Plate, car: Car) -> (Bool, Size, Plate) {
  (car.is_arrival, car.queue_number, plate)
}

fn to_directions(layout: Layout, found: Place?) -> Directions {
  if found is some(place) { :go_to(layout.names[place]) } else { :no_place }
}

// Returns the places that are still allowed, checking each against those that were kept before it.
fn kept_places(
  cars: Map<Plate, Car>,
  queue: [Plate],
  space: Room,
  layout: Layout,
) -> Map<Plate, Place> {
  proved require space.is_right(layout) and identical(space.cars, SpecMap.of(cars))
  claim are_allowed(layout, space.cars, result)
  claim every plate, _ in result { queue.has(plate) }
  claim every plate in queue { is_kept(layout, space.cars, result, plate) }

  var kept = Map<Plate, Place>()
  for done, plate in queue {
    invariant every other, _ in kept { queue.has(other) }
    invariant every other, its in kept { is_given(layout, space.cars, other, its) }
    invariant every i in 0..done { is_kept(layout, space.cars, kept, queue[i]) }

    some(:go_to(name)) = cars[plate].directions else continue
    place = layout.find(name) else continue  // The layout may be new.
    proof has_room_to_keep(layout, space.cars, kept, plate)
    if space.offers(layout, plate, place) { _ = give(edit kept, plate, place, space, layout) }
  }

  kept
}

// Lets each car that has no place choose one, in turn.
fn choose_places(
  edit given: Map<Plate, Place>,
  cars: Map<Plate, Car>,
  queue: [Plate],
  space: Room,
  layout: Layout,
) {
  proved require space.is_right(layout) and are_allowed(layout, space.cars, given)
  proved require every plate, _ in given { queue.has(plate) }
  claim are_allowed(layout, space.cars, given)
  claim every plate, _ in given { queue.has(plate) }
  claim every plate, place in old given { given.get(plate) == place }
  claim every plate in queue {
    given.has(plate) or has_no_choice(layout, space.cars, given, plate)
  }

  // Giving out a place never makes room at another, so each only has to be tried once.
  var untried = layout.starred.filter(place => not space.ground.spots[place].has_car())
  for done, plate in queue {
    invariant are_allowed(layout, space.cars, given)
      and are_ruled_out(layout, space.cars, given, untried)
    invariant every other, place in old given { given.get(other) == place }
    invariant every i in 0..done {
      given.has(queue[i]) or has_tried_all(layout, space.cars, untried, queue[i])
    }

    if not given.has(plate) { choose(edit given, edit untried, cars, plate, space, layout) }
  }
}

fn choose(
  edit given: Map<Plate, Place>,
  edit untried: Set<Place>,
  cars: Map<Plate, Car>,
  plate: Plate,
  space: Room,
  layout: Layout,
) {
  proved require space.is_right(layout) and not given.has(plate)
  proved require are_allowed(layout, space.cars, given)
    and are_ruled_out(layout, space.cars, given, untried)
  claim are_allowed(layout, space.cars, given) and are_ruled_out(layout, space.cars, given, untried)
  claim given.has(plate) or has_tried_all(layout, space.cars, untried, plate)
  claim every other: Plate { other == plate or given.get(other) == (old given).get(other) }
  claim every place in untried { (old untried).has(place) }

  offers = untried.keys().filter(place => space.offers(layout, plate, place))
  prove every place in untried {
    if is_available(layout, space.cars, plate, place) { offers.has(place) }
  }

  if offers.is_empty() { return }
  ranked = ranking.best_first(offers, cars[plate], cars, space.ground, given.values(), layout)
  for done, place in ranked {
    invariant identical(given, old given) and are_ruled_out(layout, space.cars, given, untried)
    invariant every other: Place {
      untried.has(other) == ((old untried).has(other) and not ranked[..done].has(other))
    }

    untried.swap_remove(place)
    if give(edit given, plate, place, space, layout) {
      proof still_ruled_out(layout, space.cars, old given, given, plate, place)
      return
    }
  }
}

// Gives the car this place if there's room, and returns whether it did.
fn give(
  edit given: Map<Plate, Place>,
  plate: Plate,
  place: Place,
  space: Room,
  layout: Layout,
) -> Bool {
  proved require space.is_right(layout) and is_available(layout, space.cars, plate, place)
  proved require are_allowed(layout, space.cars, given)
  claim are_allowed(layout, space.cars, given)
  claim if result {
    adds(old given, given, plate, place)
  } else {
    identical(given, old given) and not can_add(layout, space.cars, given.values(), place)
  }

  if not space.has_room(layout, given.values(), place) { return false }
  given[plate] = place
  proof fewer_fit(layout, space.cars, space.cars, (old given).values() + [place], given.values())
  true
}
