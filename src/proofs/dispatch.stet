// Why a plan that's right for the cars is still right once it has been saved with them.
part of dispatch

spec fn is_revised(saved: Car, car: Car, needed: Need?, is_asked: Bool) -> Bool {
  saved.position == car.position
    and saved.custody == car.custody
    and saved.away_until == car.away_until
    and saved.wanted == car.wanted
    and (is_asked or saved.asked_to_clear is none)
    and match needed {
      some(need) => saved.departure is some(departure)
        and departure.at == need.at
        and departure.outlook == need.outlook
      none => saved.departure == car.departure
    }
}

spec fn directed(found: Car?, directions: Directions?) -> Car? {
  if found is some(car) { Car { ..car, directions } } else { none }
}

spec fn has_plan(
  saved: Cars,
  cars: Map<Plate, Car>,
  needed: Map<Plate, Need>,
  to_move: Map<Plate, Move>,
) -> Bool {
  every plate: Plate {
    match (saved.get(plate), cars.get(plate)) {
      (none, none) => true
      (some(row), some(car)) => is_revised(row, car, needed.get(plate), to_move.has(plate))
      else => false
    }
  }
}

proof fn can_still_leave(layout: Layout, one: Cars, other: Cars, gone: [Plate], plate: Plate) {
  require are_alike_for_leaving(one, other)
  claim can_leave(layout, one, gone, plate) == can_leave(layout, other, gone, plate)

  prove every way: List<Place> {
    is_way_out(layout, one, gone, plate, way) == is_way_out(layout, other, gone, plate, way)
  }
}

proof fn is_still_true(layout: Layout, one: Cars, other: Cars, plate: Plate, outlook: Outlook) {
  require are_alike_for_leaving(one, other), is_true(layout, one, plate, outlook)
  claim is_true(layout, other, plate, outlook)

  prove every gone: List<Plate> {
    can_leave(layout, one, gone, plate) == can_leave(layout, other, gone, plate)
  } by {
    can_still_leave(layout, one, other, gone, plate)
  }
}

proof fn saved_outlooks_are_true(
  layout: Layout,
  cars: Map<Plate, Car>,
  needed: Map<Plate, Need>,
  to_move: Map<Plate, Move>,
  saved: Cars,
  horizon: Moment,
) {
  require has_plan(saved, cars, needed, to_move)
  require every plate, need in needed { need.is_right(layout, SpecMap.of(cars), plate) }
  require every plate, car in cars {
    if car.departure is some(departure) {
      needed.has(plate) or (departure.outlook is :planned and departure.at > horizon)
    }
  }

  claim outlooks_are_true(layout, saved, horizon)

  prove every plate, need in needed { is_true(layout, saved, plate, need.outlook) } by {
    is_still_true(layout, SpecMap.of(cars), saved, plate, need.outlook)
  }
}

proof fn saved_move_is_needed(
  layout: Layout,
  cars: Map<Plate, Car>,
  needed: Map<Plate, Need>,
  to_move: Map<Plate, Move>,
  saved: Cars,
  move: Move,
) {
  require has_plan(saved, cars, needed, to_move)
  require needed.get(move.leaver) is some(need)
    and need.is_right(layout, SpecMap.of(cars), move.leaver)
    and moves.serves(move, need)
  claim is_needed(saved, move)
}

proof fn saved_request_is_right(
  layout: Layout,
  cars: Map<Plate, Car>,
  needed: Map<Plate, Need>,
  to_move: Map<Plate, Move>,
  saved: Cars,
  person: Person,
  share: [Move],
) {
  require has_plan(saved, cars, needed, to_move), moves.meet(to_move, needed)
  require every plate, need in needed { need.is_right(layout, SpecMap.of(cars), plate) }
  require every plate, car in cars {
    needed.has(plate) or car.departure?.outlook is none | some(:planned)
  }

  require moves.is_share(share, person.key(), cars, to_move)
  claim is_right_request(saved, person, share)

  prove every move in share {
    has_keys(saved, move.plate, person) and is_needed(saved, move)
  } by {
    saved_move_is_needed(layout, cars, needed, to_move, saved, move)
  }
}

proof fn saved_requests_are_right(
  layout: Layout,
  cars: Map<Plate, Car>,
  needed: Map<Plate, Need>,
  to_move: Map<Plate, Move>,
  saved: Cars,
  asked: SpecMap<Text, Request>,
) {
  require has_plan(saved, cars, needed, to_move), moves.meet(to_move, needed)
  require every plate, need in needed { need.is_right(layout, SpecMap.of(cars), plate) }
  require every plate, car in cars {
    needed.has(plate) or car.departure?.outlook is none | some(:planned)
  }

  require every key: Text { moves.is_share(moves_in(asked, key), key, cars, to_move) }
  claim requests_are_right(saved, asked)

  prove every person: Person {
    is_right_request(saved, person, moves_in(asked, person.key()))
  } by {
    saved_request_is_right(
      layout,
      cars,
      needed,
      to_move,
      saved,
      person,
      moves_in(asked, person.key()),
    )
  }
}

// ## New directions keep the plan

proof fn directed_cars_are_right(
  layout: Layout,
  cars: Cars,
  sent: Map<Plate, Directions>,
  saved: Cars,
) {
  require parking.are_good(layout, cars, sent), parking.repeats_places(layout, cars, sent)
  require every plate: Plate {
    saved.get(plate) == directed(cars.get(plate), sent.get(plate))
  }

  claim directions_suit_lists(layout, saved)
  claim every plate: Plate { keeps_its_place(layout, cars, saved, plate) }

  prove every horizon: Moment {
    if outlooks_are_true(layout, saved, horizon) { directions_are_right(layout, saved) }
  } by {
    parking.saved_directions_are_right(layout, cars, sent, saved, horizon)
  }

  prove every plate: Plate { keeps_its_place(layout, cars, saved, plate) } by {
    parking.saved_place_is_kept(layout, cars, sent, saved, plate)
  }
}

proof fn outlooks_stay_true(layout: Layout, one: Cars, other: Cars, horizon: Moment) {
  require only_wishes_and_directions_differ(one, other), outlooks_are_true(layout, one, horizon)
  claim outlooks_are_true(layout, other, horizon)

  prove every plate: Plate {
    if other.get(plate)?.departure is some(departure) {
      is_true(layout, other, plate, departure.outlook)
    }
  } by {
    if one.get(plate)?.departure is some(was) {
      is_still_true(layout, one, other, plate, was.outlook)
    }
  }
}

proof fn requests_stay_right(one: Cars, other: Cars, asked: SpecMap<Text, Request>) {
  require only_wishes_and_directions_differ(one, other)
  claim if requests_are_right(one, asked) { requests_are_right(other, asked) }
}

pub proof fn kept_plan_stays_right(layout: Layout, before: State, after: State) {
  require has_same_plan(before, after)
  require has_same_directions(before.cars.contents(), after.cars.contents())
    or directions_suit_lists(layout, after.cars.contents())
  claim stays_right(layout, before, after)

  one = before.cars.contents()
  other = after.cars.contents()
  prove every horizon: Moment {
    if outlooks_are_true(layout, one, horizon) { outlooks_are_true(layout, other, horizon) }
  } by {
    outlooks_stay_true(layout, one, other, horizon)
  }

  requests_stay_right(one, other, before.requests.contents())
  if has_same_directions(one, other) and directions_are_right(layout, one) {
    parking.directions_stay_right(layout, one, other)
  }
}
