// Why the places that are given keep rules 13 to 15 and 17, once they've been saved with the cars.
part of parking

spec fn are_allowed(layout: Layout, cars: Cars, given: Map<Plate, Place>) -> Bool {
  opaque
  all_fit(layout, cars, given.values()) and every plate, place in given {
    is_available(layout, cars, plate, place) and every other, its in given {
      if its == place { other == plate }
    }
  }
}

spec fn adds(
  before: Map<Plate, Place>,
  after: Map<Plate, Place>,
  plate: Plate,
  place: Place,
) -> Bool {
  every other: Plate {
    after.get(other) == if other == plate { some(place) } else { before.get(other) }
  }
}

// Whether there's no room at any empty starred place but those that are `untried`.
spec fn are_ruled_out(
  layout: Layout,
  cars: Cars,
  given: Map<Plate, Place>,
  untried: Set<Place>,
) -> Bool {
  every place in layout.starred {
    untried.has(place)
      or not is_free(layout, cars, [], [], place)
      or not can_add(layout, cars, given.values(), place)
  }
}

spec fn has_tried_all(layout: Layout, cars: Cars, untried: Set<Place>, plate: Plate) -> Bool {
  every place in untried { not is_available(layout, cars, plate, place) }
}

spec fn has_no_choice(layout: Layout, cars: Cars, given: Map<Plate, Place>, plate: Plate) -> Bool {
  every place: Place {
    not (is_available(layout, cars, plate, place) and can_add(layout, cars, given.values(), place))
  }
}

// Whether `sent` tells each outside car of its place in `given`, and those places keep the rules.
spec fn tells_of(
  layout: Layout,
  cars: Cars,
  given: Map<Plate, Place>,
  sent: Map<Plate, Directions>,
) -> Bool {
  are_allowed(layout, cars, given) and every plate: Plate {
    match sent.get(plate) {
      none => not given.has(plate) and not is_outside(cars, plate)
      some(:go_to(name)) => is_outside(cars, plate)
        and not is_in_batch(cars, plate)
        and given.get(plate) is some(place)
        and layout.find(name) == place
      some(:no_place) => is_outside(cars, plate)
        and not given.has(plate)
        and (is_in_batch(cars, plate) or has_no_choice(layout, cars, given, plate))
    }
  }
}

pub spec fn are_good(layout: Layout, cars: Cars, sent: Map<Plate, Directions>) -> Bool {
  opaque
  if sent.is_empty() {
    layout.starred.is_empty() or every plate: Plate { not is_outside(cars, plate) }
  } else {
    not layout.starred.is_empty()
      and any given: Map<Plate, Place> { tells_of(layout, cars, given, sent) }
  }
}

proof fn still_ruled_out(
  layout: Layout,
  cars: Cars,
  before: Map<Plate, Place>,
  after: Map<Plate, Place>,
  plate: Plate,
  place: Place,
) {
  require adds(before, after, plate, place), not before.has(plate)
  claim every other: Place {
    if can_add(layout, cars, after.values(), other) {
      other != place and can_add(layout, cars, before.values(), other)
    }
  }

  is_no_harder(layout, cars, cars, after.values(), before.values())
}

proof fn given_places_are_right(
  layout: Layout,
  cars: Cars,
  given: Map<Plate, Place>,
  sent: Map<Plate, Directions>,
  saved: Cars,
  horizon: Moment,
) {
  require tells_of(layout, cars, given, sent), not layout.starred.is_empty()
  require are_alike_for_parking(cars, saved),
    every plate: Plate { saved.get(plate)?.directions == sent.get(plate) }
  require outlooks_are_true(layout, saved, horizon)
  claim directions_are_right(layout, saved)

  taken = given_places(layout, saved)
  prove every plate: Plate {
    every place: Place {
      is_given(layout, saved, plate, place) == (given.get(plate) == place)
    }
  }

  prove every place in taken { given.values().has(place) }
  same_are_available(layout, cars, saved)
  fewer_fit(layout, cars, saved, given.values(), taken)
  lists_survive(layout, saved, taken, horizon)
  is_no_harder(layout, saved, cars, taken, given.values())
  prove all_can_park(layout, saved)
  prove nobody_waits_needlessly(layout, saved)
}

pub proof fn saved_directions_are_right(
  layout: Layout,
  cars: Cars,
  sent: Map<Plate, Directions>,
  saved: Cars,
  horizon: Moment,
) {
  require are_good(layout, cars, sent), outlooks_are_true(layout, saved, horizon)
  require are_alike_for_parking(cars, saved),
    every plate: Plate { saved.get(plate)?.directions == sent.get(plate) }
  claim directions_are_right(layout, saved)

  if sent.is_empty() {
    prove given_places(layout, saved).is_empty()
    lists_survive(layout, saved, given_places(layout, saved), horizon)
  } else {
    prove every given: Map<Plate, Place> {
      if tells_of(layout, cars, given, sent) { directions_are_right(layout, saved) }
    } by {
      given_places_are_right(layout, cars, given, sent, saved, horizon)
    }
  }
}

pub proof fn directions_stay_right(layout: Layout, one: Cars, other: Cars) {
  require are_alike_for_parking(one, other),
    has_same_directions(one, other),
    directions_are_right(layout, one)
  claim directions_are_right(layout, other)

  given = given_places(layout, one)
  same = given_places(layout, other)
  prove every plate: Plate {
    every place: Place {
      is_given(layout, one, plate, place) == is_given(layout, other, plate, place)
    }
  }

  same_are_available(layout, one, other)
  room.ways_stay(layout, one, other, [], given, same)
  room.lists_stay(layout, one, other, given, same)
  is_no_harder(layout, other, one, same, given)
  prove all_can_park(layout, other)
  prove nobody_waits_needlessly(layout, other)
}

// ## A car keeps its place, whatever the others choose

spec fn may_keep(layout: Layout, cars: Cars, plate: Plate, place: Place) -> Bool {
  is_given(layout, cars, plate, place)
    and is_available(layout, cars, plate, place)
    and can_add(layout, cars, given_to_others(layout, cars, plate), place)
}

spec fn is_kept(layout: Layout, cars: Cars, kept: Map<Plate, Place>, plate: Plate) -> Bool {
  every place: Place {
    if may_keep(layout, cars, plate, place) { kept.get(plate) == place }
  }
}

pub spec fn repeats_places(layout: Layout, cars: Cars, sent: Map<Plate, Directions>) -> Bool {
  opaque
  every plate: Plate {
    every place: Place {
      if is_outside(cars, plate)
          and not is_in_batch(cars, plate)
          and may_keep(layout, cars, plate, place) {
        sent.get(plate) is some(:go_to(name)) and layout.find(name) == place
      }
    }
  }
}

proof fn has_room_to_keep(layout: Layout, cars: Cars, kept: Map<Plate, Place>, plate: Plate) {
  require every other, its in kept { is_given(layout, cars, other, its) }
  claim kept.has(plate) or every place: Place {
    if may_keep(layout, cars, plate, place) { can_add(layout, cars, kept.values(), place) }
  }

  if not kept.has(plate) {
    is_no_harder(layout, cars, cars, given_to_others(layout, cars, plate), kept.values())
  }
}

// Whether every car that has directions in `later` had the same in `earlier`.
pub spec fn adds_no_directions(earlier: Cars, later: Cars) -> Bool {
  every plate: Plate {
    later.get(plate)?.directions is none
      or later.get(plate)?.directions == earlier.get(plate)?.directions
  }
}

pub proof fn saved_place_is_kept(
  layout: Layout,
  cars: Cars,
  sent: Map<Plate, Directions>,
  saved: Cars,
  plate: Plate,
) {
  require repeats_places(layout, cars, sent), are_alike_for_parking(cars, saved)
  require every other: Plate { saved.get(other)?.directions == sent.get(other) }
  claim keeps_its_place(layout, cars, saved, plate)

  same_are_available(layout, cars, saved)
  others = given_to_others(layout, cars, plate)
  is_no_harder(layout, saved, cars, others, others)
}

proof fn place_is_still_kept(
  layout: Layout,
  before: Cars,
  edited: Cars,
  after: Cars,
  plate: Plate,
) {
  require adds_no_directions(before, edited), keeps_its_place(layout, edited, after, plate)
  require not is_outside(after, plate)
    or edited.get(plate)?.directions == before.get(plate)?.directions
  claim keeps_its_place(layout, before, after, plate)

  is_no_harder(
    layout,
    after,
    after,
    given_to_others(layout, before, plate),
    given_to_others(layout, edited, plate),
  )
}

// It does a car no harm if others give up their places first.
pub proof fn places_are_still_kept(layout: Layout, before: Cars, edited: Cars, after: Cars) {
  require adds_no_directions(before, edited)
  claim every plate: Plate {
    if keeps_its_place(layout, edited, after, plate)
        and (not is_outside(after, plate)
          or edited.get(plate)?.directions == before.get(plate)?.directions) {
      keeps_its_place(layout, before, after, plate)
    }
  } by {
    place_is_still_kept(layout, before, edited, after, plate)
  }
}
