// Why every list still works if its first car can drive out, so long as the places that are filled
// had an empty way from the street.
part of room

// Whether the place has an empty way from the street as things are.
spec fn is_near(layout: Layout, cars: Cars, place: Place) -> Bool {
  has_open_way(layout, free_places(layout, cars, [], []), place)
}

proof fn leaving_is_getting_out(
  layout: Layout,
  cars: Cars,
  gone: [Plate],
  plate: Plate,
  place: Place,
) {
  require is_at(layout, cars, plate, place)
  claim can_leave(layout, cars, gone, plate)
    == has_open_way(layout, free_places(layout, cars, gone, []), place)

  prove every way: List<Place> {
    is_way_out(layout, cars, gone, plate, way)
      == is_open_way(layout, free_places(layout, cars, gone, []), way, place)
  }
}

// A place in `all` can be reached in `one` or in `other`, if each step can be taken in either of
// them, or else is from a place that can be reached and passed in the other.
proof fn keeps_to_either(layout: Layout, all: [Bool], one: [Bool], other: [Bool], goal: Place) {
  require has_open_way(layout, all, goal)
  require every place: Place {
    if all.get(place) == true
        and (has_open_way(layout, one, place) or has_open_way(layout, other, place)) {
      can_pass(layout, one, place) or can_pass(layout, other, place)
    }
  }

  claim has_open_way(layout, one, goal) or has_open_way(layout, other, goal)

  exit_has_way(layout, one)
  prove every from: Place {
    every to: Place {
      if can_pass(layout, one, from) and layout.links(from, to) { has_open_way(layout, one, to) }
    }
  } by {
    way_goes_on(layout, one, from, to)
  }

  prove every way: List<Place> {
    if is_open_way(layout, all, way, goal) {
      has_open_way(layout, one, goal) or has_open_way(layout, other, goal)
    }
  } by {
    prove every i in 0..way.size {
      has_open_way(layout, one, way[i]) or has_open_way(layout, other, way[i])
    }
  }
}

spec fn can_pass(layout: Layout, is_open: [Bool], place: Place) -> Bool {
  has_open_way(layout, is_open, place) and is_open.get(place) == true
}

proof fn needs_that_one(
  layout: Layout,
  cars: Cars,
  blockers: [Plate],
  leaver: Plate,
  gone: [Plate],
  missing: Plate,
) {
  require needs_them_all(layout, cars, blockers, leaver), blockers.has(missing)
  require gone.size <= 1 << 48, gone.all(car => blockers.has(car)), not gone.has(missing)
  claim not can_leave(layout, cars, gone, leaver)
}

proof fn frees_the_rest(
  layout: Layout,
  cars: Cars,
  blockers: [Plate],
  gone: [Plate],
  missing: Plate,
  at: Place,
) {
  require is_at(layout, cars, missing, at),
    every car in blockers { car == missing or gone.has(car) }
  claim every place: Place {
    if place != at and free_places(layout, cars, blockers, []).get(place) == true {
      free_places(layout, cars, gone, []).get(place) == true
    }
  }
}

// If two cars on a list both had an empty way, the departing car could do without one of them.
proof fn only_one_is_near(
  layout: Layout,
  cars: Cars,
  blockers: [Plate],
  leaver: Plate,
  goal: Place,
  one: Plate,
  other: Plate,
  one_at: Place,
  other_at: Place,
) {
  require blockers.size <= 1 << 48, is_at(layout, cars, leaver, goal)
  require can_leave(layout, cars, blockers, leaver), needs_them_all(layout, cars, blockers, leaver)
  require blockers.has(one), is_at(layout, cars, one, one_at), is_near(layout, cars, one_at)
  require blockers.has(other), is_at(layout, cars, other, other_at), is_near(layout, cars, other_at)
  claim one_at == other_at

  if one_at == other_at { return }
  but_one = blockers.filter(car => car != one)
  but_other = blockers.filter(car => car != other)
  needs_that_one(layout, cars, blockers, leaver, but_one, one)
  needs_that_one(layout, cars, blockers, leaver, but_other, other)
  without_one = free_places(layout, cars, but_one, [])
  without_other = free_places(layout, cars, but_other, [])
  stays_open(layout, free_places(layout, cars, [], []), without_one)
  stays_open(layout, free_places(layout, cars, [], []), without_other)
  frees_the_rest(layout, cars, blockers, but_one, one, one_at)
  frees_the_rest(layout, cars, blockers, but_other, other, other_at)
  keeps_to_either(layout, free_places(layout, cars, blockers, []), without_one, without_other, goal)
  leaving_is_getting_out(layout, cars, but_one, leaver, goal)
  leaving_is_getting_out(layout, cars, but_other, leaver, goal)
}

// A way to `goal` can only leave the places that are near by passing the first car, at `first`.
proof fn follows_the_first(
  layout: Layout,
  cars: Cars,
  gone: [Plate],
  taken: [Place],
  first: Place,
  goal: Place,
) {
  require every place in taken {
    is_near(layout, cars, place) and is_free(layout, cars, [], [], place)
  }

  require has_open_way(layout, free_places(layout, cars, [], taken), first)
  require every car in gone {
    every place: Place {
      if is_at(layout, cars, car, place) and is_near(layout, cars, place) { place == first }
    }
  }

  require has_open_way(layout, free_places(layout, cars, gone, []), goal)
  require goal == first or not is_near(layout, cars, goal)
  claim has_open_way(layout, free_places(layout, cars, gone, taken), goal)

  stays_open(layout, free_places(layout, cars, [], taken), free_places(layout, cars, gone, taken))
  keeps_to_either(
    layout,
    free_places(layout, cars, gone, []),
    free_places(layout, cars, [], []),
    free_places(layout, cars, gone, taken),
    goal,
  )
}

proof fn list_survives(
  layout: Layout,
  cars: Cars,
  taken: [Place],
  blockers: [Plate],
  leaver: Plate,
  goal: Place,
  first: Place,
) {
  require every place in taken {
    is_near(layout, cars, place) and is_free(layout, cars, [], [], place)
  }

  require 0 < blockers.size <= 1 << 48
  require is_at(layout, cars, leaver, goal), is_at(layout, cars, blockers[0], first)
  require order_works(layout, cars, blockers, leaver),
    needs_them_all(layout, cars, blockers, leaver)
  require has_open_way(layout, free_places(layout, cars, [], taken), first)
  claim gets_out(layout, cars, blockers, taken, leaver)
  claim every turn, blocker in blockers { gets_out(layout, cars, blockers[..turn], taken, blocker) }

  prove every car in blockers {
    every place: Place {
      if is_at(layout, cars, car, place) and is_near(layout, cars, place) { place == first }
    }
  } by {
    only_one_is_near(layout, cars, blockers, leaver, goal, blockers[0], car, first, place)
  }

  prove every turn, blocker in blockers {
    every place: Place {
      if is_at(layout, cars, blocker, place) {
        has_open_way(layout, free_places(layout, cars, blockers[..turn], taken), place)
      }
    }
  } by {
    leaving_is_getting_out(layout, cars, blockers[..turn], blocker, place)
    follows_the_first(layout, cars, blockers[..turn], taken, first, place)
  }

  // The departing car isn't near either, or it would be clear.
  leaving_is_getting_out(layout, cars, [], leaver, goal)
  follows_the_first(layout, cars, blockers, taken, first, goal)
}

proof fn outlook_survives(
  layout: Layout,
  cars: Cars,
  taken: [Place],
  leaver: Plate,
  outlook: Outlook,
) {
  require every place in taken {
    is_near(layout, cars, place) and is_free(layout, cars, [], [], place)
  }

  require lists_can_start(layout, cars, taken), has_list(cars, leaver)
  require cars.get(leaver)?.departure?.outlook == outlook, is_true(layout, cars, leaver, outlook)
  claim list_works(layout, cars, taken, leaver)

  :blocked(blockers) = outlook else return
  prove not can_leave(layout, cars, [], leaver)
    and can_leave(layout, cars, blockers[..0], blockers[0])
  if place_in(layout, cars, leaver) is some(goal)
      and place_in(layout, cars, blockers[0]) is some(first) {
    list_survives(layout, cars, taken, blockers, leaver, goal, first)
  }
}

spec fn place_in(layout: Layout, cars: Cars, plate: Plate) -> Place? {
  if cars.get(plate)?.position is some(:parked(name)) { layout.find(name) } else { none }
}

pub proof fn lists_survive(layout: Layout, cars: Cars, taken: [Place], horizon: Moment) {
  require outlooks_are_true(layout, cars, horizon), taken.is_empty() or all_fit(layout, cars, taken)
  require every place in taken { is_free(layout, cars, [], [], place) }
  claim all_get_in(layout, cars, taken) and lists_work(layout, cars, taken)

  stays_open(layout, free_places(layout, cars, [], taken), free_places(layout, cars, [], []))
  prove every leaver: Plate {
    if has_list(cars, leaver) { list_works(layout, cars, taken, leaver) }
  } by {
    if cars.get(leaver)?.departure is some(departure) {
      outlook_survives(layout, cars, taken, leaver, departure.outlook)
    }
  }
}
