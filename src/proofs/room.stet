// Why the two searches in `has_room` settle whether a place is allowed.
part of room

// Whether the first car to drive out for this departure is at the place.
spec fn starts_at(layout: Layout, cars: Cars, leaver: Plate, place: Place) -> Bool {
  has_list(cars, leaver)
    and is_at(layout, cars, blockers_of(cars, leaver).first() else leaver, place)
}

spec fn is_first(layout: Layout, cars: Cars, place: Place) -> Bool {
  any leaver: Plate { starts_at(layout, cars, leaver, place) }
}

pub spec fn Room.is_right(self, layout: Layout) -> Bool {
  opaque
  @ground.shows(layout, @cars)
    and @ground.shows_owed(layout, @cars)
    and @is_empty.size == layout.names.size
    and @stays_empty.size == layout.names.size
    and (every place in 0..layout.names.size {
      @is_empty[place] == is_free(layout, @cars, [], [], place)
        and @stays_empty[place] == is_free(layout, @cars, [], released_places(layout, @cars), place)
    })
    and every place: Place { @first_cars.has(place) == is_first(layout, @cars, place) }
}

spec fn without(is_open: [Bool], taken: [Place]) -> [Bool] {
  opaque

  claim result.size == is_open.size
  claim every place in 0..is_open.size {
    result[place] == (is_open[place] and not taken.any(it => it == place))
  }

  range_list(0, is_open.size)
    .map(place => is_open.get(place) == true and not taken.any(it => it == place))
}

spec fn lists_can_start(layout: Layout, cars: Cars, taken: [Place]) -> Bool {
  every place: Place {
    if is_first(layout, cars, place) {
      has_open_way(layout, free_places(layout, cars, [], taken), place)
    }
  }
}

pub spec fn all_fit(layout: Layout, cars: Cars, taken: [Place]) -> Bool {
  opaque
  taken.is_empty() or (all_get_in(layout, cars, taken) and lists_can_start(layout, cars, taken))
}

proof fn working_lists_can_start(layout: Layout, cars: Cars, taken: [Place]) {
  claim if lists_work(layout, cars, taken) { lists_can_start(layout, cars, taken) }
}

proof fn checks_are_exact(layout: Layout, cars: Cars, space: Room, taken: [Place]) {
  require space.is_right(layout), identical(space.cars, cars)
  claim all_get_in(layout, cars, taken)
    == every goal in taken { has_open_way(layout, without(space.is_empty, taken), goal) }
  claim if lists_work(layout, cars, taken + released_places(layout, cars)) {
    every goal in space.first_cars {
      has_open_way(layout, without(space.stays_empty, taken), goal)
    }
  }

  claim if space.first_cars.all(
    goal => has_open_way(layout, without(space.stays_empty, taken), goal)
  ) {
    lists_can_start(layout, cars, taken)
  }

  with_released = taken + released_places(layout, cars)
  prove without(space.is_empty, taken) == free_places(layout, cars, [], taken)
  prove without(space.stays_empty, taken) == free_places(layout, cars, [], with_released)
  working_lists_can_start(layout, cars, with_released)
  stays_open(layout, without(space.stays_empty, taken), free_places(layout, cars, [], taken))
}

// ## Fewer cars never need more room, and directions make no difference

pub proof fn same_are_available(layout: Layout, one: Cars, other: Cars) {
  require are_alike_for_parking(one, other)
  claim every plate: Plate {
    every place: Place {
      is_available(layout, one, plate, place) == is_available(layout, other, plate, place)
    }
  }
}

pub proof fn ways_stay(
  layout: Layout,
  one: Cars,
  other: Cars,
  gone: [Plate],
  more: [Place],
  fewer: [Place],
) {
  require are_alike_for_parking(one, other), every place in fewer { more.has(place) }
  claim every place: Place {
    if has_open_way(layout, free_places(layout, one, gone, more), place) {
      has_open_way(layout, free_places(layout, other, gone, fewer), place)
    }
  }

  stays_open(layout, free_places(layout, one, gone, more), free_places(layout, other, gone, fewer))
}

pub proof fn fewer_fit(layout: Layout, one: Cars, other: Cars, more: [Place], fewer: [Place]) {
  require are_alike_for_parking(one, other),
    all_fit(layout, one, more),
    every place in fewer { more.has(place) }
  claim all_fit(layout, other, fewer)

  ways_stay(layout, one, other, [], more, fewer)
  prove every leaver: Plate {
    every place: Place {
      starts_at(layout, one, leaver, place) == starts_at(layout, other, leaver, place)
    }
  }
}

proof fn list_stays(
  layout: Layout,
  one: Cars,
  other: Cars,
  more: [Place],
  fewer: [Place],
  leaver: Plate,
) {
  require are_alike_for_parking(one, other),
    list_works(layout, one, more, leaver),
    every place in fewer { more.has(place) }
  claim list_works(layout, other, fewer, leaver)

  blockers = blockers_of(one, leaver)
  ways_stay(layout, one, other, blockers, more, fewer)
  prove every turn, blocker in blockers {
    gets_out(layout, other, blockers[..turn], fewer, blocker)
  } by {
    ways_stay(layout, one, other, blockers[..turn], more, fewer)
  }
}

pub proof fn lists_stay(layout: Layout, one: Cars, other: Cars, more: [Place], fewer: [Place]) {
  require are_alike_for_parking(one, other),
    lists_work(layout, one, more),
    every place in fewer { more.has(place) }
  claim lists_work(layout, other, fewer)

  prove every leaver: Plate {
    if has_list(other, leaver) { list_works(layout, other, fewer, leaver) }
  } by {
    list_stays(layout, one, other, more, fewer, leaver)
  }
}

pub proof fn is_no_harder(layout: Layout, one: Cars, other: Cars, more: [Place], fewer: [Place]) {
  require are_alike_for_parking(one, other), every place in fewer { more.has(place) }
  claim every place: Place {
    if can_add(layout, one, more, place) { can_add(layout, other, fewer, place) }
  }

  prove every place in released_places(layout, other) { released_places(layout, one).has(place) }
  prove every place: Place {
    if can_add(layout, one, more, place) { can_add(layout, other, fewer, place) }
  } by {
    ways_stay(layout, one, other, [], more + [place], fewer + [place])
    lists_stay(
      layout,
      one,
      other,
      more + [place] + released_places(layout, one),
      fewer + [place] + released_places(layout, other),
    )
  }
}
