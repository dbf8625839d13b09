// Why what's true of a route through the spots is true of the cars themselves.
part of floor

// Whether `plates` are the cars at `places`, in the same order.
spec fn Floor.are_at(self, plates: [Plate], places: [Place]) -> Bool {
  plates.size == places.size and every i, place in places { @plates.get(place) == plates[i] }
}

proof fn clear_way_is_way_out(
  layout: Layout,
  cars: Cars,
  floor: Floor,
  places: [Place],
  gone: [Plate],
  way: [Place],
  plate: Plate,
  place: Place,
) {
  require floor.shows(layout, cars), floor.are_at(gone, places), floor.plates.get(place) == plate
  require way.size <= 1 << 48, is_clear(layout, floor.spots, places, way, place)
  claim can_leave(layout, cars, gone, plate)

  prove every i in 0..way.size - 1 { layout.links(way[i + 1], way[i]) }
  prove is_way_out(layout, cars, gone, plate, way)
}

proof fn route_works(
  layout: Layout,
  cars: Cars,
  floor: Floor,
  route: Route,
  blockers: [Plate],
  plate: Plate,
  place: Place,
) {
  require floor.shows(layout, cars),
    floor.are_at(blockers, route.blockers),
    floor.plates.get(place) == plate
  require is_sound(layout, floor.spots, route, place)
  claim order_works(layout, cars, blockers, plate)

  clear_way_is_way_out(layout, cars, floor, route.blockers, blockers, route.way, plate, place)
  prove every turn, blocker in blockers {
    every end in 1..=route.way.size {
      if is_clear(
        layout,
        floor.spots,
        route.blockers[..turn],
        route.way[..end],
        route.blockers[turn],
      ) {
        can_leave(layout, cars, blockers[..turn], blocker)
      }
    }
  } by {
    clear_way_is_way_out(
      layout,
      cars,
      floor,
      route.blockers[..turn],
      blockers[..turn],
      route.way[..end],
      blocker,
      route.blockers[turn],
    )
  }
}

proof fn way_out_passes_blockers(
  layout: Layout,
  cars: Cars,
  floor: Floor,
  places: [Place],
  blockers: [Plate],
  gone: [Plate],
  way: List<Place>,
  plate: Plate,
  place: Place,
) {
  require floor.shows(layout, cars),
    floor.are_at(blockers, places),
    floor.plates.get(place) == plate
  require are_in_the_way(layout, floor.spots, places, place)
  require gone.all(car => blockers.has(car)), is_way_out(layout, cars, gone, plate, way)
  claim blockers.all(car => gone.has(car))

  way_out_leads_to_car(layout, cars, floor, gone, way, plate, place)
  prove every i in 0..way.size - 1 {
    floor.spots.get(way[i])?.has_car() == false or places.has(way[i])
  }

  prove every turn, blocker in blockers { gone.has(blocker) } by {
    prove is_in_the_way(layout, floor.spots, places, place, places[turn])
  }
}

proof fn way_out_leads_to_car(
  layout: Layout,
  cars: Cars,
  floor: Floor,
  gone: [Plate],
  way: [Place],
  plate: Plate,
  place: Place,
) {
  require floor.shows(layout, cars), floor.plates.get(place) == plate
  require is_way_out(layout, cars, gone, plate, way)
  claim leads_to(layout, way, place)
  claim every i in 0..way.size - 1 {
    way[i] < floor.spots.size and if floor.plates.get(way[i]) is some(other) { gone.has(other) }
  }
}

proof fn list_is_needed(
  layout: Layout,
  cars: Cars,
  floor: Floor,
  places: [Place],
  blockers: [Plate],
  plate: Plate,
  place: Place,
) {
  require floor.shows(layout, cars),
    floor.are_at(blockers, places),
    floor.plates.get(place) == plate
  require are_in_the_way(layout, floor.spots, places, place)
  claim needs_them_all(layout, cars, blockers, plate)

  prove every gone: List<Plate> {
    every way: List<Place> {
      if gone.all(car => blockers.has(car)) and is_way_out(layout, cars, gone, plate, way) {
        blockers.all(car => gone.has(car))
      }
    }
  } by {
    way_out_passes_blockers(layout, cars, floor, places, blockers, gone, way, plate, place)
  }
}

proof fn shut_in_has_no_route(
  layout: Layout,
  cars: Cars,
  floor: Floor,
  plate: Plate,
  place: Place,
) {
  require floor.shows(layout, cars), floor.plates.get(place) == plate
  require is_shut_in(layout, floor.spots, place)
  claim has_no_route(layout, cars, plate)

  prove every gone: List<Plate> {
    every way: List<Place> {
      if is_way_out(layout, cars, gone, plate, way) { not gone.all(car => can_be_moved(cars, car)) }
    }
  } by {
    way_out_leads_to_car(layout, cars, floor, gone, way, plate, place)
  }
}

pub proof fn outlook_is_true(
  layout: Layout,
  cars: Cars,
  floor: Floor,
  found: Route?,
  outlook: Outlook,
  plate: Plate,
  place: Place,
) {
  require floor.shows(layout, cars),
    is_at(layout, cars, plate, place),
    floor.tells_of(found, outlook)
  require is_fair(layout, floor.spots, found, place)
  require if found is some(route) { is_sound(layout, floor.spots, route, place) }
  claim is_true(layout, cars, plate, outlook)

  if found is some(route) {
    if outlook is :blocked(blockers) {
      route_works(layout, cars, floor, route, blockers, plate, place)
      list_is_needed(layout, cars, floor, route.blockers, blockers, plate, place)
    } else {
      route_works(layout, cars, floor, route, [], plate, place)
    }
  } else {
    shut_in_has_no_route(layout, cars, floor, plate, place)
  }
}

// No car is at two places, so lists of plates agree if the lists of their places do.
pub proof fn outlooks_agree(
  layout: Layout,
  cars: Cars,
  floor: Floor,
  found: Route?,
  outlook: Outlook,
  other_found: Route?,
  other: Outlook,
) {
  require floor.shows(layout, cars),
    floor.tells_of(found, outlook),
    floor.tells_of(other_found, other)
  require if found is some(a) and other_found is some(b) { agree(a.blockers, b.blockers) }
  claim agree(blockers_in(outlook), blockers_in(other))
}
