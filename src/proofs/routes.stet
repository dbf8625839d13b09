// Why routes that follow the same next places agree about each car's turn, and why a car's own best
// way is fair to it.
part of routes

// Whether `way` is where `next_places` lead from its last place.
spec fn keeps_to(next_places: [Place?], way: [Place]) -> Bool {
  way.size > 0 and way[0] == exit and every i in 1..way.size {
    way[i] != exit and next_places.get(way[i]) == some(some(way[i - 1]))
  }
}

spec fn cars_on(spots: [Spot], way: [Place]) -> [Place] {
  way.filter(place => spots.get(place)?.has_car() == true)
}

// Whether each blocker is on the way, and comes after just the cars that are nearer the exit.
spec fn lists_cars_on_way(spots: [Spot], route: Route) -> Bool {
  every turn, blocker in route.blockers {
    any step in 0..route.way.size - 1 {
      route.way[step] == blocker and route.blockers[..turn] == cars_on(spots, route.way[..step])
    }
  }
}

spec fn is_traced(spots: [Spot], next_places: [Place?], route: Route) -> Bool {
  keeps_to(next_places, route.way) and lists_cars_on_way(spots, route)
}

// Whether `found` is where `next_places` lead from `car`. It's none if they come to a dead end.
spec fn is_followed(
  layout: Layout,
  spots: [Spot],
  next_places: [Place?],
  found: Route?,
  car: Place,
) -> Bool {
  match found {
    some(route) => is_sound(layout, spots, route, car) and is_traced(spots, next_places, route)
    none => any end in 1..next_places.size {
      next_places[end] is none and (end == car or any step in next_places { step == end })
    }
  }
}

proof fn two_routes_agree(spots: [Spot], next_places: [Place?], one: Route, other: Route) {
  require is_traced(spots, next_places, one), is_traced(spots, next_places, other)
  claim agree(one.blockers, other.blockers)

  // Two ways that meet are the same from there to the exit.
  prove every i in 0..one.way.size {
    every j in 0..other.way.size {
      if one.way[i] == other.way[j] { one.way[..i] == other.way[..j] }
    }
  }
}

proof fn traced_routes_agree(spots: [Spot], next_places: [Place?], routes: [Route?]) {
  require every found in routes {
    if found is some(route) { is_traced(spots, next_places, route) }
  }

  claim all_agree(routes)

  prove every one in routes {
    every other in routes {
      if one is some(a) and other is some(b) { agree(a.blockers, b.blockers) }
    }
  } by {
    if one is some(a) and other is some(b) { two_routes_agree(spots, next_places, a, b) }
  }
}

proof fn own_way_is_fair(
  layout: Layout,
  spots: [Spot],
  tolls: [Int?],
  own_ways: Cheapest,
  found: Route?,
  car: Place,
) {
  require spots.size == layout.names.size,
    are_car_tolls(spots, tolls),
    own_ways.is_right(layout, tolls)
  require is_followed(layout, spots, own_ways.next_places, found, car)
  claim is_fair(layout, spots, found, car)

  if found is some(route) {
    prove every blocker in route.blockers {
      is_in_the_way(layout, spots, route.blockers, car, blocker)
    } by {
      no_cheaper_way(layout, spots, tolls, own_ways, route, car, blocker)
    }
  } else {
    review.unreached_is_shut_in(layout, spots, tolls, own_ways, car)
  }
}

// Each place on a cheapest way pays for all of those before it.
proof fn costs_rise(
  layout: Layout,
  spots: [Spot],
  tolls: [Int?],
  own_ways: Cheapest,
  way: [Place],
  i: Int,
  j: Int,
) {
  require are_car_tolls(spots, tolls), own_ways.is_right(layout, tolls)
  require keeps_to(own_ways.next_places, way), 0 <= i < j < way.size
  decreases j
  claim pays_for(tolls, own_ways.costs, way[i], way[j])

  if i < j - 1 { costs_rise(layout, spots, tolls, own_ways, way, i, j - 1) }
}

// The blockers on a cheapest way are in order of their costs.
proof fn no_cheaper_way(
  layout: Layout,
  spots: [Spot],
  tolls: [Int?],
  own_ways: Cheapest,
  route: Route,
  car: Place,
  blocker: Place,
) {
  require spots.size == layout.names.size, are_car_tolls(spots, tolls)
  require own_ways.is_right(layout, tolls)
  require is_followed(layout, spots, own_ways.next_places, route, car), route.blockers.has(blocker)
  claim is_in_the_way(layout, spots, route.blockers, car, blocker)

  costs = own_ways.costs
  prove every j in 0..route.way.size {
    every i in 0..j { pays_for(tolls, costs, route.way[i], route.way[j]) }
  } by {
    costs_rise(layout, spots, tolls, own_ways, route.way, i, j)
  }

  costs_need_blocker(layout, spots, tolls, costs, route.blockers, car, blocker)
}

// A way that avoids a blocker never comes to cost more than it takes to reach that blocker.
proof fn costs_need_blocker(
  layout: Layout,
  spots: [Spot],
  tolls: [Int?],
  costs: [Int?],
  blockers: [Place],
  car: Place,
  blocker: Place,
) {
  require are_car_tolls(spots, tolls),
    every from in 0..tolls.size { is_settled(layout, tolls, costs, from) }
  require spots.get(blocker)?.has_car() == true, pays_for(tolls, costs, blocker, car)
  require blocker == exit or pays_for(tolls, costs, exit, blocker)
  require every other in blockers {
    other == blocker
      or pays_for(tolls, costs, other, blocker)
      or pays_for(tolls, costs, blocker, other)
  }

  claim is_in_the_way(layout, spots, blockers, car, blocker)

  limit = costs[blocker] else 0
  prove every way: List<Place> {
    if is_clear(layout, spots, blockers, way, car) {
      any i in 0..way.size - 1 { way[i] == blocker }
    }
  } by {
    // Such a way starts within the limit and no step takes it over, but the car is beyond it.
    prove every i in 0..way.size - 1 {
      if costs_at_most(costs, way[i], limit) { costs_at_most(costs, way[i + 1], limit) }
    }
  }
}

spec fn costs_at_most(costs: [Int?], place: Place, limit: Int) -> Bool {
  costs.get(place) is some(some(cost)) and cost <= limit
}
