// Why routes that follow the same next places agree about each car's turn, and why a car's own best
// way is fair to it.
part of routes

// Whether `way` is where `next_places` lead from its last place.
spec fn keeps_to(next_places: [Place?], way: [Place]) -> Bool {
  way.size > 0 and way[0] == exit and every i in 1..way.size {
    way[i] != exit and next_places.get(way[i]) == some(some(way[i - 1]))
  }
}

spec fn cars_on(spots: [Spot], way: [Place]) -> [Place] {
  way.filter(place => spots.get(place)?.has_car == true)
}

// Whether each blocker is on the way, and comes after just the cars that are nearer the exit.
spec fn lists_cars_on_way(spots: [Spot], route: Route) -> Bool {
  every turn, blocker in route.blockers {
    any step in 0..route.way.size - 1 {
      route.way[step] == blocker and route.blockers[..turn] == cars_on(spots, route.way[..step])
    }
  }
}

spec fn is_traced(spots: [Spot], next_places: [Place?], route: Route) -> Bool {
  keeps_to(next_places, route.way) and lists_cars_on_way(spots, route)
}

// Whether `found` is where `next_places` lead from `car`. It's none if they come to a dead end.
spec fn is_followed(
  layout: Layout,
  spots: [Spot],
  next_places: [Place?],
  found: Route?,
  car: Place,
) -> Bool {
  match found {
    some(route) => is_sound(layout, spots, route, car) and is_traced(spots, next_places, route)
    none => any end in 1..next_places.size {
      next_places[end] is none and (end == car or any step in next_places { step == end })
    }
  }
}

// Two ways that meet are the same from there to the exit.
proof fn ways_merge(next_places: [Place?], one: [Place], i: Int, other: [Place], j: Int) {
  require keeps_to(next_places, one), keeps_to(next_places, other)
  require 0 <= i < one.size, 0 <= j < other.size, one[i] == other[j]
  decreases i
  claim i == j and one[..i] == other[..j]

  if i > 0 and j > 0 { ways_merge(next_places, one, i - 1, other, j - 1) }
}

proof fn two_routes_agree(spots: [Spot], next_places: [Place?], one: Route, other: Route) {
  require is_traced(spots, next_places, one), is_traced(spots, next_places, other)
  claim agree(one.blockers, other.blockers)

  prove every i in 0..one.way.size {
    every j in 0..other.way.size {
      if one.way[i] == other.way[j] { one.way[..i] == other.way[..j] }
    }
  } by {
    ways_merge(next_places, one.way, i, other.way, j)
  }
}

proof fn traced_routes_agree(spots: [Spot], next_places: [Place?], routes: [Route?]) {
  require every found in routes {
    if found is some(route) { is_traced(spots, next_places, route) }
  }

  claim all_agree(routes)

  prove every one in routes {
    every other in routes {
      if one is some(a) and other is some(b) { agree(a.blockers, b.blockers) }
    }
  } by {
    if one is some(a) and other is some(b) { two_routes_agree(spots, next_places, a, b) }
  }
}

proof fn own_way_is_fair(
  layout: Layout,
  spots: [Spot],
  tolls: [Int?],
  own_ways: Cheapest,
  found: Route?,
  car: Place,
) {
  require spots.size == layout.names.size,
    are_car_tolls(spots, tolls),
    own_ways.is_right(layout, tolls)
  require is_followed(layout, spots, own_ways.next_places, found, car)
  claim is_fair(layout, spots, found, car)

  if found is none {
    review.unreached_is_shut_in(layout, spots, tolls, own_ways, car)
  }
}
