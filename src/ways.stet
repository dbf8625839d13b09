// What the planner promises of its routes. Only claims use these definitions.
part proofs/ways

import ./layout { Layout, Place, exit }
import ./routes { Route }
import ./spots { Spot }

// Whether `way` follows the lanes from the exit to `car`.
pub spec fn leads_to(layout: Layout, way: [Place], car: Place) -> Bool {
  way.size > 0
    and way[0] == exit
    and way[way.size - 1] == car
    and every i in 0..way.size - 1 { layout.links(way[i], way[i + 1]) }
}

// Whether `way` leads to `car`, and has no other car on it once those in `gone` have left.
pub spec fn is_clear(
  layout: Layout,
  spots: [Spot],
  gone: [Place],
  way: [Place],
  car: Place,
) -> Bool {
  leads_to(layout, way, car)
    and every i in 0..way.size - 1 { spots.get(way[i])?.has_car() == false or gone.has(way[i]) }
}

// Whether `way` leads to `place`, and only goes through open places before that.
pub spec fn is_open_way(layout: Layout, is_open: [Bool], way: [Place], place: Place) -> Bool {
  leads_to(layout, way, place) and every i in 0..way.size - 1 { is_open.get(way[i]) == true }
}

pub spec fn has_open_way(layout: Layout, is_open: [Bool], place: Place) -> Bool {
  opaque
  any way: List<Place> { is_open_way(layout, is_open, way, place) }
}

// Whether each blocker can drive out when its turn comes, and the departing car after the last.
pub spec fn clears_a_path(layout: Layout, spots: [Spot], route: Route, car: Place) -> Bool {
  is_clear(layout, spots, route.blockers, route.way, car)
    and every turn, blocker in route.blockers {
      any end in 1..=route.way.size {
        is_clear(layout, spots, route.blockers[..turn], route.way[..end], blocker)
      }
    }
}

pub spec fn lists_only_movable_cars(spots: [Spot], route: Route) -> Bool {
  every blocker in route.blockers {
    spots.get(blocker) is some(spot) and spot.has_car() and spot is not :immovable
  }
}

pub spec fn is_sound(layout: Layout, spots: [Spot], route: Route, car: Place) -> Bool {
  clears_a_path(layout, spots, route, car) and lists_only_movable_cars(spots, route)
}

// Whether every way to `car` has a car on it that nobody can come for.
pub spec fn is_shut_in(layout: Layout, spots: [Spot], car: Place) -> Bool {
  opaque
  every way: List<Place> {
    if leads_to(layout, way, car) {
      any i in 0..way.size - 1 { spots.get(way[i]) is some(:immovable) }
    }
  }
}

// Whether `car` would still have to pass `blocker`, even if all of `blockers` could be driven past.
pub spec fn is_in_the_way(
  layout: Layout,
  spots: [Spot],
  blockers: [Place],
  car: Place,
  blocker: Place,
) -> Bool {
  opaque
  every way: List<Place> {
    if is_clear(layout, spots, blockers, way, car) {
      any i in 0..way.size - 1 { way[i] == blocker }
    }
  }
}

pub spec fn are_in_the_way(layout: Layout, spots: [Spot], blockers: [Place], car: Place) -> Bool {
  every blocker in blockers { is_in_the_way(layout, spots, blockers, car, blocker) }
}

// Whether a departure isn't held up for nothing. It follows that a car with an empty way is clear.
pub spec fn is_fair(layout: Layout, spots: [Spot], found: Route?, car: Place) -> Bool {
  match found {
    some(route) => are_in_the_way(layout, spots, route.blockers, car)
    none => is_shut_in(layout, spots, car)
  }
}

// Whether each of `leavers` has a route that works, or none, and is treated fairly.
pub spec fn is_good_plan(
  layout: Layout,
  spots: [Spot],
  leavers: [Place],
  routes: [Route?],
) -> Bool {
  routes.size == leavers.size and all_agree(routes) and every i, found in routes {
    is_fair(layout, spots, found, leavers[i])
      and if found is some(route) { is_sound(layout, spots, route, leavers[i]) }
  }
}

// Whether a car that's on both lists has the same turn in each, behind the same cars.
pub spec fn agree<T: Exact + Equal>(one: [T], other: [T]) -> Bool {
  every turn, car in one {
    every other_turn, other_car in other {
      if car == other_car { turn == other_turn and one[..turn] == other[..turn] }
    }
  }
}

pub spec fn all_agree(routes: [Route?]) -> Bool {
  every one in routes {
    every other in routes {
      if one is some(a) and other is some(b) { agree(a.blockers, b.blockers) }
    }
  }
}
