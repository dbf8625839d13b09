// Finds each departing car's way out, and the order in which the cars on it have to move.
import ./choice
import ./layout { Layout, Place, exit }
import ./search
import ./spots { Spot, open_tolls }

pub data Route {
  way: List<Place>,       // From the exit to the departing car, including both.
  blockers: List<Place>,  // The cars that have to drive out, in the order that they have to go.
}

// Whether `way` follows the lanes from the exit to `car`, and has no other car on it once those in
// `gone` have left.
spec fn is_clear(layout: Layout, spots: [Spot], gone: [Place], way: [Place], car: Place) -> Bool {
  way.size > 0 and way[0] == exit and way[way.size - 1] == car and every i in 0..way.size - 1 {
    layout.links(way[i], way[i + 1]) and (spots.get(way[i])?.has_car == false or gone.has(way[i]))
  }
}

// Whether each blocker can drive out when its turn comes, and the departing car after the last.
spec fn clears_a_path(layout: Layout, spots: [Spot], route: Route, car: Place) -> Bool {
  is_clear(layout, spots, route.blockers, route.way, car)
    and every turn, blocker in route.blockers {
      any end in 1..=route.way.size {
        is_clear(layout, spots, route.blockers[..turn], route.way[..end], blocker)
      }
    }
}

spec fn lists_only_movable_cars(spots: [Spot], route: Route) -> Bool {
  every blocker in route.blockers {
    spots.get(blocker) is some(spot) and spot.has_car and spot is not :immovable
  }
}

spec fn is_sound(layout: Layout, spots: [Spot], route: Route, car: Place) -> Bool {
  clears_a_path(layout, spots, route, car) and lists_only_movable_cars(spots, route)
}

// Returns a route for each of `leavers`, or none for a car that has no way out. Once two routes
// meet, they go on together to the exit, so they never disagree about which car goes first.
pub fn plan(layout: Layout, spots: [Spot], leavers: [Place]) -> List<Route?> {
  claim result.size == leavers.size
  claim every i, found in result {
    if found is some(route) { is_sound(layout, spots, route, leavers[i]) }
  }

  is_open = choice.open_places(layout, spots, leavers)
  next_places = search.toward_exit(layout, open_tolls(spots, is_open))
  var routes = List<Route?>()
  for done, car in leavers {
    invariant routes.size == done

    routes.push(follow(layout, spots, next_places, car))
  }

  routes
}

spec fn can_pass(layout: Layout, spots: [Spot], from: Place, to: Place) -> Bool {
  layout.links(from, to) and spots.get(from) is some(spot) and spot is not :immovable
}

fn follow(layout: Layout, spots: [Spot], next_places: [Place?], car: Place) -> Route? {
  proved require every place, step in next_places {
    if step is some(next) { can_pass(layout, spots, next, place) }
  }

  claim if result is some(route) { is_sound(layout, spots, route, car) }

  var backward: List<Place> = [car], place = car
  while place != exit {
    invariant backward.size > 0 and backward[0] == car and backward[backward.size - 1] == place

    place = try next_places[place]
    backward.push(place)
  }

  route_along(layout, spots, backward.reversed())
}

fn route_along(layout: Layout, spots: [Spot], way: [Place]) -> Route {
  proved require way.size > 0 and way[0] == exit
  proved require every i in 0..way.size - 1 { can_pass(layout, spots, way[i], way[i + 1]) }
  claim is_sound(layout, spots, result, way[way.size - 1])

  var blockers = List<Place>()
  for at in 0..way.size - 1 {
    invariant is_clear(layout, spots, blockers, way[..at + 1], way[at])

    invariant every turn, blocker in blockers {
      any end in 1..=way.size {
        is_clear(layout, spots, blockers[..turn], way[..end], blocker)
      }
    }

    if spots[way[at]].has_car { blockers.push(way[at]) }
  }

  Route { way, blockers }
}
