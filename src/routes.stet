// Finds each departing car's way out, and the order in which the cars on it have to move.
part proofs/routes

import ./choice
import ./layout { Layout, Place, exit }
import ./search
import ./spots { Spot, open_tolls }
import ./ways { agree, all_agree, is_clear, is_sound }

pub data Route {
  way: List<Place>,       // From the exit to the departing car, including both.
  blockers: List<Place>,  // The cars that have to drive out, in the order that they have to go.
}

// Returns a route for each of `leavers`, or none for a car that has no way out. Once two routes
// meet, they go on together to the exit, so they never disagree about which car goes first.
pub fn plan(layout: Layout, spots: [Spot], leavers: [Place]) -> List<Route?> {
  claim result.size == leavers.size
  claim every i, found in result {
    if found is some(route) { is_sound(layout, spots, route, leavers[i]) }
  }

  claim all_agree(result)

  is_open = choice.open_places(layout, spots, leavers)
  next_places = search.toward_exit(layout, open_tolls(spots, is_open))
  var routes = List<Route?>()
  for done, car in leavers {
    invariant routes.size == done
    invariant every found in routes {
      if found is some(route) { is_traced(spots, next_places, route) }
    }

    routes.push(follow(layout, spots, next_places, car))
  }

  proof traced_routes_agree(spots, next_places, routes)
  routes
}

spec fn can_pass(layout: Layout, spots: [Spot], from: Place, to: Place) -> Bool {
  layout.links(from, to) and spots.get(from) is some(spot) and spot is not :immovable
}

fn follow(layout: Layout, spots: [Spot], next_places: [Place?], car: Place) -> Route? {
  proved require every place, step in next_places {
    if step is some(next) { can_pass(layout, spots, next, place) }
  }

  claim if result is some(route) { is_sound(layout, spots, route, car) }
  claim if result is some(route) { is_traced(spots, next_places, route) }

  var backward: List<Place> = [car], place = car
  while place != exit {
    invariant backward.size > 0 and backward[0] == car and backward[backward.size - 1] == place
    invariant every i in 0..backward.size - 1 {
      backward[i] != exit and next_places.get(backward[i]) == some(some(backward[i + 1]))
    }

    place = try next_places[place]
    backward.push(place)
  }

  route_along(layout, spots, backward.reversed())
}

fn route_along(layout: Layout, spots: [Spot], way: [Place]) -> Route {
  proved require way.size > 0 and way[0] == exit
  proved require every i in 0..way.size - 1 { can_pass(layout, spots, way[i], way[i + 1]) }
  claim is_sound(layout, spots, result, way[way.size - 1])
  claim result.way == way and lists_cars_on_way(spots, result)

  var blockers = List<Place>()
  for at in 0..way.size - 1 {
    invariant is_clear(layout, spots, blockers, way[..at + 1], way[at])

    invariant every turn, blocker in blockers {
      any end in 1..=way.size {
        is_clear(layout, spots, blockers[..turn], way[..end], blocker)
      }
    }

    invariant blockers == cars_on(spots, way[..at])
    invariant every turn, blocker in blockers {
      any step in 0..at {
        way[step] == blocker and blockers[..turn] == cars_on(spots, way[..step])
      }
    }

    prove way[..at + 1] == way[..at] + [way[at]]
    if spots[way[at]].has_car { blockers.push(way[at]) }
  }

  Route { way, blockers }
}
