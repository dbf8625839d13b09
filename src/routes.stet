// Finds each departing car's way out, and the order in which the cars on it have to move.
part proofs/routes

import ./layout { Layout, Place, exit }
import ./problem { Problem }
import ./review
import ./search { Cheapest, is_settled, pays_for }
import ./spots { Spot, are_car_tolls, car_tolls }
import ./ways { agree, all_agree, is_clear, is_fair, is_good_plan, is_in_the_way, is_sound }

pub data Route {
  way: List<Place>,       // From the exit to the departing car, including both.
  blockers: List<Place>,  // The cars that have to drive out, in the order that they have to go.
}

// Finds a route through the open places for each leaver, or none for a car that has no way out.
// Once two routes meet, they go on together to the exit, so they never disagree about which car
// goes first.
//
// The choice of open places is only tested, so it's taken as a proposal. If it would hold someone
// up for nothing, each car takes its own best way instead, which may disturb more cars in all.
pub fn through(problem: Problem, is_open: [Bool]) -> List<Route?> {
  proved require problem.spots.size == problem.layout.names.size
  claim is_good_plan(problem.layout, problem.spots, problem.leavers, result)

  Problem { layout, spots, leavers, .. } = problem
  proposed = routes_by(layout, spots, problem.ways_through(is_open), leavers)
  if review.passes(layout, spots, leavers, proposed) { return proposed }

  tolls = car_tolls(spots)
  own_ways = search.cheapest(layout, tolls)
  routes = routes_by(layout, spots, own_ways.next_places, leavers)
  prove every i, found in routes { is_fair(layout, spots, found, leavers[i]) } by {
    own_way_is_fair(layout, spots, tolls, own_ways, found, leavers[i])
  }

  routes
}

fn routes_by(
  layout: Layout,
  spots: [Spot],
  next_places: [Place?],
  leavers: [Place],
) -> List<Route?> {
  proved require can_follow(layout, spots, next_places)
  claim result.size == leavers.size and all_agree(result)
  claim every i, found in result { is_followed(layout, spots, next_places, found, leavers[i]) }

  var routes = List<Route?>()
  for car in leavers { routes.push(follow(layout, spots, next_places, car)) }

  proof traced_routes_agree(spots, next_places, routes)
  routes
}

spec fn can_pass(layout: Layout, spots: [Spot], from: Place, to: Place) -> Bool {
  layout.links(from, to) and spots.get(from) is some(spot) and spot is not :immovable
}

spec fn can_follow(layout: Layout, spots: [Spot], next_places: [Place?]) -> Bool {
  every place, step in next_places {
    if step is some(next) { can_pass(layout, spots, next, place) }
  }
}

fn follow(layout: Layout, spots: [Spot], next_places: [Place?], car: Place) -> Route? {
  proved require can_follow(layout, spots, next_places)
  claim is_followed(layout, spots, next_places, result, car)

  var backward: List<Place> = [car], place = car
  while place != exit {
    invariant backward.size > 0 and backward[0] == car and backward[backward.size - 1] == place
    invariant every i in 0..backward.size - 1 {
      backward[i] != exit and next_places.get(backward[i]) == some(some(backward[i + 1]))
    }

    place = try next_places[place]
    backward.push(place)
  }

  route_along(layout, spots, backward.reversed())
}

fn route_along(layout: Layout, spots: [Spot], way: [Place]) -> Route {
  proved require way.size > 0 and way[0] == exit
  proved require every i in 0..way.size - 1 { can_pass(layout, spots, way[i], way[i + 1]) }
  claim is_sound(layout, spots, result, way[way.size - 1])
  claim result.way == way and lists_cars_on_way(spots, result)

  var blockers = List<Place>()
  for at in 0..way.size - 1 {
    invariant every turn, blocker in blockers {
      any end in 1..=way.size {
        is_clear(layout, spots, blockers[..turn], way[..end], blocker)
      }
    }

    invariant blockers == cars_on(spots, way[..at])

    if spots[way[at]].has_car() { blockers.push(way[at]) }
  }

  Route { way, blockers }
}
