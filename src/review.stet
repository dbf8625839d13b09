// Checks that a proposed plan doesn't hold anyone up for nothing. It shares none of the code that
// chooses the cars, and it's proved to pass only plans that are fair.
import ./layout { Layout, Place }
import ./routes { Route }
import ./search { Cheapest }
import ./spots { Spot, are_car_tolls, car_tolls }
import ./ways { is_fair, is_shut_in, leads_to }

pub fn passes(layout: Layout, spots: [Spot], leavers: [Place], routes: [Route?]) -> Bool {
  proved require spots.size == layout.names.size and routes.size == leavers.size
  claim if result {
    every i, found in routes { is_fair(layout, spots, found, leavers[i]) }
  }

  if routes.is_empty() { return true }
  tolls = car_tolls(spots)
  own_ways = search.cheapest(layout, tolls)
  for i, found in routes {
    invariant every done in 0..i { is_fair(layout, spots, routes[done], leavers[done]) }

    if found is none {
      if own_ways.costs[leavers[i]] is not none { return false }
      proof unreached_is_shut_in(layout, spots, tolls, own_ways, leavers[i])
    }
  }

  true
}

// The search reaches every place on a way that has no immovable car.
pub proof fn unreached_is_shut_in(
  layout: Layout,
  spots: [Spot],
  tolls: [Int?],
  own_ways: Cheapest,
  car: Place,
) {
  require spots.size == layout.names.size,
    are_car_tolls(spots, tolls),
    own_ways.is_right(layout, tolls)
  require own_ways.costs.get(car) is not some(some(_))
  claim is_shut_in(layout, spots, car)

  prove every way: List<Place> {
    if leads_to(layout, way, car) {
      any i in 0..way.size - 1 { spots.get(way[i]) is some(:immovable) }
    }
  } by {
    prove every i in 0..way.size { own_ways.costs.get(way[i]) is some(some(_)) }
  }
}
