// Checks that a proposed plan doesn't hold anyone up for nothing. It's proved to pass only plans
// that are fair, and tested to pass all of those.
part proofs/review

import ./detours
import ./layout { Layout, Place, exit }
import ./routes { Route }
import ./search { Cheapest }
import ./spots { Spot, are_car_tolls, car_tolls }
import ./ways { are_in_the_way, is_clear, is_fair, is_in_the_way, is_shut_in, leads_to }

pub fn passes(layout: Layout, spots: [Spot], leavers: [Place], routes: [Route?]) -> Bool {
  proved require spots.size == layout.names.size and routes.size == leavers.size
  claim if result {
    every i, found in routes { is_fair(layout, spots, found, leavers[i]) }
  }

  if routes.is_empty() { return true }
  tolls = car_tolls(spots)
  own_ways = search.cheapest(layout, tolls)
  clearing_at = detours.clearings(layout, spots)
  if not joins_empty_places(layout, spots, clearing_at) { return false }
  for i, found in routes {
    car = leavers[i]
    if found is some(route) {
      if not needs_every_blocker(layout, spots, clearing_at, route.blockers, car) { return false }
    } else {
      if own_ways.costs[car] is not none { return false }
      proof unreached_is_shut_in(layout, spots, tolls, own_ways, car)
    }
  }

  true
}

// Whether two empty places that are next to each other are always in the same clearing.
fn joins_empty_places(layout: Layout, spots: [Spot], clearing_at: [u32]) -> Bool {
  claim if result { are_clearings(layout, spots, clearing_at) }

  for from, spot in spots {
    if spot.has_car() { continue }
    for to in layout.lanes.successors(from) {
      if not spots[to].has_car() and clearing_at[to] != clearing_at[from] { return false }
    }
  }

  true
}

// A clearing's *depth* is how many of the blockers have to leave before it can be reached from the
// exit. A car's place counts as a clearing of its own. If the depths only ever go up by one, at a
// blocker, then there's no way round any of them.
fn needs_every_blocker(
  layout: Layout,
  spots: [Spot],
  clearing_at: [u32],
  blockers: [Place],
  car: Place,
) -> Bool {
  proved require spots.size == layout.names.size and are_clearings(layout, spots, clearing_at)
  claim if result { are_in_the_way(layout, spots, blockers, car) }

  if blockers.is_empty() { return true }
  stops = blockers + [car]
  var depths = List<Int>.filled(spots.size, stops.size)
  for turn, stop in reverse stops {
    for next in layout.lanes.successors(stop) { depths[clearing_at[next]] = turn + 1 }
  }

  for turn, stop in stops { depths[clearing_at[stop]] = turn }
  depths[clearing_at[exit]] = 0

  for turn, stop in stops {
    invariant every done in 0..turn { fits(layout, spots, clearing_at, depths, stops[done], done) }

    if depths[clearing_at[stop]] != turn { return false }
    neighbors = layout.lanes.successors(stop)
    for done, next in neighbors {
      invariant every i in 0..done {
        depth_at(clearing_at, depths, neighbors[i]) >= turn
          or spots.get(neighbors[i])?.has_car() == true
      }

      depth = depths[clearing_at[next]]
      if depth > turn + 1 or (depth < turn and not spots[next].has_car()) { return false }
    }
  }

  prove every turn, blocker in blockers {
    is_in_the_way(layout, spots, blockers, car, blocker)
  } by {
    no_way_round(layout, spots, clearing_at, depths, blockers, car, turn)
  }

  true
}
