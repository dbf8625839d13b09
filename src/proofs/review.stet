// Why a plan that passes the review is fair.
part of review

// The search reaches every place on a way that has no immovable car.
pub proof fn unreached_is_shut_in(
  layout: Layout,
  spots: [Spot],
  tolls: [Int?],
  own_ways: Cheapest,
  car: Place,
) {
  require spots.size == layout.names.size,
    are_car_tolls(spots, tolls),
    own_ways.is_right(layout, tolls)
  require own_ways.costs.get(car) is not some(some(_))
  claim is_shut_in(layout, spots, car)

  prove every way: List<Place> {
    if leads_to(layout, way, car) {
      any i in 0..way.size - 1 { spots.get(way[i]) is some(:immovable) }
    }
  } by {
    prove every i in 0..way.size { own_ways.costs.get(way[i]) is some(some(_)) }
  }
}

spec fn are_clearings(layout: Layout, spots: [Spot], clearing_at: [u32]) -> Bool {
  every from, spot in spots {
    every to: Place {
      if layout.links(from, to) and not spot.has_car() and spots.get(to)?.has_car() == false {
        clearing_at.get(to) == clearing_at.get(from)
      }
    }
  }
}

spec fn depth_at(clearing_at: [u32], depths: [Int], place: Place) -> Int {
  if clearing_at.get(place) is some(clearing) { depths.get(clearing) else 0 } else { 0 }
}

// Whether the depths around `stop` suit a car that has `turn` others ahead of it.
spec fn fits(
  layout: Layout,
  spots: [Spot],
  clearing_at: [u32],
  depths: [Int],
  stop: Place,
  turn: Int,
) -> Bool {
  depth_at(clearing_at, depths, stop) == turn and every next: Place {
    if layout.links(stop, next) {
      depth_at(clearing_at, depths, next) <= turn + 1
        and (depth_at(clearing_at, depths, next) >= turn or spots.get(next)?.has_car() == true)
    }
  }
}

// A way that avoids a blocker never gets deeper than that blocker is.
proof fn no_way_round(
  layout: Layout,
  spots: [Spot],
  clearing_at: [u32],
  depths: [Int],
  blockers: [Place],
  car: Place,
  turn: Int,
) {
  require are_clearings(layout, spots, clearing_at), depth_at(clearing_at, depths, exit) == 0
  require every i, blocker in blockers { fits(layout, spots, clearing_at, depths, blocker, i) }
  require fits(layout, spots, clearing_at, depths, car, blockers.size), 0 <= turn < blockers.size
  claim is_in_the_way(layout, spots, blockers, car, blockers[turn])

  prove every way: List<Place> {
    if is_clear(layout, spots, blockers, way, car) {
      any i in 0..way.size - 1 { way[i] == blockers[turn] }
    }
  } by {
    // Such a way starts at depth 0 and no step takes it past `turn`, but the car is deeper.
    prove every i in 0..way.size - 1 {
      if depth_at(clearing_at, depths, way[i]) <= turn {
        depth_at(clearing_at, depths, way[i + 1]) <= turn
      }
    }
  }
}
