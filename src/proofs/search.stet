// Why a `Search` misses no place, and why `reachable` finds just those that have an open way.
part of search

spec fn Search.is_queued(self, place: Place) -> Bool {
  if @costs.get(place) is some(some(cost)) { @frontier.items().has((cost, place)) }
}

// Whether each place is as it was `before`, or else is a neighbor of `from` that has been queued at
// the lower cost `onward`.
spec fn Search.only_lowers(
  self,
  before: Search<Cost>,
  layout: Layout,
  from: Place,
  onward: Cost,
) -> Bool {
  @costs.size == before.costs.size
    and @previous.size == before.previous.size
    and every place in 0..@costs.size {
      if @costs[place] == before.costs[place] {
        @previous.get(place) == before.previous.get(place)
          and if before.is_queued(place) { @is_queued(place) }
      } else {
        layout.links(from, place)
          and @costs[place] == onward
          and @previous.get(place) == some(some(from))
          and @is_queued(place)
          and if before.costs[place] is some(was) { onward < was }
      }
    }
}

spec fn is_progress(layout: Layout, is_open: [Bool], is_reached: [Bool], pending: [Place]) -> Bool {
  is_reached.size == layout.names.size
    and is_reached[exit]
    and (every place in pending { is_reached.get(place) == true })
    and every place in 0..is_reached.size {
      if is_reached[place] { has_open_way(layout, is_open, place) }
    }
}

// Whether the neighbors of `from` have been reached, if a car can get there and drive on.
spec fn is_passed_on(layout: Layout, is_open: [Bool], is_reached: [Bool], from: Place) -> Bool {
  if is_reached.get(from) == true and is_open.get(from) == true {
    every to: Place {
      if layout.links(from, to) { is_reached.get(to) == true }
    }
  }
}

proof fn reaches_every_way(layout: Layout, is_open: [Bool], is_reached: [Bool]) {
  require is_reached.get(exit) == true
  require every place in 0..is_reached.size { is_passed_on(layout, is_open, is_reached, place) }
  claim every place: Place {
    if has_open_way(layout, is_open, place) { is_reached.get(place) == true }
  }

  prove every place: Place {
    every way: List<Place> {
      if is_open_way(layout, is_open, way, place) { is_reached.get(place) == true }
    }
  } by {
    prove every i in 0..way.size { is_reached.get(way[i]) == true }
  }
}
