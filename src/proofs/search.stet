// Why `reachable` finds just the places that have an open way.
part of search

spec fn is_progress(layout: Layout, is_open: [Bool], is_reached: [Bool], pending: [Place]) -> Bool {
  is_reached.size == layout.names.size
    and is_reached[exit]
    and (every place in pending { is_reached.get(place) == true })
    and every place in 0..is_reached.size {
      if is_reached[place] { has_open_way(layout, is_open, place) }
    }
}

// Whether the neighbors of `from` have been reached, if a car can get there and drive on.
spec fn is_passed_on(layout: Layout, is_open: [Bool], is_reached: [Bool], from: Place) -> Bool {
  if is_reached.get(from) == true and is_open.get(from) == true {
    every to: Place {
      if layout.links(from, to) { is_reached.get(to) == true }
    }
  }
}

proof fn reaches_every_way(layout: Layout, is_open: [Bool], is_reached: [Bool]) {
  require is_reached.get(exit) == true
  require every place in 0..is_reached.size { is_passed_on(layout, is_open, is_reached, place) }
  claim every place: Place {
    if has_open_way(layout, is_open, place) { is_reached.get(place) == true }
  }

  prove every place: Place {
    every way: List<Place> {
      if is_open_way(layout, is_open, way, place) { is_reached.get(place) == true }
    }
  } by {
    prove every i in 0..way.size { is_reached.get(way[i]) == true }
  }
}
