// Dijkstra's search, where the cost is in driving through a place and not along a link.
import ./layout { Layout, Place, exit }

// Whether a car can drive on from a place to one of its neighbors. A place with no toll is closed.
pub spec fn can_drive(layout: Layout, tolls: [Int?], from: Place, to: Place) -> Bool {
  tolls.get(from) is some(some(_)) and layout.links(from, to)
}

// Lowers each of `costs` to the least that it takes to get to that place, starting from the places
// that already have a cost. That doesn't include the place's own toll, so a closed place can be
// reached. Returns the place that each one is best reached from, if its cost was lowered.
pub fn spread(layout: Layout, tolls: [Int?], edit costs: [Int?]) -> List<Place?> {
  claim every to, step in result {
    if step is some(from) { can_drive(layout, tolls, from, to) }
  }

  var previous = List<Place?>.filled(costs.size, none), frontier = Heap<(Int, Place)>()
  for place, known in costs {
    if known is some(cost) { frontier.push((cost, place), (a, b) => a < b) }
  }

  while frontier.pop((a, b) => a < b) is some((cost, from)) {
    if costs[from] != cost { continue }  // A cheaper way was found after this one was queued.
    onward = cost + (tolls[from] else continue)
    for to in layout.lanes.successors(from) {
      if costs[to] is some(known) and known <= onward { continue }
      costs[to] = onward
      previous[to] = from
      frontier.push((onward, to), (a, b) => a < b)
    }
  }

  previous
}

// Returns the next place on the cheapest way from each place to the exit.
pub fn toward_exit(layout: Layout, tolls: [Int?]) -> List<Place?> {
  var costs = List<Int?>.filled(tolls.size, none)
  costs[exit] = 0
  spread(layout, tolls, edit costs)
}

// Returns the places that a car drives through on its way to the exit, not counting its own.
pub fn way_out(next_places: [Place?], car: Place) -> List<Place> {
  var way = List<Place>()
  while next_places[way.last() else car] is some(next) { way.push(next) }
  way
}
