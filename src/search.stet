// Dijkstra's search, where the cost is in driving through a place and not along a link.
part proofs/search

import ./layout { Layout, Place, exit }
import ./ways { exit_has_way, has_open_way, is_open_way, way_goes_on }

// A search in progress, for any kind of cost. Its caller says what it costs to drive through each
// place that `next` returns.
pub type Search<Cost: Ordered + Plain> {
  pub readonly costs: List<Cost?>,
  pub readonly previous: List<Place?>,  // Where each place is best reached from, so far.
  frontier: Heap<(Cost, Place)>,
}

// Starts from the places that have a cost.
pub fn Search.start<Cost: Ordered + Plain>(take costs: List<Cost?>) -> Search<Cost> {
  claim result.costs == old costs and result.previous.size == result.costs.size
  claim every step in result.previous { step is none }
  claim every place in 0..result.costs.size { result.is_queued(place) }

  var frontier = Heap<(Cost, Place)>()
  for place, known in costs {
    invariant every done in 0..place {
      if costs[done] is some(cost) { frontier.items().has((cost, done)) }
    }

    if known is some(cost) { frontier.push((cost, place), (a, b) => a < b) }
  }

  Search { previous: List.filled(costs.size, none), costs, frontier }
}

// Returns the cheapest place that's waiting its turn, with its cost.
pub fn Search.next(edit self) -> (Place, Cost)? {
  claim if result is some((from, cost)) { @costs.get(from) == some(some(cost)) }
  claim result is not none or @frontier.is_empty()
  claim every place in 0..@costs.size {
    if (old self).is_queued(place) { @is_queued(place) or result?.0 == place }
  }

  while @frontier.pop((a, b) => a < b) is some((cost, from)) {
    invariant every place in 0..@costs.size {
      if (old self).is_queued(place) { @is_queued(place) }
    }

    // Otherwise, a cheaper way was found after this one was queued.
    if @costs[from] == cost { return (from, cost) }
  }

  none
}

// Reaches each neighbor of `from` at the cost `onward`, unless it already costs no more.
pub fn Search.drive_on(edit self, layout: Layout, from: Place, onward: Cost) {
  claim @only_lowers(old self, layout, from, onward)
  claim every to: Place {
    if layout.links(from, to) { @costs.get(to) is some(some(known)) and known <= onward }
  }

  neighbors = layout.lanes.successors(from)
  for to in neighbors {
    invariant @only_lowers(old self, layout, from, onward)

    if @costs[to] is some(known) and known <= onward { continue }
    @costs[to] = onward
    @previous[to] = from
    @frontier.push((onward, to), (a, b) => a < b)
  }
}

// Whether a car can drive on from a place to one of its neighbors. A place with no toll is closed.
pub spec fn can_drive(layout: Layout, tolls: [Int?], from: Place, to: Place) -> Bool {
  tolls.get(from) is some(some(_)) and layout.links(from, to)
}

// Whether nothing is gained by driving on from `from`, as its neighbors cost no more than that.
pub spec fn is_settled(layout: Layout, tolls: [Int?], costs: [Int?], from: Place) -> Bool {
  if costs.get(from) is some(some(cost)) and tolls.get(from) is some(some(toll)) {
    every to: Place {
      if layout.links(from, to) { costs.get(to) is some(some(known)) and known <= cost + toll }
    }
  }
}

// Whether the cost of `to` covers getting to `from`, and driving through it.
pub spec fn pays_for(tolls: [Int?], costs: [Int?], from: Place, to: Place) -> Bool {
  costs.get(from) is some(some(cost))
    and tolls.get(from) is some(some(toll))
    and costs.get(to) is some(some(known))
    and known >= cost + toll
}

// Lowers each of `costs` to the least that it takes to get to that place, starting from the places
// that already have a cost. That doesn't include the place's own toll, so a closed place can be
// reached. Returns the place that each one is best reached from, if its cost was lowered.
pub fn spread(layout: Layout, tolls: [Int?], edit costs: List<Int?>) -> List<Place?> {
  claim every to, step in result {
    if step is some(from) { can_drive(layout, tolls, from, to) }
  }

  claim result.size == costs.size and costs.size == old costs.size
  claim every from in 0..costs.size { is_settled(layout, tolls, costs, from) }
  claim explains(tolls, old costs, costs, result)

  var search = Search.start(replace(edit costs, []))
  while search.next() is some((from, cost)) {
    invariant every place in 0..search.costs.size {
      search.is_queued(place) or is_settled(layout, tolls, search.costs, place)
    }

    search.drive_on(layout, from, cost + (tolls[from] else continue))
  }

  costs = take search.costs
  take search.previous
}

// Whether each place pays for the one that it's reached from, or else costs what it did at the
// `start`.
pub spec fn explains(tolls: [Int?], start: [Int?], costs: [Int?], previous: [Place?]) -> Bool {
  every to, step in previous {
    if step is some(from) {
      pays_for(tolls, costs, from, to)
    } else {
      costs.get(to) == start.get(to)
    }
  }
}

// The least that it costs to get from each place to the exit, and the next place on that way.
pub data Cheapest { costs: List<Int?>, next_places: List<Place?> }

pub spec fn Cheapest.is_right(self, layout: Layout, tolls: [Int?]) -> Bool {
  @costs.size == tolls.size
    and @next_places.size == tolls.size
    and @costs.get(exit) is some(some(_))
    and (every from in 0..tolls.size { is_settled(layout, tolls, @costs, from) })
    and every place, step in @next_places {
      match step {
        some(next) => layout.links(next, place) and pays_for(tolls, @costs, next, place)
        none => place == exit or @costs[place] is none
      }
    }
}

pub fn cheapest(layout: Layout, tolls: [Int?]) -> Cheapest {
  claim result.is_right(layout, tolls)

  var costs = List<Int?>.filled(tolls.size, none)
  costs[exit] = 0
  next_places = spread(layout, tolls, edit costs)
  Cheapest { costs, next_places }
}

// Returns the next place on the cheapest way from each place to the exit.
pub fn toward_exit(layout: Layout, tolls: [Int?]) -> List<Place?> {
  cheapest(layout, tolls).next_places
}

// Returns the places that a car drives through on its way to the exit, not counting its own.
pub fn way_out(next_places: [Place?], car: Place) -> List<Place> {
  var way = List<Place>()
  while next_places[way.last() else car] is some(next) { way.push(next) }
  way
}

// Returns whether a car at each place could get to the exit through open places.
pub fn reachable(layout: Layout, is_open: [Bool]) -> List<Bool> {
  claim result.size == layout.names.size
  claim every place: Place {
    (result.get(place) == true) == has_open_way(layout, is_open, place)
  }

  var is_reached = List.filled(layout.names.size, false), pending: List<Place> = [exit]
  is_reached[exit] = true
  while pending.pop() is some(from) {
    invariant is_progress(layout, is_open, is_reached, pending)
    invariant every place in 0..is_reached.size {
      pending.has(place) or is_passed_on(layout, is_open, is_reached, place)
    }

    if not is_open[from] { continue }
    neighbors = layout.lanes.successors(from)
    for done, to in neighbors {
      invariant is_progress(layout, is_open, is_reached, pending) and is_reached[from]
      invariant every place in 0..is_reached.size {
        place == from or pending.has(place) or is_passed_on(layout, is_open, is_reached, place)
      }

      invariant every i in 0..done { is_reached.get(neighbors[i]) == true }

      if is_reached[to] { continue }
      proof way_goes_on(layout, is_open, from, to)
      is_reached[to] = true
      pending.push(to)
    }
  }

  proof reaches_every_way(layout, is_open, is_reached)
  is_reached
}
