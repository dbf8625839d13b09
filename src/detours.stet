// Keeps each list of blockers down to the cars that are really in the way.
//
// A plan costs less if a car that's waiting outside can come back, so the cheapest one may send a
// departure round by cars that are moving for somebody else. That's a *detour* if the departure
// could skip one of the cars on its list by driving through places that are empty now.
import ./layout { Layout, Place, exit }
import ./problem { Problem }
import ./search
import ./spots { Spot }

// Whether all the leavers can get out through the open places, within their limits, and none of
// them by a detour.
pub fn is_direct(problem: Problem, is_open: [Bool]) -> Bool {
  if not problem.held_up(is_open).is_empty() { return false }
  next_places = problem.ways_through(is_open)
  find_detour(problem, next_places) is none
}

// Makes a plan direct by changing which places with no car are open. The same cars have to move.
pub fn straighten(problem: Problem, take is_open: List<Bool>) -> List<Bool> {
  // Each shortcut opens a place with no car, and there can't be a detour once they're all open.
  loop {
    next_places = problem.ways_through(is_open)
    car = find_detour(problem, next_places) else break
    open_shortcut(problem, next_places, car, edit is_open)
  }

  for kind in [Spot.released, Spot.vacated] {
    for place, spot in problem.spots {
      if spot != kind or not is_open[place] { continue }
      is_open[place] = false
      is_open[place] = not is_direct(problem, is_open)
    }
  }

  is_open
}

// Opens the cheapest way out for `car` that passes no cars but those on its present way.
fn open_shortcut(problem: Problem, next_places: [Place?], car: Place, edit is_open: [Bool]) {
  present = Set.of(search.way_out(next_places, car))
  tolls = List<Int?>.filled_by(problem.spots.size, place => match problem.spots[place] {
    spot if spot.has_car() => if present.has(place) { spot.toll() } else { none }
    spot => if is_open[place] { 0 } else { spot.toll() }
  })

  for place in search.way_out(search.toward_exit(problem.layout, tolls), car) {
    is_open[place] = true
  }
}

// Numbers the *clearings*, in each of which a car can get anywhere without passing another.
pub fn clearings(layout: Layout, spots: [Spot]) -> List<u32> {
  layout.lanes
    .filter_edges((from, edge) => not spots[from].has_car() and not spots[edge.target].has_car())
    .connected_components().labels
}

// Returns a leaver whose way out is a detour. It walks inward along all the ways at once.
// A way's *stops* are the exit and its cars, and a stop can be skipped if one before it and one
// after it are beside the same clearing.
fn find_detour(problem: Problem, next_places: [Place?]) -> Place? {
  Problem { layout, spots, .. } = problem
  clearing_at = clearings(layout, spots)
  is_leaver = Set.of(problem.leavers)
  var stops = List<Place>(), first_beside = Map<u32, (Size, Place)>()
  var pending: List<(Place, Size, Bool)> = [(exit, 0, false)]
  while pending.pop() is some((place, turn, was_detour)) {
    var is_detour = was_detour
    stops.truncate(turn)
    if place == exit or spots[place].has_car() {
      stops.push(place)
      for neighbor in layout.lanes.successors(place) {
        if spots[neighbor].has_car() { continue }
        edit first = first_beside.get_or_insert(clearing_at[neighbor], (turn, place))
        if stops.get(first.0) != first.1 { first = (turn, place) }  // That was on another way.
        if first.0 < turn - 1 { is_detour = true }
      }
    }

    if is_detour and is_leaver.has(place) { return place }
    for neighbor in layout.lanes.successors(place) {
      if next_places[neighbor] == place { pending.push((neighbor, stops.size, is_detour)) }
    }
  }

  none
}
