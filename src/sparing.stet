// Bends a plan so that it *spares* the places that outside cars have been sent to. No more cars
// have to move, but a departure may take another way, and a car that has driven out may stay out
// for it.
import ./choice
import ./exact
import ./layout { Place }
import ./problem { Problem }
import ./quick
import ./search { reachable }
import ./spots { Spot }

// Returns other places to open than the `usual` ones, if that saves any of the `given` places. If
// they can't all be saved, the earlier ones come first.
pub fn other_plan(problem: Problem, usual: [Bool], given: [Place]) -> List<Bool>? {
  if given.is_empty() { return none }
  next_places = problem.ways_through(usual)
  leavers = problem.leavers.filter(car => next_places[car] is not none)
  going = Problem { ..problem, leavers }
  if leaves_room(going, next_places, given) { return none }

  var best = spare(going, usual, given)

  // A second look at a large batch may have found other cars to move, so try the present ones too.
  if best.places.size < given.size and going.blocked().size > exact.max_leavers {
    other = spare(going, quick.present_plan(going), given)
    if other.places.size > best.places.size { best = other }
  }

  if leaves_room(going, next_places, best.places) { return none }
  choice.open_places(Problem { ..going, spots: best.spots })
}

// Whether the first car of each departure can drive out with cars at all of `given`, once those
// whose places are on nobody's way have come back.
fn leaves_room(problem: Problem, next_places: [Place?], given: [Place]) -> Bool {
  var is_open = problem.spots.map(spot => spot is :empty), first_cars = List<Place>()
  for car in problem.leavers {
    way = search.way_out(next_places, car)
    for place in way { is_open[place] = not problem.spots[place].has_car() }
    first_cars.push(way.last_where(place => problem.spots[place].has_car()) else car)
  }

  for place in given {
    // Its own car is kept out.
    if is_open[place] and problem.spots[place] is not :empty { return false }
    is_open[place] = false
  }

  is_reached = reachable(problem.layout, is_open)
  first_cars.all(place => is_reached[place])
}

// Any plan for these spots spares these places.
data Spared { places: List<Place>, spots: List<Spot> }

// Spares each of `given` in turn that can be, if only the cars at open places may move.
fn spare(problem: Problem, is_open: [Bool], given: [Place]) -> Spared {
  was_near = reachable(problem.layout, problem.spots.map(spot => not spot.has_car()))
  var is_empty = problem.spots.map(spot => not spot.has_car())
  var spared = Spared {
    places: [],
    spots: List<Spot>.filled_by(problem.spots.size, at => if is_empty[at] or is_open[at] {
      problem.spots[at]
    } else {
      :immovable
    }),
  }

  for place in given {
    if not is_empty[place] { continue }
    is_empty[place] = false
    is_near = reachable(problem.layout, is_empty)
    places = spared.places + [place]

    // Whatever these cut off from the street is closed too. It has an empty way for now, so a list
    // that reached it by moving a car would break rule 8.
    closed = List<Spot>.filled_by(
      problem.spots.size,
      at => if at == place or is_near[at] != was_near[at] { :immovable } else { spared.spots[at] },
    )

    has_room = places.all(at => is_near[at])
      and problem.leavers.all(car => is_near[car] == was_near[car])
      and problem.held_up(closed.map(spot => spot is not :immovable)).is_empty()
    if has_room { spared = Spared { places, spots: closed } } else { is_empty[place] = true }
  }

  spared
}
