// Keeps a car that parks where it was sent from costing another outside car its place.
//
// The usual plan takes no notice of the places that have been given, and after such a PARK it might
// route a departure through one. A plan that *spares* them moves no more cars, but a departure may
// take another way, and a car that has driven out may stay out for it.
//
// Sparing begins in `note_park`, and lasts until `choose_plan` finds that it makes no difference.
import server/store
import ./cars { Car, Directions }
import ./choice
import ./exact
import ./layout { Layout, Place }
import ./names { Name, Plate }
import ./parking
import ./problem { Problem }
import ./quick
import ./search { reachable }
import ./spots { Spot }

// This is saved, or the next change or a restart would take the place after all.
pub type Sparing { stage: Stage = :off }

type Stage =
  | off
  | on
  | outdated  // It's on, but a place has been given up, so a car may be staying out for nothing.

pub Sparing is store.Row {
  version = 2

  // Older brokers saved whether it was on.
  fn upgrade(take old: Bool) -> Sparing {
    Sparing { stage: if old { :on } else { :off } }
  }
}

pub fn Sparing.new() -> Sparing { Sparing {} }

// `car` is as it was before the PARK.
pub fn Sparing.note_park(edit self, car: Car, place: Name) {
  if car.given_place() == place { @stage = :on }
}

// `car` is as it was before the WANT, and `sent` has the outside cars' directions since then.
// A wish makes no new plan, so the timer has to.
pub fn Sparing.note_wish(edit self, car: Car, sent: Map<Plate, Directions>) {
  place = car.given_place() else return
  if @stage is :on and not sent.values().has(:go_to(place)) { @stage = :outdated }
}

pub fn Sparing.needs_new_plan(self) -> Bool { @stage is :outdated }

// Returns the plan to follow, which is the usual one unless that costs a place while sparing is on.
pub fn Sparing.choose_plan(
  edit self,
  problem: Problem,
  cars: Map<Plate, Car>,
  leaving: Set<Plate>,
) -> List<Bool> {
  usual = choice.open_places(problem)
  if @stage is :off { return usual }

  other = other_plan(problem, usual, given_in_turn(cars, leaving, problem.layout))
  @stage = if other is none { :off } else { :on }
  other else usual
}

// Returns the starred places that have been given to cars that aren't `leaving`, in their turns.
fn given_in_turn(cars: Map<Plate, Car>, leaving: Set<Plate>, layout: Layout) -> List<Place> {
  cars
    .filter((plate, car) => car.given_place() is not none and not leaving.has(plate))
    .keys()
    .sorted_by(plate => parking.turn_of(plate, cars[plate]))
    .filter_map(plate => layout.find(try cars[plate].given_place()))
    .filter(place => layout.starred.has(place))
}

// ## Finding a plan that spares

// Returns other places to open than the `usual` ones, if that saves any of the `given` places. If
// they can't all be saved, the earlier ones come first.
pub fn other_plan(problem: Problem, usual: [Bool], given: [Place]) -> List<Bool>? {
  if given.is_empty() { return none }
  next_places = problem.ways_through(usual)
  leavers = problem.leavers.filter(car => next_places[car] is not none)
  going = Problem { ..problem, leavers }
  if leaves_room(going, next_places, given) { return none }

  var best = spare(going, usual, given)

  // A second look at a large batch may have found other cars to move, so try the present ones too.
  if best.places.size < given.size and going.blocked().size > exact.max_leavers {
    other = spare(going, quick.present_plan(going), given)
    if other.places.size > best.places.size { best = other }
  }

  if leaves_room(going, next_places, best.places) { return none }
  choice.open_places(Problem { ..going, spots: best.spots })
}

// Whether the first car of each departure can drive out with cars at all of `given`, once those
// whose places are on nobody's way have come back.
fn leaves_room(problem: Problem, next_places: [Place?], given: [Place]) -> Bool {
  var is_open = problem.spots.map(spot => spot is :empty), first_cars = List<Place>()
  for car in problem.leavers {
    way = search.way_out(next_places, car)
    for place in way { is_open[place] = not problem.spots[place].has_car() }
    first_cars.push(way.last_where(place => problem.spots[place].has_car()) else car)
  }

  for place in given {
    // Its own car is kept out.
    if is_open[place] and problem.spots[place] is not :empty { return false }
    is_open[place] = false
  }

  is_reached = reachable(problem.layout, is_open)
  first_cars.all(place => is_reached[place])
}

// Any plan for these spots spares these places.
data Spared { places: List<Place>, spots: List<Spot> }

// Spares each of `given` in turn that can be, if only the cars at open places may move.
fn spare(problem: Problem, is_open: [Bool], given: [Place]) -> Spared {
  was_near = reachable(problem.layout, problem.spots.map(spot => not spot.has_car()))
  var is_empty = problem.spots.map(spot => not spot.has_car())
  var spared = Spared {
    places: [],
    spots: List<Spot>.filled_by(problem.spots.size, at => if is_empty[at] or is_open[at] {
      problem.spots[at]
    } else {
      :immovable
    }),
  }

  for place in given {
    if not is_empty[place] { continue }
    is_empty[place] = false
    is_near = reachable(problem.layout, is_empty)
    places = spared.places + [place]

    // Whatever these cut off from the street is closed too. It has an empty way for now, so a list
    // that reached it by moving a car would break rule 8.
    closed = List<Spot>.filled_by(
      problem.spots.size,
      at => if at == place or is_near[at] != was_near[at] { :immovable } else { spared.spots[at] },
    )

    has_room = places.all(at => is_near[at])
      and problem.leavers.all(car => is_near[car] == was_near[car])
      and problem.held_up(closed.map(spot => spot is not :immovable)).is_empty()
    if has_room { spared = Spared { places, spots: closed } } else { is_empty[place] = true }
  }

  spared
}
