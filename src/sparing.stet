// Bends a plan so that it *spares* the places that outside cars have been sent to. No more cars
// have to move, but a departure may take another way, and a car that has driven out may stay out
// for it.
import ./choice
import ./layout { Layout, Place }
import ./search { reachable }
import ./silence { Limits }
import ./spots { Spot, open_tolls }

// Returns other places to open than the `usual` ones, if that saves any of the `given` places. If
// they can't all be saved, the earlier ones come first.
pub fn open_places(
  layout: Layout,
  spots: [Spot],
  leavers: [Place],
  limits: Limits,
  usual: [Bool],
  given: [Place],
) -> List<Bool>? {
  if given.is_empty() { return none }
  next_places = limits.toward_exit(layout, open_tolls(spots, usual))
  going = leavers.filter(car => next_places[car] is not none)
  if leaves_room(layout, spots, going, next_places, given) { return none }

  var best = spare(layout, spots, going, limits, usual, given)
  if best.places.size < given.size
      and choice.present_plan(layout, spots, going, limits) is some(present) {
    other = spare(layout, spots, going, limits, present, given)
    if other.places.size > best.places.size { best = other }
  }

  if leaves_room(layout, spots, going, next_places, best.places) { return none }
  choice.open_places(layout, best.spots, going, limits)
}

// Whether the first car of each departure can drive out with cars at all of `given`, once those
// whose places are on nobody's way have come back.
fn leaves_room(
  layout: Layout,
  spots: [Spot],
  leavers: [Place],
  next_places: [Place?],
  given: [Place],
) -> Bool {
  var is_open = spots.map(spot => spot is :empty), first_cars = List<Place>()
  for car in leavers {
    way = search.way_out(next_places, car)
    for place in way { is_open[place] = not spots[place].has_car }
    first_cars.push(way.last_where(place => spots[place].has_car) else car)
  }

  for place in given {
    if is_open[place] and spots[place] is not :empty { return false }  // Its own car is kept out.
    is_open[place] = false
  }

  is_reached = reachable(layout, is_open)
  first_cars.all(place => is_reached[place])
}

// Any plan for these spots spares these places.
data Spared { places: List<Place>, spots: List<Spot> }

// Spares each of `given` in turn that can be, if only the cars at open places may move.
fn spare(
  layout: Layout,
  spots: [Spot],
  leavers: [Place],
  limits: Limits,
  is_open: [Bool],
  given: [Place],
) -> Spared {
  was_near = reachable(layout, spots.map(spot => not spot.has_car))
  var is_empty = spots.map(spot => not spot.has_car)
  var spared = Spared {
    places: [],
    spots: List<Spot>.filled_by(spots.size, at => if is_empty[at] or is_open[at] {
      spots[at]
    } else {
      :immovable
    }),
  }

  for place in given {
    if not is_empty[place] { continue }
    is_empty[place] = false
    is_near = reachable(layout, is_empty)
    places = spared.places + [place]

    // Whatever these cut off from the street is closed too. It has an empty way for now, so a list
    // that reached it by moving a car would break rule 8.
    closed = List<Spot>.filled_by(spots.size, at => if at == place or is_near[at] != was_near[at] {
      :immovable
    } else {
      spared.spots[at]
    })

    has_room = places.all(at => is_near[at])
      and leavers.all(car => is_near[car] == was_near[car])
      and limits.held_up(layout, closed.map(spot => spot is not :immovable), leavers).is_empty()
    if has_room { spared = Spared { places, spots: closed } } else { is_empty[place] = true }
  }

  spared
}
