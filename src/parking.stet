// Gives each outside car a place to park. The plan for the departures is made first, and takes no
// notice of these places.
import ./answers { Answers }
import ./cars { Car, Directions }
import ./floor { Floor, survey }
import ./layout { Layout, Place }
import ./names { Plate }
import ./ranking
import ./room { Room, is_on_offer }

// Returns directions for each outside car, unless the layout has no stars.
pub fn directions(
  cars: Map<Plate, Car>,
  leaving: Set<Plate>,
  answers: Answers,
  layout: Layout,
) -> Map<Plate, Directions> {
  if layout.starred.is_empty() { return Map() }
  outside = cars.filter((_, car) => car.position is :outside).keys()
  if outside.is_empty() { return Map() }

  queue = outside
    .filter(plate => not leaving.has(plate))
    .sorted_by(plate => (cars[plate].is_arrival, cars[plate].queue_number, plate))
  ground = survey(cars, leaving, answers, layout)
  space = room.measure(cars, ground, layout)
  var given = kept_places(cars, queue, ground, space, layout)
  choose_places(edit given, cars, queue, ground, space, layout)

  Map.of(
    outside,
    plate => (
      plate,
      match given.get(plate) {
        some(place) => Directions.go_to(layout.names[place])
        none => Directions.no_place
      },
    ),
  )
}

// Returns the places that are still allowed, checking each against those that were kept before it.
fn kept_places(
  cars: Map<Plate, Car>,
  queue: [Plate],
  ground: Floor,
  space: Room,
  layout: Layout,
) -> Map<Plate, Place> {
  var kept = Map<Plate, Place>()
  for plate in queue {
    some(:go_to(name)) = cars[plate].directions else continue
    place = layout.find(name) else continue  // The layout may be new.
    if is_on_offer(layout, ground, plate, place) and has_room(space, layout, kept, place) {
      kept[plate] = place
    }
  }

  kept
}

// Lets each car that has no place choose one, in turn.
fn choose_places(
  edit given: Map<Plate, Place>,
  cars: Map<Plate, Car>,
  queue: [Plate],
  ground: Floor,
  space: Room,
  layout: Layout,
) {
  // Giving out a place never makes room at another, so each only has to be tried once.
  var untried = layout.starred.filter(place => not ground.spots[place].has_car)
  for plate in queue {
    if given.has(plate) { continue }
    offers = untried.keys().filter(place => is_on_offer(layout, ground, plate, place))
    if offers.is_empty() { continue }
    for place in ranking.best_first(offers, cars[plate], cars, ground, given.values(), layout) {
      untried.swap_remove(place)
      if has_room(space, layout, given, place) {
        given[plate] = place
        break
      }
    }
  }
}

fn has_room(space: Room, layout: Layout, given: Map<Plate, Place>, place: Place) -> Bool {
  others = given.values()
  not others.has(place) and space.fits(layout, others + [place])
}
