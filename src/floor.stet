// What's at each place. This turns cars into the planner's spots, and its routes back into cars.
import ./answers { Answers }
import ./cars { Car, Outlook }
import ./layout { Layout, Place }
import ./names { Name, Plate }
import ./routes { Route }
import ./spots { Spot }

// `owed_to` has the cars that are waiting outside to go back to an empty place.
pub data Floor { spots: List<Spot>, plates: Map<Place, Plate>, owed_to: Map<Place, List<Plate>> }

pub fn place_of(layout: Layout, name: Name) -> Place {
  layout.find(name) else panic("places are checked by PARK, and again at startup")
}

pub fn survey(
  cars: Map<Plate, Car>,
  leaving: Set<Plate>,
  answers: Answers,
  layout: Layout,
) -> Floor {
  claim result.spots.size == layout.names.size

  var spots = List.filled(layout.names.size, Spot.empty), plates = Map<Place, Plate>()
  for plate, car in cars {
    :parked(name) = car.position else continue
    place = place_of(layout, name)
    if plates.has(place) { panic("the store's index allows one car at a place") }
    is_silent = car.custody.key_holder() is some(driver) and answers.get(driver) is some(:silent)
    spots[place] = car.spot(leaving.has(plate), is_silent)
    plates[place] = plate
  }

  owed_to = owed_places(cars, plates, layout)
  for place, _ in owed_to { spots[place] = :vacated }
  Floor { spots, plates, owed_to }
}

fn owed_places(
  cars: Map<Plate, Car>,
  plates: Map<Place, Plate>,
  layout: Layout,
) -> Map<Place, List<Plate>> {
  var owed_to = Map<Place, List<Plate>>()
  for plate, car in cars {
    if car.position is not :outside { continue }
    place = layout.find(car.asked_to_clear else continue) else continue  // The layout may be new.
    if not plates.has(place) { owed_to.get_or_insert(place, []).push(plate) }
  }

  owed_to
}

pub fn Floor.outlook(self, found: Route?) -> Outlook {
  route = found else return :stuck
  if route.blockers.is_empty() { return :clear }
  :blocked(route.blockers.map(place => @plates[place]))
}

// Returns the cars that have to stay outside, as the route crosses their places.
pub fn Floor.kept_out(self, found: Route?) -> List<Plate> {
  route = found else return []
  var waiting = List<Plate>()
  for place in route.way { waiting.extend(@owed_to.get(place) else continue) }
  waiting
}
