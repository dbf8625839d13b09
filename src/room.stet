// Works out which places are allowed for an outside car.
import ./cars { Car }
import ./floor { Floor, place_of }
import ./layout { Layout, Place }
import ./names { Plate }
import ./search

// A list only needs the street's empty places to get its first car out. If a later car could use
// them it could skip the first, which rule 8 forbids. So just the `first_cars` have to be checked.
pub data Room {
  is_empty: List<Bool>,
  stays_empty: List<Bool>,  // It's empty even if every released car comes back.
  first_cars: List<Place>,  // Where each CLEAR car is, and the first on each BLOCKED list.
}

pub fn measure(cars: Map<Plate, Car>, ground: Floor, layout: Layout) -> Room {
  var first_cars = List<Place>()
  for plate, car in cars {
    first = first_to_go(plate, car) else continue
    if cars[first].position is :parked(name) { first_cars.push(place_of(layout, name)) }
  }

  Room {
    is_empty: ground.spots.map(spot => not spot.has_car),
    stays_empty: ground.spots.map(spot => not spot.has_car and spot is not :released),
    first_cars,
  }
}

// Returns the car that drives out first for this one's departure, if that has a way out.
fn first_to_go(plate: Plate, car: Car) -> Plate? {
  match (try car.departure).outlook {
    :clear => plate
    :blocked(blockers) => blockers[0]
    :planned | :stuck => none
  }
}

// Whether, with a car at each of `given`, they all have an empty way in and every list still works.
pub fn Room.fits(self, layout: Layout, given: [Place]) -> Bool {
  can_reach_all(layout, @is_empty, given, given)
    and can_reach_all(layout, @stays_empty, given, @first_cars)
}

fn can_reach_all(layout: Layout, take is_open: List<Bool>, taken: [Place], goals: [Place]) -> Bool {
  if goals.is_empty() { return true }
  for place in taken { is_open[place] = false }
  is_reached = search.reachable(layout, is_open)
  goals.all(place => is_reached[place])
}

// Whether the place is starred and empty, and isn't being kept for a departure or for another car.
pub fn is_on_offer(layout: Layout, ground: Floor, plate: Plate, place: Place) -> Bool {
  layout.starred.has(place) and match ground.spots[place] {
    :empty => true
    :released => ground.owed_to[place].all(owner => owner == plate)
    else => false
  }
}
