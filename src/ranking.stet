// Ranks the places that an outside car could be sent to, by its wish and then by the trouble that
// it would be there.
import ./cars { Car }
import ./floor { Floor }
import ./layout { Layout, Place, exit }
import ./names { Plate }
import ./search

// The parked cars that a place is in the way of, and the empty starred places that it shuts off.
data Trouble { cars: Int = 0, places: Int = 0 }

// Returns `offers` with the best first, for the car `chooser`. The `given` places count as taken.
pub fn best_first(
  offers: [Place],
  chooser: Car,
  cars: Map<Plate, Car>,
  ground: Floor,
  given: [Place],
  layout: Layout,
) -> List<Place> {
  claim every place: Place { result.has(place) == offers.has(place) }

  var is_taken = ground.spots.map(spot => spot.has_car())
  for place in given { is_taken[place] = true }
  depths = depths_of(layout, is_taken)

  // A car at a place adds to another place's depth just if it's on all the best ways there, which
  // is to say that it dominates it. So each place is in the way of all that's below it in this
  // tree.
  tree = layout.lanes
    .filter_edges((from, edge) => depths[edge.target] == depths[from] + Int(is_taken[from]))
    .dominators(exit).tree

  var troubles = List.filled(is_taken.size, Trouble {})
  for place in tree.postorder([exit]) {
    for behind in tree.successors(place) {
      is_hindered =
        ground.plates.get(behind) is some(plate) and not leaves_later(cars[plate], chooser)
      is_shut_off = layout.starred.has(behind) and not is_taken[behind] and depths[behind] == 0
      troubles[place].cars += troubles[behind].cars + Int(is_hindered)
      troubles[place].places += troubles[behind].places + Int(is_shut_off)
    }
  }

  wanted = if chooser.wanted is some(name) { layout.find(name) } else { none }
  offers.sorted_by(place => (place != wanted, troubles[place].cars, troubles[place].places, place))
}

// Returns the fewest cars between each place and the exit.
fn depths_of(layout: Layout, is_taken: [Bool]) -> List<Int> {
  search.cheapest(layout, is_taken.map(it => some(Int(it)))).costs
    .map(cost => cost else panic("a layout has a way to every place"))
}

fn leaves_later(car: Car, other: Car) -> Bool {
  car.departure is some(its) and other.departure is some(others) and its.at > others.at
}
