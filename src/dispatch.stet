// Works out what everyone should be told, from where the cars are and who is leaving. It runs as
// part of every change, so the saved plan is never out of date.
import ./cars { Car, Outlook }
import ./layout { Layout, Place }
import ./names { Name, Plate }
import ./routes
import ./spots { Spot }
import ./state { State }

pub fn refresh(edit state: State, layout: Layout) {
  saved = state.cars.all().to_map()
  var cars = copy saved
  plan_batch(edit cars, layout)

  // Writing a row wakes its subscribers, so leave the others alone.
  for plate, car in cars {
    if car != saved[plate] { state.cars.put(plate, car) }
  }
}

fn place_of(layout: Layout, name: Name) -> Place {
  layout.find(name) else panic("places are checked by PARK, and again at startup")
}

// What's at each place.
data Floor { spots: List<Spot>, plates: Map<Place, Plate> }

fn survey(cars: Map<Plate, Car>, layout: Layout) -> Floor {
  var floor = Floor { spots: List.filled(layout.names.size, Spot.empty), plates: Map() }
  for plate, car in cars {
    :parked(name) = car.position else continue
    place = place_of(layout, name)
    floor.spots[place] = car.spot()
    floor.plates[place] = plate
  }

  floor
}

data Leaver { plate: Plate, place: Place, at: Moment }

// Gives each departure its outlook.
fn plan_batch(edit cars: Map<Plate, Car>, layout: Layout) {
  var leavers = List<Leaver>()
  for plate, edit car in cars {
    edit departure = car.departure else continue
    match car.position {
      :parked(name) =>
        leavers.push(Leaver { plate, place: place_of(layout, name), at: departure.at })
      :outside => departure.outlook = :clear
    }
  }

  leavers.sort_by(leaver => leaver.at)
  floor = survey(cars, layout)
  for i, found in routes.plan(layout, floor.spots, leavers.map(leaver => leaver.place)) {
    edit departure = cars[leavers[i].plate].departure else panic("a leaver has a departure")
    departure.outlook = outlook_for(found.map(route => route.blockers.map(at => floor.plates[at])))
  }
}

fn outlook_for(take blockers: List<Plate>?) -> Outlook {
  plates = blockers else return :stuck
  if plates.is_empty() { :clear } else { :blocked(plates) }
}
