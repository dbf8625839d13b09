// Works out what each departure in the batch needs of the other cars.
import ./answers { Answers }
import ./cars { Car, Outlook }
import ./floor { place_of, survey }
import ./layout { Layout, Place }
import ./names { Plate }
import ./routes

pub data Need { at: Moment, outlook: Outlook, kept_out: List<Plate> = [] }

data Leaver { plate: Plate, place: Place, at: Moment }

// Returns a need for each of `leaving`. Those of parked cars are in the order of their times.
pub fn of_batch(
  cars: Map<Plate, Car>,
  leaving: Set<Plate>,
  answers: Answers,
  layout: Layout,
) -> Map<Plate, Need> {
  var needs = Map<Plate, Need>(), leavers = List<Leaver>()
  for plate in leaving {
    car = cars[plate]
    at = car.departure?.at else panic("a leaver has a departure")
    match car.position {
      :parked(name) => leavers.push(Leaver { plate, place: place_of(layout, name), at })
      :outside => needs[plate] = Need { at, outlook: :clear }
    }
  }

  leavers.sort_by(leaver => leaver.at)
  ground = survey(cars, leaving, answers, layout)
  for i, found in routes.plan(layout, ground.spots, leavers.map(leaver => leaver.place)) {
    leaver = leavers[i]
    needs[leaver.plate] = Need {
      at: leaver.at,
      outlook: ground.outlook(found),
      kept_out: ground.kept_out(found),
    }
  }

  needs
}
