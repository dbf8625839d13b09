// Works out what everyone should be told, from where the cars are and who is leaving. It runs as
// part of every change, so the saved plan is never out of date.
import ./cars { Car }
import ./layout { Layout, Place }
import ./names { Name, Plate }
import ./requests { Move, Request, Task }
import ./routes
import ./spots { Spot }
import ./state { State }

pub fn refresh(edit state: State, layout: Layout) {
  saved = state.cars.all().to_map()
  var cars = copy saved
  moves = plan_batch(edit cars, layout)
  for plate, edit car in cars { car.set_needed(moves.has(plate)) }
  revise_requests(edit state, cars, moves)

  // Writing a row wakes its subscribers, so leave the others alone.
  for plate, car in cars {
    if car != saved[plate] { state.cars.put(plate, car) }
  }
}

fn place_of(layout: Layout, name: Name) -> Place {
  layout.find(name) else panic("places are checked by PARK, and again at startup")
}

// What's at each place.
data Floor { spots: List<Spot>, plates: Map<Place, Plate> }

fn survey(cars: Map<Plate, Car>, layout: Layout) -> Floor {
  var floor = Floor { spots: List.filled(layout.names.size, Spot.empty), plates: Map() }
  for plate, car in cars {
    :parked(name) = car.position else continue
    place = place_of(layout, name)
    floor.spots[place] = car.spot()
    floor.plates[place] = plate
  }

  floor
}

data Leaver { plate: Plate, place: Place, at: Moment }

// Gives each departure its outlook, and returns the moves that they need, in an order that works.
fn plan_batch(edit cars: Map<Plate, Car>, layout: Layout) -> Map<Plate, Move> {
  var leavers = List<Leaver>()
  for plate, edit car in cars {
    edit departure = car.departure else continue
    match car.position {
      :parked(name) =>
        leavers.push(Leaver { plate, place: place_of(layout, name), at: departure.at })
      :outside => departure.outlook = :clear
    }
  }

  leavers.sort_by(leaver => leaver.at)
  floor = survey(cars, layout)
  var moves = Map<Plate, Move>()
  for i, found in routes.plan(layout, floor.spots, leavers.map(leaver => leaver.place)) {
    leaver = leavers[i]
    edit departure = cars[leaver.plate].departure else panic("a leaver has a departure")
    route = found else {
      departure.outlook = :stuck
      continue
    }

    blockers = route.blockers.map(place => floor.plates[place])
    add_moves(edit moves, leaver, blockers)
    departure.outlook = if blockers.is_empty() { :clear } else { :blocked(blockers) }
  }

  moves
}

// A car that blocks several departures has the same turn in each, so one move covers them all.
fn add_moves(edit moves: Map<Plate, Move>, leaver: Leaver, blockers: [Plate]) {
  for i, plate in blockers {
    if moves.has(plate) { continue }
    task: Task = if i == 0 { :go_first } else { :go_after(blockers[i - 1], i + 1) }
    moves[plate] = Move { plate, task, leaver: leaver.plate, by: leaver.at }
  }
}

// Puts each move in the request of whoever has the keys, and ends the requests that have none left.
fn revise_requests(edit state: State, cars: Map<Plate, Car>, moves: Map<Plate, Move>) {
  var by_person = Map.of(state.requests.all().keys(), key => (key, List<Move>()))
  for plate, move in moves {
    by_person.get_or_insert(cars[plate].custody.mover().key(), []).push(move)
  }

  for key, theirs in by_person {
    var request = state.requests.get(key) else Request()
    if request.moves == theirs { continue }
    request.revise(theirs)
    state.requests.put(key, request)
  }
}
