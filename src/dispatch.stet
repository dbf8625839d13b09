// Works out what everyone should be told, from where the cars are and who is leaving. It runs as
// part of every change, so the saved plan is never out of date.
import ./answers { Answers }
import ./batch
import ./cars { Car }
import ./garage { Garage, Timing }
import ./layout { Layout, Place }
import ./names { Name, Plate }
import ./requests { Move, Request, Task }
import ./routes
import ./spots { Spot }
import ./state { State }

// Whether a refresh is needed just because time has passed.
pub fn is_due(state: State, timing: Timing, now: Moment) -> Bool {
  cars = state.cars.all().to_map()
  cars.any((_, car) => car.is_back(now))
    or not answers.overdue(state.answers, now).is_empty()
    or batch.members(cars, timing, now)
      .any(plate => cars[plate].departure?.outlook is some(:planned))
}

pub fn refresh(edit state: State, garage: Garage, now: Moment) {
  saved = state.cars.all().to_map()
  var cars = copy saved
  for _, edit car in cars {
    if car.is_back(now) { car.away_until = none }
  }

  for name in answers.overdue(state.answers, now) { state.answers.put(name, :silent) }

  leaving = batch.members(cars, garage.timing, now)
  floor = survey(cars, leaving, state.answers, garage.layout)
  moves = plan_batch(edit cars, leaving, floor, garage.layout)
  for plate, edit car in cars {
    if not moves.has(plate) {
      car.asked_to_clear = none
    } else if car.position is :parked(place) {
      car.asked_to_clear = place
    }
  }

  revise_requests(edit state, cars, moves)
  asked = Set.of(moves.filter_map((plate, _) => cars[plate].custody.key_holder()))
  answers.track(edit state.answers, asked, now + garage.timing.patience, leaving.is_empty())

  // Writing a row wakes its subscribers, so leave the others alone.
  for plate, car in cars {
    if car != saved[plate] { state.cars.put(plate, car) }
  }
}

fn place_of(layout: Layout, name: Name) -> Place {
  layout.find(name) else panic("places are checked by PARK, and again at startup")
}

// What's at each place. `owed_to` has the cars that are waiting outside to go back to an empty one.
data Floor { spots: List<Spot>, plates: Map<Place, Plate>, owed_to: Map<Place, List<Plate>> }

fn survey(cars: Map<Plate, Car>, leaving: Set<Plate>, answers: Answers, layout: Layout) -> Floor {
  claim result.spots.size == layout.names.size

  var floor = Floor {
    spots: List.filled(layout.names.size, Spot.empty),
    plates: Map(),
    owed_to: Map(),
  }

  for plate, car in cars {
    :parked(name) = car.position else continue
    place = place_of(layout, name)
    is_silent = car.custody.key_holder() is some(driver) and answers.get(driver) is some(:silent)
    floor.spots[place] = car.spot(leaving.has(plate), is_silent)
    floor.plates[place] = plate
  }

  for plate, car in cars {
    if car.position is not :outside { continue }
    place = layout.find(car.asked_to_clear else continue) else continue  // The layout may be new.
    if floor.plates.has(place) { continue }
    floor.spots[place] = :vacated
    floor.owed_to.get_or_insert(place, []).push(plate)
  }

  floor
}

data Leaver { plate: Plate, place: Place, at: Moment }

// Gives each leaver its outlook, and returns the moves that they need, in an order that works.
fn plan_batch(
  edit cars: Map<Plate, Car>,
  leaving: Set<Plate>,
  floor: Floor,
  layout: Layout,
) -> Map<Plate, Move> {
  proved require floor.spots.size == layout.names.size

  var leavers = List<Leaver>()
  for plate in leaving {
    edit car = cars[plate]
    edit departure = car.departure else panic("a leaver has a departure")
    match car.position {
      :parked(name) =>
        leavers.push(Leaver { plate, place: place_of(layout, name), at: departure.at })
      :outside => departure.outlook = :clear
    }
  }

  leavers.sort_by(leaver => leaver.at)
  var moves = Map<Plate, Move>()
  for i, found in routes.plan(layout, floor.spots, leavers.map(leaver => leaver.place)) {
    leaver = leavers[i]
    edit departure = cars[leaver.plate].departure else panic("a leaver has a departure")
    route = found else {
      departure.outlook = :stuck
      continue
    }

    blockers = route.blockers.map(place => floor.plates[place])
    for ahead, plate in blockers {
      task: Task = if ahead == 0 { :go_first } else { :go_after(blockers[ahead - 1], ahead + 1) }
      add_move(edit moves, leaver, plate, task)
    }

    for place in route.way {
      for plate in floor.owed_to.get(place) else continue {
        add_move(edit moves, leaver, plate, :stay_out)
      }
    }

    departure.outlook = if blockers.is_empty() { :clear } else { :blocked(blockers) }
  }

  moves
}

// A car that blocks several departures has the same turn in each, so the first move covers them
// all.
fn add_move(edit moves: Map<Plate, Move>, leaver: Leaver, plate: Plate, task: Task) {
  if not moves.has(plate) {
    moves[plate] = Move { plate, task, leaver: leaver.plate, by: leaver.at }
  }
}

// Puts each move in the request of whoever has the keys, and ends the requests that have none left.
fn revise_requests(edit state: State, cars: Map<Plate, Car>, moves: Map<Plate, Move>) {
  var by_person = Map.of(state.requests.all().keys(), key => (key, List<Move>()))
  for plate, move in moves {
    by_person.get_or_insert(cars[plate].custody.mover().key(), []).push(move)
  }

  for key, theirs in by_person {
    var request = state.requests.get(key) else Request()
    if request.moves == theirs { continue }
    request.revise(theirs)
    state.requests.put(key, request)
  }
}
