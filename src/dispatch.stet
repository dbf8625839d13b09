// Works out what everyone should be told, from where the cars are and who is leaving. It runs as
// part of every change but a wish, so the saved plan is never out of date.
part proofs/dispatch

import ./answers
import ./batch
import ./cars { Car, Departure, Directions, Outlook }
import ./garage { Garage, Timing }
import ./layout { Layout, Place }
import ./moves
import ./names { Name, Plate }
import ./needs { Need }
import ./parking
import ./people { Person }
import ./promises {
  Cars, are_alike_for_leaving, are_timed_fairly, can_leave, directions_are_right,
  directions_suit_lists, has_keys, has_same_directions, has_same_plan, is_needed, is_outside,
  is_right_request, is_true, is_way_out, keeps_its_place, keeps_what_was_said, moves_in,
  only_wishes_and_directions_differ, outlooks_are_true, requests_are_right, requests_end_when_empty,
  silences_nobody, silences_nobody_early, stays_right,
}
import ./requests { Move, Request }
import ./state { State }

// Whether a refresh is needed though no command has called for one.
pub fn is_due(state: State, timing: Timing, now: Moment) -> Bool {
  cars = state.cars.all().to_map()
  state.sparing.needs_new_plan()
    or cars.any((_, car) => car.is_back(now))
    or not answers.overdue(state.answers, timing.grace, now).is_empty()
    or batch.members(cars, timing, now)
      .any(plate => cars[plate].departure?.outlook is some(:planned))
}

// Makes a new plan, and saves all that follows from it.
pub fn refresh(edit state: State, garage: Garage, now: Moment) {
  spec before = (old state).cars.contents()
  spec horizon = now + garage.timing.notice
  claim outlooks_are_true(garage.layout, state.cars.contents(), horizon)
  claim keeps_what_was_said(before, state.cars.contents(), now)
  claim requests_are_right(state.cars.contents(), state.requests.contents())
  claim requests_end_when_empty((old state).requests.contents(), state.requests.contents())
  claim are_timed_fairly(state.answers.contents(), state.requests.contents(), now)
  claim directions_are_right(garage.layout, state.cars.contents())
  claim every plate: Plate {
    keeps_its_place(garage.layout, before, state.cars.contents(), plate)
  }

  claim silences_nobody_early(
    (old state).answers.contents(),
    state.answers.contents(),
    garage.timing.grace,
    now,
  )

  cars = end_absences(edit state, now)
  spec unplanned = cars
  answers.silence_overdue(edit state.answers, garage.timing.grace, now)
  leaving = batch.members(cars, garage.timing, now)
  needed = needs.of_batch(cars, leaving, state.answers, edit state.sparing, garage.layout, now)
  to_move = moves.for_needs(needed)
  moves.hand_out(edit state.requests, cars, to_move)
  planned = save_cars(edit state, cars, needed, to_move)
  direct_outside_cars(edit state, planned, leaving, garage.layout)
  answers.track(edit state.answers, planned, needed, to_move, now + garage.timing.patience)
  answers.time_arrivals(edit state.answers, state.requests, now)

  spec saved = state.cars.contents()
  spec layout = garage.layout
  proof saved_outlooks_are_true(layout, unplanned, needed, to_move, saved, horizon)
  proof saved_requests_are_right(
    layout,
    unplanned,
    needed,
    to_move,
    saved,
    state.requests.contents(),
  )
  proof parking.places_are_still_kept(layout, before, SpecMap.of(planned), saved)
}

// If a car that has made a wish is outside, it gives up its place and chooses again. There's no new
// plan, as that might break a tie the other way.
pub fn follow_wish(edit state: State, garage: Garage, now: Moment, plate: Plate) {
  claim has_same_plan(old state, state)
  claim every other: Plate {
    state.cars.row(other)?.wanted == (old state).cars.row(other)?.wanted
  }

  claim if is_outside(state.cars.contents(), plate) {
    directions_suit_lists(garage.layout, state.cars.contents())
  } else {
    has_same_directions((old state).cars.contents(), state.cars.contents())
  }

  claim every other: Plate {
    other == plate
      or keeps_its_place(garage.layout, (old state).cars.contents(), state.cars.contents(), other)
  }

  car = state.cars.get(plate) else return
  if car.position is not :outside { return }
  state.cars.put(plate, Car { ..car, directions: none })
  cars = state.cars.all().to_map()
  leaving = batch.members(cars, garage.timing, now)
  sent = direct_outside_cars(edit state, cars, leaving, garage.layout)
  state.sparing.note_wish(car, sent)

  proof parking.places_are_still_kept(
    garage.layout,
    (old state).cars.contents(),
    SpecMap.of(cars),
    state.cars.contents(),
  )
}

// The first refresh after startup. Nobody could answer while the broker was down.
pub fn resume(edit state: State, garage: Garage, now: Moment) {
  // These hold whatever had been saved.
  claim outlooks_are_true(garage.layout, state.cars.contents(), now + garage.timing.notice)
  claim requests_are_right(state.cars.contents(), state.requests.contents())
  claim are_timed_fairly(state.answers.contents(), state.requests.contents(), now)
  claim directions_are_right(garage.layout, state.cars.contents())

  claim if now + garage.timing.patience > now {
    silences_nobody((old state).answers.contents(), state.answers.contents())
  }

  answers.restart_clocks(edit state.answers, now + garage.timing.patience)
  refresh(edit state, garage, now)
}

// Ends each CANT that has run out, and returns all the cars.
fn end_absences(edit state: State, now: Moment) -> Map<Plate, Car> {
  claim keeps_what_was_said((old state).cars.contents(), SpecMap.of(result), now)
  claim every plate: Plate { state.cars.row(plate) == result.get(plate) }
  claim every plate: Plate {
    result.get(plate)?.directions == (old state).cars.row(plate)?.directions
  }

  var cars = state.cars.all().to_map()
  for plate, edit car in cars {
    if not car.is_back(now) { continue }
    car.away_until = none
    state.cars.put(plate, car)
  }

  cars
}

// Saves the plan with the cars, and returns them all.
fn save_cars(
  edit state: State,
  take cars: Map<Plate, Car>,
  needed: Map<Plate, Need>,
  to_move: Map<Plate, Move>,
) -> Map<Plate, Car> {
  proved require every plate: Plate { state.cars.row(plate) == cars.get(plate) }
  claim has_plan(state.cars.contents(), old cars, needed, to_move)
  claim every plate: Plate {
    result.get(plate)?.directions == (old cars).get(plate)?.directions
  }

  claim every plate: Plate { state.cars.row(plate) == result.get(plate) }

  // A released car keeps its place until another car is parked there, or the batch is over.
  taken = Set.of(cars.filter_map((_, car) => car.place()))
  for plate, edit car in cars {
    invariant every other: Plate {
      if _rest.has(other) or not (old cars).has(other) {
        state.cars.row(other) == (old cars).get(other)
      } else {
        state.cars.row(other) is some(saved)
          and is_revised(saved, (old cars)[other], needed.get(other), to_move.has(other))
      }
    }

    invariant every other: Plate { state.cars.row(other) == cars.get(other) }
    invariant every other: Plate {
      cars.get(other)?.directions == (old cars).get(other)?.directions
    }

    keeps_place =
      not needed.is_empty() and car.vacated_place() is some(name) and not taken.has(name)
    revised = with_plan(car, needed.get(plate), to_move.has(plate), keeps_place)

    // Writing a row wakes its subscribers, so leave it alone if nothing is new.
    if revised != car { state.cars.put(plate, revised) }
    car = revised
  }

  cars
}

// Gives each outside car its directions, and saves and returns those.
fn direct_outside_cars(
  edit state: State,
  cars: Map<Plate, Car>,
  leaving: Set<Plate>,
  layout: Layout,
) -> ignorable Map<Plate, Directions> {
  proved require every plate: Plate { state.cars.row(plate) == cars.get(plate) }
  claim every plate: Plate {
    state.cars.row(plate) == directed(cars.get(plate), result.get(plate))
  }

  claim directions_suit_lists(layout, state.cars.contents())
  claim every plate: Plate {
    keeps_its_place(layout, SpecMap.of(cars), state.cars.contents(), plate)
  }

  sent = parking.directions(cars, leaving, state.answers, layout)
  save_directions(edit state, cars, sent)
  proof directed_cars_are_right(layout, SpecMap.of(cars), sent, state.cars.contents())
  sent
}

fn save_directions(edit state: State, cars: Map<Plate, Car>, sent: Map<Plate, Directions>) {
  proved require every plate: Plate { state.cars.row(plate) == cars.get(plate) }
  claim every plate: Plate {
    state.cars.row(plate) == directed(cars.get(plate), sent.get(plate))
  }

  for plate, car in cars {
    invariant every other: Plate {
      state.cars.row(other)
        == if _rest.has(other) {
          cars.get(other)
        } else {
          directed(cars.get(other), sent.get(other))
        }
    }

    directions = sent.get(plate)
    if directions != car.directions { state.cars.put(plate, Car { ..car, directions }) }
  }
}

fn with_plan(car: Car, needed: read Need?, is_asked: Bool, keeps_place: Bool) -> Car {
  claim is_revised(result, car, needed, is_asked)

  Car {
    ..car,
    departure: if needed is some(need) {
      Departure { at: need.at, outlook: need.outlook, joined: need.joined }
    } else {
      car.departure
    },
    asked_to_clear: if is_asked { car.place() else car.vacated_place() } else { none },
    released_to: if keeps_place and not is_asked { car.vacated_place() } else { none },
  }
}
