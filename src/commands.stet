// The commands that change the state. Each edits a draft, which is discarded if it's rejected.
import ./answers
import ./cars { Car, Custody, Departure }
import ./dispatch
import ./garage { Garage }
import ./layout { Layout }
import ./names { Name, Plate }
import ./parking
import ./people { Person }
import ./promises {
  Cars, are_timed_fairly, directions_are_right, gives_up_place, has_same_directions, has_same_plan,
  is_away, is_outside, keeps_absences, keeps_its_place, leaves_others_alone, outlooks_are_true,
  own_car, refusal, requests_are_right, requests_end_when_empty, stays_right, wishes_follow,
}
import ./protocol { Command }
import ./rejection { Rejection }
import ./state { State, max_cars }

pub fn run(edit state: State, garage: Garage, now: Moment, who: Person, command: Command) {
  spec plans_again = command.action is not :want(_)
  claim if succeeds and plans_again {
    outlooks_are_true(garage.layout, state.cars.contents(), now + garage.timing.notice)
      and requests_are_right(state.cars.contents(), state.requests.contents())
  }

  claim if succeeds {
    requests_end_when_empty((old state).requests.contents(), state.requests.contents())
  }

  claim if succeeds and plans_again {
    are_timed_fairly(state.answers.contents(), state.requests.contents(), now)
  }

  claim if succeeds and plans_again { directions_are_right(garage.layout, state.cars.contents()) }

  // WANT keeps the plan, so all that was right about that still is.
  claim if succeeds and not plans_again { stays_right(garage.layout, old state, state) }

  // A driver is refused just as they would be if the garage had no cars but their own.
  claim if who is :driver(name) {
    own = own_car((old state).cars.contents(), name, command.plate)
    match refusal(garage.layout, own, command.action) {
      some(reason) => fails reason
      none => succeeds
    }
  }

  // Nor does the new plan let a driver speak for someone else's car.
  claim if succeeds and plans_again and who is :driver(name) {
    leaves_others_alone((old state).cars.contents(), state.cars.contents(), name, now)
  }

  // A CANT stands until it runs out, the keys change hands or someone answers again.
  claim if succeeds and command.action is not :can_come | :cannot_come(_) {
    keeps_absences((old state).cars.contents(), state.cars.contents(), now)
  }

  // A CANT is recorded for every car whose keys the same driver has, so that no list has them.
  claim if succeeds and command.action is :cannot_come(wait) and now + wait > now {
    is_away(state.cars.contents(), command.plate, now + wait)
  }

  claim if succeeds {
    wishes_follow((old state).cars.contents(), state.cars.contents(), command)
  }

  claim if succeeds {
    every plate: Plate {
      gives_up_place(command, plate)
        or keeps_its_place(garage.layout, (old state).cars.contents(), state.cars.contents(), plate)
    }
  }

  // A wish changes no list, request or clock, and a parked car's changes nobody's place either.
  claim if succeeds and command.action is :want(_) {
    has_same_plan(old state, state)
      and (is_outside(state.cars.contents(), command.plate)
        or has_same_directions((old state).cars.contents(), state.cars.contents()))
  }

  apply(edit state, garage.layout, now, who, command)
  spec edited = state.cars.contents()
  if command.action is :want(_) {
    dispatch.follow_wish(edit state, garage, now, command.plate)
    proof dispatch.kept_plan_stays_right(garage.layout, old state, state)
  } else {
    dispatch.refresh(edit state, garage, now)
  }

  proof parking.places_are_still_kept(
    garage.layout,
    (old state).cars.contents(),
    edited,
    state.cars.contents(),
  )
}

// Whether the command gives out no directions, and takes away no others from an outside car.
spec fn leaves_directions(before: Cars, after: Cars, command: Command) -> Bool {
  every plate: Plate {
    after.get(plate)?.directions == before.get(plate)?.directions
      or (after.get(plate)?.directions is none
        and (gives_up_place(command, plate) or not is_outside(after, plate)))
  }
}

// Whether every car is still where it was and with the same keys, and only this driver's cars have
// changed in any other way.
spec fn keeps_to_own_cars(before: State, after: State, driver: Name) -> Bool {
  every plate: Plate {
    match (before.cars.row(plate), after.cars.row(plate)) {
      (none, none) => true
      (some(was), some(car)) => car.position == was.position
        and car.custody == was.custody
        and (car == was or was.custody.driver() == driver)
      else => false
    }
  }
}

fn apply(edit state: State, layout: Layout, now: Moment, who: Person, command: Command) {
  claim if who is :driver(name) { keeps_to_own_cars(old state, state, name) }

  claim if succeeds and command.action is :cannot_come(wait) {
    is_away(state.cars.contents(), command.plate, now + wait)
  }

  claim if succeeds {
    wishes_follow((old state).cars.contents(), state.cars.contents(), command)
  }

  claim if succeeds {
    leaves_directions((old state).cars.contents(), state.cars.contents(), command)
  }

  claim if succeeds and command.action is :want(_) {
    has_same_plan(old state, state)
      and (is_outside(state.cars.contents(), command.plate)
        or has_same_directions((old state).cars.contents(), state.cars.contents()))
  }

  plate = command.plate
  if who is :driver(name) {
    if command.action is :park(_, _) | :arrive(_) | :pull_out | :forget {
      fail Rejection.not_allowed
    }

    // This doesn't give away whether someone else's car is here.
    if state.cars.get(plate)?.custody.driver() != name { fail Rejection.no_such_car }
  }

  match command.action {
    :park(place, custody) => park(edit state, layout, plate, place, custody)
    :arrive(custody) => arrive(edit state, plate, custody)
    :pull_out => pull_out(edit state, plate)
    :forget => {
      if not state.cars.has(plate) { fail Rejection.no_such_car }
      state.cars.remove(plate)
    }
    :leave(wait) => announce(edit state, plate, Departure { at: now + wait })
    :stay => announce(edit state, plate, none)
    :want(place) => want(edit state, layout, plate, place)
    :can_come => answer(edit state, who, plate, none)
    :cannot_come(wait) => answer(edit state, who, plate, now + wait)
  }
}

fn arrive(edit state: State, plate: Plate, custody: Custody) {
  if state.cars.has(plate) { fail Rejection.already_here }
  if state.cars.size() >= max_cars { fail Rejection.full }
  queue_number = end_of_queue(state)
  state.cars.put(plate, Car { custody, position: :outside, is_arrival: true, queue_number })
}

fn pull_out(edit state: State, plate: Plate) {
  car = state.cars.get(plate) else fail Rejection.no_such_car
  if car.custody.key_holder() is some(driver) {
    // A second OUT for the same car doesn't buy its driver more time.
    keeps_clock = car.position is :outside and state.answers.get(driver)?.wait is some(:expected(_))
    if not keeps_clock { answers.heard_from(edit state.answers, driver) }
  }

  if car.position is :outside { return }
  state.cars.put(plate, Car { ..car, position: :outside, queue_number: end_of_queue(state) })
}

fn end_of_queue(state: State) -> Size {
  1 + (state.cars.all().map(row => row.read(car => car.queue_number)).max() else 0)
}

// The best place depends on when the car is leaving, so it gives up the one that it has.
fn announce(edit state: State, plate: Plate, departure: Departure?) {
  update(edit state, plate, car => {
    car.departure = departure
    car.directions = none
  })
}

fn want(edit state: State, layout: Layout, plate: Plate, wanted: Name?) {
  car = state.cars.get(plate) else fail Rejection.no_such_car
  if wanted is some(place) and not layout.has_star(place) { fail Rejection.no_such_place }
  state.cars.put(plate, Car { ..car, wanted })
}

fn answer(edit state: State, who: Person, plate: Plate, away_until: Moment?) {
  claim if who is :driver(name) { keeps_to_own_cars(old state, state, name) }

  claim if succeeds and away_until is some(until) { is_away(state.cars.contents(), plate, until) }

  custody = state.cars.get(plate)?.custody else fail Rejection.no_such_car
  if who is not :attendants and who != custody.mover() { fail Rejection.not_allowed }
  :driver_has_keys(driver) =
    custody else return update(edit state, plate, car => { car.away_until = away_until })

  if away_until is none {
    answers.heard_from(edit state.answers, driver)
  } else {
    state.answers.remove(driver)  // They aren't coming, and have to answer afresh if asked again.
  }

  // A driver who can't come for one car can't come for another.
  plates = state.cars.all_with_key(it => it.driver, driver).keys()
  prove every other: Plate {
    if state.cars.row(other)?.custody == custody { plates.has(other) }
  }

  for done, theirs in plates {
    invariant every other: Plate {
      state.cars.row(other)?.custody == (old state).cars.row(other)?.custody
    }

    invariant every i in 0..done {
      if state.cars.row(plates[i]) is some(car) and car.custody == custody {
        car.away_until == away_until
      }
    }

    update(edit state, theirs, car => {
      if car.custody == custody { car.away_until = away_until }
    })
  }
}

fn update(edit state: State, plate: Plate, make_edit: fn(edit Car)) {
  if not state.cars.update(plate, make_edit) { fail Rejection.no_such_car }
}

fn park(edit state: State, layout: Layout, plate: Plate, place: Name, custody: Custody) {
  if layout.find(place) is none { fail Rejection.no_such_place }

  var car = Car { custody, position: :parked(place) }
  if state.cars.get(plate) is some(known) {
    if known.custody.driver() == custody.driver() {
      car.departure = known.departure
      car.wanted = known.wanted
    }

    if known.custody == custody { car.away_until = known.away_until }
    car.asked_to_clear = known.asked_to_clear
    state.sparing.note_park(known, place)
  } else if state.cars.size() >= max_cars {
    fail Rejection.full
  }

  if state.cars.has_conflict(plate, car) { fail Rejection.place_taken }
  state.cars.put(plate, car)
}
