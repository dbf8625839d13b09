// What the broker promises people, in terms of their cars. Only claims use these definitions, and
// the numbers are those of the rules in NOTES.md.
import ./answers { Answer }
import ./cars { Car, Outlook }
import ./layout { Layout, Place, exit }
import ./names { Name, Plate }
import ./people { Person }
import ./protocol { Action, Command }
import ./rejection { Rejection }
import ./requests { Move, Request, Task }
import ./state { State }
import ./ways { has_open_way }

pub type Cars = SpecMap<Plate, Car>

// ## Lists

pub spec fn is_at(layout: Layout, cars: Cars, plate: Plate, place: Place) -> Bool {
  cars.get(plate)?.position is some(:parked(name)) and layout.find(name) == place
}

pub spec fn is_outside(cars: Cars, plate: Plate) -> Bool {
  cars.get(plate)?.position is some(:outside)
}

// Whether the car is parked, and nobody has said that they can't come for it.
pub spec fn can_be_moved(cars: Cars, plate: Plate) -> Bool {
  cars.get(plate) is some(car) and car.position is :parked(_) and car.away_until is none
}

// Whether the car could drive along `way`, from its last place back to the exit, if the cars in
// `gone` had left.
pub spec fn is_way_out(
  layout: Layout,
  cars: Cars,
  gone: [Plate],
  plate: Plate,
  way: [Place],
) -> Bool {
  way.size > 0
    and way[0] == exit
    and is_at(layout, cars, plate, way[way.size - 1])
    and every i in 0..way.size - 1 {
      layout.links(way[i + 1], way[i]) and every other: Plate {
        if is_at(layout, cars, other, way[i]) { gone.has(other) }
      }
    }
}

pub spec fn can_leave(layout: Layout, cars: Cars, gone: [Plate], plate: Plate) -> Bool {
  opaque
  is_outside(cars, plate) or any way: List<Place> { is_way_out(layout, cars, gone, plate, way) }
}

// Rules 1 and 5: each blocker can drive out in its turn, and then so can the departing car.
pub spec fn order_works(layout: Layout, cars: Cars, blockers: [Plate], plate: Plate) -> Bool {
  can_leave(layout, cars, blockers, plate) and every turn, blocker in blockers {
    can_be_moved(cars, blocker) and can_leave(layout, cars, blockers[..turn], blocker)
  }
}

// Rule 8: it isn't enough for just some of the blockers to go. Rule 7 is the case in which none do.
pub spec fn needs_them_all(layout: Layout, cars: Cars, blockers: [Plate], plate: Plate) -> Bool {
  opaque
  every gone: List<Plate> {
    if gone.all(car => blockers.has(car)) and can_leave(layout, cars, gone, plate) {
      blockers.all(car => gone.has(car))
    }
  }
}

// Rule 5: it wouldn't help to move any of the cars that someone can come for, or all of them.
pub spec fn has_no_route(layout: Layout, cars: Cars, plate: Plate) -> Bool {
  opaque
  every gone: List<Plate> {
    if gone.all(car => can_be_moved(cars, car)) { not can_leave(layout, cars, gone, plate) }
  }
}

// Whether this is a true thing to say of a car's departure.
pub spec fn is_true(layout: Layout, cars: Cars, plate: Plate, outlook: Outlook) -> Bool {
  opaque
  match outlook {
    :planned => true
    :clear => can_leave(layout, cars, [], plate)
    :blocked(blockers) => not blockers.is_empty()
      and order_works(layout, cars, blockers, plate)
      and needs_them_all(layout, cars, blockers, plate)
    :stuck => has_no_route(layout, cars, plate)
  }
}

// Every departure's outlook is true, and none that's due by `horizon` is left out of the batch.
pub spec fn outlooks_are_true(layout: Layout, cars: Cars, horizon: Moment) -> Bool {
  every plate: Plate {
    if cars.get(plate)?.departure is some(departure) {
      is_true(layout, cars, plate, departure.outlook)
        and (departure.outlook is not :planned or departure.at > horizon)
    }
  }
}

// ## What people have said

// Whether all that people have said of a car still stands, apart from a CANT that has run out.
pub spec fn stands(was: Car, car: Car, now: Moment) -> Bool {
  car.position == was.position
    and car.custody == was.custody
    and car.departure?.at == was.departure?.at
    and car.wanted == was.wanted
    and car.away_until
      == if was.away_until is some(until) and until > now { some(until) } else { none }
}

pub spec fn keeps_what_was_said(before: Cars, after: Cars, now: Moment) -> Bool {
  every plate: Plate {
    match (before.get(plate), after.get(plate)) {
      (none, none) => true
      (some(was), some(car)) => stands(was, car, now)
      else => false
    }
  }
}

// Rule 5: nobody can come for this car until then, or for another whose keys its driver has.
pub spec fn is_away(cars: Cars, plate: Plate, until: Moment) -> Bool {
  cars.get(plate) is some(car) and car.away_until == until and every other: Plate {
    if car.custody is :driver_has_keys(_) and cars.get(other)?.custody == car.custody {
      cars.get(other)?.away_until == until
    }
  }
}

pub spec fn keeps_absences(before: Cars, after: Cars, now: Moment) -> Bool {
  every plate: Plate {
    if before.get(plate) is some(was)
        and after.get(plate) is some(car)
        and car.custody == was.custody {
      if was.away_until is some(until) and until > now { car.away_until == until }
    }
  }
}

// ## Requests

// Whether `task` tells a car that it's at this position in the list, and which car it follows.
pub spec fn is_turn(task: Task, blockers: [Plate], position: Int) -> Bool {
  match task {
    :go_first => position == 0
    :go_after(ahead, turn) => blockers.get(position - 1) == ahead and turn == position + 1
    :stay_out => false
  }
}

// Whether the car has driven out because it was asked to, and has a place to come back to.
pub spec fn is_waiting(cars: Cars, plate: Plate) -> Bool {
  is_outside(cars, plate) and cars.get(plate)?.vacated_place() is not none
}

pub spec fn blockers_in(outlook: Outlook) -> [Plate] {
  if outlook is :blocked(blockers) { blockers } else { [] }
}

pub spec fn has_keys(cars: Cars, plate: Plate, person: Person) -> Bool {
  cars.get(plate) is some(car) and match person {
    :driver(name) => car.custody == :driver_has_keys(name)
    :attendants => car.custody is not :driver_has_keys(_)
  }
}

pub spec fn blockers_of(cars: Cars, leaver: Plate) -> [Plate] {
  if cars.get(leaver)?.departure is some(departure) { blockers_in(departure.outlook) } else { [] }
}

// Whether the departure that a move names is in the batch at that time, and has the car on its list
// at that turn. A car that's to stay out has to be outside, for a departure that has a way out.
pub spec fn is_needed(cars: Cars, move: Move) -> Bool {
  blockers = blockers_of(cars, move.leaver)
  cars.get(move.leaver)?.departure is some(departure)
    and departure.at == move.by
    and departure.outlook is :clear | :blocked(_)
    and if move.task is :stay_out {
      is_outside(cars, move.plate)
    } else {
      any turn, plate in blockers { plate == move.plate and is_turn(move.task, blockers, turn) }
    }
}

pub spec fn has_no_repeats(moves: [Move]) -> Bool {
  every j in 0..moves.size {
    every i in 0..j { moves[i].plate != moves[j].plate }
  }
}

// Rules 2 and 3: a person's request has just cars that are needed and whose keys they have, once
// each. It has all of their cars that are on anyone's list, with the turn that they have there.
pub spec fn is_right_request(cars: Cars, person: Person, moves: [Move]) -> Bool {
  opaque
  has_no_repeats(moves)
    and (every move in moves { has_keys(cars, move.plate, person) and is_needed(cars, move) })
    and every leaver: Plate {
      every turn, blocker in blockers_of(cars, leaver) {
        if has_keys(cars, blocker, person) {
          any move in moves {
            move.plate == blocker and is_turn(move.task, blockers_of(cars, leaver), turn)
          }
        }
      }
    }
}

pub spec fn moves_in(requests: SpecMap<Text, Request>, key: Text) -> [Move] {
  if requests.get(key) is some(request) { request.moves } else { [] }
}

pub spec fn requests_are_right(cars: Cars, requests: SpecMap<Text, Request>) -> Bool {
  opaque
  every person: Person {
    is_right_request(cars, person, moves_in(requests, person.key()))
  }
}

// Rules 3 and 4: a request keeps its number while it has moves, and ends when it has none left.
pub spec fn requests_end_when_empty(
  before: SpecMap<Text, Request>,
  after: SpecMap<Text, Request>,
) -> Bool {
  every key: Text {
    (after.get(key)?.ended else 0)
      == (before.get(key)?.ended else 0)
        + if moves_in(after, key).is_empty() and not moves_in(before, key).is_empty() {
          1
        } else {
          0
        }
  }
}

// ## Waiting for drivers

// Rules 9 and 10: a driver who is coming is timed just if one of their moves has turn 1. That's
// from the earliest such move's time if it's still ahead, and otherwise it has begun.
pub spec fn is_timed_fairly(answer: Answer, moves: [Move], now: Moment) -> Bool {
  match answer.wait {
    :coming => every move in moves { move.task is not :go_first }
    :expected(from) => (any move in moves { move.task is :go_first and move.by <= max(from, now) })
      and every move in moves {
        if move.task is :go_first { from <= max(move.by, now) }
      }
    :awaited(_) | :over => true
  }
}

pub spec fn are_timed_fairly(
  answers: SpecMap<Name, Answer>,
  requests: SpecMap<Text, Request>,
  now: Moment,
) -> Bool {
  every name: Name {
    if answers.get(name) is some(answer) {
      is_timed_fairly(answer, moves_in(requests, Person.driver(name).key()), now)
    }
  }
}

// Rule 10: whoever is silent now was silent before, and hasn't run out of time again.
pub spec fn silences_nobody(before: SpecMap<Name, Answer>, after: SpecMap<Name, Answer>) -> Bool {
  every name: Name {
    if after.get(name)?.silent_since is some(since) { before.get(name)?.silent_since == since }
  }
}

// Nobody falls silent, or runs out of time again, before their time is up.
pub spec fn silences_nobody_early(
  before: SpecMap<Name, Answer>,
  after: SpecMap<Name, Answer>,
  grace: Duration,
  now: Moment,
) -> Bool {
  every name: Name {
    if after.get(name)?.silent_since is some(since) {
      before.get(name) is some(was) and (was.silent_since == since or was.has_run_out(grace, now))
    }
  }
}

// ## Where outside cars park

pub spec fn is_given(layout: Layout, cars: Cars, plate: Plate, place: Place) -> Bool {
  cars.get(plate)?.directions is some(:go_to(name)) and layout.find(name) == place
}

// Whether the car is being kept out of this place, or is expected back there.
pub spec fn is_owed(layout: Layout, cars: Cars, plate: Plate, place: Place) -> Bool {
  cars.get(plate)?.vacated_place() is some(name) and layout.find(name) == place
}

pub spec fn is_released_to(layout: Layout, cars: Cars, plate: Plate, place: Place) -> Bool {
  is_owed(layout, cars, plate, place) and cars.get(plate)?.released_to is not none
}

pub spec fn given_places(layout: Layout, cars: Cars) -> [Place] {
  opaque

  claim every place: Place {
    result.has(place) == any plate: Plate { is_given(layout, cars, plate, place) }
  }

  all_places(layout).filter(place => any plate: Plate { is_given(layout, cars, plate, place) })
}

pub spec fn released_places(layout: Layout, cars: Cars) -> [Place] {
  opaque

  claim every place: Place {
    result.has(place) == any plate: Plate { is_released_to(layout, cars, plate, place) }
  }

  all_places(layout)
    .filter(place => any plate: Plate { is_released_to(layout, cars, plate, place) })
}

spec fn all_places(layout: Layout) -> [Place] {
  claim result.size == layout.names.size
    and every place in 0..layout.names.size { result[place] == place }

  range_list(0, layout.names.size).map(place => Place.of(place) else exit)
}

// Whether the place would be empty if the cars in `gone` had left, and others had come to `taken`.
pub spec fn is_free(
  layout: Layout,
  cars: Cars,
  gone: [Plate],
  taken: [Place],
  place: Place,
) -> Bool {
  not taken.has(place) and every other: Plate {
    if is_at(layout, cars, other, place) { gone.has(other) }
  }
}

pub spec fn free_places(layout: Layout, cars: Cars, gone: [Plate], taken: [Place]) -> [Bool] {
  opaque

  claim result.size == layout.names.size
  claim every place in 0..layout.names.size {
    result[place] == is_free(layout, cars, gone, taken, place)
  }

  all_places(layout).map(place => is_free(layout, cars, gone, taken, place))
}

// Whether, with a car at each of `taken`, they all have an empty way from the street.
pub spec fn all_get_in(layout: Layout, cars: Cars, taken: [Place]) -> Bool {
  every place in taken {
    has_open_way(layout, free_places(layout, cars, [], taken), place)
  }
}

pub spec fn gets_out(
  layout: Layout,
  cars: Cars,
  gone: [Plate],
  taken: [Place],
  plate: Plate,
) -> Bool {
  every place: Place {
    if is_at(layout, cars, plate, place) {
      has_open_way(layout, free_places(layout, cars, gone, taken), place)
    }
  }
}

pub spec fn has_list(cars: Cars, plate: Plate) -> Bool {
  cars.get(plate)?.departure?.outlook is some(:clear | :blocked(_))
}

pub spec fn list_works(layout: Layout, cars: Cars, taken: [Place], leaver: Plate) -> Bool {
  blockers = blockers_of(cars, leaver)
  gets_out(layout, cars, blockers, taken, leaver)
    and every turn, blocker in blockers { gets_out(layout, cars, blockers[..turn], taken, blocker) }
}

// Rule 14: with a car at each of `taken`, every CLEAR and BLOCKED list still works in its order.
pub spec fn lists_work(layout: Layout, cars: Cars, taken: [Place]) -> Bool {
  opaque
  every leaver: Plate {
    if has_list(cars, leaver) { list_works(layout, cars, taken, leaver) }
  }
}

// Whether the place is starred and empty, and is owed to no car but this one, once it's released.
pub spec fn is_available(layout: Layout, cars: Cars, plate: Plate, place: Place) -> Bool {
  layout.starred.has(place) and is_free(layout, cars, [], [], place) and every other: Plate {
    if is_owed(layout, cars, other, place) {
      other == plate and is_released_to(layout, cars, other, place)
    }
  }
}

// Whether there's room for a car at `place`, as well as those that have been `given` theirs.
pub spec fn can_add(layout: Layout, cars: Cars, given: [Place], place: Place) -> Bool {
  opaque
  not given.has(place)
    and all_get_in(layout, cars, given + [place])
    and lists_work(layout, cars, given + [place] + released_places(layout, cars))
}

pub spec fn is_in_batch(cars: Cars, plate: Plate) -> Bool {
  cars.get(plate)?.departure is some(departure) and departure.outlook is not :planned
}

// If the layout has stars, just the outside cars have directions, and none that's leaving has a
// place.
pub spec fn are_all_directed(layout: Layout, cars: Cars) -> Bool {
  every plate: Plate {
    match cars.get(plate)?.directions {
      none => not is_outside(cars, plate) or layout.starred.is_empty()
      some(told) => is_outside(cars, plate)
        and not layout.starred.is_empty()
        and if told is :go_to(name) {
          layout.find(name) is not none and not is_in_batch(cars, plate)
        }
    }
  }
}

// Rule 13: each car has a place of its own, and can get there even if it's the last to park.
pub spec fn all_can_park(layout: Layout, cars: Cars) -> Bool {
  all_get_in(layout, cars, given_places(layout, cars)) and every plate: Plate {
    every place: Place {
      if is_given(layout, cars, plate, place) {
        is_available(layout, cars, plate, place) and every other: Plate {
          if is_given(layout, cars, other, place) { other == plate }
        }
      }
    }
  }
}

// Rule 15: no place is allowed for a car that's told NOPLACE, unless it's leaving.
pub spec fn nobody_waits_needlessly(layout: Layout, cars: Cars) -> Bool {
  every plate: Plate {
    if cars.get(plate)?.directions is some(:no_place) and not is_in_batch(cars, plate) {
      every place: Place {
        not (is_available(layout, cars, plate, place)
          and can_add(layout, cars, given_places(layout, cars), place))
      }
    }
  }
}

// Rules 13 to 15.
pub spec fn directions_are_right(layout: Layout, cars: Cars) -> Bool {
  opaque
  are_all_directed(layout, cars)
    and all_can_park(layout, cars)
    and lists_work(layout, cars, given_places(layout, cars))
    and nobody_waits_needlessly(layout, cars)
}

pub spec fn given_to_others(layout: Layout, cars: Cars, plate: Plate) -> [Place] {
  opaque

  claim every place: Place {
    result.has(place)
      == any other: Plate { other != plate and is_given(layout, cars, other, place) }
  }

  all_places(layout)
    .filter(place => any other: Plate { other != plate and is_given(layout, cars, other, place) })
}

// Rule 17: a car keeps its place if that's still allowed beside those that the others had `before`.
// So it's never lost to a place that's newly given, whoever wants that.
pub spec fn keeps_its_place(layout: Layout, before: Cars, after: Cars, plate: Plate) -> Bool {
  opaque
  every place: Place {
    if is_given(layout, before, plate, place)
        and is_outside(after, plate)
        and not is_in_batch(after, plate)
        and is_available(layout, after, plate, place)
        and can_add(layout, after, given_to_others(layout, before, plate), place) {
      is_given(layout, after, plate, place)
    }
  }
}

// ## Wishes

// Whether the command has the car choose its place again.
pub spec fn gives_up_place(command: Command, plate: Plate) -> Bool {
  plate == command.plate and command.action is :leave(_) | :stay | :want(_)
}

// Rule 16: only WANT gives a car a wish, which lasts until another WANT, GONE or a change of
// driver.
pub spec fn wishes_follow(before: Cars, after: Cars, command: Command) -> Bool {
  every plate: Plate {
    if after.get(plate) is some(car) {
      car.wanted == match (command.action, before.get(plate)) {
        (:want(place), _) if plate == command.plate => place
        (_, some(was)) if was.custody.driver() == car.custody.driver() => was.wanted
        else => none
      }
    }
  }
}

// Whether all that the tables say is the same, apart from wishes and where outside cars are sent.
pub spec fn has_same_plan(before: State, after: State) -> Bool {
  identical(after.requests, before.requests)
    and identical(after.answers, before.answers)
    and only_wishes_and_directions_differ(before.cars.contents(), after.cars.contents())
}

// Whether the lists, the requests and the directions are right, if they were before.
pub spec fn stays_right(layout: Layout, before: State, after: State) -> Bool {
  (every horizon: Moment {
    if outlooks_are_true(layout, before.cars.contents(), horizon) {
      outlooks_are_true(layout, after.cars.contents(), horizon)
        and if directions_are_right(layout, before.cars.contents()) {
          directions_are_right(layout, after.cars.contents())
        }
    }
  }) and keeps_requests_right(before, after)
}

pub spec fn keeps_requests_right(before: State, after: State) -> Bool {
  if requests_are_right(before.cars.contents(), before.requests.contents()) {
    requests_are_right(after.cars.contents(), after.requests.contents())
  }
}

// Whether the directions are right, so long as the lists are.
pub spec fn directions_suit_lists(layout: Layout, cars: Cars) -> Bool {
  every horizon: Moment {
    if outlooks_are_true(layout, cars, horizon) { directions_are_right(layout, cars) }
  }
}

// ## Comparing two sets of cars
// The first of these implies the next two, which each compare just what one kind of promise depends
// on. Neither of those implies the other.

pub spec fn only_wishes_and_directions_differ(one: Cars, other: Cars) -> Bool {
  every plate: Plate {
    match (one.get(plate), other.get(plate)) {
      (none, none) => true
      (some(was), some(car)) => car == Car { ..was, wanted: car.wanted, directions: car.directions }
      else => false
    }
  }
}

// The same outlooks are true of both.
pub spec fn are_alike_for_leaving(one: Cars, other: Cars) -> Bool {
  every plate: Plate {
    one.get(plate)?.position == other.get(plate)?.position
      and can_be_moved(one, plate) == can_be_moved(other, plate)
  }
}

// The same places could be given out in both.
pub spec fn are_alike_for_parking(one: Cars, other: Cars) -> Bool {
  every plate: Plate {
    one.get(plate)?.position == other.get(plate)?.position
      and one.get(plate)?.departure == other.get(plate)?.departure
      and one.get(plate)?.vacated_place() == other.get(plate)?.vacated_place()
      and one.get(plate)?.released_to == other.get(plate)?.released_to
  }
}

pub spec fn has_same_directions(before: Cars, after: Cars) -> Bool {
  every plate: Plate {
    after.get(plate)?.directions == before.get(plate)?.directions
  }
}

// ## Privacy

// Rule 6: to a driver, someone else's car is the same as no car at all.
pub spec fn own_car(cars: Cars, driver: Name, plate: Plate) -> Car? {
  car = try cars.get(plate)
  match car.custody {
    :driver_has_keys(name) | :attendants_have_keys(name) if name == driver => car
    else => none
  }
}

// Rules 6 and 16: every car is where it was with the same keys, and what was said of other people's
// stands.
pub spec fn leaves_others_alone(before: Cars, after: Cars, driver: Name, now: Moment) -> Bool {
  every plate: Plate {
    match (before.get(plate), after.get(plate)) {
      (none, none) => true
      (some(was), some(car)) => car.position == was.position
        and car.custody == was.custody
        and (own_car(before, driver, plate) is not none or stands(was, car, now))
      else => false
    }
  }
}

// Why a driver may not do this with a plate, where `own` is their car with that plate, if any.
pub spec fn refusal(layout: Layout, own: Car?, action: Action) -> Rejection? {
  if action is :park(_, _) | :arrive(_) | :pull_out | :forget { return :not_allowed }
  car = own else return :no_such_car
  if action is :want(some(place)) and not layout.has_star(place) { return :no_such_place }
  is_answer = action is :can_come | :cannot_come(_)
  if is_answer and car.custody is not :driver_has_keys(_) { :not_allowed } else { none }
}
