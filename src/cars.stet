// What the broker knows about one car.
import ./answers { Answers }
import ./names { Name, Plate }
import ./people { Person }
import ./spots { Blocker, Spot }

// A visitor's car has no driver that the broker could notify.
pub type Custody = driver_has_keys(Name) | attendants_have_keys(Name) | visitor

pub fn Custody.driver(self) -> Name? {
  match self {
    :driver_has_keys(name) | :attendants_have_keys(name) => name
    :visitor => none
  }
}

// Returns the driver, if they have the keys.
pub fn Custody.key_holder(self) -> Name? {
  if self is :driver_has_keys(name) { name } else { none }
}

// Who is asked to move the car.
pub fn Custody.mover(self) -> Person {
  if self is :driver_has_keys(name) { :driver(name) } else { :attendants }
}

pub type Position = parked(place: Name) | outside

pub type Outlook =
  | planned               // It isn't in the batch yet.
  | clear                 // It can drive out.
  | blocked(List<Plate>)  // It can drive out once these have, in this order.
  | stuck                 // Every way out has a car that nobody can come for.

pub data Departure {
  at: Moment,
  outlook: Outlook = :planned,
  joined: Moment? = none,  // When it joined the batch.
}

// Where an outside car has been told to park.
pub type Directions = go_to(place: Name) | no_place

pub data Car {
  custody: Custody,
  position: Position,
  departure: Departure? = none,
  asked_to_clear: Name? = none,  // The place that a request says to leave, or to stay away from.
  released_to: Name? = none,  // Where it may come back to at any time, having been released.
  away_until: Moment? = none,  // Nobody can come to move the car before this.
  directions: Directions? = none,  // This is none if it's parked, or if the layout has no stars.
  is_arrival: Bool = false,  // It's outside, and hasn't been parked yet.
  queue_number: Size = 0,  // Of two outside cars, the one that has been there longer has the lower.
  wanted: Name? = none,  // The place that it would like. A new layout may not have it.
}

pub fn Car.place(self) -> Name? {
  if @position is :parked(place) { place } else { none }
}

pub fn Car.given_place(self) -> Name? {
  if @directions is some(:go_to(place)) { place } else { none }
}

// The place that a car has left because it was asked to, and means to come back to.
pub fn Car.vacated_place(self) -> Name? {
  if @position is :outside { @asked_to_clear else @released_to } else { none }
}

pub fn Car.is_back(self, now: Moment) -> Bool { @away_until is some(until) and until <= now }

// Returns when the driver who has the keys last ran out of time, if they're silent.
pub fn Car.silent_since(self, answers: Answers) -> Moment? {
  answers.get(try @custody.key_holder())?.silent_since
}

// How a plan should treat the place where the car is parked.
pub fn Car.spot(self, is_leaving: Bool, silent_since: Moment?) -> Spot {
  claim (result is :immovable) == (@away_until is not none)
  claim result.has_car()

  if @away_until is not none { return :immovable }
  :movable(Blocker { is_leaving, is_asked: @asked_to_clear is not none, silent_since })
}
