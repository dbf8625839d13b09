// What the broker knows about one car.
import ./names { Name, Plate }
import ./people { Person }
import ./spots { Spot }

// A visitor's car has no driver that the broker could notify.
pub type Custody = driver_has_keys(Name) | attendants_have_keys(Name) | visitor

pub fn Custody.driver(self) -> Name? {
  match self {
    :driver_has_keys(name) | :attendants_have_keys(name) => name
    :visitor => none
  }
}

// Who is asked to move the car.
pub fn Custody.mover(self) -> Person {
  if self is :driver_has_keys(name) { :driver(name) } else { :attendants }
}

pub type Position = parked(place: Name) | outside

pub type Outlook =
  | planned               // There's no route for it yet.
  | clear                 // It can drive out.
  | blocked(List<Plate>)  // It can drive out once these have, in this order.
  | stuck                 // Every way out has a car that nobody can come for.

pub data Departure { at: Moment, outlook: Outlook = :planned }

// Where things stand with the person who would have to move a car.
pub type Contact = not_asked | asked

pub data Car {
  custody: Custody,
  position: Position,
  departure: Departure? = none,
  contact: Contact = :not_asked,
}

// How a plan should treat the place where the car is parked.
pub fn Car.spot(self) -> Spot {
  is_leaving = @departure is not none
  match @contact {
    :not_asked => if is_leaving { :leaving } else { :parked }
    :asked => if is_leaving { :leaving_and_asked } else { :asked }
  }
}

// Records whether the latest plan needs the car to move.
pub fn Car.set_needed(edit self, is_needed: Bool) {
  @contact = if is_needed { :asked } else { :not_asked }
}
