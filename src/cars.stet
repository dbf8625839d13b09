// What the broker knows about one car.
import ./names { Name, Plate }
import ./spots { Spot }

// A visitor's car has no driver that the broker could notify.
pub type Custody = driver_has_keys(Name) | attendants_have_keys(Name) | visitor

pub fn Custody.driver(self) -> Name? {
  match self {
    :driver_has_keys(name) | :attendants_have_keys(name) => name
    :visitor => none
  }
}

pub type Position = parked(place: Name) | outside

pub type Outlook =
  | planned               // There's no route for it yet.
  | clear                 // It can drive out.
  | blocked(List<Plate>)  // It can drive out once these have, in this order.
  | stuck                 // Every way out has a car that nobody can come for.

pub data Departure { at: Moment, outlook: Outlook = :planned }

pub data Car { custody: Custody, position: Position, departure: Departure? = none }

// How a plan should treat the place where the car is parked.
pub fn Car.spot(self) -> Spot {
  if @departure is none { :parked } else { :leaving }
}
