// What the broker knows about one car.
import ./names { Name }

// A visitor's car has no driver that the broker could notify.
pub type Custody = driver_has_keys(Name) | attendants_have_keys(Name) | visitor

pub fn Custody.driver(self) -> Name? {
  match self {
    :driver_has_keys(name) | :attendants_have_keys(name) => name
    :visitor => none
  }
}

pub type Position = parked(place: Name) | outside

pub data Car { custody: Custody, position: Position }
