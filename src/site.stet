// All that a connection needs from the operator's settings.
import ./garage { Garage }
import ./people { People }

pub data Site { garage: Garage, people: People }
