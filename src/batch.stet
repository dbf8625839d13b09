// Decides which departures are planned together.
//
// There's one batch at a time. A departure joins it when it's due, or when it's close behind one
// that is. It then stays until the car is gone or the driver changes their mind.
import ./cars { Car }
import ./garage { Timing }
import ./names { Plate }

// Returns the cars whose departures are in the batch.
pub fn members(cars: Map<Plate, Car>, timing: Timing, now: Moment) -> Set<Plate> {
  claim every plate, car in cars {
    if car.departure is some(departure) {
      result.has(plate) or (departure.outlook is :planned and departure.at > now + timing.notice)
    }
  }

  times = cars.filter_map((_, car) => car.departure?.at)
  last_due = times.filter(at => at <= now + timing.notice).max()
  var plates = Set<Plate>()
  for plate, car in cars {
    departure = car.departure else continue
    is_close = last_due is some(at) and departure.at <= at + timing.window
    if is_close or departure.outlook is not :planned { plates.add(plate) }
  }

  plates
}
