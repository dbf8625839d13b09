// Whether each driver who was asked to move has answered. The attendants are on site, so they don't
// have to.
import server/store
import ./names { Name }

pub type Answer =
  | awaited(until: Moment)
  | coming
  | silent  // Routes avoid this driver's cars if they can, until the batch is over.

pub type Answers = store.Table<Name, Answer>

pub fn overdue(answers: Answers, now: Moment) -> List<Name> {
  answers.all()
    .to_map()
    .filter_map((name, answer) => if answer is :awaited(until) and until <= now {
      name
    } else {
      none
    })
}

// Records that a driver has shown signs of life. If nobody is waiting for that, it does nothing.
pub fn heard_from(edit answers: Answers, driver: Name) {
  if answers.has(driver) { answers.put(driver, :coming) }
}

// The drivers who have a parked car to move, and those who have one to keep outside.
pub data Asked { to_move: Set<Name> = Set(), to_stay_out: Set<Name> = Set() }

// Starts waiting for the drivers who are newly asked to move, and forgets those who no longer
// matter. Nobody has to answer just to stay out.
pub fn track(edit answers: Answers, asked: Asked, deadline: Moment, is_batch_over: Bool) {
  for (name, answer) in answers.all().to_list() {
    still_matters = match answer {
      :awaited(_) => asked.to_move.has(name)
      :coming => asked.to_move.has(name) or asked.to_stay_out.has(name)
      :silent => not is_batch_over
    }

    if not still_matters { answers.remove(name) }
  }

  for name in asked.to_move {
    if not answers.has(name) { answers.put(name, :awaited(deadline)) }
  }
}
