// Whether each driver who was asked to move has answered. The attendants are on site, so they don't
// have to.
import server/store
import ./names { Name }

pub type Answer =
  | awaited(until: Moment)
  | coming
  | silent  // Routes avoid this driver's cars if they can, until the batch is over.

pub type Answers = store.Table<Name, Answer>

pub fn overdue(answers: Answers, now: Moment) -> List<Name> {
  answers.all()
    .to_map()
    .filter_map((name, answer) => if answer is :awaited(until) and until <= now {
      name
    } else {
      none
    })
}

// Records that a driver has shown signs of life. If nobody is waiting for that, it does nothing.
pub fn heard_from(edit answers: Answers, driver: Name) {
  if answers.has(driver) { answers.put(driver, :coming) }
}

// Starts waiting for the drivers who are newly `asked`, and forgets those who no longer matter.
pub fn track(edit answers: Answers, asked: Set<Name>, deadline: Moment, is_batch_over: Bool) {
  for (name, answer) in answers.all().to_list() {
    if not asked.has(name) and (answer is not :silent or is_batch_over) { answers.remove(name) }
  }

  for name in asked {
    if not answers.has(name) { answers.put(name, :awaited(deadline)) }
  }
}
