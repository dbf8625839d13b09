// Whether each driver who was asked to move has answered, and how long they're waited for. The
// attendants are on site, so they're never timed.
import server/store
import ./cars { Car }
import ./names { Name, Plate }
import ./needs { Need }
import ./people { Person }
import ./promises { are_timed_fairly, silences_nobody, silences_nobody_early }
import ./requests { Move, Requests }

// What the broker is waiting for a driver to do.
pub type Wait =
  | awaited(until: Moment)  // They've been asked, or are being tried again, and have to answer.
  | coming                  // They have no car whose turn it is, so they aren't being timed.
  | expected(from: Moment)  // They're coming, and their grace counts from then, which may be ahead.
  | over                    // Their time has run out.

// A driver is *silent* from when their time runs out, until they answer or the batch is over.
// `silent_since` is the last time that it did.
pub data Answer { wait: Wait, silent_since: Moment? = none }
  where if silent_since is none { wait is not :over } else { wait is :over | :awaited(_) }

pub type Answers = store.Table<Name, Answer>

pub Answer is store.Row {
  version = 2

  fn upgrade(take old: AnswerV1) -> Answer {
    match old {
      :awaited(until) => Answer { wait: :awaited(until) }
      :coming => Answer { wait: :coming }
      :expected(from) => Answer { wait: :expected(from) }
      :ran_out(at) => Answer { wait: :over, silent_since: at }
      :retried(ran_out, until) => Answer { wait: :awaited(until), silent_since: ran_out }
      :silent => Answer { wait: :over, silent_since: Moment.epoch() }  // They're tried once more.
    }
  }
}

// What older brokers saved.
pub type AnswerV1 =
  | awaited(until: Moment)
  | coming
  | expected(from: Moment)
  | ran_out(at: Moment)
  | retried(ran_out: Moment, until: Moment)
  | silent

pub fn Answer.has_run_out(self, grace: Duration, now: Moment) -> Bool {
  match @wait {
    :awaited(until) => until <= now
    :expected(from) => from + grace <= now
    :coming | :over => false
  }
}

pub fn overdue(answers: Answers, grace: Duration, now: Moment) -> List<Name> {
  claim every name: Name {
    result.has(name) == (answers.row(name) is some(answer) and answer.has_run_out(grace, now))
  }

  answers.all().to_map().filter((_, answer) => answer.has_run_out(grace, now)).keys()
}

pub fn silence_overdue(edit answers: Answers, grace: Duration, now: Moment) {
  claim silences_nobody_early((old answers).contents(), answers.contents(), grace, now)

  for name in overdue(answers, grace, now) {
    answers.put(name, Answer { wait: :over, silent_since: now })
  }
}

// Records that a driver has shown signs of life, which starts their grace afresh. If nobody is
// waiting for that, it does nothing.
pub fn heard_from(edit answers: Answers, driver: Name) {
  if answers.has(driver) { answers.put(driver, Answer { wait: :coming }) }
}

// Gives everyone who is being timed the whole of their patience or grace again.
pub fn restart_clocks(edit answers: Answers, deadline: Moment) {
  claim every name: Name {
    answers.row(name)?.silent_since == (old answers).row(name)?.silent_since
      and answers.row(name)?.wait == match (old answers).row(name)?.wait {
        some(:awaited(_)) => some(Wait.awaited(deadline))
        some(:expected(_)) => some(Wait.coming)
        other => other
      }
  }

  for name, answer in answers.all().to_map() {
    wait: Wait = match answer.wait {
      :awaited(_) => :awaited(deadline)
      :expected(_) => :coming  // `time_arrivals` starts it from the next plan.
      :coming | :over => continue
    }

    answers.put(name, Answer { ..answer, wait })
  }
}

// Starts waiting for the drivers whom a new plan asks to move or tries again, and forgets those who
// no longer matter. Nobody has to answer just to stay out.
pub fn track(
  edit answers: Answers,
  cars: Map<Plate, Car>,
  needed: Map<Plate, Need>,
  to_move: Map<Plate, Move>,
  deadline: Moment,
) {
  claim silences_nobody((old answers).contents(), answers.contents())

  var moving = Set<Name>(), staying_out = Set<Name>()
  for plate, move in to_move {
    driver = cars[plate].custody.key_holder() else continue
    if move.task is :stay_out { staying_out.add(driver) } else { moving.add(driver) }
  }

  to_retry = tried_again(answers, cars, needed)
  is_batch_over = needed.is_empty()
  for (name, answer) in answers.all().to_list() {
    if answer.silent_since is none {
      is_coming = answer.wait is :coming | :expected(_)
      still_matters = moving.has(name) or (is_coming and staying_out.has(name))
      if not still_matters { answers.remove(name) }
    } else if is_batch_over {
      answers.remove(name)
    } else if to_retry.has(name) != (answer.wait is :awaited(_)) {
      wait: Wait = if to_retry.has(name) { :awaited(deadline) } else { :over }
      answers.put(name, Answer { ..answer, wait })
    }
  }

  for name in moving {
    if not answers.has(name) { answers.put(name, Answer { wait: :awaited(deadline) }) }
  }
}

// A silent driver is *tried again* while they're on the list of a departure that joined the batch
// after they last ran out of time.
fn tried_again(answers: Answers, cars: Map<Plate, Car>, needed: Map<Plate, Need>) -> Set<Name> {
  var drivers = Set<Name>(), seen = Set<Plate>()
  for leaver in needed.keys().sorted_by(plate => needed[plate].joined).reversed() {
    need = needed[leaver]
    :blocked(blockers) = need.outlook else continue
    for _, plate in reverse blockers {
      // The lists agree, so if a later departure has this car, it has all those ahead of it too.
      if not seen.add(plate) { break }
      driver = cars[plate].custody.key_holder() else continue
      if answers.get(driver)?.silent_since is some(since) and since <= need.joined {
        drivers.add(driver)
      }
    }
  }

  drivers
}

// Starts and stops the clocks of those who are coming, to suit their requests.
pub fn time_arrivals(edit answers: Answers, requests: Requests, now: Moment) {
  claim are_timed_fairly(answers.contents(), requests.contents(), now)
  claim silences_nobody((old answers).contents(), answers.contents())

  for name, answer in answers.all().to_map() {
    if answer.wait is not :coming | :expected(_) { continue }
    wait = answer.wait.timed(requests.get(Person.driver(name).key())?.first_turn(), now)
    if wait != answer.wait { answers.put(name, Answer { wait }) }
  }
}

// The clock only runs once the time of a first turn has come. A break in that starts it afresh.
fn Wait.timed(self, first_turn: Moment?, now: Moment) -> Wait {
  at = first_turn else return :coming
  keeps_running = self is :expected(from) and from <= now and at <= now
  if keeps_running { self } else { :expected(max(at, now)) }
}
