// Whether each driver who was asked to move has answered, and how long they're waited for. The
// attendants are on site, so they're never timed.
import server/store
import ./names { Name }
import ./people { Person }
import ./promises { are_timed_fairly, silences_nobody }
import ./requests { Requests }

pub type Answer =
  | awaited(until: Moment)
  | coming  // They have no car whose turn it is, so they aren't being timed.
  | expected(from: Moment)  // They're coming, and their grace counts from then, which may be ahead.
  | ran_out(at: Moment)  // They're silent, until they answer or the batch is over.
  | retried(ran_out: Moment, until: Moment)  // They're still silent, but have another chance.
  | silent  // An older broker saved this, without the time.

pub type Answers = store.Table<Name, Answer>

// Returns when the driver last ran out of time, if they're silent.
pub fn Answer.silent_since(self) -> Moment? {
  match self {
    :ran_out(at) | :retried(at, _) => at
    :silent => Moment.epoch()
    :awaited(_) | :coming | :expected(_) => none
  }
}

pub fn Answer.has_run_out(self, grace: Duration, now: Moment) -> Bool {
  match self {
    :awaited(until) | :retried(_, until) => until <= now
    :expected(from) => from + grace <= now
    :coming | :ran_out(_) | :silent => false
  }
}

pub fn overdue(answers: Answers, grace: Duration, now: Moment) -> List<Name> {
  claim every name: Name {
    result.has(name) == (answers.row(name) is some(answer) and answer.has_run_out(grace, now))
  }

  answers.all().to_map().filter((_, answer) => answer.has_run_out(grace, now)).keys()
}

// Records that a driver has shown signs of life, which starts their grace afresh. If nobody is
// waiting for that, it does nothing.
pub fn heard_from(edit answers: Answers, driver: Name) {
  if answers.has(driver) { answers.put(driver, :coming) }
}

// Gives everyone who is being timed the whole of their patience or grace again.
pub fn restart_clocks(edit answers: Answers, deadline: Moment) {
  claim every name: Name {
    answers.row(name) == match (old answers).row(name) {
      some(:awaited(_)) => some(Answer.awaited(deadline))
      some(:retried(since, _)) => some(Answer.retried(since, deadline))
      some(:expected(_)) => some(Answer.coming)
      other => other
    }
  }

  for name, answer in answers.all().to_map() {
    match answer {
      :awaited(_) => answers.put(name, :awaited(deadline))
      :retried(since, _) => answers.put(name, :retried(since, deadline))
      :expected(_) => answers.put(name, :coming)  // `time_arrivals` starts it from the next plan.
      :coming | :ran_out(_) | :silent => {}
    }
  }
}

pub data Asked {
  to_move: Set<Name> = Set(),  // These drivers have a parked car to move.
  to_stay_out: Set<Name> = Set(),  // These have one to keep outside.
  to_retry: Set<Name> = Set(),  // These last ran out of time before someone who needs them joined.
}

// Starts waiting for the drivers who are newly asked to move or tried again, and forgets those who
// no longer matter. Nobody has to answer just to stay out.
pub fn track(edit answers: Answers, asked: Asked, deadline: Moment, is_batch_over: Bool) {
  claim silences_nobody((old answers).contents(), answers.contents())

  for (name, answer) in answers.all().to_list() {
    still_matters = match answer {
      :awaited(_) => asked.to_move.has(name)
      :coming | :expected(_) => asked.to_move.has(name) or asked.to_stay_out.has(name)
      :ran_out(_) | :retried(_, _) | :silent => not is_batch_over
    }

    if not still_matters {
      answers.remove(name)
    } else if answer.silent_since() is some(since) {
      is_wanted = asked.to_retry.has(name)
      if is_wanted == (answer is :retried(_, _)) { continue }
      answers.put(name, if is_wanted { :retried(since, deadline) } else { :ran_out(since) })
    }
  }

  for name in asked.to_move {
    if not answers.has(name) { answers.put(name, :awaited(deadline)) }
  }
}

// Starts and stops the clocks of those who are coming, to suit their requests.
pub fn time_arrivals(edit answers: Answers, requests: Requests, now: Moment) {
  claim are_timed_fairly(answers.contents(), requests.contents(), now)
  claim silences_nobody((old answers).contents(), answers.contents())

  for name, answer in answers.all().to_map() {
    if answer is not :coming | :expected(_) { continue }
    revised = answer.timed(requests.get(Person.driver(name).key())?.first_turn(), now)
    if revised != answer { answers.put(name, revised) }
  }
}

// The clock only runs once the time of a first turn has come. A break in that starts it afresh.
fn Answer.timed(self, first_turn: Moment?, now: Moment) -> Answer {
  at = first_turn else return :coming
  keeps_running = self is :expected(from) and from <= now and at <= now
  if keeps_running { self } else { :expected(max(at, now)) }
}
