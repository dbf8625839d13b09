// Plans again at startup, and whenever the passing of time calls for it.
import tasks
import server/listener
import server/rules
import server/saved_state
import ./dispatch
import ./garage { Garage }
import ./promises { requests_are_right, silences_nobody }
import ./state { database }

// This stops as soon as a shutdown begins, since drivers can no longer answer.
pub fn run(garage: Garage) {
  while tasks.sleep(1s) is :woke and not listener.is_draining() {
    if not dispatch.is_due(database.state(), garage.timing, Clock.now()) { continue }
    tasks.isolated(() => refresh(garage)) catch e {
      Log.line("can't bring the plan up to date, and will try again: {e}")
    }
  }
}

fn refresh(garage: Garage) {
  database.change(rules.no_caller(), (state, tx) => dispatch.refresh(edit state, garage, tx.now))
}

// Saves the first plan after a start. The lanes may have changed since the last one.
pub fn resume(garage: Garage) {
  claim if succeeds { saved_state.Database.change returned _ }

  database.change(rules.no_caller(), (state, tx) => {
    // From here on, the store's rule keeps them right.
    claim requests_are_right(state.cars.contents(), state.requests.contents())
    claim if tx.now + garage.timing.patience > tx.now {
      silences_nobody((old state).answers.contents(), state.answers.contents())
    }

    dispatch.resume(edit state, garage, tx.now)
  })
}
