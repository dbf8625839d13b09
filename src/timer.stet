// Plans again whenever the passing of time calls for it.
import tasks
import server/listener
import server/rules
import ./dispatch
import ./garage { Garage }
import ./state { database }

// This stops as soon as a shutdown begins, since drivers can no longer answer.
pub fn run(garage: Garage) {
  while tasks.sleep(1s) is :woke and not listener.is_draining() {
    if not dispatch.is_due(database.state(), garage.timing, Clock.now()) { continue }
    tasks.isolated(() => refresh(garage)) catch e {
      Log.line("can't bring the plan up to date, and will try again: {e}")
    }
  }
}

pub fn refresh(garage: Garage, is_startup: Bool = false) {
  database.change(rules.no_caller(), (state, tx) => if is_startup {
    dispatch.resume(edit state, garage, tx.now)
  } else {
    dispatch.refresh(edit state, garage, tx.now)
  })
}
