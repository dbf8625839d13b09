// Plans again whenever the passing of time calls for it.
import tasks
import server/rules
import ./dispatch
import ./site { Site }
import ./state { database }

pub fn run(site: Site) {
  while tasks.sleep(1s) is :woke {
    if not dispatch.is_due(database.state(), Clock.now()) { continue }
    tasks.isolated(() => refresh(site)) catch e {
      Log.line("can't bring the plan up to date, and will try again: {e}")
    }
  }
}

pub fn refresh(site: Site) {
  database.change(
    rules.no_caller(),
    (state, tx) => dispatch.refresh(edit state, site.layout, tx.now),
  )
}
