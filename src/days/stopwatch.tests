// Times each driver just from the lines, to check that they fall silent when their time has run out
// and no sooner.
import ../helpers { grace, patience }
import ./client { Client }

pub data Stopwatch {
  waited: Map<Text, Duration> = Map(),  // What each driver has used of their patience or grace.
  // For each car in the batch, the drivers who have run out of time since it joined.
  missed: Map<Text, Set<Text>> = Map(),
}

// Whether the driver has run out of time since the car joined the batch.
pub fn Stopwatch.has_missed(self, driver: Text, car: Text) -> Bool {
  @missed.get(car)?.has(driver) == true
}

// Whether time is now counting against the driver.
fn Stopwatch.is_running(self, driver: Text, clients: Map<Text, Client>, now: Moment) -> Bool {
  desk = clients["desk"]
  match desk.answer(driver) {
    "ASKED" => true
    "COMING" => clients[driver].first_turns.any(at => at <= now)
    "SILENT" => desk.routes.any((plate, route) => {
      not @has_missed(driver, plate) and (route else []).any(car => desk.movers[car] == driver)
    })
    else => false
  }
}

// Counts the `tick` that begins now against each driver who is being timed.
pub fn Stopwatch.count(edit self, tick: Duration, clients: Map<Text, Client>, now: Moment) {
  for driver in clients["desk"].answers.keys() {
    if @is_running(driver, clients, now) { @waited.get_or_insert(driver, 0s) += tick }
  }
}

// Expects the driver to have fallen silent just if their time has run out. `was` is the word on
// them before the latest lines.
pub fn Stopwatch.check(
  edit self,
  driver: Text,
  was: Text,
  clients: Map<Text, Client>,
  now: Moment,
) {
  answer = clients["desk"].answer(driver)
  has_run_out = (@waited.get(driver) else 0s) >= if was == "COMING" { grace } else { patience }
  if was != "SILENT" { expect (answer == "SILENT") == has_run_out }
  if has_run_out {
    for _, edit names in @missed { names.add(driver) }
  }

  if has_run_out or answer != was or not @is_running(driver, clients, now) {
    @waited.swap_remove(driver)
  }
}

// Notes which cars are in the batch now.
pub fn Stopwatch.follow_batch(edit self, cars: [Text]) {
  @missed = Map.of(cars, car => (car, @missed.get(car) else Set()))
}
