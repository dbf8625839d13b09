// Silent drivers on random days.
import ../dispatch
import ./day { drivers }
import ./draws { crowded_day, take_random_step }

// Those who are asked often say that they're coming, and seldom come. The stopwatch checks their
// clocks.
test "a driver is waited for until their time has run out, and no longer" (seed: Int) {
  var day = crowded_day(seed)
  for _ in 0..40 {
    desk = copy day.desk()
    match day.rng.below(13) {
      0..=1 if not desk.places.is_empty() =>
        day.send("LEAVE {day.pick(desk.places.keys())} {day.pick(["0", "0", "1", "4"])}")
      2..=4 => day.send_for_one("CAN", day.to_clear.keys())
      5 => day.send_for_one("OUT", desk.first_blockers() + desk.outside)
      6 => take_random_step(edit day)
      7 => day.restart(10s * day.rng.below(30))
      else => day.wait(10s * (1 + day.rng.below(12)))
    }

    day.listen_and_check()
  }
}

// Departures keep joining the batch, and few drivers answer. `check_silent_drivers` judges each
// list.
test "nobody is left waiting for a silent driver while there's a better route to try" (seed: Int) {
  var day = crowded_day(seed)
  for _ in 0..30 {
    desk = copy day.desk()
    match day.rng.below(12) {
      0..=3 => day.send_for_one("LEAVE", desk.places.keys())
      4 => day.send_for_one("STAY", desk.routes.keys())
      5 => day.send_for_one(day.pick(["CAN", "CANT", "OUT"]), desk.first_blockers())
      6 => day.restart(10s * day.rng.below(30))
      else => day.wait(1m * (1 + day.rng.below(2)))
    }

    day.listen_and_check()
  }

  // Once each driver has had their time, nothing more happens.
  for _ in 0..drivers.size + 3 {
    day.wait(30m)
    day.listen_and_check()
  }

  expect not dispatch.is_due(day.broker.state, day.broker.garage.timing, day.broker.now + 24h)
}
