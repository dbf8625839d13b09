// Where outside cars park, on random days.
import ../layout
import ../names { Plate }
import ../sparing { Sparing }
import ./checks { model_of }
import ./client { Client }
import ./day { Day, everyone, pending_notices }
import ./draws {
  hub_day, make_wish_and_check, starred_day, take_evening_step, take_parking_step,
  take_step_or_wish,
}

// After each step, `check_directions` compares the directions with the model's.
test "each outside car is sent just where a plain version of the rules would send it" (seed: Int) {
  var day = starred_day(seed)
  has_wishes = each(false, true)
  for _ in 0..40 { take_step_or_wish(edit day, has_wishes) }
}

test "if we all park where we're sent, in any order, we get in and spoil nobody's list" (
  seed: Int,
) {
  var day = starred_day(seed)
  has_wishes = each(false, true)
  for _ in 0..10 + day.rng.below(20) { take_step_or_wish(edit day, has_wishes) }

  var sent = day.desk().directions.entry_list(), filled = List<Text>()
  day.rng.shuffle(edit sent)
  first = model_of(day)
  for entry in sent {
    place = entry.value else continue
    expect day.desk().directions[entry.key] == place
    expect model_of(day).has_empty_way(place, [])
    day.send("PARK {entry.key} {place}")
    day.listen()
    filled.push(place)
    expect first.lists_work(filled)
    expect not day.to_clear.has(entry.key)
  }
}

test "stars change no notice but GOTO and NOPLACE, unless a place has to be spared" (seed: Int) {
  var days = [starred_day(seed), starred_day(seed)]
  days[1].lanes = days[1].lanes.replace("*", "")
  days[1].broker.garage.layout = layout.parse(days[1].lanes)
  for _ in 0..20 {
    for edit day in days { take_parking_step(edit day) }
    if days[0].may_spare and days[0].broker.state.sparing != Sparing() { return }
    for name in everyone {
      expect Client { ..days[0].clients[name], directions: Map() } == days[1].clients[name]
    }
  }
}

test "however the routes tie, a wish only changes directions, and takes nobody else's place" (
  seed: Int,
) {
  var day = hub_day(seed)
  for _ in 0..20 {
    match day.rng.below(3) {
      0 => day.send_for_one("STAY", day.desk().routes.keys().filter(car => car != "HUB"))
      1 => day.send_for_one("LEAVE", day.desk().places.keys())
      else => take_evening_step(edit day)
    }

    make_wish_and_check(edit day, ["a0", "a1", "b0", "b1", "c0", "c1", "x"])
  }
}

// ## Sparing

// Each car that has been sent somewhere parks there, in a random order, and the others have to keep
// their places.
fn check_parking_as_sent(edit day: Day) {
  loop {
    desk = copy day.desk()
    sent = desk.directions.filter((_, place) => place is not none)
    if sent.is_empty() { return }
    car = day.pick(sent.keys())
    line = "PARK {car} {sent[car] else panic("it has a place")}"

    // A broker that spares nothing has to send the same lines, unless it would lose a place.
    var usual = copy day.broker
    usual.state.sparing = Sparing()
    _ = usual.state.cars.update(Plate.of(car) else panic("not a plate"), it => {
      it.directions = none
    })

    usual.run("desk", line)
    day.send(line)
    if not usual.state.cars.all()
        .to_map()
        .any((other, it) => sent.has(other) and other != car and it.given_place() != sent[other]) {
      expect pending_notices(copy day.broker) == pending_notices(usual)
    }

    day.listen_and_check()
    now = day.desk()
    expect sent.all((other, place) => other == car or now.directions[other] == place)

    // Nobody who was clear has to wait, and nobody else is asked to move. Only a large batch may
    // find a better plan at a second look.
    expect now.routes.all((plate, list) => list?.is_empty() == desk.routes[plate]?.is_empty())
    is_large = desk.routes.count((_, list) => list?.is_empty() == false) > 8
    expect is_large or desk.blockers().has_all(now.blockers())
  }
}

test "if we park where we're sent, in any order, none of us loses our place" (seed: Int) {
  var day = hub_day(seed)
  for step in 1..=30 {
    take_evening_step(edit day)
    if step % 5 == 0 {
      var fork = copy day
      check_parking_as_sent(edit fork)
    }
  }
}
