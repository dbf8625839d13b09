// Four ways to draw a day, each with the steps that suit it.
import random
import ./day { Day, drivers, pending_notices }

const lanes = """
  exit a1 a2 a3 a4
  exit b1 b2 b3 b4
  c1 c2 c3 c4
  b1 c1
  a3 b3
  a4 b4 c4
  """
const places: List<Text> = lanes.words().filter(word => word != "exit").map(word => Text(word))

// ## A busy day

// The garage began empty, and has seen 80 commands of any kind.
pub fn busy_day(seed: Int) -> Day {
  var day = Day(lanes, random.new(seed))
  for _ in 0..80 {
    take_random_step(edit day)
    day.listen_and_check()
  }

  day
}

// Sends any command, or lets time pass. The caller has to listen.
pub fn take_random_step(edit day: Day) {
  plate = "C{day.rng.below(10)}"
  line: Text = match day.rng.below(16) {
    0..=4 => "PARK {plate} {day.pick(places)} {day.pick(drivers)}"
    5 => "PARK {plate} {day.pick(places)} {day.pick(["", "ann KEYS"])}"
    6 => "OUT {plate}"
    7 => "{day.pick(["GONE", "STAY"])} {plate}"
    8..=11 => "LEAVE {plate} {day.pick(["0", "0", "7", "10"])}"
    12 => "CANT {plate} 4"
    13 => "CAN {plate}"
    else => return day.wait(70s)
  }

  day.send(line) catch reason { expect reason is :no_such_car | :place_taken }
}

// ## A crowded day

// Most places have a car.
pub fn crowded_day(seed: Int) -> Day {
  var day = Day(lanes, random.new(seed))
  for place in places {
    if day.rng.below(5) > 0 {
      day.broker.run("desk", "PARK {place} {place} {day.pick(drivers)}")
    }
  }

  day.listen()
  day
}

// ## A starred day

// The places are joined at random, with some loops. Most have a star, and about half have a car.
pub fn starred_day(seed: Int) -> Day {
  var rng = random.new(seed), links = ""
  for i, place in places {
    for _ in 0..=rng.below(3) / 2 {
      link = (["exit"] + places[..i])[rng.below(i + 1)]
      links.add("{link} {place}{if rng.below(4) > 0 { "*" } else { "" }}\n")
    }
  }

  var day = Day(links, rng)
  for place in places {
    if day.rng.below(5) < 3 {
      day.broker.run("desk", "PARK {place} {place} {day.pick(drivers)}")
    }
  }

  day.listen()
  day
}

// Blockers are often released while they're still outside.
pub fn take_parking_step(edit day: Day) {
  desk = copy day.desk()
  cars = desk.places.keys() + desk.outside
  match day.rng.below(16) {
    0..=1 => day.send(
      "ARRIVE N{day.rng.below(5)} {day.pick(["", "ann", "bob KEYS"])}"
    ) catch :already_here {}
    2..=4 =>
      day.send_for_one("LEAVE", desk.places.keys().filter(car => not desk.can_leave(car, [])))
    5..=7 => day.send_for_one("OUT", desk.first_blockers())
    8..=9 if not cars.is_empty() => day.send("LEAVE {day.pick(cars)} {day.pick(["7", "60", "90"])}")
    10..=11 => day.send_for_one(day.pick(["OUT", "GONE", "STAY", "CAN", "CANT"]), cars)
    12 => day.send_for_one("GONE", desk.routes.keys())
    13 if not desk.outside.is_empty() => day.send(
      "PARK {day.pick(desk.outside)} {day.pick(places)}"
    ) catch :place_taken {}
    14 => day.restart(10s)
    else => take_random_step(edit day)
  }

  day.listen_and_check()
}

pub fn take_step_or_wish(edit day: Day, has_wishes: Bool) {
  take_parking_step(edit day)
  if has_wishes and day.rng.below(2) == 0 { make_wish_and_check(edit day, places) }
}

// Makes or withdraws a wish, mostly for an outside car, and expects nobody else to lose their
// place.
pub fn make_wish_and_check(edit day: Day, choices: [Text]) {
  desk = copy day.desk()
  cars = desk.outside + if day.rng.below(3) == 0 { desk.places.keys() } else { [] }
  if cars.is_empty() { return }
  car = day.pick(cars)
  place = day.pick(choices + ["", ""])
  before = desk.directions
  day.send("WANT {car} {place}") catch :no_such_place {
    expect place != "" and not day.lanes.words().has("{place}*")
    return
  }

  for line in pending_notices(copy day.broker) {
    expect desk.outside.has(car) and line.words().get(1) is some("GOTO" | "NOPLACE")
  }

  day.listen()
  day.wait(0s)  // The timer may release a car that was staying out for the place that was given up.
  day.listen_and_check()
  for other, sent in before {
    expect other == car or sent is none or day.desk().directions[other] == sent
  }
}

// ## A day at a hub

// Three lanes lead to a hub, whose car is leaving. Each place on them has a star and a bay beside
// it, and there are a few more places by the street. So a way out often has another that's as good.
pub fn hub_day(seed: Int) -> Day {
  var rng = random.new(seed), links = "exit x*\nexit y*\nexit z*\n", cars: List<Text> = ["hub"]
  for lane in ["a", "b", "c"] {
    var last = "exit"
    for i in 0..2 + rng.below(2) {
      links.add("{last} {lane}{i}* {lane}{i}-bay\n")
      last = "{lane}{i}"
      if rng.below(3) < i + Int(i > 0) { cars.extend([last, "{last}-bay"]) }
    }

    links.add("{last} hub\n")
  }

  var day = Day(links, rng)
  for car in cars {
    day.broker.run("desk", "PARK {car} {car} {day.pick(drivers)}")
  }

  for car in cars.filter(it => it == "hub" or it.ends_with("-bay")) {
    day.broker.run("desk", "LEAVE {car}")
  }

  day.listen()
  day
}

// People mostly do as they're told, but the hub's car takes its time.
pub fn take_evening_step(edit day: Day) {
  desk = copy day.desk()
  clear = desk.routes.filter((car, list) => car != "HUB" and list?.is_empty() == true).keys()
  match day.rng.below(12) {
    0..=3 => day.send_for_one("OUT", desk.first_blockers())
    4..=6 => day.send_for_one("GONE", clear)
    7..=9 => day.send("ARRIVE N{day.rng.below(9)}") catch :already_here {}
    10 => day.wait(2m)
    else => day.send_for_one(day.pick(["LEAVE", "STAY", "CAN", "CANT"]), desk.places.keys())
  }

  day.listen_and_check()
}
