// Plays random days in a small garage, and judges the broker just by the lines that people are
// sent.
import random
import ./dispatch
import ./layout
import ./names { Plate }
import ./days/checks { may_wait_for, model_of }
import ./days/client { Client }
import ./days/day { Day, drivers, everyone, pending_notices }

const lanes = """
  exit a1 a2 a3 a4
  exit b1 b2 b3 b4
  c1 c2 c3 c4
  b1 c1
  a3 b3
  a4 b4 c4
  """
const places: List<Text> = lanes.words().filter(word => word != "exit").map(word => Text(word))

fn Day.take_random_step(edit self) {
  plate = "C{@rng.below(10)}"
  line: Text = match @rng.below(16) {
    0..=4 => "PARK {plate} {@pick(places)} {@pick(drivers)}"
    5 => "PARK {plate} {@pick(places)} {@pick(["", "ann KEYS"])}"
    6 => "OUT {plate}"
    7 => "{@pick(["GONE", "STAY"])} {plate}"
    8..=11 => "LEAVE {plate} {@pick(["0", "0", "7", "10"])}"
    12 => "CANT {plate} 4"
    13 => "CAN {plate}"
    else => return @wait(70s)
  }

  @send(line) catch reason { expect reason is :no_such_car | :place_taken }
}

fn busy_day(seed: Int) -> Day {
  var day = Day(lanes, random.new(seed))
  for _ in 0..80 {
    day.take_random_step()
    day.listen_and_check()
  }

  day
}

test "the order works, just the right people are asked, and all are released in the end" (
  seed: Int,
) {
  var day = busy_day(seed)
  for plate in day.broker.state.cars.all().keys() { day.broker.run("desk", "STAY {plate}") }
  day.listen()
  for _, client in day.clients { expect client.request is none }
}

test "if everyone takes their turn, nobody else is asked, and every route comes clear" (seed: Int) {
  var day = busy_day(seed)
  loop {
    asked = day.clients.values().flat_map(client => client.tasks.keys())
    next = day.desk().first_blockers().first() else break
    was_silent = day.desk().is_silent(next)
    day.send("OUT {next}")
    day.listen_and_check()

    // A silent driver who turns up opens new routes, which may be better.
    if was_silent { continue }
    for _, client in day.clients { expect client.tasks.keys().all(car => asked.has(car)) }
  }
}

// Most places have a car.
fn crowded_day(seed: Int) -> Day {
  var day = Day(lanes, random.new(seed))
  for place in places {
    if day.rng.below(5) > 0 {
      day.broker.run("desk", "PARK {place} {place} {day.pick(drivers)}")
    }
  }

  day.listen()
  day
}

// Blockers drive out while more departures keep joining the batch.
test "on a crowded evening, nobody is told to wait for a car that isn't in their way" (seed: Int) {
  var day = crowded_day(seed)
  for _ in 0..12 {
    blockers = day.desk().first_blockers()
    if not blockers.is_empty() and day.rng.below(3) > 0 {
      day.send_for_one("OUT", blockers)
    } else {
      day.send_for_one("LEAVE", day.desk().places.keys())
    }
  }
}

// Departures come and go, and those who are released take their time.
test "in a long batch, every list would still work if all the released cars came back" (seed: Int) {
  var day = crowded_day(seed)
  for _ in 0..30 {
    desk = copy day.desk()
    match day.rng.below(6) {
      0..=2 => day.send_for_one("OUT", desk.first_blockers())
      3..=4 => day.send_for_one("LEAVE", desk.places.keys())
      else => day.send_for_one(day.pick(["STAY", "GONE"]), desk.routes.keys())
    }
  }
}

// Those who are asked often say that they're coming, and seldom come. `listen` checks their clocks.
test "a driver is waited for until their time has run out, and no longer" (seed: Int) {
  var day = crowded_day(seed)
  for _ in 0..40 {
    desk = copy day.desk()
    match day.rng.below(13) {
      0..=1 if not desk.places.is_empty() =>
        day.send("LEAVE {day.pick(desk.places.keys())} {day.pick(["0", "0", "1", "4"])}")
      2..=4 => day.send_for_one("CAN", day.to_clear.keys())
      5 => day.send_for_one("OUT", desk.first_blockers() + desk.outside)
      6 => day.take_random_step()
      7 => day.restart(10s * day.rng.below(30))
      else => day.wait(10s * (1 + day.rng.below(12)))
    }

    day.listen_and_check()
  }
}

// Departures keep joining the batch, and few drivers answer. `check_rules` judges each list.
test "nobody is left waiting for a silent driver while there's a better route to try" (seed: Int) {
  var day = crowded_day(seed)
  for _ in 0..30 {
    desk = copy day.desk()
    match day.rng.below(12) {
      0..=3 => day.send_for_one("LEAVE", desk.places.keys())
      4 => day.send_for_one("STAY", desk.routes.keys())
      5 => day.send_for_one(day.pick(["CAN", "CANT", "OUT"]), desk.first_blockers())
      6 => day.restart(10s * day.rng.below(30))
      else => day.wait(1m * (1 + day.rng.below(2)))
    }

    day.listen_and_check()
  }

  // Once each driver has had their time, nothing more happens.
  for _ in 0..drivers.size + 3 {
    day.wait(30m)
    day.listen_and_check()
  }

  expect not dispatch.is_due(day.broker.state, day.broker.garage.timing, day.broker.now + 24h)
}

// ## The fewest cars

// The ranking in NOTES.md of a plan that moves these cars, with the most important count first.
fn Client.trouble(self, gone: [Text], were_asked: [Text]) -> List<Int> {
  [
    gone.count(car => @is_silent(car)),
    gone.count(car => not @routes.has(car)),
    gone.count(car => not were_asked.has(car)),
    gone.size,
  ]
}

fn Client.check_fewest(self, were_asked: [Text], allowed: Map<Text, List<Text>>) {
  lists = @routes.values().filter_map(route => route)
  if lists.count(list => not list.is_empty()) > 8 { return }

  least = @trouble(Set.of(lists.flat_map(list => list)).keys(), were_asked)
  var better: List<List<Text>> = if @trouble([], were_asked) < least { [[]] } else { [] }
  for car in @movable() {
    better.append(
      better.map(gone => gone + [car]).filter(gone => @trouble(gone, were_asked) < least)
    )
  }

  for gone in better {
    expect @routes.any((plate, route) => {
      route is not none and not @can_leave(plate, gone.filter(car => allowed[plate].has(car)))
    })
  }
}

test "while people leave, refuse and fail to answer, no other cars would rank better" (seed: Int) {
  var day = crowded_day(seed)
  for _ in 0..10 {
    parked = day.desk().places.keys()
    if parked.is_empty() { break }
    were_asked = day.to_clear.keys()
    match day.rng.below(8) {
      0..=3 => day.send("LEAVE {day.pick(parked)}")
      4 => day.send("{day.pick(["CAN", "CANT", "OUT"])} {day.pick(parked)}")
      else => day.wait(2m)
    }

    day.listen()
    desk = copy day.desk()
    desk.check_fewest(were_asked, Map.of(desk.routes.keys(), car => (car, may_wait_for(day, car))))
  }
}

// ## Where outside cars park

// The places are joined at random, with some loops. Most have a star, and about half have a car.
fn starred_day(seed: Int) -> Day {
  var rng = random.new(seed), links = ""
  for i, place in places {
    for _ in 0..=rng.below(3) / 2 {
      link = (["exit"] + places[..i])[rng.below(i + 1)]
      links.add("{link} {place}{if rng.below(4) > 0 { "*" } else { "" }}\n")
    }
  }

  var day = Day(links, rng)
  for place in places {
    if day.rng.below(5) < 3 {
      day.broker.run("desk", "PARK {place} {place} {day.pick(drivers)}")
    }
  }

  day.listen()
  day
}

// Blockers are often released while they're still outside.
fn Day.take_parking_step(edit self) {
  desk = copy @desk()
  cars = desk.places.keys() + desk.outside
  match @rng.below(16) {
    0..=1 => @send(
      "ARRIVE N{@rng.below(5)} {@pick(["", "ann", "bob KEYS"])}"
    ) catch :already_here {}
    2..=4 => @send_for_one("LEAVE", desk.places.keys().filter(car => not desk.can_leave(car, [])))
    5..=7 => @send_for_one("OUT", desk.first_blockers())
    8..=9 if not cars.is_empty() => @send("LEAVE {@pick(cars)} {@pick(["7", "60", "90"])}")
    10..=11 => @send_for_one(@pick(["OUT", "GONE", "STAY", "CAN", "CANT"]), cars)
    12 => @send_for_one("GONE", desk.routes.keys())
    13 if not desk.outside.is_empty() => @send(
      "PARK {@pick(desk.outside)} {@pick(places)}"
    ) catch :place_taken {}
    14 => @restart(10s)
    else => @take_random_step()
  }

  @listen_and_check()
}

// Makes or withdraws a wish, mostly for an outside car, and expects nobody else to lose their
// place.
fn Day.make_wish(edit self, choices: [Text]) {
  desk = copy @desk()
  cars = desk.outside + if @rng.below(3) == 0 { desk.places.keys() } else { [] }
  if cars.is_empty() { return }
  car = @pick(cars)
  place = @pick(choices + ["", ""])
  before = desk.directions
  @send("WANT {car} {place}") catch :no_such_place {
    expect place != "" and not @lanes.words().has("{place}*")
    return
  }

  for line in pending_notices(copy @broker) {
    expect desk.outside.has(car) and line.words().get(1) is some("GOTO" | "NOPLACE")
  }

  @listen()
  @wait(0s)  // The timer may release a car that was staying out for the place that was given up.
  @listen_and_check()
  for other, sent in before {
    expect other == car or sent is none or @desk().directions[other] == sent
  }
}

fn Day.take_step(edit self, has_wishes: Bool) {
  @take_parking_step()
  if has_wishes and @rng.below(2) == 0 { @make_wish(places) }
}

// `listen` compares the directions with the model's.
test "each outside car is sent just where a plain version of the rules would send it" (seed: Int) {
  var day = starred_day(seed)
  has_wishes = each(false, true)
  for _ in 0..40 { day.take_step(has_wishes) }
}

test "if we all park where we're sent, in any order, we get in and spoil nobody's list" (
  seed: Int,
) {
  var day = starred_day(seed)
  has_wishes = each(false, true)
  for _ in 0..10 + day.rng.below(20) { day.take_step(has_wishes) }

  var sent = day.desk().directions.entry_list(), filled = List<Text>()
  day.rng.shuffle(edit sent)
  first = model_of(day)
  for entry in sent {
    place = entry.value else continue
    expect day.desk().directions[entry.key] == place
    expect model_of(day).has_empty_way(place, [])
    day.send("PARK {entry.key} {place}")
    day.listen()
    filled.push(place)
    expect first.lists_work(filled)
    expect not day.to_clear.has(entry.key)
  }
}

test "stars change no notice but GOTO and NOPLACE, unless a place has to be spared" (seed: Int) {
  var days = [starred_day(seed), starred_day(seed)]
  days[1].lanes = days[1].lanes.replace("*", "")
  days[1].broker.garage.layout = layout.parse(days[1].lanes)
  for _ in 0..20 {
    for edit day in days { day.take_parking_step() }
    if days[0].may_spare and days[0].broker.state.is_sparing_places { return }
    for name in everyone {
      expect Client { ..days[0].clients[name], directions: Map() } == days[1].clients[name]
    }
  }
}

// Three lanes lead to a hub, whose car is leaving. Each place on them has a star and a bay beside
// it, and there are a few more places by the street. So a way out often has another that's as good.
fn hub_day(seed: Int) -> Day {
  var rng = random.new(seed), links = "exit x*\nexit y*\nexit z*\n", cars: List<Text> = ["hub"]
  for lane in ["a", "b", "c"] {
    var last = "exit"
    for i in 0..2 + rng.below(2) {
      links.add("{last} {lane}{i}* {lane}{i}-bay\n")
      last = "{lane}{i}"
      if rng.below(3) < i + Int(i > 0) { cars.extend([last, "{last}-bay"]) }
    }

    links.add("{last} hub\n")
  }

  var day = Day(links, rng)
  for car in cars {
    day.broker.run("desk", "PARK {car} {car} {day.pick(drivers)}")
  }

  for car in cars.filter(it => it == "hub" or it.ends_with("-bay")) {
    day.broker.run("desk", "LEAVE {car}")
  }

  day.listen()
  day
}

// People mostly do as they're told, but the hub's car takes its time.
fn Day.take_evening_step(edit self) {
  desk = copy @desk()
  clear = desk.routes.filter((car, list) => car != "HUB" and list?.is_empty() == true).keys()
  match @rng.below(12) {
    0..=3 => @send_for_one("OUT", desk.first_blockers())
    4..=6 => @send_for_one("GONE", clear)
    7..=9 => @send("ARRIVE N{@rng.below(9)}") catch :already_here {}
    10 => @wait(2m)
    else => @send_for_one(@pick(["LEAVE", "STAY", "CAN", "CANT"]), desk.places.keys())
  }

  @listen_and_check()
}

test "however the routes tie, a wish only changes directions, and takes nobody else's place" (
  seed: Int,
) {
  var day = hub_day(seed)
  for _ in 0..20 {
    match day.rng.below(3) {
      0 => day.send_for_one("STAY", day.desk().routes.keys().filter(car => car != "HUB"))
      1 => day.send_for_one("LEAVE", day.desk().places.keys())
      else => day.take_evening_step()
    }

    day.make_wish(["a0", "a1", "b0", "b1", "c0", "c1", "x"])
  }
}

// Each car that has been sent somewhere parks there, in a random order.
fn Day.park_as_sent(edit self) {
  loop {
    desk = copy @desk()
    sent = desk.directions.filter((_, place) => place is not none)
    if sent.is_empty() { return }
    car = @pick(sent.keys())
    line = "PARK {car} {sent[car] else panic("it has a place")}"

    // The plan is only bent if the one that takes no notice of places would lose one.
    var unbent = copy @broker
    unbent.state.is_sparing_places = false
    _ = unbent.state.cars.update(Plate.of(car) else panic("not a plate"), it => {
      it.directions = none
    })

    unbent.run("desk", line)
    @send(line)
    if not unbent.state.cars.all()
        .to_map()
        .any((other, it) => sent.has(other) and other != car and it.given_place() != sent[other]) {
      expect pending_notices(copy @broker) == pending_notices(unbent)
    }

    @listen_and_check()
    now = @desk()
    expect sent.all((other, place) => other == car or now.directions[other] == place)

    // Nobody who was clear has to wait, and nobody else is asked to move. Only a large batch may
    // find a better plan at a second look.
    expect now.routes.all((plate, list) => list?.is_empty() == desk.routes[plate]?.is_empty())
    is_large = desk.routes.count((_, list) => list?.is_empty() == false) > 8
    expect is_large or desk.blockers().has_all(now.blockers())
  }
}

test "if we park where we're sent, in any order, none of us loses our place" (seed: Int) {
  var day = hub_day(seed)
  for step in 1..=30 {
    day.take_evening_step()
    if step % 5 == 0 {
      var fork = copy day
      fork.park_as_sent()
    }
  }
}
