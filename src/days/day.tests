// Plays a random day in a small garage, and judges the broker just by the lines that people are
// sent. checks.tests has what's expected of those, and draws.tests has the kinds of day.
import random
import ../helpers { Broker, broker_with }
import ./checks { check_directions, check_lists, check_privacy, check_requests }
import ./client { Client }
import ./stopwatch { Stopwatch }

pub const drivers: List<Text> = ["ann", "bob", "cy", "dee", "eve"]
pub const everyone: List<Text> = ["desk"] + drivers  // What the desk hears comes first.

const tick = 10s  // Everything in a day happens on a multiple of this.

pub data Day {
  broker: Broker,
  rng: random.Rng,
  lanes: Text,
  clients: Map<Text, Client>,
  stopwatch: Stopwatch = Stopwatch {},
  to_clear: Map<Text, Text> = Map(),  // The place that each car in a request is at, or has left.
  released: Map<Text, Text> = Map(),  // The same, for those released in this batch but not back.
  willing: Set<Text> = Set(),  // Those who have said CAN or driven out, and not said CANT since.
  held: Map<Text, Text?> = Map(),  // The directions that cars may keep through the next change.
  wishes: Map<Text, Text> = Map(),
  may_spare: Bool = false,  // A car has parked where it was sent, during this batch.
}

// The garage is empty.
pub fn Day.new(lanes: Str, rng: random.Rng) -> Day {
  clients = Map.of(everyone, name => (name, Client { lanes: lanes.replace("*", "") }))
  Day { broker: broker_with(lanes, []), rng, lanes, clients }
}

// What the attendants know.
pub fn Day.desk(self) -> read Client { @clients["desk"] }

pub fn Day.pick(edit self, words: [Text]) -> Text { words[@rng.below(words.size)] }

// ## Making things happen

// Sends a command from the desk, and notes what it means that no line will tell of.
pub fn Day.send(edit self, line: Str) {
  @broker.run("desk", line)
  desk = @clients["desk"]
  words = line.words().map(word => Text(word))
  car = words[1]
  match words[0] {
    "PARK" => {
      if @held.get(car) == some(some(words[2])) { @may_spare = true }
      if desk.owners.get(car) != (words.get(3) else "") { @wishes.swap_remove(car) }
    }
    "CAN" | "OUT" => {
      @willing.add(desk.movers[car])
      if words[0] == "CAN" or desk.places.has(car) {
        @stopwatch.waited.swap_remove(desk.movers[car])
      }
    }
    "CANT" => @willing.swap_remove(desk.movers[car])
    "LEAVE" | "STAY" => {
      @held.swap_remove(car)
      @stopwatch.missed.swap_remove(car)
    }
    "WANT" => {
      @held.swap_remove(car)
      if words.get(2) is some(place) { @wishes[car] = place } else { @wishes.swap_remove(car) }
    }
    "GONE" => @wishes.swap_remove(car)
    else => {}
  }
}

// Sends the command about one of `cars`, if there are any, and checks the outcome.
pub fn Day.send_for_one(edit self, verb: Str, cars: [Text]) {
  if cars.is_empty() { return }
  @send("{verb} {@pick(cars)}")
  @listen_and_check()
}

pub fn Day.wait(edit self, length: Duration) {
  for _ in 0..length.seconds() by tick.seconds() {
    @stopwatch.count(tick, @clients, @broker.now)
    @broker.now += tick
  }

  @broker.wait(0s)
}

pub fn Day.restart(edit self, outage: Duration) {
  @broker.restart(outage)
  @stopwatch.waited.clear()
}

// ## Listening

// Everyone hears their new lines. This checks what has to hold after any change, even a WANT:
// privacy, the drivers' clocks and the directions.
pub fn Day.listen(edit self) {
  earlier = copy @clients
  for name in everyone {
    lines = @broker.heard(name).lines().map(line => Text(line))
    for line in lines { @clients[name].hear(line) }
    if name != "desk" { check_privacy(@desk(), name, earlier[name], lines) }
  }

  for name in drivers {
    @stopwatch.check(name, earlier["desk"].answer(name), @clients, @broker.now)
  }

  @follow_batch()
  check_directions(self)
  @held = @desk().directions
}

// Listens, and also checks what has to hold of each new plan: the lists and the requests.
pub fn Day.listen_and_check(edit self) {
  @listen()
  check_lists(self)
  check_requests(self)
}

fn Day.follow_batch(edit self) {
  desk = @clients["desk"]
  @stopwatch.follow_batch(desk.routes.keys())
  asked = @clients.values().flat_map(client => client.tasks.keys())
  for car, place in @to_clear { @released[car] = place }
  @to_clear = Map.of(asked, car => (car, desk.places.get(car) else @released[car]))

  // A released car may come back at any time, unless its place has been given to another.
  @released.retain((car, place) => {
    not asked.has(car) and desk.outside.has(car) and not desk.places.values().has(place)
  })

  if desk.routes.is_empty() {
    @released.clear()
    @may_spare = false
  }
}

// Returns the lines that nobody has listened to yet, each after the name of whoever it's for.
pub fn pending_notices(take broker: Broker) -> List<Text> {
  everyone.flat_map(name => broker.heard(name).lines().map(line => "{name} {line}"))
}
