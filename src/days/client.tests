// What a client knows, just from the lines that it has been sent.
import time

pub data Client {
  lanes: Text,                       // The layout, without its stars.
  places: Map<Text, Text> = Map(),   // Where each parked car is.
  outside: List<Text> = [],          // The other cars, with the longest outside first.
  arrivals: Set<Text> = Set(),       // The cars that have never been parked.
  owners: Map<Text, Text> = Map(),   // Each car's driver, or "" for a visitor's.
  movers: Map<Text, Text> = Map(),   // Who has each car's keys.
  away: Set<Text> = Set(),           // The cars that nobody can come for.
  answers: Map<Text, Text> = Map(),  // The last word on each driver, such as "SILENT".
  leave_times: Map<Text, Text> = Map(),
  // The blockers of each car in the batch, unless it's stuck.
  routes: Map<Text, List<Text>?> = Map(),
  request: Int? = none,
  tasks: Map<Text, Text> = Map(),  // What the request says for each car, such as "turn 2 after C".
  first_turns: List<Moment> = [],  // The time of each of its moves that has turn 1.
  directions: Map<Text, Text?> = Map(),  // Where each outside car is sent, or none for NOPLACE.
}

pub fn Client.hear(edit self, line: Str) {
  words = line.words().map(word => Text(word))
  (verb, subject, rest) = (words[0], words[1], words[2..])
  match verb {
    "PARKED" => {
      @leave_queue(subject)
      @places[subject] = rest[0]
      @hear_custody(subject, rest[1..])
    }
    "OUTSIDE" => {
      if @places.swap_remove(subject) is none { @arrivals.add(subject) }
      @outside.push(subject)
      @hear_custody(subject, rest)
    }
    "GONE" => {
      @leave_queue(subject)
      @end_departure(subject)
      @places.swap_remove(subject)
      @away.swap_remove(subject)
    }
    "AWAY" => @away.add(subject)
    "BACK" => @away.swap_remove(subject)
    "STAYING" => @end_departure(subject)
    "PLANNED" => {
      @leave_times[subject] = rest[0]
      @routes.swap_remove(subject)
    }
    "CLEAR" | "BLOCKED" | "STUCK" => {
      @leave_times[subject] = rest[0]
      @routes[subject] = if verb == "STUCK" { none } else { some(copy rest[1..]) }
    }
    "MOVE" | "UPDATE" => {
      // A second request never comes while one is open.
      expect @request == if verb == "MOVE" { none } else { subject.to_int() }
      @end_request()
      @request = subject.to_int()
      for move in rest.join(" ").split(',') { @hear_move(move.trim()) }
    }
    "RELEASE" => {
      expect (@request else 0) <= (subject.to_int() else panic("not a number"))
      @end_request()
    }
    "DRIVER" => @answers[subject] = rest[0]
    "GOTO" | "NOPLACE" => {
      // These are only sent for an outside car, and only when they change.
      expect @outside.has(subject) and @directions.get(subject) != some(rest.get(0))
      @directions[subject] = rest.get(0)
    }
    else => panic("an unknown notice")
  }
}

// `words` is nothing, a driver, or a driver and KEYS.
fn Client.hear_custody(edit self, car: Text, words: [Text]) {
  @owners[car] = words.first() else ""
  @movers[car] = if words is [driver] { driver } else { "desk" }
}

fn Client.hear_move(edit self, move: Str) {
  (plate, task) = move.cut_text(" for ").0.cut(' ')
  @tasks[plate] = task else panic("a move has a task")
  at = time.parse("1970-01-01T{move.last_bytes(8)}Z") else panic("a move has a time")
  if task == "turn 1" { @first_turns.push(at) }
}

// The car is no longer outside.
fn Client.leave_queue(edit self, car: Text) {
  @outside.retain(other => other != car)
  @arrivals.swap_remove(car)
  @directions.swap_remove(car)
}

fn Client.end_departure(edit self, car: Text) {
  @leave_times.swap_remove(car)
  @routes.swap_remove(car)
}

fn Client.end_request(edit self) {
  @request = none
  @tasks.clear()
  @first_turns.clear()
}

// ## What follows from that

// The last word on the driver, such as "SILENT".
pub fn Client.answer(self, driver: Text) -> Text { @answers.get(driver) else "IDLE" }

// The parked cars that someone can come for.
pub fn Client.movable(self) -> List<Text> { @places.keys().filter(car => not @away.has(car)) }

// Whether the car's keys are with a driver who hasn't answered in time.
pub fn Client.is_silent(self, car: Text) -> Bool { @answers.get(@movers[car]) == "SILENT" }

// The cars that are on anyone's list.
pub fn Client.blockers(self) -> Set<Text> {
  Set.of(@routes.values().flat_map(list => list else []))
}

// The cars whose turn it is to drive out.
pub fn Client.first_blockers(self) -> List<Text> {
  @routes.values().filter_map(route => (try route).first())
}

// Whether the car would have an empty way out if those in `gone` had left.
pub fn Client.can_leave(self, plate: Text, gone: [Text]) -> Bool {
  var reached: List<Text> = [@places.get(plate) else return true], done = 0
  while done < reached.size {
    for line in @lanes.lines() {
      lane = line.words().list()
      at = lane.find_where(name => name == reached[done]) else continue
      for next in lane[max(at - 1, 0)..min(at + 2, lane.size)] {
        if not @places.any((car, place) => place == next and not gone.has(car)) {
          reached.push_unique(next)
        }
      }
    }

    done += 1
  }

  reached.has("exit")
}

// ## What a driver may be told

// Whether a driver, who knew of the cars in `known`, may be sent this line. It's judged by what the
// attendants know. Rule 8 is checked for each list, so a car that's on one is really in the way.
pub fn Client.may_tell(self, driver: Text, known: [Text], line: Str) -> Bool {
  words = line.words().map(word => Text(word))
  match words {
    ["RELEASE", _] => true
    ["GONE", plate] => known.has(plate)
    ["MOVE" | "UPDATE", _, ..] =>
      words[2..].join(" ").split(',').all(move => @may_ask(driver, move))
    ["BLOCKED", plate, _, ..] => @owners.get(plate) == driver and @routes[plate] == words[3..]
    ["PARKED", plate, _, name]
      | ["PARKED", plate, _, name, "KEYS"]
      | ["OUTSIDE", plate, name]
      | ["OUTSIDE", plate, name, "KEYS"] => @owners.get(plate) == driver and name == driver
    ["STAYING" | "BACK" | "NOPLACE", plate]
      | ["PLANNED" | "CLEAR" | "STUCK" | "AWAY" | "GOTO", plate, _] => @owners.get(plate) == driver
    else => false
  }
}

// A move may name the car that it's for, and the one that's ahead on that car's list.
fn Client.may_ask(self, driver: Text, move: Str) -> Bool {
  words = move.words().map(word => Text(word))
  blockers = (@routes.get(words[words.size - 3]) else return false) else return false
  @owners.get(words[0]) == driver and match words {
    [_, "stay", "out", "for", _, "at", _] => true
    [car, "turn", "1", "for", _, "at", _] => blockers.first() == car
    [car, "turn", _, "after", ahead, "for", _, "at", _] =>
      blockers.find(ahead) is some(at) and blockers.get(at + 1) == car
    else => false
  }
}
