// A slow and plain version of the rules for where outside cars park, in the words of NOTES.md. It
// shares no code with the broker, and a day gives it only what the lines have said.

pub data Model {
  lanes: Text,
  parked: Map<Text, Text>,        // Each parked car's place.
  lists: Map<Text, List<Text>?>,  // The blockers of each car in the batch, unless it's stuck.
  leave_times: Map<Text, Text>,
  kept_out_of: List<Text>,
  released: Map<Text, Text>,  // Each released car's old place.
  wishes: Map<Text, Text>,
}

fn Model.starred(self) -> List<Text> {
  var names = List<Text>()
  for word in @lanes.replace("*", "").words() { names.push_unique(word) }
  names.filter(name => @lanes.words().has("{name}*"))
}

// Returns the fewest cars between each place and the exit, if there's one at each of `taken`.
fn Model.cars_between(self, taken: [Text]) -> Map<Text, Int> {
  var links = List<(Text, Text)>()
  for line in @lanes.replace("*", "").lines() {
    lane = line.words().list()
    for i in 1..lane.size {
      links.extend([(lane[i - 1], lane[i]), (lane[i], lane[i - 1])])
    }
  }

  var fewest = Map<Text, Int>(), has_changed = true
  fewest["exit"] = 0
  while has_changed {
    has_changed = false
    for (from, to) in links {
      count = (fewest.get(from) else continue) + Int(taken.has(from))
      if fewest.get(to) is some(known) and known <= count { continue }
      fewest[to] = count
      has_changed = true
    }
  }

  fewest
}

pub fn Model.has_empty_way(self, place: Text, also_taken: [Text], gone: [Text] = []) -> Bool {
  @cars_between(@parked.filter((car, _) => not gone.has(car)).values() + also_taken)[place] == 0
}

pub fn Model.lists_work(self, also_taken: [Text]) -> Bool {
  for leaver, list in @lists {
    order = (list else continue) + [leaver]
    for turn, car in order {
      place = @parked.get(car) else continue
      if not @has_empty_way(place, also_taken, gone: order[..turn]) { return false }
    }
  }

  true
}

fn Model.is_allowed(self, car: Text, place: Text, others: [Text]) -> Bool {
  given = others + [place]
  @starred().has(place)
    and not @parked.values().has(place)
    and not others.has(place)
    and not @kept_out_of.has(place)
    and not @released.any((other, old_place) => other != car and old_place == place)
    and given.all(it => @has_empty_way(it, given))
    and @lists_work(given + @released.values())
}

// Returns the first two counts that a car chooses by.
fn Model.trouble(self, car: Text, place: Text, given: [Text]) -> (Int, Int) {
  taken = @parked.values() + given
  before = @cars_between(taken)
  after = @cars_between(taken + [place])
  hindered = @parked.count((other, at) => {
    leaves_later =
      @leave_times.has(car) and @leave_times.has(other) and @leave_times[other] > @leave_times[car]
    after[at] > before[at] and not leaves_later
  })

  (hindered, @starred().count(at => not taken.has(at) and before[at] == 0 and after[at] > 0))
}

// Returns the place of each car in `queue`, or none for NOPLACE. `held` has those that they had.
pub fn Model.directions(self, queue: [Text], held: Map<Text, Text?>) -> Map<Text, Text?> {
  if @starred().is_empty() { return Map() }
  staying = queue.filter(car => not @lists.has(car))
  var given = Map<Text, Text>()
  for car in staying {
    if held.get(car) is some(some(place)) and @is_allowed(car, place, given.values()) {
      given[car] = place
    }
  }

  for car in staying {
    if given.has(car) { continue }
    others = given.values()
    allowed = @starred().filter(place => @is_allowed(car, place, others))
    if @wishes.get(car) is some(wanted) and allowed.has(wanted) {
      given[car] = wanted
    } else {
      given[car] = allowed.sorted_by(place => @trouble(car, place, others)).first() else continue
    }
  }

  Map.of(queue, car => (car, given.get(car)))
}
