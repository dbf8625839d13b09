// The plans are compared with a slow model, which tries every set of cars that could be moved.
import random
import ./choice
import ./silence
import ./sparing
import ./spots { Blocker }

// What a test can put at a place. A car that's `leaving` is in the batch, one that's `asked` is in
// someone's request already, and a `silent` one's driver has run out of time.
table Kind                 | has_car: Bool | is_leaving: Bool | is_asked: Bool | is_silent: Bool {
  empty                    | false         | false            | false          | false
  vacated                  | false         | false            | false          | false
  released                 | false         | false            | false          | false
  leaving_and_asked        | true          | true             | true           | false
  leaving                  | true          | true             | false          | false
  asked                    | true          | false            | true           | false
  parked                   | true          | false            | false          | false
  silent_leaving_and_asked | true          | true             | true           | true
  silent_leaving           | true          | true             | false          | true
  silent_and_asked         | true          | false            | true           | true
  silent                   | true          | false            | false          | true
  immovable                | true          | false            | false          | false
}

fn Kind.spot(self, ran_out: Moment) -> Spot {
  silent_since: Moment? = if @is_silent { ran_out } else { none }
  match self {
    :empty => :empty
    :vacated => :vacated
    :released => :released
    :immovable => :immovable
    else => :movable(Blocker { is_leaving: @is_leaving, is_asked: @is_asked, silent_since })
  }
}

// Calls the planner. `times` has, for each place, when its driver ran out of time and when its
// departure joined the batch, in seconds. If it's empty, every silent driver ran out after all of
// them joined.
fn pose<T: Owned>(
  garage: Layout,
  kinds: [Kind],
  leavers: [Place],
  times: [(Int, Int)],
  planner: fn(Problem) -> T,
) -> T {
  spots =
    List.filled_by(kinds.size, at => kinds[at].spot(Moment.from_seconds(times.get(at)?.0 else 1)))
  joined = Map.of(leavers, car => (car, Moment.from_seconds(times.get(car)?.1 else 0)))
  limits = silence.limits(garage, spots, joined)
  planner(Problem { layout: garage, spots, leavers, limits })
}

// Returns the routes that spare the `given` places, if they're different from the usual ones.
fn sparing_routes(problem: Problem, given: [Place]) -> List<Route?>? {
  through(problem, try sparing.other_plan(problem, choice.open_places(problem), given))
}

fn usual_routes(problem: Problem) -> List<Route?> { through(problem, choice.open_places(problem)) }

// Returns the blockers of each departing car, as in "a1 a2, stuck". The `given` places have to be
// spared.
fn blockers(lanes: Str, cars: [(Text, Kind)], leavers: [Text], given: [Text] = []) -> Text {
  garage = layout.parse(lanes)
  var kinds = List.filled(garage.names.size, Kind.empty)
  for (name, kind) in cars { kinds[place_named(garage, name)] = kind }

  places = leavers.map(name => place_named(garage, name))
  to_spare = given.map(name => place_named(garage, name))
  routes = pose(garage, kinds, places, [], it => sparing_routes(it, to_spare) else usual_routes(it))
  for found in routes {
    expect not to_spare.any(place => found?.way.has(place) == true)
  }

  routes
    .map(
      found => found.map(route => route.blockers.map(at => garage.names[at]).join(" ")) else "stuck"
    )
    .join(", ")
}

fn place_named(garage: Layout, name: Str) -> Place { garage.find(name) else panic("no such place") }

// Returns the list that they all have, when nine cars leave from bays at the place `hub`. That's
// one too many for the exact search.
fn list_of_nine(lanes: Str, cars: [(Text, Kind)], given: [Text] = []) -> Text {
  bays = List<Text>.filled_by(9, i => "s{i}")
  with_bays = "{lanes}\n" + bays.map(bay => "hub {bay}").join("\n")
  lists = blockers(with_bays, cars + bays.map(bay => (bay, Kind.leaving)), bays, given)
  first = lists.cut(',').0
  expect lists == List<Text>.filled(9, first).join(", ")
  first
}

test "the car nearest the exit goes first" {
  cars: List<(Text, Kind)> = [("a1", :parked), ("a3", :parked), ("a4", :parked), ("a5", :parked)]
  expect blockers("exit a1 a2 a3 a4 a5", cars, ["a4"]) == "a1 a3"
}

test "a long way with no cars beats a short one with a car" {
  expect blockers("exit a1 s b3 b2 b1 exit", [("a1", :parked), ("s", :parked)], ["s"]) == ""
}

test "a car that can't be moved closes its lane, but may itself leave" {
  cars: List<(Text, Kind)> = [("a1", :immovable), ("b1", :parked), ("b2", :parked), ("s", :parked)]
  expect blockers("exit a1 s b2 b1 exit", cars, ["s"]) == "b1 b2"
  expect blockers("exit a1 s\nexit b1 b2", cars, ["s", "a1"]) == "stuck, "
}

test "eight departures share one lane of two cars, though each has its own lane of one" {
  var lanes = "exit a1 a2 hub", leavers = List<Text>()
  var cars: List<(Text, Kind)> = [("a1", :parked), ("a2", :parked)]
  for i in 0..8 {
    lanes.add("\nhub s{i} own{i} exit")
    cars.extend([("s{i}", :immovable), ("own{i}", :parked)])
    leavers.push("s{i}")
  }

  expect blockers(lanes, cars, leavers[..1]) == "own0"
  sharing = List<Text>.filled(8, "a1 a2").join(", ")
  expect blockers(lanes, cars, leavers) == sharing

  // A ninth departure, whose way has been cleared, isn't a blocked one.
  cars.extend([("c1", :vacated), ("c2", :leaving)])
  expect blockers("{lanes}\nexit c1 c2", cars, leavers + ["c2"]) == "{sharing}, "
}

test "two cars that are leaving anyway go first, in place of one that isn't" {
  cars: List<(Text, Kind)> = [("a1", :parked), ("b1", :leaving), ("b2", :leaving), ("s", :leaving)]
  expect blockers("exit a1 s b2 b1 exit", cars, ["s", "b1", "b2"]) == "b1 b2, , b1"
}

test "nobody has to move while there's a way through places that have been cleared" {
  cars: List<(Text, Kind)> = [
    ("a1", :leaving_and_asked),
    ("b1", :vacated),
    ("b2", :vacated),
    ("s", :leaving),
  ]
  expect blockers("exit a1 s b2 b1 exit", cars, ["s", "a1"]) == ", "
}

test "the tolls of a full garage can be added up, even if every driver is silent" {
  names: List<Text> = List.filled_by(layout.max_places, i => "p{i}")
  cars = names.map(name => (name, Kind.silent))
  lists = blockers("exit {names.join(" ")}", cars, names.last_items(2))
  expect lists.split(',').map(list => list.words().count()) == [1_998, 1_999]
}

// ## The model

// Place 0 is the exit.
data Puzzle {
  links: List<(Int, Int)>,
  spots: List<Kind>,
  leavers: List<Place>,
  times: List<(Int, Int)> = [],
}

fn random_puzzle(seed: Int, size: Size, max_leavers: Size) -> Puzzle {
  var rng = random.new(seed), links = List<(Int, Int)>(), spots: List<Kind> = [:empty]
  var leavers = List<Place>()
  for place in 1..=size {
    for _ in 0..=rng.below(2) { links.push((place, place - 1 - rng.below(min(place, 4)))) }
    spots.push(if rng.below(2) == 0 { :parked } else { Kind.all[rng.below(Kind.all.size)] })
  }

  for place in reverse 1..=size {
    if spots[place].has_car and leavers.size < max_leavers and rng.below(2) == 0 {
      leavers.push(place)
    }
  }

  Puzzle { links, spots, leavers, times: spots.map(_ => (rng.below(4), rng.below(4))) }
}

fn Puzzle.garage(self) -> Layout {
  // Each place is first mentioned in the order of its number, so the layout numbers it the same.
  name = List.filled_by(@spots.size, i => if i == 0 { "exit" } else { "p{i}" })
  lanes = @links.map(((a, b)) => "{name[a]} {name[b]}").join("\n")
  layout.parse(lanes)
}

fn Puzzle.pose<T: Owned>(self, planner: fn(Problem) -> T) -> T {
  pose(@garage(), @spots, @leavers, @times, planner)
}

// Returns the routes as they are before the review.
fn Puzzle.routes_through(self, is_open: [Bool]) -> List<Route?> {
  @pose(it => routes_by(it.layout, it.spots, it.ways_through(is_open), it.leavers))
}

// The review would hide a bad choice of places, so this also expects that it never has to step in.
fn Puzzle.solve(self) -> List<Route?> {
  routes = @pose(problem => usual_routes(problem))
  expect routes == @routes_through(@pose(problem => choice.open_places(problem)))
  routes
}

fn Puzzle.can_leave(self, car: Int, gone: [Place]) -> Bool {
  var reached: List<Int> = [car], done = 0
  while done < reached.size {
    for (a, b) in @links {
      next = if a == reached[done] { b } else if b == reached[done] { a } else { continue }
      if not @spots[next].has_car or gone.has(next) { reached.push_unique(next) }
    }

    done += 1
  }

  reached.has(0)
}

fn Puzzle.movable_cars(self) -> List<Place> {
  var cars = List<Place>()
  for place, spot in @spots {
    if spot.has_car and spot is not :immovable { cars.push(place) }
  }

  cars
}

fn subsets(places: [Place]) -> List<List<Place>> {
  var all: List<List<Place>> = [[]]
  for place in places { all.append(all.map(subset => subset + [place])) }
  all
}

test "the stated order works, and a car is stuck only if no moves would free it" (seed: Int) {
  puzzle = random_puzzle(seed, size: 40, max_leavers: 20)
  for i, found in puzzle.solve() {
    car = puzzle.leavers[i]
    expect (found is not none) == puzzle.can_leave(car, puzzle.movable_cars())
    route = found else continue
    for turn, blocker in route.blockers { expect puzzle.can_leave(blocker, route.blockers[..turn]) }
    expect puzzle.can_leave(car, route.blockers)
  }
}

// The cars that are in the way of a plan's departures.
fn moved_cars(routes: [Route?]) -> List<Place> {
  var moved = List<Place>()
  for found in routes {
    for blocker in found?.blockers else [] { moved.push_unique(blocker) }
  }

  moved
}

fn Puzzle.frees_as_many(self, routes: [Route?], gone: [Place]) -> Bool {
  every i, found in routes { found is none or @serves(@leavers[i], gone) }
}

// What moving these cars costs, with the most important thing first.
fn Puzzle.trouble(self, gone: [Place]) -> List<Int> {
  [
    gone.count(place => @spots[place] is not :parked | :asked | :leaving | :leaving_and_asked),
    gone.count(place => @spots[place] is :parked | :asked | :silent | :silent_and_asked),
    gone.count(place => @spots[place] is :parked | :leaving | :silent | :silent_leaving),
    gone.size,
  ]
}

test "no plan for up to eight departures disturbs fewer cars" (seed: Int) {
  check_fewest(random_puzzle(seed, size: 11, max_leavers: 8))
  check_fewest(half_cleared(seed, size: 14, max_leavers: 8))
}

test "the fewest cars are disturbed however many clear departures share the batch" (seed: Int) {
  var puzzle = random_puzzle(seed, size: 11, max_leavers: 8)
  for _ in 0..9 {
    vacated = puzzle.spots.size
    puzzle.spots.extend([:vacated, :immovable])
    puzzle.links.extend([(vacated, exit), (vacated + 1, vacated)])
    puzzle.leavers.push(vacated + 1)
  }

  check_fewest(puzzle)
}

fn check_fewest(puzzle: Puzzle) {
  routes = puzzle.solve()
  trouble = puzzle.trouble(moved_cars(routes))
  for gone in subsets(puzzle.movable_cars()) {
    if puzzle.trouble(gone) < trouble { expect not puzzle.frees_as_many(routes, gone) }
  }
}

test "in a batch of any size, none of the cars that move could have stayed" (seed: Int) {
  puzzle = random_puzzle(seed, size: 40, max_leavers: 20)
  routes = puzzle.solve()
  moved = moved_cars(routes)
  for car in moved {
    expect not puzzle.frees_as_many(routes, moved.filter(other => other != car))
  }
}

table after_planning(spot: Kind, is_asked: Bool) -> Kind {
  :parked or :asked              | true                => :asked
  :parked or :asked              | false               => :parked
  :leaving or :leaving_and_asked | true                => :leaving_and_asked
  :leaving or :leaving_and_asked | false               => :leaving
  :silent or :silent_and_asked   | true                => :silent_and_asked
  :silent or :silent_and_asked   | false               => :silent
  :silent_leaving or :silent_leaving_and_asked | true  => :silent_leaving_and_asked
  :silent_leaving or :silent_leaving_and_asked | false => :silent_leaving
  _                              | _                   => spot
}

// The quick search may find something better on a second look, but mustn't change its mind idly.
test "planning again asks the same cars, unless others are better" (seed: Int) {
  var puzzle = random_puzzle(seed, size: 40, max_leavers: 20)
  first = moved_cars(puzzle.solve())
  for place, edit spot in puzzle.spots { spot = after_planning(spot, first.has(place)) }
  second = moved_cars(puzzle.solve())
  expect second.sorted() == first.sorted() or puzzle.trouble(second) < puzzle.trouble(first)
}

test "a large batch doesn't swap one silent driver for another" {
  // The other driver looks better at first, as they're leaving anyway. But b2 would have to go too.
  cars: List<(Text, Kind)> = [("a1", :silent_and_asked), ("b1", :silent_leaving), ("b2", :asked)]
  expect list_of_nine("exit a1 hub b2 b1 exit", cars) == "a1"
}

test "a large batch doesn't swap two silent drivers for one in front of each departure" {
  var lanes = "exit a1 a2 hub", leavers = List<Text>()
  var cars: List<(Text, Kind)> = [("a1", :silent_and_asked), ("a2", :silent_and_asked)]
  for i in 0..9 {
    lanes.add("\nhub s{i} own{i} exit")
    cars.extend([("s{i}", :immovable), ("own{i}", :silent)])
    leavers.push("s{i}")
  }

  expect blockers(lanes, cars, leavers) == List<Text>.filled(9, "a1 a2").join(", ")
}

test "a large batch tries another route around a silent driver" {
  silent: Kind = each(:silent_and_asked, :silent_leaving_and_asked)
  cars: List<(Text, Kind)> = [("a1", silent), ("b1", :parked), ("b2", :parked)]
  expect list_of_nine("exit a1 hub b2 b1 exit", cars) == "b1 b2"
}

// ## Silent drivers

// Whether `car` can leave past `gone`, with no silent driver if it has a route that has none, and
// otherwise with none who has run out of time since it joined, if it has such a route.
fn Puzzle.serves(self, car: Place, gone: [Place]) -> Bool {
  willing = @movable_cars().filter(place => not @spots[place].is_silent)
  untried = @movable_cars().filter(place => {
    willing.has(place) or (@times.get(place)?.0 else 1) <= (@times.get(car)?.1 else 0)
  })

  for cars in [willing, untried] {
    if @can_leave(car, cars) { return @can_leave(car, gone.filter(it => cars.has(it))) }
  }

  @can_leave(car, gone)
}

test "in a batch of any size, each car goes round the silent drivers that it can" (seed: Int) {
  for puzzle in half_cleared_garages(seed) + [random_puzzle(seed, size: 40, max_leavers: 20)] {
    for i, found in puzzle.solve() {
      if found is some(route) { expect puzzle.serves(puzzle.leavers[i], route.blockers) }
    }
  }
}

// ## Ways that have been cleared

test "a blocked car changes its list to let a car back in, if it couldn't skip any on the new one" {
  lanes = "exit a1 a2 s b2 b1 exit\na1 sa\nb2 sb"
  var cars: List<(Text, Kind)> = [
    ("a1", :asked),
    ("a2", :vacated),
    ("b1", :parked),
    ("b2", :parked),
  ]
  for name in ["s", "sa", "sb"] { cars.push((name, :immovable)) }  // No way leads through these.
  expect blockers(lanes, cars, ["s", "sa", "sb"]) == "b1 b2, a1, b1 b2"
}

test "of two equal blockers, it's the one whose way is being kept for a clear car anyway" {
  lanes = "exit a1 a2 s1 b2 b1 exit\nb2 s2 a3 a2"
  var cars: List<(Text, Kind)> = [
    ("a3", :parked),
    ("b2", :parked),
    ("s1", :leaving),
    ("s2", :leaving),
  ]
  for name in ["a1", "a2", "b1"] { cars.push((name, :vacated)) }
  expect blockers(lanes, cars, ["s1", "s2"]) == ", a3"
}

test "a released car isn't stopped for a shortcut, if a way that's being kept open will do" {
  lanes = "exit a1 a2 s b2 b1 exit\nb1 c1 s\na1 sa\nb2 sb"
  var cars: List<(Text, Kind)> = [("a2", :vacated), ("c1", :released)]
  for name in ["a1", "b1", "b2"] { cars.push((name, :asked)) }
  for name in ["s", "sa", "sb"] { cars.push((name, :immovable)) }
  expect blockers(lanes, cars, ["s", "sa", "sb"]) == "a1, a1, b1 b2"
}

// A garage partway through a batch, when many of the cars that aren't leaving have driven out.
fn half_cleared(seed: Int, size: Size, max_leavers: Size) -> Puzzle {
  var puzzle = random_puzzle(seed, size, max_leavers), rng = random.new(~seed)
  for place, edit spot in puzzle.spots {
    if spot.has_car and not puzzle.leavers.has(place) and rng.below(2) == 0 {
      spot = if rng.below(4) == 0 { :released } else { :vacated }
    }
  }

  puzzle
}

// Small and large batches, which get the exact search and the quick one.
fn half_cleared_garages(seed: Int) -> List<Puzzle> {
  [(12, 4), (25, 8), (60, 30)].map(((size, max_leavers)) => half_cleared(seed, size, max_leavers))
}

test "a car with an empty way is clear, and every car on a list is really in the way" (seed: Int) {
  for puzzle in half_cleared_garages(seed) {
    for i, found in puzzle.solve() {
      car = puzzle.leavers[i]
      expect (found?.blockers.is_empty() == true) == puzzle.can_leave(car, [])
      route = found else continue
      expect puzzle.can_leave(car, route.blockers)
      for stayer in route.blockers {
        expect not puzzle.can_leave(car, route.blockers.filter(other => other != stayer))
      }
    }
  }
}

fn Puzzle.kept_out(self, routes: [Route?]) -> List<Place> {
  var places = List<Place>()
  for found in routes {
    for place in found?.way else [] {
      if @spots[place] is :vacated | :released { places.push_unique(place) }
    }
  }

  places
}

test "no car is kept outside if every list would work with it back" (seed: Int) {
  for puzzle in half_cleared_garages(seed) {
    routes = puzzle.solve()
    kept_out = puzzle.kept_out(routes)
    for returner in kept_out {
      var refilled = copy puzzle
      for place, edit spot in refilled.spots {
        if spot is :vacated | :released and (place == returner or not kept_out.has(place)) {
          spot = :parked
        }
      }

      expect any i, found in routes {
        found is some(route) and not refilled.can_leave(puzzle.leavers[i], route.blockers)
      }
    }
  }
}

// ## Sparing places

// Whether cars could be sent to all of `given`, while these routes are being followed.
fn Puzzle.allows(self, routes: [Route?], given: [Place]) -> Bool {
  kept_out = @kept_out(routes)
  var filled = copy self
  for place in given {
    if @spots[place].has_car or kept_out.has(place) { return false }
    filled.spots[place] = :parked
  }

  if not given.all(place => filled.can_leave(place, [])) { return false }
  for place, edit spot in filled.spots {
    if spot is :vacated | :released and not kept_out.has(place) { spot = :parked }
  }

  every i, found in routes {
    found is none or filled.can_leave(@leavers[i], found?.blockers else [])
  }
}

// Everyone is told of these routes.
fn Puzzle.follow(edit self, routes: [Route?]) {
  moved = moved_cars(routes)
  kept_out = @kept_out(routes)
  for place, edit spot in @spots {
    spot = after_planning(spot, moved.has(place))
    if spot is :vacated | :released {
      spot = if kept_out.has(place) { :vacated } else { :released }
    }
  }
}

// Cars are sent to random places. Each then parks there, and may no longer need its old place.
fn check_sparing(take puzzle: Puzzle, seed: Int) {
  var rng = random.new(seed), routes = puzzle.solve(), given = List<Place>()
  puzzle.follow(routes)
  for _ in puzzle.spots {
    place = Place(1 + rng.below(puzzle.spots.size - 1))
    if not given.has(place) and puzzle.allows(routes, given + [place]) { given.push(place) }
  }

  while given.pop() is some(filled) {
    for edit spot in puzzle.spots {
      if spot is :vacated | :released and rng.below(4) == 0 { spot = :empty }
    }

    puzzle.spots[filled] = :parked
    usual = puzzle.solve()
    other = puzzle.pose(problem => sparing_routes(problem, given))
    expect (other is none) == puzzle.allows(usual, given)
    spared = other else usual
    expect puzzle.allows(spared, given) and puzzle.is_fair(spared)
    moved = moved_cars(spared).sorted()
    expect moved == moved_cars(routes).sorted() or moved == moved_cars(usual).sorted()
    for i, found in spared {
      if found is some(route) { expect puzzle.serves(puzzle.leavers[i], route.blockers) }
    }

    routes = spared
    puzzle.follow(routes)
  }
}

// There are many ways in from the street, and many of those are empty, so routes often tie.
fn with_driveways(seed: Int, size: Size, max_leavers: Size) -> Puzzle {
  var puzzle = random_puzzle(seed, size, max_leavers), rng = random.new(~seed)
  for _ in 0..size / 5 {
    first = puzzle.spots.size
    inner: [Kind] = [:vacated, :released, :parked, :silent]
    puzzle.spots.extend([if rng.below(2) == 0 { :empty } else { :vacated }, inner[rng.below(4)]])
    puzzle.links.extend([(first, exit), (first + 1, first), (first + 1, 1 + rng.below(size))])
  }

  puzzle
}

test "in a batch of any size, the other places are spared when a car parks, and no more cars move" (
  seed: Int,
) {
  for (size, max_leavers) in [(15, 4), (25, 8), (60, 30)] {
    check_sparing(with_driveways(seed, size, max_leavers), seed)
  }
}

// Random garages seldom have either of the next two cases.
test "a place is spared by breaking a tie between lists the other way" {
  // Both blockers move in any case. The one at b1 can leave by g, or by the place v that was
  // cleared.
  lanes = "exit g b1 s a1 exit\nexit v b1\na1 sa\nb1 sb"
  var cars: List<(Text, Kind)> = [("a1", :asked), ("b1", :asked), ("v", :vacated)]
  leavers: List<Text> = ["s", "sa", "sb"]
  for name in leavers { cars.push((name, :leaving)) }
  expect blockers(lanes, cars, leavers) == "b1, a1, b1"
  expect blockers(lanes, cars, leavers, given: ["g"]) == "a1, a1, b1"
}

test "a place is spared by keeping a large batch's cars, though a second look finds better" {
  lanes = "exit a1 hub b1 g exit"
  cars: List<(Text, Kind)> = [("a1", :silent_and_asked), ("b1", :silent_leaving)]
  expect list_of_nine(lanes, cars) == "b1"
  expect list_of_nine(lanes, cars, given: ["g"]) == "a1"
}

// ## Bad proposals

fn Puzzle.is_fair(self, routes: [Route?]) -> Bool {
  every i, found in routes {
    match found {
      some(route) => every stayer in route.blockers {
        not @can_leave(@leavers[i], route.blockers.filter(other => other != stayer))
      }
      none => not @can_leave(@leavers[i], @movable_cars())
    }
  }
}

test "a proposal is kept if it's fair, and otherwise replaced by a plan that is" (seed: Int) {
  var rng = random.new(seed)
  for (size, max_leavers) in [(8, 2), (14, 3), (25, 8)] {
    puzzle = half_cleared(seed, size, max_leavers)
    is_open = List.filled_by(size + 1, place => place == exit or rng.below(5) > 0)
    proposed = puzzle.routes_through(is_open)
    routes = puzzle.pose(problem => through(problem, is_open))
    expect puzzle.is_fair(routes)
    expect (routes == proposed) == puzzle.is_fair(proposed)
  }
}

test "a proposal that sends a car past a blocker that it could skip is replaced" {
  // The car at 4 can leave past 1 and 2, or past 1 and through the empty place 3.
  puzzle = Puzzle {
    links: [(1, 0), (2, 1), (3, 1), (4, 2), (4, 3)],
    spots: [:empty, :parked, :parked, :vacated, :leaving],
    leavers: [4],
  }

  is_open = [true, true, true, false, true]
  expect moved_cars(puzzle.routes_through(is_open)) == [1, 2]
  expect moved_cars(puzzle.pose(problem => through(problem, is_open))) == [1]
}
