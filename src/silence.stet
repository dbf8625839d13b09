// Decides which silent drivers each departure may be made to wait for. That's settled for each one
// alone, before any routes are shared.
//
// Each place has a *level*, which is 0 unless a silent driver's car is there, and is higher the
// more recently they ran out of time. Each departure has a *limit*, and its way may only go through
// places up to that level. That rules out all silent drivers if it has a route without them, or
// else those who have run out of time since it joined the batch, if it has a route without those.
import ./layout { Layout, Place, exit }
import ./search { Search, can_drive }
import ./spots { Spot }

pub type Limits {
  levels: List<Int>,
  limit_at: List<Int>,  // The limit of the departure from each place, if it has one.
  top: Int,             // No level or limit is higher.
}

// `joined` says when the departure from each place joined the batch.
pub fn limits(layout: Layout, spots: [Spot], joined: Map<Place, Moment>) -> Limits {
  // To begin with, there's a level for each time at which a driver ran out.
  times = Set.of(spots.filter_map(spot => spot.silent_since())).keys().sorted()
  levels = spots.map(spot => spot.silent_since().map(at => count_up_to(times, at)) else 0)
  least = least_levels(layout, levels, times.size, spots.map(spot => spot is not :immovable))

  var limit_of = Map<Place, Int>()
  for car, at in joined {
    untried = count_up_to(times, at)
    limit_of[car] = match least[car] {
      some(0) => 0
      some(level) if level <= untried => untried
      else => times.size  // It has tried all of its routes.
    }
  }

  merge_levels(levels, limit_of)
}

// Levels that no limit tells apart become one, so that the tolls decide between their places.
fn merge_levels(levels: [Int], limit_of: Map<Place, Int>) -> Limits {
  in_use = Set.of(limit_of.values()).keys().sorted()
  var limit_at = List<Int>.filled(levels.size, 0)
  for car, limit in limit_of { limit_at[car] = count_up_to(in_use, limit - 1) }

  Limits { levels: levels.map(level => count_up_to(in_use, level - 1)), limit_at, top: in_use.size }
}

fn count_up_to<T: Ordered>(sorted: [T], last: T) -> Int { sorted.partition_point(it => it <= last) }

// Returns the next place on the way from each place to the exit. Of the ways that need the lowest
// limit, it's the cheapest, so one tree of ways suits every departure.
pub fn Limits.toward_exit(self, layout: Layout, tolls: [Int?]) -> List<Place?> {
  claim every to, step in result {
    if step is some(from) { can_drive(layout, tolls, from, to) }
  }

  if @levels.all(level => level == 0) { return search.toward_exit(layout, tolls) }  // It's faster.

  // A way's cost is the highest level on it, and then its tolls.
  var costs = List<(Int, Int)?>.filled(tolls.size, none)
  costs[exit] = (0, 0)
  var ways = Search.start(costs)
  while ways.next() is some((from, (level, paid))) {
    ways.drive_on(layout, from, (max(level, @levels[from]), paid + (tolls[from] else continue)))
  }

  ways.previous
}

// Closes the places that any of `leavers` may not go through.
pub fn Limits.restrict(self, tolls: [Int?], leavers: [Place]) -> List<Int?> {
  limit = leavers.map(car => @limit_at[car]).min() else @top
  List<Int?>.filled_by(tolls.size, at => if @levels[at] <= limit { tolls[at] } else { none })
}

// Returns those of `leavers` that have no way through the open places that's within their limit.
pub fn Limits.held_up(self, layout: Layout, is_open: [Bool], leavers: [Place]) -> List<Place> {
  least = least_levels(layout, @levels, @top, is_open)
  leavers.filter(car => not (least[car] is some(level) and level <= @limit_at[car]))
}

// Returns the lowest limit with which a car at each place could get out through the open places.
fn least_levels(layout: Layout, levels: [Int], top: Int, is_open: [Bool]) -> List<Int?> {
  var least = List<Int?>.filled(levels.size, none), pending = List.filled(top + 1, List<Place>())
  least[exit] = 0
  pending[0].push(exit)
  for level in 0..=top {
    while pending[level].pop() is some(from) {
      for to in layout.lanes.successors(from) {
        if least[to] is not none { continue }
        least[to] = level
        if is_open[to] { pending[max(level, levels[to])].push(to) }
      }
    }
  }

  least
}
