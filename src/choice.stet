// Chooses which cars have to move for a whole batch of departures.
//
// Two departures may do better to share a way out than to each take their own best one. Finding the
// best choice is the Steiner tree problem, which takes exponential time, so it's only exact for a
// batch of ordinary size.
import ./detours
import ./layout { Place, exit }
import ./problem { Problem }
import ./search { reachable }
import ./spots { Spot }

const max_exact_leavers = 8

// Returns whether departing cars are to drive through each place. Every one of `leavers` that can
// get out at all can do so through these, within its limit and with no detour, and no car could be
// left out of them.
pub fn open_places(problem: Problem) -> List<Bool> {
  is_free = reachable(problem.layout, problem.spots.map(spot => spot.toll == 0))
  can_be_freed = reachable(problem.layout, problem.spots.map(spot => spot.toll is not none))

  // These need a car to move, or to stay outside.
  leavers = problem.leavers.filter(car => can_be_freed[car] and not is_free[car])
  dependent = Problem { ..problem, leavers }
  cheapest = cheapest_plan(dependent)
  if detours.is_direct(dependent, cheapest) { return cheapest }

  // The shortcuts' places have to be kept anyway, which may break a tie between cars the other way.
  direct = detours.straighten(dependent, cheapest)
  with_shortcuts = List<Spot>.filled_by(
    problem.spots.size,
    place => if direct[place] and not cheapest[place] { :empty } else { problem.spots[place] },
  )
  other = cheapest_plan(Problem { ..dependent, spots: with_shortcuts })
  best = problem.better(direct, detours.straighten(dependent, other))
  if not (any place, spot in problem.spots { spot is :released and best[place] }) { return best }

  // Before a released car is stopped, see whether the places that are being kept open would do.
  with_vacated =
    List.filled_by(problem.spots.size, place => cheapest[place] or problem.spots[place] is :vacated)
  problem.better(best, detours.straighten(dependent, with_vacated))
}

fn cheapest_plan(problem: Problem) -> List<Bool> {
  if problem.leavers.size <= max_exact_leavers { return exact_plan(problem) }

  revised = revise_plan(problem)
  blocked = problem.blocked()
  if blocked.is_empty() or blocked.size > max_exact_leavers { return revised }

  // The others have empty ways, so they make no difference to which cars have to move.
  problem.better(revised, complete(problem, exact_plan(Problem { ..problem, leavers: blocked })))
}

// ## The exact search, by Dreyfus and Wagner's method
// A *group* is a set of the departing cars, with a bit for each.

// For each place, the least that it costs to bring all of one group's cars there, and the place
// that they'd all come from. That's none where they start or meet.
data Gathering { costs: List<Int?>, previous: List<Place?> }

fn exact_plan(problem: Problem) -> List<Bool> {
  tolls = problem.spots.map(spot => spot.toll)
  var is_open = tolls.map(toll => toll == 0)
  if problem.leavers.is_empty() { return is_open }

  everyone = (1 << problem.leavers.size) - 1
  var gatherings: List<Gathering> = [Gathering { costs: [], previous: [] }]  // for the empty group
  for group in 1..=everyone {
    var costs = meeting_costs(gatherings, group, tolls.size)
    var members = List<Place>()
    for bit, car in problem.leavers {
      if group & (1 << bit) != 0 { members.push(car) }
    }

    if members is [car] {
      // A car doesn't pay to drive out of its own place.
      costs[car] = 0
      for neighbor in problem.layout.lanes.successors(car) { costs[neighbor] = 0 }
    }

    previous = search.spread(problem.layout, problem.limits.restrict(tolls, members), edit costs)
    gatherings.push(Gathering { costs, previous })
  }

  retrace(gatherings, everyone, exit, edit is_open)
  is_open
}

// Returns one part of each way to split a group in two.
fn splits(group: Int) -> List<Int> {
  var parts = List<Int>(), part = (group - 1) & group
  while part > group - part {
    parts.push(part)
    part = (part - 1) & group
  }

  parts
}

// Returns the least that it costs for two parts of a group to meet at each place.
fn meeting_costs(gatherings: [Gathering], group: Int, place_count: Size) -> List<Int?> {
  var costs = List<Int?>.filled(place_count, none)
  for part in splits(group) {
    for place, edit best in costs {
      cost = meeting_cost(gatherings, group, part, place) else continue
      if best is some(known) and known <= cost { continue }
      best = cost
    }
  }

  costs
}

fn meeting_cost(gatherings: [Gathering], group: Int, part: Int, place: Place) -> Int? {
  (try gatherings[part].costs[place]) + (try gatherings[group - part].costs[place])
}

// Opens the places that a group's cars drive through on their way to `destination`.
// allow(may-not-terminate): each call is for a smaller group.
fn retrace(gatherings: [Gathering], group: Int, destination: Place, edit is_open: [Bool]) {
  gathering = gatherings[group]
  var place = destination
  while gathering.previous[place] is some(from) {
    is_open[from] = true
    place = from
  }

  cost = gathering.costs[place]
  part = splits(group).first_where(it => meeting_cost(gatherings, group, it, place) == cost)
    else return  // The group is one car, which starts here.
  retrace(gatherings, part, place, edit is_open)
  retrace(gatherings, group - part, place, edit is_open)
}

// ## The quick search

// Builds on the plan that people are following, so that they aren't sent back for one that's no
// better. If it depends on silent drivers, a plan that starts without them is tried too.
fn revise_plan(problem: Problem) -> List<Bool> {
  kept = complete(problem, problem.spots.map(spot => spot.is_open()))
  if not problem.spots.any(spot => spot.is_unanswered()) { return kept }

  other = complete(problem, problem.spots.map(spot => spot.is_open() and not spot.is_unanswered()))
  problem.better(kept, other)
}

// Returns the plan that people are following, brought up to date, if the batch is so large that it
// needn't be the best. A second look at such a batch may find other cars to move.
pub fn present_plan(problem: Problem) -> List<Bool>? {
  if problem.blocked().size <= max_exact_leavers { return none }
  complete(problem, problem.spots.map(spot => spot.is_open()))
}

fn complete(problem: Problem, take is_open: List<Bool>) -> List<Bool> {
  open_one_by_one(problem, edit is_open)
  close_needless(problem, edit is_open)
  is_open
}

// Gives each car in turn its cheapest way out, on which the places that are open already are free.
fn open_one_by_one(problem: Problem, edit is_open: [Bool]) {
  tolls = problem.spots.map(spot => spot.toll)
  var waiting = problem.held_up(is_open)
  while waiting.first() is some(car) {
    unpaid =
      List<Int?>.filled_by(tolls.size, place => if is_open[place] { 0 } else { tolls[place] })
    next_places = search.toward_exit(problem.layout, problem.limits.restrict(unpaid, [car]))
    for place in search.way_out(next_places, car) { is_open[place] = true }
    waiting = Problem { ..problem, leavers: waiting[1..] }.held_up(is_open)
  }
}

// Closes each place that the departing cars can do without, starting with the most costly.
fn close_needless(problem: Problem, edit is_open: [Bool]) {
  var costly = List<(Int, Place)>()
  for place, spot in problem.spots {
    if is_open[place] and spot.toll is some(toll) and toll > 0 { costly.push((toll, place)) }
  }

  costly.sort()
  for (_, place) in reverse costly {
    is_open[place] = false
    is_open[place] = not problem.held_up(is_open).is_empty()
  }
}
