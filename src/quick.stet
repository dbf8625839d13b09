// Finds a plan for a batch that's too large for the exact search. It may not be the cheapest, but
// it opens no place that it could do without.
import ./layout { Place }
import ./problem { Problem }
import ./search

// Builds on the plan that people are following, so that they aren't sent back for one that's no
// better. If it depends on silent drivers, a plan that starts without them is tried too.
pub fn plan(problem: Problem) -> List<Bool> {
  kept = present_plan(problem)
  if not problem.spots.any(spot => spot.is_unanswered()) { return kept }

  start = problem.spots.map(spot => spot.needs_no_new_request() and not spot.is_unanswered())
  problem.better(kept, complete(problem, start))
}

// Returns the plan that people are following, brought up to date.
pub fn present_plan(problem: Problem) -> List<Bool> {
  complete(problem, problem.spots.map(spot => spot.needs_no_new_request()))
}

// Opens enough more places for all the leavers, and then closes those that aren't needed.
pub fn complete(problem: Problem, take is_open: List<Bool>) -> List<Bool> {
  open_one_by_one(problem, edit is_open)
  close_needless(problem, edit is_open)
  is_open
}

// Gives each car in turn its cheapest way out, on which the places that are open already are free.
fn open_one_by_one(problem: Problem, edit is_open: [Bool]) {
  tolls = problem.spots.map(spot => spot.toll())
  var waiting = problem.held_up(is_open)
  while waiting.first() is some(car) {
    unpaid =
      List<Int?>.filled_by(tolls.size, place => if is_open[place] { 0 } else { tolls[place] })
    next_places = search.toward_exit(problem.layout, problem.limits.restrict(unpaid, [car]))
    for place in search.way_out(next_places, car) { is_open[place] = true }
    waiting = Problem { ..problem, leavers: waiting[1..] }.held_up(is_open)
  }
}

// Closes each place that the departing cars can do without, starting with the most costly.
fn close_needless(problem: Problem, edit is_open: [Bool]) {
  var costly = List<(Int, Place)>()
  for place, spot in problem.spots {
    if is_open[place] and spot.toll() is some(toll) and toll > 0 { costly.push((toll, place)) }
  }

  costly.sort()
  for (_, place) in reverse costly {
    is_open[place] = false
    is_open[place] = not problem.held_up(is_open).is_empty()
  }
}
