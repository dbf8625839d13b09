// Chooses which cars have to move for a whole batch of departures.
//
// Two departures may do better to share a way out than to each take their own best one. Finding the
// best choice takes exponential time, so it's only exact for a batch of ordinary size.
import ./detours
import ./exact
import ./layout { Place }
import ./problem { Problem }
import ./quick
import ./search { reachable }
import ./spots { Spot }

// Returns the usual plan. Every leaver that can get out at all can do so through its open places,
// within its limit and with no detour, and no car could be left out of them.
pub fn open_places(whole: Problem) -> List<Bool> {
  leavers = dependent_leavers(whole)
  problem = Problem { ..whole, leavers }
  cheapest = cheapest_plan(problem)
  if detours.is_direct(problem, cheapest) { return cheapest }

  // Each of these repairs takes out the detours. A later one is only kept if it costs less.
  direct = detours.straighten(problem, cheapest)
  best = problem.better(direct, repair_by_choosing_again(problem, cheapest, direct))
  if not stops_a_released_car(problem, best) { return best }
  problem.better(best, repair_through_vacated(problem, cheapest))
}

// Returns the leavers that can get out, but need another car to move or to stay outside.
fn dependent_leavers(problem: Problem) -> List<Place> {
  is_free = reachable(problem.layout, problem.spots.map(spot => spot.toll() == 0))
  can_be_freed = reachable(problem.layout, problem.spots.map(spot => spot.toll() is not none))
  problem.leavers.filter(car => can_be_freed[car] and not is_free[car])
}

fn cheapest_plan(problem: Problem) -> List<Bool> {
  if problem.leavers.size <= exact.max_leavers { return exact.plan(problem) }

  quick_plan = quick.plan(problem)
  blocked = problem.blocked()
  if blocked.is_empty() or blocked.size > exact.max_leavers { return quick_plan }

  // The others have empty ways, so they make no difference to which cars have to move.
  for_blocked = exact.plan(Problem { ..problem, leavers: blocked })
  problem.better(quick_plan, quick.complete(problem, for_blocked))
}

// The shortcuts that made `cheapest` into `direct` have to be kept open anyway. Counting them as
// free may break a tie between cars the other way.
fn repair_by_choosing_again(problem: Problem, cheapest: [Bool], direct: [Bool]) -> List<Bool> {
  spots = List<Spot>.filled_by(
    problem.spots.size,
    place => if direct[place] and not cheapest[place] { :empty } else { problem.spots[place] },
  )
  detours.straighten(problem, cheapest_plan(Problem { ..problem, spots }))
}

fn stops_a_released_car(problem: Problem, is_open: [Bool]) -> Bool {
  any place, spot in problem.spots { spot is :released and is_open[place] }
}

// Starts with all the places open that cars are staying out of anyway, in case those would do.
fn repair_through_vacated(problem: Problem, cheapest: [Bool]) -> List<Bool> {
  is_open =
    List.filled_by(cheapest.size, place => cheapest[place] or problem.spots[place] is :vacated)
  detours.straighten(problem, is_open)
}
