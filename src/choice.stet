// Chooses which cars have to move for a whole batch of departures.
//
// Two departures may do better to share a way out than to each take their own best one. Finding the
// best choice is the Steiner tree problem, which takes exponential time, so it's only exact for a
// batch of ordinary size.
import ./detours
import ./layout { Layout, Place, exit }
import ./search { reachable }
import ./silence { Limits }
import ./spots { Spot }

const max_exact_leavers = 8

// Returns whether departing cars are to drive through each place. Every one of `leavers` that can
// get out at all can do so through these, within its limit and with no detour, and no car could be
// left out of them.
pub fn open_places(layout: Layout, spots: [Spot], leavers: [Place], limits: Limits) -> List<Bool> {
  is_free = reachable(layout, spots.map(spot => spot.toll == 0))
  can_be_freed = reachable(layout, spots.map(spot => spot.toll is not none))

  // These need a car to move, or to stay outside.
  dependent = leavers.filter(car => can_be_freed[car] and not is_free[car])
  cheapest = cheapest_plan(layout, spots, dependent, limits)
  if detours.is_direct(layout, spots, dependent, limits, cheapest) { return cheapest }

  // The shortcuts' places have to be kept anyway, which may break a tie between cars the other way.
  direct = detours.straighten(layout, spots, dependent, limits, cheapest)
  with_shortcuts = List<Spot>.filled_by(
    spots.size,
    place => if direct[place] and not cheapest[place] { :empty } else { spots[place] },
  )
  other = cheapest_plan(layout, with_shortcuts, dependent, limits)
  best = better(spots, direct, detours.straighten(layout, spots, dependent, limits, other))
  if not (any place, spot in spots { spot is :released and best[place] }) { return best }

  // Before a released car is stopped, see whether the places that are being kept open would do.
  with_vacated = List.filled_by(spots.size, place => cheapest[place] or spots[place] is :vacated)
  better(spots, best, detours.straighten(layout, spots, dependent, limits, with_vacated))
}

fn cheapest_plan(layout: Layout, spots: [Spot], leavers: [Place], limits: Limits) -> List<Bool> {
  if leavers.size <= max_exact_leavers { return exact_plan(layout, spots, leavers, limits) }

  revised = revise_plan(layout, spots, leavers, limits)
  blocked = blocked_among(layout, spots, leavers)
  if blocked.is_empty() or blocked.size > max_exact_leavers { return revised }

  // The others have empty ways, so they make no difference to which cars have to move.
  better(
    spots,
    revised,
    complete(layout, spots, leavers, limits, exact_plan(layout, spots, blocked, limits)),
  )
}

fn blocked_among(layout: Layout, spots: [Spot], leavers: [Place]) -> List<Place> {
  is_clear = reachable(layout, spots.map(spot => not spot.has_car))
  leavers.filter(car => not is_clear[car])
}

// Returns `kept` unless the other plan costs less.
fn better(spots: [Spot], take kept: List<Bool>, take other: List<Bool>) -> List<Bool> {
  if total_toll(spots, other) < total_toll(spots, kept) { other } else { kept }
}

// ## The exact search, by Dreyfus and Wagner's method
// A *group* is a set of the departing cars, with a bit for each.

// For each place, the least that it costs to bring all of one group's cars there, and the place
// that they'd all come from. That's none where they start or meet.
data Gathering { costs: List<Int?>, previous: List<Place?> }

fn exact_plan(layout: Layout, spots: [Spot], leavers: [Place], limits: Limits) -> List<Bool> {
  tolls = spots.map(spot => spot.toll)
  var is_open = tolls.map(toll => toll == 0)
  if leavers.is_empty() { return is_open }

  everyone = (1 << leavers.size) - 1
  var gatherings: List<Gathering> = [Gathering { costs: [], previous: [] }]  // for the empty group
  for group in 1..=everyone {
    var costs = meeting_costs(gatherings, group, tolls.size)
    var members = List<Place>()
    for bit, car in leavers {
      if group & (1 << bit) != 0 { members.push(car) }
    }

    if members is [car] {
      // A car doesn't pay to drive out of its own place.
      costs[car] = 0
      for neighbor in layout.lanes.successors(car) { costs[neighbor] = 0 }
    }

    previous = search.spread(layout, limits.restrict(tolls, members), edit costs)
    gatherings.push(Gathering { costs, previous })
  }

  retrace(gatherings, everyone, exit, edit is_open)
  is_open
}

// Returns one part of each way to split a group in two.
fn splits(group: Int) -> List<Int> {
  var parts = List<Int>(), part = (group - 1) & group
  while part > group - part {
    parts.push(part)
    part = (part - 1) & group
  }

  parts
}

// Returns the least that it costs for two parts of a group to meet at each place.
fn meeting_costs(gatherings: [Gathering], group: Int, place_count: Size) -> List<Int?> {
  var costs = List<Int?>.filled(place_count, none)
  for part in splits(group) {
    for place, edit best in costs {
      cost = meeting_cost(gatherings, group, part, place) else continue
      if best is some(known) and known <= cost { continue }
      best = cost
    }
  }

  costs
}

fn meeting_cost(gatherings: [Gathering], group: Int, part: Int, place: Place) -> Int? {
  (try gatherings[part].costs[place]) + (try gatherings[group - part].costs[place])
}

// Opens the places that a group's cars drive through on their way to `destination`.
// allow(may-not-terminate): each call is for a smaller group.
fn retrace(gatherings: [Gathering], group: Int, destination: Place, edit is_open: [Bool]) {
  gathering = gatherings[group]
  var place = destination
  while gathering.previous[place] is some(from) {
    is_open[from] = true
    place = from
  }

  cost = gathering.costs[place]
  part = splits(group).first_where(it => meeting_cost(gatherings, group, it, place) == cost)
    else return  // The group is one car, which starts here.
  retrace(gatherings, part, place, edit is_open)
  retrace(gatherings, group - part, place, edit is_open)
}

// ## The quick search

// Builds on the plan that people are following, so that they aren't sent back for one that's no
// better. If it depends on silent drivers, a plan that starts without them is tried too.
fn revise_plan(layout: Layout, spots: [Spot], leavers: [Place], limits: Limits) -> List<Bool> {
  kept = complete(layout, spots, leavers, limits, spots.map(spot => spot.is_open()))
  if not spots.any(spot => spot.is_unanswered()) { return kept }

  other = complete(
    layout,
    spots,
    leavers,
    limits,
    spots.map(spot => spot.is_open() and not spot.is_unanswered()),
  )
  better(spots, kept, other)
}

// Returns the plan that people are following, brought up to date, if the batch is so large that it
// needn't be the best. A second look at such a batch may find other cars to move.
pub fn present_plan(
  layout: Layout,
  spots: [Spot],
  leavers: [Place],
  limits: Limits,
) -> List<Bool>? {
  if blocked_among(layout, spots, leavers).size <= max_exact_leavers { return none }
  complete(layout, spots, leavers, limits, spots.map(spot => spot.is_open()))
}

fn complete(
  layout: Layout,
  spots: [Spot],
  leavers: [Place],
  limits: Limits,
  take is_open: List<Bool>,
) -> List<Bool> {
  open_one_by_one(layout, spots.map(spot => spot.toll), leavers, limits, edit is_open)
  close_needless(layout, spots, leavers, limits, edit is_open)
  is_open
}

fn total_toll(spots: [Spot], is_open: [Bool]) -> Int {
  var total = 0
  for place, spot in spots {
    if is_open[place] {
      total += spot.toll else panic("an immovable car's place is never opened")
    }
  }

  total
}

// Gives each car in turn its cheapest way out, on which the places that are open already are free.
fn open_one_by_one(
  layout: Layout,
  tolls: [Int?],
  leavers: [Place],
  limits: Limits,
  edit is_open: [Bool],
) {
  var waiting = limits.held_up(layout, is_open, leavers)
  while waiting.first() is some(car) {
    unpaid =
      List<Int?>.filled_by(tolls.size, place => if is_open[place] { 0 } else { tolls[place] })
    next_places = search.toward_exit(layout, limits.restrict(unpaid, [car]))
    for place in search.way_out(next_places, car) { is_open[place] = true }
    waiting = limits.held_up(layout, is_open, waiting[1..])
  }
}

// Closes each place that the departing cars can do without, starting with the most costly.
fn close_needless(
  layout: Layout,
  spots: [Spot],
  leavers: [Place],
  limits: Limits,
  edit is_open: [Bool],
) {
  var costly = List<(Int, Place)>()
  for place, spot in spots {
    if is_open[place] and spot.toll is some(toll) and toll > 0 { costly.push((toll, place)) }
  }

  costly.sort()
  for (_, place) in reverse costly {
    is_open[place] = false
    is_open[place] = not limits.held_up(layout, is_open, leavers).is_empty()
  }
}
