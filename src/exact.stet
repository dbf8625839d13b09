// Finds the cheapest plan of all, by Dreyfus and Wagner's method for the Steiner tree problem. A
// *group* is a set of the departing cars, with a bit for each.
import ./layout { Place, exit }
import ./problem { Problem }
import ./search

pub const max_leavers = 8  // The time triples with each one.

// For each place, the least that it costs to bring all of one group's cars there, and the place
// that they'd all come from. That's none where they start or meet.
data Gathering { costs: List<Int?>, previous: List<Place?> }

pub fn plan(problem: Problem) -> List<Bool> {
  tolls = problem.spots.map(spot => spot.toll())
  var is_open = tolls.map(toll => toll == 0)
  if problem.leavers.is_empty() { return is_open }

  everyone = (1 << problem.leavers.size) - 1
  var gatherings: List<Gathering> = [Gathering { costs: [], previous: [] }]  // for the empty group
  for group in 1..=everyone {
    var costs = meeting_costs(gatherings, group, tolls.size)
    var members = List<Place>()
    for bit, car in problem.leavers {
      if group & (1 << bit) != 0 { members.push(car) }
    }

    if members is [car] {
      // A car doesn't pay to drive out of its own place.
      costs[car] = 0
      for neighbor in problem.layout.lanes.successors(car) { costs[neighbor] = 0 }
    }

    previous = search.spread(problem.layout, problem.limits.restrict(tolls, members), edit costs)
    gatherings.push(Gathering { costs, previous })
  }

  retrace(gatherings, everyone, exit, edit is_open)
  is_open
}

// Returns one part of each way to split a group in two.
fn splits(group: Int) -> List<Int> {
  var parts = List<Int>(), part = (group - 1) & group
  while part > group - part {
    parts.push(part)
    part = (part - 1) & group
  }

  parts
}

// Returns the least that it costs for two parts of a group to meet at each place.
fn meeting_costs(gatherings: [Gathering], group: Int, place_count: Size) -> List<Int?> {
  var costs = List<Int?>.filled(place_count, none)
  for part in splits(group) {
    for place, edit best in costs {
      cost = meeting_cost(gatherings, group, part, place) else continue
      if best is some(known) and known <= cost { continue }
      best = cost
    }
  }

  costs
}

fn meeting_cost(gatherings: [Gathering], group: Int, part: Int, place: Place) -> Int? {
  (try gatherings[part].costs[place]) + (try gatherings[group - part].costs[place])
}

// Opens the places that a group's cars drive through on their way to `destination`.
// allow(may-not-terminate): each call is for a smaller group.
fn retrace(gatherings: [Gathering], group: Int, destination: Place, edit is_open: [Bool]) {
  gathering = gatherings[group]
  var place = destination
  while gathering.previous[place] is some(from) {
    is_open[from] = true
    place = from
  }

  cost = gathering.costs[place]
  part = splits(group).first_where(it => meeting_cost(gatherings, group, it, place) == cost)
    else return  // The group is one car, which starts here.
  retrace(gatherings, part, place, edit is_open)
  retrace(gatherings, group - part, place, edit is_open)
}
