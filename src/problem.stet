// What the planner is given. Its answer is a *plan*, which says of each place whether it's open for
// departing cars to drive through. A car at an open place has to move.
import ./layout { Layout, Place }
import ./search { reachable }
import ./silence { Limits }
import ./spots { Spot }

// It only borrows its parts, so it's cheap to pose again with other spots or leavers.
pub data Problem {
  layout: read Layout,
  spots: [Spot],     // What's at each place.
  leavers: [Place],  // Where the departing cars are, with the earliest first.
  limits: read Limits,
}

// Returns the leavers that have no empty way out.
pub fn Problem.blocked(self) -> List<Place> {
  is_clear = reachable(@layout, @spots.map(spot => not spot.has_car()))
  @leavers.filter(car => not is_clear[car])
}

// Returns the leavers that have no way through the open places that's within their limit.
pub fn Problem.held_up(self, is_open: [Bool]) -> List<Place> {
  @limits.held_up(@layout, is_open, @leavers)
}

// Returns the next place on the way from each place to the exit, through the open places.
pub fn Problem.ways_through(self, is_open: [Bool]) -> List<Place?> {
  @limits.toward_exit(@layout, spots.open_tolls(@spots, is_open))
}

// Returns `kept` unless the other plan costs less.
pub fn Problem.better(self, take kept: List<Bool>, take other: List<Bool>) -> List<Bool> {
  if @total_toll(other) < @total_toll(kept) { other } else { kept }
}

fn Problem.total_toll(self, is_open: [Bool]) -> Int {
  var total = 0
  for place, spot in @spots {
    if is_open[place] {
      total += spot.toll() else panic("an immovable car's place is never opened")
    }
  }

  total
}
