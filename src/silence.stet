// Decides which silent drivers each departure may be made to wait for. That's settled for each one
// alone, before any routes are shared.
//
// Each place has a *level*, which is 0 unless a silent driver's car is there. Each departure has a
// *limit*, and its way may only go through places up to that level.
import ./layout { Layout, Place, exit }
import ./spots { Spot }

pub type Limits { levels: List<Size>, by_leaver: Map<Place, Size>, top: Size }

pub fn limits(layout: Layout, spots: [Spot], leavers: [Place]) -> Limits {
  levels: List<Size> = spots.map(spot => if spot.is_silent() { 1 } else { 0 })
  least = least_levels(layout, levels, 1, spots.map(spot => spot is not :immovable))
  Limits { levels, by_leaver: Map.of(leavers, car => (car, least[car] else 1)), top: 1 }
}

// Closes the places that any of `leavers` may not go through.
pub fn Limits.restrict(self, tolls: [Int?], leavers: [Place]) -> List<Int?> {
  limit = leavers.map(car => @by_leaver[car]).min() else @top
  List<Int?>.filled_by(tolls.size, at => if @levels[at] <= limit { tolls[at] } else { none })
}

// Returns those of `leavers` that have no way through the open places that's within their limit.
pub fn Limits.held_up(self, layout: Layout, is_open: [Bool], leavers: [Place]) -> List<Place> {
  least = least_levels(layout, @levels, @top, is_open)
  leavers.filter(car => not (least[car] is some(level) and level <= @by_leaver[car]))
}

// Returns the lowest limit with which a car at each place could get out through the open places.
fn least_levels(layout: Layout, levels: [Size], top: Size, is_open: [Bool]) -> List<Size?> {
  var least = List<Size?>.filled(levels.size, none), pending = List.filled(top + 1, List<Place>())
  least[exit] = 0
  pending[0].push(exit)
  for level in 0..=top {
    while pending[level].pop() is some(from) {
      for to in layout.lanes.successors(from) {
        if least[to] is not none { continue }
        least[to] = level
        if is_open[to] { pending[max(level, levels[to])].push(to) }
      }
    }
  }

  least
}
