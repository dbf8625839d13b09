// What can be at a place, and how much it costs to send a departing car through there.
import ./layout { max_places }

// The tolls rank plans by several things in turn. Each of these outweighs a garage full of the one
// before it.
const in_the_way = 1
const disturbed = in_the_way * (max_places + 1)  // A car has to move that would have stayed.

pub table Spot | has_car: Bool | toll: Int? {
  empty        | false         | 0
  leaving      | true          | in_the_way  // The car is in this batch, so it's going anyway.
  parked       | true          | in_the_way + disturbed
  immovable    | true          | none  // Nobody can come for this car.
}
