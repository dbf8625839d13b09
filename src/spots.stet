// What can be at a place, and how much it costs to send a departing car through there.

pub table Spot | has_car: Bool | toll: Int? {
  empty        | false         | 0
  parked       | true          | 1
  immovable    | true          | none  // Nobody can come for this car.
}
