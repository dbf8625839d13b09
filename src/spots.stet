// What can be at a place, and how much it costs to send a departing car through there.
import ./layout { max_places }

const kept_out = 1  // A car that has moved already has to wait outside for longer.

// A car that was released has to be asked to stay out after all. With a much larger toll, those of
// a full garage wouldn't fit in an Int.
const stopped = kept_out * 100

// The tolls rank plans by several things in turn. Each of these outweighs a garage full of the one
// before it.
const in_the_way = stopped * (max_places + 1)
const new_request = in_the_way * (max_places + 1)  // This keeps a plan from changing on a tie.
const disturbed = new_request * (max_places + 1)  // A car has to move that would have stayed.
const unanswered = disturbed * (max_places + 1)  // Its driver was asked, and didn't answer in time.

pub type Spot =
  | empty
  | vacated   // Its car is waiting outside to come back.
  | released  // Its car has been told that it may come back.
  | movable(Blocker)
  | immovable  // Nobody can come for this car.

// All that the planner knows of a car that could be asked to move.
pub data Blocker {
  is_leaving: Bool,       // Its own departure is in the batch.
  is_asked: Bool,         // It's in someone's request already.
  silent_since: Moment?,  // When the driver who has its keys ran out of time, if they're silent.
}

pub fn Spot.has_car(self) -> Bool { self is :movable(_) | :immovable }

pub fn Spot.toll(self) -> Int? {
  match self {
    :empty => 0
    :vacated => kept_out
    :released => stopped
    :movable(car) => car.toll()
    :immovable => none
  }
}

fn Blocker.toll(self) -> Int {
  var total = in_the_way
  if not @is_asked { total += new_request }
  if not @is_leaving { total += disturbed }
  if @silent_since is not none { total += unanswered }
  total
}

pub fn Spot.silent_since(self) -> Moment? {
  if self is :movable(car) { car.silent_since } else { none }
}

fn Spot.is_asked(self) -> Bool { self is :movable(car) and car.is_asked }

// Whether the car is in the request of a driver who hasn't answered in time.
pub fn Spot.is_unanswered(self) -> Bool { @is_asked() and @silent_since() is not none }

// Whether a car could be sent through here without asking another car to move.
pub fn Spot.needs_no_new_request(self) -> Bool { not @has_car() or @is_asked() }

// Returns the toll at each place, or none where it's closed.
pub fn open_tolls(spots: [Spot], is_open: [Bool]) -> List<Int?> {
  List<Int?>.filled_by(spots.size, place => if is_open[place] { spots[place].toll() } else { none })
}

// Returns the toll at each place, if only cars count.
pub fn car_tolls(spots: [Spot]) -> List<Int?> {
  claim are_car_tolls(spots, result)

  List<Int?>.filled_by(spots.size, place => if spots[place].has_car() {
    spots[place].toll()
  } else {
    0
  })
}

// Whether just the immovable cars close their places, and just the other cars cost anything.
pub spec fn are_car_tolls(spots: [Spot], tolls: [Int?]) -> Bool {
  tolls.size == spots.size and every place, spot in spots {
    match tolls[place] {
      none => spot is :immovable
      some(toll) => spot is not :immovable and toll >= 0 and (toll > 0) == spot.has_car()
    }
  }
}
