// A person's request to move. They have at most one, which lists all of the cars that they have to
// move. Each person's requests are numbered from 1.
import server/store
import ./names { Plate }

// A car whose turn is 1 can drive out now. Any other has to wait for the car that's ahead of it.
// Once it's out, it stays there for as long as departing cars have to cross its place.
pub type Task = go_first | go_after(ahead: Plate, turn: Size) | stay_out

// `leaver` is the earliest of the departures that the car is blocking, and `by` is its time.
pub data Move { plate: Plate, task: Task, leaver: Plate, by: Moment }

// This is kept after the request ends, so that someone who was offline can still be told.
pub type Request {
  pub readonly ended: Size = 0,         // How many of this person's requests are over.
  pub readonly moves: List<Move> = [],  // This is empty unless one is open.
}

pub Request is store.Row

pub type Requests = store.Table<Text, Request>  // by Person.key

pub fn Request.new() -> Request { Request {} }

pub fn Request.is_open(self) -> Bool { not @moves.is_empty() }

// Returns the earliest time of the moves that have turn 1, if there are any.
pub fn Request.first_turn(self) -> Moment? {
  claim every move in @moves {
    if move.task is :go_first { result is some(at) and at <= move.by }
  }

  claim if result is some(at) {
    any move in @moves { move.task is :go_first and move.by == at }
  }

  @moves.filter_map(move => if move.task is :go_first { move.by } else { none }).min()
}

// Whether a request that was `earlier` can have become this one. An open one never just vanishes.
pub fn Request.follows(self, earlier: Request) -> Bool {
  @ended > earlier.ended or (@ended == earlier.ended and (@is_open() or not earlier.is_open()))
}

pub fn Request.revise(edit self, take moves: List<Move>) {
  claim @moves == old moves
  claim every earlier: Request {
    if (old self).follows(earlier) { @follows(earlier) }
  }

  // For as long as there's something to move, it's the same request, and then it's over.
  claim if not @moves.is_empty() { @ended == old @ended }
  claim if @moves.is_empty() and not (old @moves).is_empty() { @ended == old @ended + 1 }

  if @is_open() and moves.is_empty() { @ended += 1 }
  @moves = moves
}

pub type Notice =
  | ask(number: Int)      // There's a new request.
  | update(number: Int)   // Its moves have changed.
  | release(number: Int)  // It's over, and so is every earlier one.

// Returns what to tell a client that last heard of `sent`, however many changes ago that was.
pub fn notices(sent: Request, latest: Request) -> List<Notice> {
  // Someone who was asked is released, unless that request is still open.
  claim if latest.follows(sent) and sent.is_open() {
    (latest.is_open() and latest.ended == sent.ended)
      or (result.first() is some(:release(number)) and number > sent.ended)
  }

  // They aren't released from a request that's still open.
  claim every notice in result {
    if notice is :release(number) { number <= latest.ended }
  }

  // They hear of each open request just once, and by its own number.
  claim every notice in result {
    if notice is :ask(number) | :update(number) { number == latest.ended + 1 }
  }

  claim result.count(notice => notice is :ask(_))
    == if latest.is_open() and not (sent.is_open() and sent.ended == latest.ended) { 1 } else { 0 }

  var found = List<Notice>()
  is_same_number = latest.ended == sent.ended
  if not is_same_number { found.push(:release(latest.ended)) }
  if latest.is_open() {
    if not (is_same_number and sent.is_open()) {
      found.push(:ask(latest.ended + 1))
    } else if latest.moves != sent.moves {
      found.push(:update(latest.ended + 1))
    }
  }

  found
}
