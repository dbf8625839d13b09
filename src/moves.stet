// Turns the departures' needs into one move for each car, and hands those out as requests.
part proofs/moves

import ./cars { Car }
import ./names { Plate }
import ./needs { Need, all_agree }
import ./promises { blockers_in, has_no_repeats, is_turn, moves_in, requests_end_when_empty }
import ./requests { Move, Request, Requests, Task }

// Whether each car on the list has a move that gives its turn there.
spec fn covers(moves: Map<Plate, Move>, blockers: [Plate]) -> Bool {
  every turn, plate in blockers {
    moves.get(plate) is some(move) and is_turn(move.task, blockers, turn)
  }
}

// Whether the departure with this need calls for the move.
pub spec fn serves(move: Move, need: Need) -> Bool {
  blockers = blockers_in(need.outlook)
  move.by == need.at
    and if move.task is :stay_out {
      need.kept_out.has(move.plate)
    } else {
      any turn, plate in blockers { plate == move.plate and is_turn(move.task, blockers, turn) }
    }
}

spec fn are_needed(moves: Map<Plate, Move>, needs: Map<Plate, Need>) -> Bool {
  every plate, move in moves {
    move.plate == plate and needs.get(move.leaver) is some(need) and serves(move, need)
  }
}

// Whether these are the moves that the departures need, and no others.
pub spec fn meet(moves: Map<Plate, Move>, needs: Map<Plate, Need>) -> Bool {
  are_needed(moves, needs) and every _, need in needs {
    covers(moves, blockers_in(need.outlook)) and every plate in need.kept_out { moves.has(plate) }
  }
}

// Whether no car is both in the way and outside.
pub spec fn are_apart(needs: Map<Plate, Need>) -> Bool {
  every _, one in needs {
    every _, other in needs {
      every plate in one.kept_out { not blockers_in(other.outlook).has(plate) }
    }
  }
}

// Returns the moves in an order that works. A car that blocks several departures has the same turn
// in each, so its move for the first covers them all.
pub fn for_needs(needs: Map<Plate, Need>) -> Map<Plate, Move> {
  proved require all_agree(needs) and are_apart(needs)
  claim meet(result, needs)

  var moves = Map<Plate, Move>()
  for leaver, need in needs {
    invariant are_needed(moves, needs)
    invariant every done, met in needs { _rest.has(done) or has_moves(moves, met) }

    add_moves(edit moves, leaver, need)
  }

  prove every _, need in needs { covers(moves, blockers_in(need.outlook)) } by {
    first_move_covers_all(moves, needs, need)
  }

  moves
}

fn add_moves(edit moves: Map<Plate, Move>, leaver: Plate, need: Need) {
  claim has_moves(moves, need) and adds_for(old moves, moves, leaver, need)

  if need.outlook is :blocked(blockers) {
    for ahead, plate in blockers {
      if moves.has(plate) { continue }
      task: Task = if ahead == 0 { :go_first } else { :go_after(blockers[ahead - 1], ahead + 1) }
      moves[plate] = Move { plate, task, leaver, by: need.at }
    }
  }

  for plate in need.kept_out {
    if not moves.has(plate) {
      moves[plate] = Move { plate, task: :stay_out, leaver, by: need.at }
    }
  }
}

pub spec fn mover_key(cars: Map<Plate, Car>, plate: Plate) -> Text? {
  if cars.get(plate) is some(car) { car.custody.mover().key() } else { none }
}

// Whether `share` has just the moves for the person with this key, once each.
pub spec fn is_share(
  share: [Move],
  key: Text,
  cars: Map<Plate, Car>,
  moves: Map<Plate, Move>,
) -> Bool {
  has_no_repeats(share)
    and (every move in share {
      moves.get(move.plate) == move and mover_key(cars, move.plate) == key
    })
    and every plate, move in moves {
      if mover_key(cars, plate) == key { share.has(move) }
    }
}

// Puts each move in the request of whoever has the keys, and ends the requests that have none left.
pub fn hand_out(edit requests: Requests, cars: Map<Plate, Car>, moves: Map<Plate, Move>) {
  proved require every plate, move in moves { move.plate == plate }
  claim every key: Text {
    is_share(moves_in(requests.contents(), key), key, cars, moves)
  }

  claim requests_end_when_empty((old requests).contents(), requests.contents())

  shares = by_person(requests.all().keys(), cars, moves)
  for key, theirs in shares {
    invariant requests_end_when_empty((old requests).contents(), requests.contents())
    invariant every other: Text {
      if shares.get(other) is some(share) and not _rest.has(other) {
        moves_in(requests.contents(), other) == share
      } else {
        identical(requests.row(other), (old requests).row(other))
      }
    }

    var request = requests.get(key) else Request()
    if request.moves == theirs { continue }
    request.revise(theirs)
    requests.put(key, request)
  }
}

// Returns the moves of each person who has any, and an empty list for the rest of `keys`.
fn by_person(
  keys: [Text],
  cars: Map<Plate, Car>,
  moves: Map<Plate, Move>,
) -> Map<Text, List<Move>> {
  proved require every plate, move in moves { move.plate == plate }
  claim every key in keys { result.has(key) }
  claim every plate, _ in moves { mover_key(cars, plate) is some(key) and result.has(key) }
  claim every key, share in result { is_share(share, key, cars, moves) }

  var shares = Map.of(keys, key => (key, List<Move>()))
  for plate, move in moves {
    invariant every key in keys { shares.has(key) }
    invariant every key, share in shares {
      has_no_repeats(share) and every given in share {
        not _rest.has(given.plate)
          and moves.get(given.plate) == given
          and mover_key(cars, given.plate) == key
      }
    }

    invariant every done, given in moves {
      _rest.has(done)
        or (mover_key(cars, done) is some(key)
          and shares.get(key) is some(share)
          and share.has(given))
    }

    shares.get_or_insert(cars[plate].custody.mover().key(), []).push(move)
  }

  shares
}
