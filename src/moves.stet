// Turns the departures' needs into one move for each car, and hands those out as requests.
import ./cars { Car }
import ./names { Plate }
import ./needs { Need }
import ./requests { Move, Request, Requests, Task }

// Returns the moves in an order that works. A car that blocks several departures has the same turn
// in each, so its move for the first covers them all.
pub fn for_needs(needs: Map<Plate, Need>) -> Map<Plate, Move> {
  var moves = Map<Plate, Move>()
  for leaver, need in needs { add_moves(edit moves, leaver, need) }
  moves
}

fn add_moves(edit moves: Map<Plate, Move>, leaver: Plate, need: Need) {
  if need.outlook is :blocked(blockers) {
    for ahead, plate in blockers {
      if moves.has(plate) { continue }
      task: Task = if ahead == 0 { :go_first } else { :go_after(blockers[ahead - 1], ahead + 1) }
      moves[plate] = Move { plate, task, leaver, by: need.at }
    }
  }

  for plate in need.kept_out {
    if not moves.has(plate) {
      moves[plate] = Move { plate, task: :stay_out, leaver, by: need.at }
    }
  }
}

// Puts each move in the request of whoever has the keys, and ends the requests that have none left.
pub fn hand_out(edit requests: Requests, cars: Map<Plate, Car>, moves: Map<Plate, Move>) {
  for key, theirs in by_person(requests.all().keys(), cars, moves) {
    var request = requests.get(key) else Request()
    if request.moves == theirs { continue }
    request.revise(theirs)
    requests.put(key, request)
  }
}

// Returns the moves of each person who has any, and an empty list for the rest of `keys`.
fn by_person(
  keys: [Text],
  cars: Map<Plate, Car>,
  moves: Map<Plate, Move>,
) -> Map<Text, List<Move>> {
  var shares = Map.of(keys, key => (key, List<Move>()))
  for plate, move in moves {
    shares.get_or_insert(cars[plate].custody.mover().key(), []).push(move)
  }

  shares
}
