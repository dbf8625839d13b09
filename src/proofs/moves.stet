// Why a car's first move covers every departure that it blocks.
part of moves

spec fn has_moves(moves: Map<Plate, Move>, need: Need) -> Bool {
  (every plate in blockers_in(need.outlook) { moves.has(plate) })
    and every plate in need.kept_out { moves.has(plate) }
}

// Whether the only change is that moves have been added for this departure.
spec fn adds_for(
  before: Map<Plate, Move>,
  after: Map<Plate, Move>,
  leaver: Plate,
  need: Need,
) -> Bool {
  (every plate, _ in before { after.has(plate) }) and every plate, move in after {
    before.get(plate) == move
      or (move.plate == plate and move.leaver == leaver and serves(move, need))
  }
}

proof fn first_move_covers_all(moves: Map<Plate, Move>, needs: Map<Plate, Need>, need: Need) {
  require all_agree(needs), are_apart(needs), are_needed(moves, needs), has_moves(moves, need)
  require any _, one in needs { identical(one, need) }
  claim covers(moves, blockers_in(need.outlook))
}
