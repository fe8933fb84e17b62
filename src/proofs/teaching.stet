// Why a loop is still the same loop when it's taught from where a move begins.

part of teaching

// The run that holds the first kind begins at `first`, or there's only one run and `first` is 0.
spec fn begins_first_move(kinds: [Kind], first: Int) -> Bool {
  0 <= first < kinds.size
    and if first == 0 {
      kinds[kinds.size - 1] != kinds[0] or every kind in kinds { kind == kinds[0] }
    } else {
      kinds[first - 1] != kinds[0] and every at in first..kinds.size { kinds[at] == kinds[0] }
    }
}

proof fn rotated_moves_are_whole(kinds: [Kind], first: Int, moves: [Move]) {
  require begins_first_move(kinds, first), are_runs(moves)
  require spelled_out(moves) == kinds[first..] + kinds[..first]
  claim moves.size > 0
  claim moves.size == 1 or moves[0].kind != moves[moves.size - 1].kind
  claim first == 0 or (moves.size > 1 and kinds.size - first < moves[0].count)

  ends_of_spelling(moves)
}

pub proof fn rotations_are_a_drawing(board: Board, loops: [Loop], traced: [Loop]) {
  require is_drawing(board, traced), loops.size == traced.size
  require every at in 0..loops.size { is_rotation(loops[at], traced[at]) }
  claim is_drawing(board, loops)

  prove every at in 0..loops.size {
    is_loop(board, loops[at])
      and loops[at].all_distinct(stroke => stroke.corner())
      and every corner: Corner { passes(loops[at], corner) == passes(traced[at], corner) }
  }
}
