// Why the moves spell out the line, and why no repeat is shorter.

part of moves

pub proof fn kinds_lead_around_a_loop(board: Board, strokes: List<Stroke>) {
  require is_loop(board, strokes)
  claim lead_around(kinds_of(strokes), strokes)

  prove every stroke in strokes {
    leads_to(stroke, kind_of(stroke, board.next(stroke)), board.next(stroke))
  }
}

proof fn run_is_all_one_kind(kind: Kind, count: Int) {
  require count >= 0
  claim repeated([kind], count).size == count
  claim every each in repeated([kind], count) { each == kind }
}

// The kinds begin with all of the first move's, and end with the last move's.
pub proof fn ends_of_spelling(moves: [Move]) {
  require moves.size > 0, are_runs(moves)

  spec kinds = spelled_out(moves)
  claim kinds.size >= moves[0].count and kinds[kinds.size - 1] == moves[moves.size - 1].kind
  claim every at in 0..moves[0].count { kinds[at] == moves[0].kind }
  claim if moves.size == 1 {
    kinds.size == moves[0].count
  } else {
    kinds.size > moves[0].count and kinds[moves[0].count] != moves[0].kind
  }

  run_is_all_one_kind(moves[moves.size - 1].kind, moves[moves.size - 1].count)
  if moves.size > 1 { ends_of_spelling(moves[..moves.size - 1]) }
}

// Each move is the same as the one that's `size` before it.
spec fn has_period(moves: [Move], size: Int) -> Bool {
  0 <= size <= moves.size and moves[size..] == moves[..moves.size - size]
}

proof fn multiple_is_a_period(moves: [Move], size: Int, times: Int) {
  require has_period(moves, size), times > 0, size * times <= moves.size
  claim has_period(moves, size * times)

  if times > 1 { multiple_is_a_period(moves, size, times - 1) }
}

proof fn multiples_are_periods(moves: [Move], size: Int) {
  require size > 0
  claim every longer in 1..moves.size {
    if has_period(moves, size) and longer % size == 0 { has_period(moves, longer) }
  } by {
    if has_period(moves, size) and longer % size == 0 {
      multiple_is_a_period(moves, size, longer / size)
    }
  }
}

proof fn period_is_a_repeat(moves: [Move], size: Int, times: Int) {
  require has_period(moves, size), times > 0, size * times == moves.size
  decreases times
  claim repeated(moves[..size], times) == moves

  if times > 1 {
    earlier = moves[..moves.size - size]
    period_is_a_repeat(earlier, size, times - 1)
  }
}

proof fn one_more_time_in_front(moves: [Move], times: Int) {
  require times > 0
  claim repeated(moves, times) == moves + repeated(moves, times - 1)
  claim repeated(moves, times).size == moves.size * times

  if times > 1 { one_more_time_in_front(moves, times - 1) }
}

proof fn repeat_is_a_period(moves: [Move], other: [Move], times: Int) {
  require moves.size > 0, repeated(other, times) == moves
  claim other.size > 0 and moves.size % other.size == 0 and has_period(moves, other.size)

  one_more_time_in_front(other, times)
}

proof fn shortest_period_is_shortest_repeat(moves: [Move], size: Int) {
  require moves.size > 0
  require every other in 1..size { moves.size % other != 0 or not has_period(moves, other) }
  claim has_no_repeat_under(moves, size)

  prove every other: List<Move> {
    every times: Int { other.size >= size or repeated(other, times) != moves }
  } by {
    if repeated(other, times) == moves { repeat_is_a_period(moves, other, times) }
  }
}
