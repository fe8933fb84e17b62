// Why her flips and the rest make one list that keeps the rules.

part of joining

// So a list can't be rescued by the gaps that come after its first fault.
proof fn first_gaps_can_be_flipped(board: Board, named: [Gap], count: Int) {
  require 0 <= count <= named.size
  claim if can_be_flipped(board, named) { can_be_flipped(board, named[..count]) }

  if count < named.size {
    first_gaps_can_be_flipped(board, named[..named.size - 1], count)
  }
}

proof fn flips_add_up(board: Board, first: [Flip], then: [Flip]) {
  claim identical(after(board, first + then), after(after(board, first), then))
  claim if each_joins_two_loops(board, first) and each_joins_two_loops(after(board, first), then) {
    each_joins_two_loops(board, first + then)
  }

  if then.size > 0 { flips_add_up(board, first, then[..then.size - 1]) }
}

// What `join_loops` guarantees of the board that her flips left is true of her design too.
pub proof fn joining_carries_on(
  start: Board,
  hers: [Flip],
  midway: Board,
  rest: [Flip],
  board: Board,
) {
  require is_partly_joined(start, hers, midway), is_partly_joined(midway, rest, board)
  require is_fully_joined(midway, board)
  claim identical(board, after(start, hers + rest)) and each_joins_two_loops(start, hers + rest)
  claim every flip in hers + rest { is_allowed(start, flip) }
  claim is_fully_joined(start, board) and board.keeps_pins_of(start)

  flips_add_up(start, hers, rest)
  prove every other: Board {
    if other.keeps_pins_of(start) { other.keeps_pins_of(midway) }
  }
}
