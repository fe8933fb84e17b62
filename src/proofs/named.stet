// Why her flips and the rest make one list that keeps the rules.

part of joining

// The flips lead from `start` to `board` within the rules, and wherever two loops still meet, the
// mirror is as it was. So no later flip can undo one of these.
pub spec fn is_partly_joined(start: Board, flips: [Flip], board: Board) -> Bool {
  identical(board, after(start, flips))
    and board.keeps_pins_of(start)
    and start.keeps_pins_of(board)
    and each_joins_two_loops(start, flips)
    and (every flip in flips { is_allowed(start, flip) })
    and every gap: Gap {
      if loops_meet_at(board, gap) { board.mirrors.get(gap) == start.mirrors.get(gap) }
    }
}

// So a list can't be rescued by the gaps that come after its first fault.
proof fn first_gaps_can_be_flipped(board: Board, named: [Gap], count: Int) {
  require 0 <= count <= named.size
  claim if can_be_flipped(board, named) { can_be_flipped(board, named[..count]) }

  if count < named.size {
    first_gaps_can_be_flipped(board, named[..named.size - 1], count)
  }
}

proof fn loops_meet_only_at_unflipped_mirrors(
  start: Board,
  tracing: Tracing,
  board: Board,
  joined: UnionFind,
) {
  require tracing.labels(start), identical(board.dots, start.dots)
  require tracks_loops(joined, tracing, board)
  require flipped_only_where_joined(joined, tracing, start, board)
  claim every gap: Gap {
    if loops_meet_at(board, gap) { board.mirrors.get(gap) == start.mirrors.get(gap) }
  } by {
    if start.mirrors.get(gap) is some(mirror) and board.mirrors.get(gap) is some(now) {
      (one, two) = mirror.strands()
      (first, second) = (tracing.loop_at[one.corner()], tracing.loop_at[two.corner()])
      prove tracing.has_meeting(start, Meeting { mirror, first, second })
      strands_cover_their_gap(start, mirror, now.strands().1)
      prove is_end(start, one, two, now.strands().1)
      partners_share_a_loop(start, one)
      partners_share_a_loop(start, two)
      prove tracing.loop_at.get(now.strands().1.corner()) is some(index)
        and (index == first or index == second)
    }
  }
}

proof fn flips_add_up(board: Board, first: [Flip], then: [Flip]) {
  claim identical(after(board, first + then), after(after(board, first), then))
  claim if each_joins_two_loops(board, first) and each_joins_two_loops(after(board, first), then) {
    each_joins_two_loops(board, first + then)
  }

  if then.size > 0 { flips_add_up(board, first, then[..then.size - 1]) }
}

// What `join_loops` guarantees of the board that her flips left is true of her design too.
pub proof fn joining_carries_on(
  start: Board,
  hers: [Flip],
  midway: Board,
  rest: [Flip],
  board: Board,
) {
  require is_partly_joined(start, hers, midway)
  require identical(board, after(midway, rest)), each_joins_two_loops(midway, rest)
  require every flip in rest { is_allowed(midway, flip) and loops_meet_at(midway, flip.gap) }
  require is_fully_joined(midway, board), board.keeps_pins_of(midway)
  claim identical(board, after(start, hers + rest)) and each_joins_two_loops(start, hers + rest)
  claim every flip in hers + rest { is_allowed(start, flip) }
  claim is_fully_joined(start, board) and board.keeps_pins_of(start)

  flips_add_up(start, hers, rest)
  prove every other: Board {
    if other.keeps_pins_of(start) { other.keeps_pins_of(midway) }
  }
}
