// What the blocking pins are, and why they're the mirrors at which two of the finished loops meet.
// Nothing here runs.

import ../board { Board, Setting }
import ../grid { Corner, Gap, Stroke }
import ../joining { drawn_loops_are_apart, is_fully_joined }
import ../tracing { Loop, is_drawing }
import ./connection { corners_of, is_an_equivalence, is_closed, loops_meet_at, on_one_loop }
import ./splicing { flip_joins_two_loops, joins_two_loops, setting_relinks_only_its_gap }

// There's a mirror in this gap, and either of its other settings would join two loops.
pub spec fn would_join_two_loops(board: Board, gap: Gap) -> Bool {
  mirror = board.mirrors.get(gap) else return false
  every setting: Setting {
    if setting != mirror.setting {
      joins_two_loops(board, board.with_setting(gap, setting), gap)
    }
  }
}

// While the mirrors in these gaps stay as they are, no setting of all the rest, pinned or not, has
// a loop with a stroke from two of `loops`.
pub spec fn keep_apart(board: Board, gaps: [Gap], loops: [Loop]) -> Bool {
  every other: Board {
    every i in 0..loops.size {
      every j in 0..i {
        every a in loops[i] {
          every b in loops[j] {
            not (agrees_at(other, board, gaps) and on_one_loop(other, a.corner(), b.corner()))
          }
        }
      }
    }
  }
}

spec fn agrees_at(other: Board, board: Board, gaps: [Gap]) -> Bool {
  identical(other.dots, board.dots) and every gap in gaps {
    other.mirrors.get(gap)?.setting == board.mirrors.get(gap)?.setting
  }
}

// These are just the gaps at which two different loops meet.
pub spec fn are_where_loops_meet(board: Board, gaps: [Gap]) -> Bool {
  every gap: Gap { gaps.has(gap) == loops_meet_at(board, gap) }
}

pub proof fn loops_meet_only_at_blocking_pins(
  start: Board,
  board: Board,
  gaps: [Gap],
  loops: [Loop],
) {
  require is_fully_joined(start, board), board.keeps_pins_of(start)
  require are_where_loops_meet(board, gaps), is_drawing(board, loops)
  claim every gap in gaps { start.mirrors.get(gap) is some(mirror) and mirror.is_pinned } by {
    only_a_pin_is_left_between_loops(start, board, gap)
  }

  claim every gap: Gap { gaps.has(gap) == would_join_two_loops(board, gap) } by {
    flip_joins_just_where_loops_meet(board, gap)
  }

  claim keep_apart(board, gaps, loops)

  prove every other: Board {
    every i in 0..loops.size {
      every j in 0..i {
        every a in loops[i] {
          every b in loops[j] {
            not (agrees_at(other, board, gaps) and on_one_loop(other, a.corner(), b.corner()))
          }
        }
      }
    }
  } by {
    drawn_loops_are_apart(board, loops, i, j, a, b)
    if agrees_at(other, board, gaps) {
      other_joins_nothing(board, gaps, other, a.corner(), b.corner())
    }
  }
}

proof fn flip_joins_just_where_loops_meet(board: Board, gap: Gap) {
  claim would_join_two_loops(board, gap) == loops_meet_at(board, gap)

  if board.mirrors.get(gap) is some(mirror) and loops_meet_at(board, gap) {
    prove every setting: Setting {
      if setting != mirror.setting {
        joins_two_loops(board, board.with_setting(gap, setting), gap)
      }
    } by {
      flip_joins_two_loops(board, board.with_setting(gap, setting), mirror)
    }
  }
}

// If the mirror weren't pinned, flipping it would be a way to join more than was joined.
proof fn only_a_pin_is_left_between_loops(start: Board, board: Board, gap: Gap) {
  require is_fully_joined(start, board), board.keeps_pins_of(start), loops_meet_at(board, gap)
  claim start.mirrors.get(gap) is some(mirror) and mirror.is_pinned

  mirror = board.mirrors[gap]
  (one, other) = mirror.strands()
  flipped = board.with_setting(gap, mirror.setting.flipped())
  flip_joins_two_loops(board, flipped, mirror)
  is_an_equivalence(board)
  prove board.dots.has(one.dot) and board.dots.has(other.dot)
  prove not flipped.keeps_pins_of(start)
}

// Where a loop only meets itself, any setting links strokes that are on that loop already.
proof fn other_stays_on_the_loop(board: Board, gaps: [Gap], other: Board, stroke: Stroke) {
  require are_where_loops_meet(board, gaps), agrees_at(other, board, gaps)
  claim on_one_loop(board, stroke.corner(), other.partner(stroke).corner())

  setting_relinks_only_its_gap(board, other, stroke)
}

proof fn other_joins_nothing(board: Board, gaps: [Gap], other: Board, a: Corner, b: Corner) {
  require are_where_loops_meet(board, gaps), agrees_at(other, board, gaps), board.dots.has(a.dot)
  claim if on_one_loop(other, a, b) { on_one_loop(board, a, b) }

  whole = corners_of(board).filter(corner => on_one_loop(board, a, corner))
  prove every s: Stroke {
    whole.has(s.corner()) == whole.has(other.partner(s).corner())
  } by {
    other_stays_on_the_loop(board, gaps, other, s)
  }

  // So a's loop on `other` stays within its loop on `board`.
  prove is_closed(other, whole) and whole.has(a)
}
