// Bounces a line through a board, and finds the loops that it makes.

import ./board { Board, Mirror }
import ./grid { Corner, Stroke }

must only panic explicitly

// A closed line, in drawing order. Each stroke starts where the one before it ends, and the first
// starts where the last ends.
pub type Loop = List<Stroke>

// This is the range that a UnionFind takes.
pub type LoopIndex = Int where 0 <= it < 1 << 32

// All of a board's loops, and the index of the one that passes each corner.
pub type Tracing { pub readonly loops: List<Loop>, pub readonly loop_at: Map<Corner, LoopIndex> }

pub fn Tracing.of(board: Board) -> Tracing {
  var loops = List<Loop>(), loop_at = Map<Corner, LoopIndex>()
  for dot in board.dots {
    for start in dot.strokes() {
      if loop_at.has(start.corner()) { continue }
      index = LoopIndex.of(loops.size) else panic("memory runs out long before 2^32 loops")
      loops.push(follow(board, start, index, edit loop_at))
    }
  }

  Tracing { loops, loop_at }
}

// Follows the line until it's back at `start`, and marks each corner that it passes with `index`.
fn follow(
  board: Board,
  start: Stroke,
  index: LoopIndex,
  edit loop_at: Map<Corner, LoopIndex>,
) -> Loop {
  var strokes = List<Stroke>(), stroke = start
  loop {
    strokes.push(stroke)
    loop_at[stroke.corner()] = index
    stroke = board.next(stroke)
    if stroke == start { return strokes }
  }
}

// A mirror at which two different loops meet, with their indexes.
pub data Meeting { mirror: Mirror, first: LoopIndex, second: LoopIndex }

// Finds every meeting on the board that was traced, in reading order.
pub fn Tracing.meetings(self, board: Board) -> List<Meeting> {
  var meetings = List<Meeting>()
  for _, mirror in board.mirrors {
    (one, other) = mirror.strands()
    (first, second) = (@loop_of(one), @loop_of(other))
    if first != second { meetings.push(Meeting { mirror, first, second }) }
  }

  meetings
}

fn Tracing.loop_of(self, stroke: Stroke) -> LoopIndex {
  @loop_at.get(stroke.corner()) else panic("every corner of the board was traced")
}
