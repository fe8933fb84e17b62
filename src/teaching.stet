// Turns a loop into a start, a few moves, and how many times to make them.

import ./grid { Dot, Stroke }
import ./moves { Kind, Move, kinds_of, moves_of, repeat_size }
import ./tracing { Loop }

must only panic explicitly

// One of the four corners of any dot.
pub type Quadrant = north_east | south_east | south_west | north_west

// A way to go around a dot.
pub type Direction = clockwise | anticlockwise

// Names the stroke that passes one corner of a dot, and the way that it's drawn.
pub data Start { dot: Dot, corner: Quadrant, direction: Direction }

// How to draw one loop: from `start`, make all of `moves`, and do that `times` times.
pub data LoopLesson {
  start: Start,
  moves: List<Move>,
  times: Size,

  // The whole loop, in the order taught.
  strokes: Loop,
}

fn Start.of(stroke: Stroke) -> Start {
  corner: Quadrant = match (stroke.corner().is_south, stroke.corner().is_east) {
    (false, true) => :north_east
    (true, true) => :south_east
    (true, false) => :south_west
    (false, false) => :north_west
  }

  direction: Direction = if stroke.is_clockwise() { :clockwise } else { :anticlockwise }
  Start { dot: stroke.dot, corner, direction }
}

pub fn Start.stroke(self) -> Stroke {
  clockwise = match @corner {
    :north_east => Stroke { dot: @dot, from: :north, to: :east }
    :south_east => Stroke { dot: @dot, from: :east, to: :south }
    :south_west => Stroke { dot: @dot, from: :south, to: :west }
    :north_west => Stroke { dot: @dot, from: :west, to: :north }
  }

  if @direction == :clockwise { clockwise } else { clockwise.reversed() }
}

// Teaches a loop from the beginning of the move that holds its first stroke.
pub fn teach(take traced: Loop) -> LoopLesson {
  proved require traced.size > 0

  var strokes = traced, kinds = kinds_of(strokes)
  first = first_move_begins(kinds)
  if first > 0 {
    strokes = strokes[first..] + strokes[..first]
    kinds = kinds[first..] + kinds[..first]
  }

  var moves = moves_of(kinds)
  size = repeat_size(moves)
  times = moves.size / size
  moves.truncate(size)
  LoopLesson { start: Start.of(strokes[0]), moves, times, strokes }
}

// The line is closed, so the move that holds its first stroke may begin among its last ones.
fn first_move_begins(kinds: [Kind]) -> Size {
  proved require kinds.size > 0

  last_other = kinds.find_last_where(kind => kind != kinds[0]) else return 0
  if last_other + 1 == kinds.size { 0 } else { last_other + 1 }
}
