// Turns a loop into a start, a few moves, and how many times to make them.

import ./board { Board }
import ./grid { Corner, Dot, Stroke }
import ./moves {
  Kind, Move, are_runs, ends_of_spelling, has_no_repeat_under, kinds_of, lead_around, moves_of,
  repeat_size, repeated, spelled_out,
}
import ./tracing { Loop, is_drawing, is_loop, passes }

part proofs/teaching

must only panic explicitly

// One of the four corners of any dot.
pub type Quadrant = north_east | south_east | south_west | north_west

// A way to go around a dot.
pub type Direction = clockwise | anticlockwise

// Names the stroke that passes one corner of a dot, and the way that it's drawn.
pub data Start { dot: Dot, corner: Quadrant, direction: Direction }

// How to draw one loop: from `start`, make all of `moves`, and do that `times` times.
pub data LoopLesson {
  start: Start,
  moves: List<Move>,
  times: Size,

  // The whole loop, in the order taught.
  strokes: Loop,
}

// What a start means, in plain coordinates. The middle of the stroke is toward that corner of the
// dot. Going clockwise, the stroke heads a right turn from there.
pub spec fn Start.names(self, stroke: Stroke) -> Bool {
  x = if @corner is :north_east | :south_east { 1 } else { -1 }
  y = if @corner is :south_east | :south_west { 1 } else { -1 }
  (from, to) = (stroke.dot.middle_of(stroke.from), stroke.dot.middle_of(stroke.to))
  (from.0 + to.0, from.1 + to.1) == (4 * @dot.column + x, 4 * @dot.row + y)
    and stroke.heading() == if @direction == :clockwise { (-y, x) } else { (y, -x) }
}

// A start leaves her no choice.
pub proof fn start_names_one_stroke(start: Start, a: Stroke, b: Stroke) {
  claim if start.names(a) and start.names(b) { a == b }
}

pub spec fn LoopLesson.all_moves(self) -> [Move] { repeated(@moves, @times) }

// The start, moves and times alone give each of the strokes, and lead back to the start.
pub spec fn LoopLesson.draws_its_strokes(self) -> Bool {
  @strokes.size > 0
    and @start.names(@strokes[0])
    and lead_around(spelled_out(@all_moves()), @strokes)
}

// No run is split between two moves, even where the moves repeat or the loop closes.
pub spec fn LoopLesson.has_whole_moves(self) -> Bool {
  all = @all_moves()
  are_runs(all) and (all.size <= 1 or all[0].kind != all[all.size - 1].kind)
}

// The first move holds this stroke. If that's the only move, it begins with it.
pub spec fn LoopLesson.opens_with(self, stroke: Stroke) -> Bool {
  all = @all_moves()
  all.size > 0 and any at, made in @strokes {
    made == stroke and at < all[0].count and (at == 0 or all.size > 1)
  }
}

// These are the same strokes in the same order, though they may start at another.
pub spec fn is_rotation(strokes: [Stroke], traced: [Stroke]) -> Bool {
  any first in 0..traced.size { strokes == traced[first..] + traced[..first] }
}

fn Start.of(stroke: Stroke) -> Start {
  claim result.names(stroke)

  corner: Quadrant = match (stroke.corner().is_south, stroke.corner().is_east) {
    (false, true) => :north_east
    (true, true) => :south_east
    (true, false) => :south_west
    (false, false) => :north_west
  }

  direction: Direction = if stroke.is_clockwise() { :clockwise } else { :anticlockwise }
  Start { dot: stroke.dot, corner, direction }
}

pub fn Start.stroke(self) -> Stroke {
  claim @names(result) and result.dot == @dot

  clockwise = match @corner {
    :north_east => Stroke { dot: @dot, from: :north, to: :east }
    :south_east => Stroke { dot: @dot, from: :east, to: :south }
    :south_west => Stroke { dot: @dot, from: :south, to: :west }
    :north_west => Stroke { dot: @dot, from: :west, to: :north }
  }

  if @direction == :clockwise { clockwise } else { clockwise.reversed() }
}

// Teaches a loop from the beginning of the move that holds its first stroke.
pub fn teach(traced: [Stroke]) -> LoopLesson {
  proved require traced.size > 0, lead_around(kinds_of(traced), traced)
  claim is_rotation(result.strokes, traced)
  claim result.opens_with(traced[0])
  claim result.draws_its_strokes()
  claim result.has_whole_moves()
  claim has_no_repeat_under(result.all_moves(), result.moves.size)

  var kinds = kinds_of(traced)
  spec traced_kinds = kinds
  first = first_move_begins(kinds)
  strokes = traced[first..] + traced[..first]
  if first > 0 { kinds = kinds[first..] + kinds[..first] }

  var moves = moves_of(kinds)
  proof rotated_moves_are_whole(traced_kinds, first, moves)
  size = repeat_size(moves)
  times = moves.size / size
  moves.truncate(size)
  LoopLesson { start: Start.of(strokes[0]), moves, times, strokes }
}

// The line is closed, so the move that holds its first stroke may begin among its last ones.
fn first_move_begins(kinds: [Kind]) -> Size {
  proved require kinds.size > 0
  claim begins_first_move(kinds, result)

  last_other = kinds.find_last_where(kind => kind != kinds[0]) else return 0
  if last_other + 1 == kinds.size { 0 } else { last_other + 1 }
}
