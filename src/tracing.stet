// Bounces a line through a board, and finds the loops that it makes.

import ./board { Board, Mirror, partners_pair_up }
import ./grid { Corner, Stroke, corner_has_two_strokes }
import ./proofs/connection {
  corners_of, is_an_equivalence, is_closed, on_one_loop, partners_share_a_loop,
}

part proofs/tracing

must only panic explicitly

// A closed line, in drawing order. Each stroke starts where the one before it ends, and the first
// starts where the last ends.
pub type Loop = List<Stroke>

// This is the range that a UnionFind takes.
pub type LoopIndex = Int where 0 <= it < 1 << 32

// Each stroke leads on to the next, and the last leads back to the first.
pub spec fn is_loop(board: Board, strokes: [Stroke]) -> Bool {
  strokes.size > 0
    and is_path(board, strokes)
    and board.next(strokes[strokes.size - 1]) == strokes[0]
}

pub spec fn is_path(board: Board, strokes: [Stroke]) -> Bool {
  every at in 1..strokes.size { strokes[at] == board.next(strokes[at - 1]) }
}

pub spec fn passes(strokes: [Stroke], corner: Corner) -> Bool {
  any stroke in strokes { stroke.corner() == corner }
}

// These are closed loops, and between them they pass each corner of each dot exactly once.
pub spec fn is_drawing(board: Board, loops: [Loop]) -> Bool {
  (every strokes in loops {
    is_loop(board, strokes) and strokes.all_distinct(s => s.corner())
  })
    and every corner: Corner {
      board.dots.has(corner.dot) == (any strokes in loops { passes(strokes, corner) })
        and every i in 0..loops.size {
          every j in 0..i { not (passes(loops[i], corner) and passes(loops[j], corner)) }
        }
    }
}

// All of a board's loops, and the index of the one that passes each corner.
pub type Tracing { pub readonly loops: List<Loop>, pub readonly loop_at: Map<Corner, LoopIndex> }

// `loop_at` says exactly which loop passes each corner.
pub spec fn is_index(loop_at: Map<Corner, LoopIndex>, loops: [Loop]) -> Bool {
  (every _, index in loop_at { index < loops.size }) and every index, strokes in loops {
    every corner: Corner { passes(strokes, corner) == (loop_at.get(corner) == index) }
  }
}

// `loop_at` has every corner of the board, and gives two the same index when they're on one loop.
pub spec fn Tracing.labels(self, board: Board) -> Bool {
  (every corner: Corner { @loop_at.has(corner) == board.dots.has(corner.dot) })
    and every a, i in @loop_at {
      every b, j in @loop_at { (i == j) == on_one_loop(board, a, b) }
    }
}

pub spec fn begins_with(loops: [Loop], stroke: Stroke) -> Bool {
  loops.size > 0 and loops[0].size > 0 and loops[0][0] == stroke
}

// The first loop begins with `first`, if that's given. Each of the others sets off clockwise, from
// the first corner that's left in reading order.
pub fn Tracing.of(board: Board, first: Stroke? = none) -> Tracing {
  proved require if first is some(stroke) { board.dots.has(stroke.dot) }
  claim is_drawing(board, result.loops)
  claim result.labels(board)
  claim is_index(result.loop_at, result.loops)
  claim if first is some(stroke) { begins_with(result.loops, stroke) }

  var loops = List<Loop>(), loop_at = Map<Corner, LoopIndex>()
  if first is some(stroke) { add_loop(board, stroke, edit loops, edit loop_at) }
  for dot in board.dots {
    // The loops so far are whole, and pass every corner of the dots that are done.
    invariant is_traced_so_far(board, loops, loop_at)
    invariant every corner: Corner {
      if board.dots.has(corner.dot) and not _rest.has(corner.dot) { loop_at.has(corner) }
    }

    for start in dot.strokes() { add_loop(board, start, edit loops, edit loop_at) }
  }

  proof finished_tracing_is_a_drawing(board, loops, loop_at)
  proof finished_tracing_labels_loops(board, loops, loop_at)
  Tracing { loops, loop_at }
}

// Adds the loop that begins with `start`, unless it has been traced already.
fn add_loop(
  board: Board,
  start: Stroke,
  edit loops: List<Loop>,
  edit loop_at: Map<Corner, LoopIndex>,
) {
  proved require board.dots.has(start.dot), is_traced_so_far(board, loops, loop_at)
  claim is_traced_so_far(board, loops, loop_at)
  claim loop_at.has(start.corner())
  claim every corner, _ in old loop_at { loop_at.has(corner) }
  claim if (old loops).is_empty() {
    begins_with(loops, start)
  } else {
    loops.size > 0 and loops[0] == (old loops)[0]
  }

  if loop_at.has(start.corner()) { return }
  index = LoopIndex.of(loops.size) else too_many_loops()
  strokes = follow(board, start)
  for at, stroke in strokes {
    invariant every corner: Corner {
      loop_at.get(corner)
        == if passes(strokes[..at], corner) { index } else { (old loop_at).get(corner) }
    }

    loop_at[stroke.corner()] = index
  }

  proof one_more_loop(board, loops, old loop_at, strokes, loop_at)
  loops.push(strokes)
}

// This is the only panic that a call can reach, so it has a name for the claims to use.
pub fn too_many_loops() -> never { panic("memory runs out long before 2^32 loops") }

// Follows the line until it's back at `start`.
fn follow(board: Board, start: Stroke) -> Loop {
  proved require board.dots.has(start.dot)
  claim terminates
  claim is_loop(board, result) and result[0] == start
  claim result.all_distinct(stroke => stroke.corner())

  var strokes: Loop = [start]
  proof path_fits_the_board(board, strokes)  // The count below doesn't start out negative.
  loop {
    // No corner is passed twice, so the line has to close before they run out.
    invariant strokes.all_distinct(stroke => stroke.corner())
    decreases corners_of(board).size() - strokes.size

    next = board.next(strokes[strokes.size - 1])
    if next == start { return strokes }
    proof path_goes_somewhere_new(board, strokes)
    strokes.push(next)

    // The longer path still fits, so the count of corners that are left isn't negative.
    proof path_fits_the_board(board, strokes)
  }
}

// A mirror at which two different loops meet, with their indexes.
pub data Meeting { mirror: Mirror, first: LoopIndex, second: LoopIndex }

// The meeting has one of the board's mirrors, and the indexes of the loops that pass it.
pub spec fn Tracing.has_meeting(self, board: Board, meeting: Meeting) -> Bool {
  board.mirrors.get(meeting.mirror.gap) == meeting.mirror
    and @loop_at.get(meeting.mirror.strands().0.corner()) == meeting.first
    and @loop_at.get(meeting.mirror.strands().1.corner()) == meeting.second
}

// One loop passes this mirror twice.
pub spec fn Tracing.meets_itself(self, mirror: Mirror) -> Bool {
  mirror.gap.far_dot() is not none
    and @loop_at.get(mirror.strands().0.corner()) == @loop_at.get(mirror.strands().1.corner())
}

// Finds every meeting on the board that was traced, in reading order.
pub fn Tracing.meetings(self, board: Board) -> List<Meeting> {
  proved require @labels(board)
  claim every meeting in result {
    @has_meeting(board, meeting) and meeting.first != meeting.second
  }

  claim every _, mirror in board.mirrors {
    @meets_itself(mirror) or any meeting in result { meeting.mirror == mirror }
  }

  claim result.all_distinct(meeting => meeting.mirror.gap)

  var meetings = List<Meeting>()
  for _, mirror in board.mirrors {
    invariant meetings.all_distinct(meeting => meeting.mirror.gap)
    invariant every meeting in meetings { not _rest.has(meeting.mirror.gap) }
    invariant every meeting in meetings {
      @has_meeting(board, meeting) and meeting.first != meeting.second
    }

    (one, other) = mirror.strands()
    (first, second) = (@loop_of(one), @loop_of(other))
    if first != second { meetings.push(Meeting { mirror, first, second }) }
  }

  meetings
}

// The index of the loop that makes this stroke, in either direction.
pub fn Tracing.loop_of(self, stroke: Stroke) -> LoopIndex {
  proved require @loop_at.has(stroke.corner())

  @loop_at[stroke.corner()]
}
