// Turns a grid of dots and mirrors into one unbroken kolam line.
//
// The claims on the exports are what it promises. src/proofs/README.md is a guide to their proofs.

import ./src/board { Board, Design, Problem, is_first_fault_of_design }
import ./src/grid { Corner, Dot, Gap, Stroke }
import ./src/joining {
  Flip, after, can_be_flipped, flips_at, is_first_fault_of_list, joining_carries_on,
  cannot_be_joined, each_joins_two_loops, flip_named, is_allowed, join_loops, needs_standing_up,
  remaining_loops_cannot_be_joined,
}
import ./src/moves { has_no_repeat_under, kinds_lead_around_a_loop, kinds_of, lead_around }
import ./src/proofs/blocking {
  are_where_loops_meet, keep_apart, loops_meet_only_at_blocking_pins, would_join_two_loops,
}
import ./src/proofs/enclosing { drawing_goes_around_its_dots, goes_around }
import ./src/teaching { LoopLesson, Start, is_rotation, rotations_are_a_drawing, teach }
import ./src/tracing { Loop, Tracing, is_drawing, too_many_loops }

must only panic explicitly

// What a design becomes.
pub data Kolam {
  // The mirrors that were flipped. Each joins two loops, once those before it have been made.
  flips: List<Flip>,

  // What to draw after all the flips.
  line: Line,
}

pub type Line =
  // A single loop that goes around every dot.
  | one(Loop)
  // The loops that no setting of the unpinned mirrors could join. There are at least two.
  // Unpinning any one of `blocking_pins` would let two of them join. If that's empty, the dots are
  // in separate islands.
  | apart(loops: List<Loop>, blocking_pins: List<Gap>)

spec fn Line.loops(self) -> [Loop] {
  match self {
    :one(strokes) => [strokes]
    :apart(loops: left, ..) => left
  }
}

// Flips unpinned mirrors until the design is one loop, or as few loops as it can be.
export fn join(design: Design) -> Kolam fails Problem {
  claim terminates
  claim never panics except [too_many_loops]
  claim succeeds == design.is_valid()
  claim if fails Problem(problem) { is_first_fault_of_design(design, problem) }

  // It's the answer for an empty list, so all that's claimed of `join_at` holds here too.
  claim if succeeds {
    join_at(design, []) returns kolam and identical(result, kolam)
  }

  // No answer that joins as much stands up fewer flat mirrors.
  claim if succeeds and Board.of(design) returns given {
    needs_standing_up(given, result.flips.count(flip => flip.from == :flat))
  }

  join_at(design, [])
}

// Flips the mirrors in the gaps that she names, in her order, and then joins the rest as `join`
// would. A gap that's named twice counts once. Her list is refused if a gap isn't between two dots,
// if its mirror is pinned, or if flipping it wouldn't join two loops.
export fn join_at(design: Design, named: [Gap]) -> Kolam fails Problem {
  claim terminates
  claim never panics except [too_many_loops]

  // A faulty design is refused as such. Otherwise her list is, just when it can't all be flipped.
  claim if not design.is_valid() {
    fails Problem(problem) and is_first_fault_of_design(design, problem)
  }

  claim if Board.of(design) returns given { succeeds == can_be_flipped(given, named) }
  claim if Board.of(design) returns given and fails Problem(problem) {
    is_first_fault_of_list(given, named, problem)
  }

  // A pinned mirror never moves.
  claim if succeeds {
    every flip in result.flips {
      every mirror in design.mirrors { not (mirror.is_pinned and mirror.gap == flip.gap) }
    }
  }

  // The claims below speak of her design as a board. This one says that there always is one, so
  // that they leave out no call and assume nothing.
  claim if succeeds { Board.of(design) returns _ }

  // A mirror is flipped only when that joins two loops.
  claim if succeeds and Board.of(design) returns given { each_joins_two_loops(given, result.flips) }

  // A standing mirror makes a quarter turn, and a flat one is stood up like a wall.
  claim if succeeds and Board.of(design) returns given {
    every flip in result.flips { is_allowed(given, flip) }
  }

  // Her flips come first. From there, no answer that joins as much stands up fewer flat mirrors.
  claim if succeeds and Board.of(design) returns given {
    hers = flips_at(given, named)
    hers.size <= result.flips.size
      and result.flips[..hers.size] == hers
      and needs_standing_up(
        after(given, hers),
        result.flips[hers.size..].count(flip => flip.from == :flat),
      )
  }

  // The line is closed, obeys the flipped mirrors, and passes each corner of each dot once.
  claim if succeeds and Board.of(design) returns given {
    is_drawing(after(given, result.flips), result.line.loops())
  }

  // One line has every dot inside it, and no empty place. If loops remain, each dot is inside one.
  claim if succeeds and result.line is :one(strokes) {
    every dot: Dot { goes_around(strokes, dot) == design.dots.has(dot) }
  }

  claim if succeeds {
    every dot in design.dots {
      any strokes in result.line.loops() { goes_around(strokes, dot) }
    }
  }

  // Loops are left apart only if no setting of the unpinned mirrors could join any two of them.
  claim if succeeds and Board.of(design) returns given and result.line is :apart(loops: left, ..) {
    left.size >= 2 and cannot_be_joined(given, left)
  }

  // Each blocking pin is one of her pins, and is listed once.
  claim if succeeds and result.line is :apart(loops: _, blocking_pins: pins) {
    pins.all_distinct(gap => gap) and every gap in pins {
      any mirror in design.mirrors { mirror.gap == gap and mirror.is_pinned }
    }
  }

  // They're just the mirrors that would still join two loops, and they alone keep the loops apart.
  claim if succeeds
      and Board.of(design) returns given
      and result.line is :apart(loops: left, blocking_pins: pins) {
    keep_apart(after(given, result.flips), pins, left) and every gap: Gap {
      pins.has(gap) == would_join_two_loops(after(given, result.flips), gap)
    }
  }

  var board = Board.of(design)
  spec start = board
  hers = flip_named(edit board, named)
  spec midway = board
  rest = join_loops(edit board)
  proof joining_carries_on(start, hers, midway, rest, board)
  line = line_of(board)
  proof remaining_loops_cannot_be_joined(start, board, line.loops())
  proof drawing_goes_around_its_dots(board, line.loops())
  proof if line is :apart(loops: left, blocking_pins: pins) {
    loops_meet_only_at_blocking_pins(start, board, pins, left)
  }

  Kolam { flips: hers + rest, line }
}

fn line_of(board: Board) -> Line {
  claim is_drawing(board, result.loops())
  claim if result is :apart(loops: left, ..) { left.size >= 2 or board.dots.is_empty() }
  claim if result is :apart(loops: _, blocking_pins: pins) {
    pins.all_distinct(gap => gap) and are_where_loops_meet(board, pins)
  }

  tracing = Tracing.of(board)
  prove every dot in board.dots {
    tracing.loop_at.has(Corner { dot, is_east: true, is_south: true })
  }

  if tracing.loops is [only] { return :one(only) }
  blocking_pins = tracing.meetings(board).map(meeting => meeting.mirror.gap)
  :apart(loops: tracing.loops, blocking_pins: blocking_pins)
}

// Returns the loops that a design makes as it stands, without flipping anything.
export fn loops(design: Design) -> List<Loop> fails Problem {
  claim terminates
  claim never panics except [too_many_loops]
  claim succeeds == design.is_valid()
  claim if fails Problem(problem) { is_first_fault_of_design(design, problem) }
  claim if succeeds { is_drawing(Board.of(design), result) }

  Tracing.of(Board.of(design)).loops
}

// Teaches each loop of a design as it stands, without flipping anything. If she chooses a stroke,
// its loop comes first, in her direction, from the beginning of the move that holds it.
export fn lesson(design: Design, chosen: Start?) -> List<LoopLesson> fails Problem {
  claim terminates
  claim never panics except [too_many_loops]
  claim succeeds
    == (design.is_valid() and if chosen is some(start) { design.dots.has(start.dot) } else { true })

  // A fault of the design comes before a fault of the start.
  claim if fails Problem(problem) {
    if design.is_valid() {
      problem is :no_dot_at_start(dot) and chosen?.dot == dot
    } else {
      is_first_fault_of_design(design, problem)
    }
  }

  // If she follows only the starts, moves and times, she draws exactly her design's loops, each
  // stroke once, and each loop ends where it began.
  claim if succeeds {
    every taught in result { taught.draws_its_strokes() }
  }

  claim if succeeds {
    is_drawing(Board.of(design), result.map(taught => taught.strokes))
  }

  // No move is split, and no shorter list would do as the repeat.
  claim if succeeds {
    every taught in result {
      taught.has_whole_moves() and has_no_repeat_under(taught.all_moves(), taught.moves.size)
    }
  }

  // The stroke that she chose is in the very first move, and is drawn her way.
  claim if succeeds and chosen is some(start) {
    result.size > 0 and any stroke: Stroke { start.names(stroke) and result[0].opens_with(stroke) }
  }

  board = Board.of(design)
  if chosen is some(start) and not board.dots.has(start.dot) { fail :no_dot_at_start(start.dot) }
  traced = Tracing.of(board, chosen?.stroke()).loops
  prove every strokes in traced { lead_around(kinds_of(strokes), strokes) } by {
    kinds_lead_around_a_loop(board, strokes)
  }

  lessons = traced.map(strokes => teach(strokes))
  proof rotations_are_a_drawing(board, lessons.map(taught => taught.strokes), traced)
  lessons
}
