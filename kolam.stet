// Turns a grid of dots and mirrors into one unbroken kolam line.

import ./src/board { Board, Design, Problem }
import ./src/grid { Gap }
import ./src/joining { Flip, join_loops }
import ./src/tracing { Loop, Tracing, is_drawing }

must only panic explicitly

// What a design becomes.
pub data Kolam {
  // The mirrors that were flipped. Each joins two loops, once those before it have been made.
  flips: List<Flip>,

  // What to draw after all the flips.
  line: Line,
}

pub type Line =
  // A single loop that goes around every dot.
  | one(Loop)
  // The loops that no setting of the unpinned mirrors could join. There are at least two.
  // Unpinning any one of `blocking_pins` would let two of them join. If that's empty, the dots are
  // in separate islands.
  | apart(loops: List<Loop>, blocking_pins: List<Gap>)

// Flips unpinned mirrors until the design is one loop, or as few loops as it can be.
export fn join(design: Design) -> Kolam fails Problem {
  var board = Board.of(design)
  flips = join_loops(edit board)
  Kolam { flips, line: line_of(board) }
}

fn line_of(board: Board) -> Line {
  tracing = Tracing.of(board)
  if tracing.loops is [only] { return :one(only) }
  blocking_pins = tracing.meetings(board).map(meeting => meeting.mirror.gap)
  :apart(loops: tracing.loops, blocking_pins: blocking_pins)
}

// Returns the loops that a design makes as it stands, without flipping anything.
export fn loops(design: Design) -> List<Loop> fails Problem {
  claim succeeds == design.is_valid()
  claim if succeeds { is_drawing(Board.of(design), result) }

  Tracing.of(Board.of(design)).loops
}
