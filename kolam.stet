// Turns a grid of dots and mirrors into one unbroken kolam line.

import ./src/board { Board, Design, Problem }
import ./src/joining { Flip, join_loops }
import ./src/tracing { Loop, Tracing }

must only panic explicitly

// What a design becomes.
pub data Kolam {
  // The mirrors that were flipped. Each joins two loops, once those before it have been made.
  flips: List<Flip>,

  // What to draw after all the flips.
  line: Line,
}

pub type Line =
  // A single loop that goes around every dot.
  | one(Loop)
  // The loops that no setting of the unpinned mirrors could join. There are at least two.
  | apart(loops: List<Loop>)

// Flips unpinned mirrors until the design is one loop, or as few loops as it can be.
export fn join(design: Design) -> Kolam fails Problem {
  var board = Board.of(design)
  flips = join_loops(edit board)
  left = Tracing.of(board).loops
  Kolam { flips, line: if left is [only] { :one(only) } else { :apart(loops: left) } }
}

// Returns the loops that a design makes as it stands, without flipping anything.
export fn loops(design: Design) -> List<Loop> fails Problem { Tracing.of(Board.of(design)).loops }
