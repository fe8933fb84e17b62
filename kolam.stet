// Turns a grid of dots and mirrors into one unbroken kolam line.

import ./src/board { Board, Design, Problem }
import ./src/tracing { Loop, Tracing }

must only panic explicitly

// Returns the loops that a design makes as it stands, without flipping anything.
export fn loops(design: Design) -> List<Loop> fails Problem { Tracing.of(Board.of(design)).loops }
