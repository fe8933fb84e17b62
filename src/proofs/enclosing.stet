// What it means for a line to go around a dot, and why a drawing goes around each of its own.
// Nothing here runs.

import ../board { Board }
import ../grid { Corner, Dot, Stroke, stroke_cuts_its_corner }
import ../tracing { Loop, is_drawing, passes }

// The dot is inside the closed line: a ray from it to the east crosses an odd number of strokes.
pub spec fn goes_around(strokes: [Stroke], dot: Dot) -> Bool { crossings(strokes, dot) % 2 == 1 }

spec fn crossings(strokes: [Stroke], dot: Dot) -> Int {
  strokes.count(stroke => crosses_ray(stroke, dot))
}

// The ray runs a quarter of a cell below the dot's row, so it only meets strokes at their middles.
spec fn crosses_ray(stroke: Stroke, dot: Dot) -> Bool {
  (start, end) = (stroke.dot.middle_of(stroke.from), stroke.dot.middle_of(stroke.to))
  start.1 + end.1 == 4 * dot.row + 1 and start.0 + end.0 > 4 * dot.column
}

// Each dot is inside a loop. If there's only one loop, no empty place on the grid is inside it.
pub proof fn drawing_goes_around_its_dots(board: Board, loops: [Loop]) {
  require is_drawing(board, loops)
  claim every dot in board.dots {
    any strokes in loops { goes_around(strokes, dot) }
  } by {
    only_dots_have_odd_rays(board, loops, dot)
    odd_total_has_an_odd_loop(loops, dot)
  }

  claim every dot: Dot {
    if loops is [only] { goes_around(only, dot) == board.dots.has(dot) }
  } by {
    only_dots_have_odd_rays(board, loops, dot)
  }
}

spec fn all_crossings(loops: [Loop], dot: Dot) -> Int {
  loops.sum(strokes => crossings(strokes, dot))
}

spec fn cuts(strokes: [Stroke], corner: Corner) -> Int {
  strokes.count(stroke => stroke.corner() == corner)
}

spec fn all_cuts(loops: [Loop], corner: Corner) -> Int {
  loops.sum(strokes => cuts(strokes, corner))
}

spec fn south_east(dot: Dot) -> Corner { Corner { dot, is_east: true, is_south: true } }
spec fn south_west(dot: Dot) -> Corner { Corner { dot, is_east: false, is_south: true } }

// The ray crosses one stroke of its own dot, and two of each dot that's further east.
proof fn only_dots_have_odd_rays(board: Board, loops: [Loop], dot: Dot) {
  require is_drawing(board, loops)
  decreases i32.max_value() - dot.column
  claim all_crossings(loops, dot) % 2 == Int(board.dots.has(dot))

  ray_steps_east_in_all(loops, dot)
  each_corner_is_cut_once(board, loops, south_east(dot))
  if dot.neighbor(:east) is some(next) {
    // If there's a dot there, this stroke makes its ray's odd count even.
    each_corner_is_cut_once(board, loops, south_west(next))
    only_dots_have_odd_rays(board, loops, next)
  }
}

// A ray passes two corners, and from there on it's the ray of the next place to the east.
proof fn ray_steps_east(strokes: [Stroke], dot: Dot) {
  claim crossings(strokes, dot)
    == cuts(strokes, south_east(dot))
      + if dot.neighbor(:east) is some(next) {
        cuts(strokes, south_west(next)) + crossings(strokes, next)
      } else {
        0
      }

  if strokes.last() is some(last) { ray_steps_east(strokes[..strokes.size - 1], dot) }
}

proof fn ray_steps_east_in_all(loops: [Loop], dot: Dot) {
  claim all_crossings(loops, dot)
    == all_cuts(loops, south_east(dot))
      + if dot.neighbor(:east) is some(next) {
        all_cuts(loops, south_west(next)) + all_crossings(loops, next)
      } else {
        0
      }

  if loops.last() is some(last) {
    ray_steps_east_in_all(loops[..loops.size - 1], dot)
    ray_steps_east(last, dot)
  }
}

proof fn separate_loops_cut_a_corner_once(loops: [Loop], corner: Corner) {
  require every strokes in loops { strokes.all_distinct(stroke => stroke.corner()) }
  require every i in 0..loops.size {
    every j in 0..i { not (passes(loops[i], corner) and passes(loops[j], corner)) }
  }

  claim all_cuts(loops, corner) == Int(any strokes in loops { passes(strokes, corner) })

  if loops.last() is some(last) {
    separate_loops_cut_a_corner_once(loops[..loops.size - 1], corner)
  }
}

proof fn each_corner_is_cut_once(board: Board, loops: [Loop], corner: Corner) {
  require is_drawing(board, loops)
  claim all_cuts(loops, corner) == Int(board.dots.has(corner.dot))

  separate_loops_cut_a_corner_once(loops, corner)
}

proof fn odd_total_has_an_odd_loop(loops: [Loop], dot: Dot) {
  claim if all_crossings(loops, dot) % 2 == 1 {
    any strokes in loops { goes_around(strokes, dot) }
  }

  if loops.size > 0 { odd_total_has_an_odd_loop(loops[..loops.size - 1], dot) }
}
