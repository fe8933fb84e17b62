// What it means for two corners to be on one loop. Nothing here runs, and it doesn't depend on how
// loops are traced or joined.

import ../board { Board, partners_pair_up }
import ../grid { Corner, Dot, Gap, Stroke }

// The line never leaves these corners, so they make up some whole loops.
pub spec fn is_closed(board: Board, corners: SpecSet<Corner>) -> Bool {
  every stroke: Stroke {
    corners.has(stroke.corner()) == corners.has(board.partner(stroke).corner())
  }
}

// No set of whole loops has one of these corners without the other.
pub spec fn on_one_loop(board: Board, a: Corner, b: Corner) -> Bool {
  opaque
  every corners: SpecSet<Corner> {
    if is_closed(board, corners) { corners.has(a) == corners.has(b) }
  }
}

// Two different loops pass the mirror in this gap.
pub spec fn loops_meet_at(board: Board, gap: Gap) -> Bool {
  mirror = board.mirrors.get(gap) else return false
  not on_one_loop(board, mirror.strands().0.corner(), mirror.strands().1.corner())
}

pub proof fn is_an_equivalence(board: Board) {
  claim every a: Corner { on_one_loop(board, a, a) }
  claim every a: Corner {
    every b: Corner { on_one_loop(board, a, b) == on_one_loop(board, b, a) }
  }

  claim every a: Corner {
    every b: Corner {
      every c: Corner {
        if on_one_loop(board, a, b) and on_one_loop(board, b, c) { on_one_loop(board, a, c) }
      }
    }
  }
}

pub proof fn partners_share_a_loop(board: Board, stroke: Stroke) {
  claim on_one_loop(board, stroke.corner(), board.partner(stroke).corner())
}

// All the corners of the board's dots.
pub spec fn corners_of(board: Board) -> SpecSet<Corner> {
  opaque

  claim every corner: Corner { result.has(corner) == board.dots.has(corner.dot) }

  corners_around(board.dots.keys())
}

spec fn corners_around(dots: [Dot]) -> SpecSet<Corner> {
  claim every corner: Corner { result.has(corner) == dots.has(corner.dot) }

  dot = dots.last() else return SpecSet<Corner>()
  corners_around(dots[..dots.size - 1])
    .with_key(Corner { dot, is_east: false, is_south: false })
    .with_key(Corner { dot, is_east: false, is_south: true })
    .with_key(Corner { dot, is_east: true, is_south: false })
    .with_key(Corner { dot, is_east: true, is_south: true })
}
