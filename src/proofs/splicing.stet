// Why changing a mirror at which two loops meet makes them one. Nothing here runs.

import ../board { Board, Mirror, partners_pair_up }
import ../grid { Corner, Gap, Stroke, corner_has_two_strokes }
import ./connection { corners_of, is_an_equivalence, is_closed, on_one_loop, partners_share_a_loop }

// The two pieces of line at this gap were on different loops. Those are now one loop, and every
// other loop passes the corners that it did before.
pub spec fn joins_two_loops(before: Board, after: Board, gap: Gap) -> Bool {
  mirror = before.mirrors.get(gap) else return false
  (one, other) = mirror.strands()
  not on_one_loop(before, one.corner(), other.corner()) and every a: Corner {
    every b: Corner {
      if before.dots.has(a.dot) and before.dots.has(b.dot) {
        on_one_loop(after, a, b)
          == (on_one_loop(before, a, b)
            or (reaches(before, one, other, a) and reaches(before, one, other, b)))
      }
    }
  }
}

// The corner is on the same loop as one of these strokes.
pub spec fn reaches(board: Board, one: Stroke, other: Stroke, corner: Corner) -> Bool {
  on_one_loop(board, one.corner(), corner) or on_one_loop(board, other.corner(), corner)
}

pub proof fn flip_joins_two_loops(before: Board, after: Board, mirror: Mirror) {
  require before.mirrors.get(mirror.gap) == mirror
  require after.differs_only_at(before, mirror.gap)
  require after.mirrors[mirror.gap].setting != mirror.setting
  require not on_one_loop(before, mirror.strands().0.corner(), mirror.strands().1.corner())
  claim joins_two_loops(before, after, mirror.gap)

  (one, other) = mirror.strands()
  flip_rewires(before, after, mirror)
  is_an_equivalence(after)
  prove every a: Corner {
    every b: Corner {
      if on_one_loop(before, a, b) { on_one_loop(after, a, b) }
    }
  } by {
    rewiring_splits_nothing(before, after, one, other, a, b)
  }

  partners_share_a_loop(before, other)
  prove on_one_loop(after, one.corner(), other.corner())

  prove every a: Corner {
    every b: Corner {
      if before.dots.has(a.dot) and on_one_loop(after, a, b) {
        on_one_loop(before, a, b)
          or (reaches(before, one, other, a) and reaches(before, one, other, b))
      }
    }
  } by {
    rewiring_joins_nothing_else(before, after, one, other, a, b)
  }
}

// One of the four strokes that make up two pieces of line.
pub spec fn is_end(board: Board, one: Stroke, other: Stroke, stroke: Stroke) -> Bool {
  stroke == one or stroke == board.partner(one) or stroke == other or stroke == board.partner(other)
}

// The ends of two pieces of line are linked differently, and nothing else is.
spec fn is_rewired(before: Board, after: Board, one: Stroke, other: Stroke) -> Bool {
  every stroke: Stroke {
    if is_end(before, one, other, stroke) {
      is_end(before, one, other, after.partner(stroke))
    } else {
      after.partner(stroke) == before.partner(stroke)
    }
  }
}

// A mirror's two strands and their partners are the four strokes that start at its gap.
pub proof fn strands_cover_their_gap(board: Board, mirror: Mirror, stroke: Stroke) {
  require board.mirrors.get(mirror.gap) == mirror
  claim is_end(board, mirror.strands().0, mirror.strands().1, stroke)
    == (stroke.dot.gap(stroke.from) == mirror.gap)
}

// Another setting only relinks the four strokes at its gap. So if `other` gives a stroke a new
// partner, it has changed the mirror there, and both strokes are on the loops that pass it.
pub proof fn setting_relinks_only_its_gap(board: Board, other: Board, stroke: Stroke) {
  require identical(other.dots, board.dots)

  spec partner = other.partner(stroke)
  claim board.dots.has(partner.dot) == board.dots.has(stroke.dot)
  claim if partner == board.partner(stroke) {
    on_one_loop(board, stroke.corner(), partner.corner())
  } else {
    stroke.dot.gap(stroke.from) is some(gap)
      and board.mirrors.get(gap) is some(mirror)
      and other.mirrors.get(gap)?.setting != mirror.setting
      and reaches(board, mirror.strands().0, mirror.strands().1, stroke.corner())
      and reaches(board, mirror.strands().0, mirror.strands().1, partner.corner())
  }

  is_an_equivalence(board)
  partners_pair_up(other, stroke)
  partners_share_a_loop(board, stroke)
  if stroke.dot.gap(stroke.from) is some(gap)
      and board.mirrors.get(gap) is some(mirror)
      and other.mirrors.get(gap)?.setting != mirror.setting {
    (one, two) = mirror.strands()
    strands_cover_their_gap(board, mirror, stroke)
    strands_cover_their_gap(board, mirror, partner)
    prove is_end(board, one, two, stroke) and is_end(board, one, two, partner)
    partners_share_a_loop(board, one)
    partners_share_a_loop(board, two)
  } else {
    prove partner == board.partner(stroke)
  }
}

proof fn flip_rewires(before: Board, after: Board, mirror: Mirror) {
  require before.mirrors.get(mirror.gap) == mirror
  require after.differs_only_at(before, mirror.gap)
  require after.mirrors[mirror.gap].setting != mirror.setting

  spec one = mirror.strands().0
  spec other = mirror.strands().1
  claim is_rewired(before, after, one, other)
  claim after.partner(one) == other or after.partner(one) == before.partner(other)
  claim before.dots.has(one.dot) and before.dots.has(other.dot)

  prove every stroke: Stroke {
    if is_end(before, one, other, stroke) {
      is_end(before, one, other, after.partner(stroke))
    } else {
      after.partner(stroke) == before.partner(stroke)
    }
  } by {
    strands_cover_their_gap(before, mirror, stroke)
  }
}

// A line can't have just one loose end. If it did, rubbing out the stroke there would leave a
// shorter line that had just one.
proof fn no_lone_end(board: Board, corners: SpecSet<Corner>, end: Stroke) {
  require corners.has(end.corner())
  require every stroke: Stroke {
    if stroke != end and corners.has(stroke.corner()) {
      corners.has(board.partner(stroke).corner())
    }
  }

  decreases corners.size()
  claim corners.has(board.partner(end).corner())

  if not corners.has(board.partner(end).corner()) {
    rest = corners.without(end.corner())
    next = board.next(end)
    partners_pair_up(board, end.reversed())
    corner_has_two_strokes(next, end)
    prove end.reversed().corner() == end.corner() and rest.has(next.corner())
    prove every stroke: Stroke {
      if stroke != next and rest.has(stroke.corner()) { rest.has(board.partner(stroke).corner()) }
    }

    no_lone_end(board, rest, next)
  }
}

// A loop that's cut in one place is still in one piece, the long way around.
proof fn cut_loop_holds_together(
  before: Board,
  after: Board,
  end: Stroke,
  other: Stroke,
  corners: SpecSet<Corner>,
) {
  require is_rewired(before, after, end, other), is_closed(after, corners)
  require not on_one_loop(before, end.corner(), other.corner())
  claim if corners.has(end.corner()) { corners.has(before.partner(end).corner()) }

  if corners.has(end.corner()) and not corners.has(before.partner(end).corner()) {
    partners_share_a_loop(before, other)
    piece = corners.filter(corner => on_one_loop(before, end.corner(), corner))

    no_lone_end(before, piece, end)
  }
}

proof fn rewiring_splits_nothing(
  before: Board,
  after: Board,
  one: Stroke,
  other: Stroke,
  a: Corner,
  b: Corner,
) {
  require is_rewired(before, after, one, other)
  require not on_one_loop(before, one.corner(), other.corner())
  claim if on_one_loop(before, a, b) { on_one_loop(after, a, b) }

  prove every corners: SpecSet<Corner> {
    if is_closed(after, corners) { is_closed(before, corners) }
  } by {
    is_an_equivalence(before)
    partners_pair_up(before, one)
    partners_pair_up(before, other)
    partners_share_a_loop(before, one)

    // Each of the four ends still reaches its old partner.
    cut_loop_holds_together(before, after, one, other, corners)
    cut_loop_holds_together(before, after, before.partner(one), other, corners)
    cut_loop_holds_together(before, after, other, one, corners)
    cut_loop_holds_together(before, after, before.partner(other), one, corners)
  }
}

proof fn rewiring_joins_nothing_else(
  before: Board,
  after: Board,
  one: Stroke,
  other: Stroke,
  a: Corner,
  b: Corner,
) {
  require identical(before.dots, after.dots), before.dots.has(a.dot)
  require is_rewired(before, after, one, other)
  claim if on_one_loop(after, a, b) {
    on_one_loop(before, a, b) or (reaches(before, one, other, a) and reaches(before, one, other, b))
  }

  is_an_equivalence(before)
  partners_share_a_loop(before, one)
  partners_share_a_loop(before, other)
  joined = corners_of(before).filter(corner => {
    on_one_loop(before, a, corner)
      or (reaches(before, one, other, a) and reaches(before, one, other, corner))
  })

  prove every stroke: Stroke {
    joined.has(stroke.corner()) == joined.has(after.partner(stroke).corner())
  } by {
    partners_pair_up(after, stroke)
    partners_share_a_loop(before, stroke)
    prove before.dots.has(stroke.dot) == before.dots.has(after.partner(stroke).dot)
    if is_end(before, one, other, stroke) {
      prove reaches(before, one, other, stroke.corner())
      prove reaches(before, one, other, after.partner(stroke).corner())
    } else {
      prove after.partner(stroke) == before.partner(stroke)
    }
  }

  // So a's new loop stays within these corners.
  prove is_closed(after, joined) and joined.has(a)
}
