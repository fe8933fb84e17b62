// Why the union-find keeps up with the real loops, and why nothing can be joined once it's done.

part of joining

spec fn are_joined(joined: UnionFind, first: Int, second: Int) -> Bool {
  joined.smallest_in_set(first) == joined.smallest_in_set(second)
}

// Two of the original loops are in one set just when they're now parts of one loop.
spec fn tracks_loops(joined: UnionFind, tracing: Tracing, board: Board) -> Bool {
  every a, i in tracing.loop_at {
    every b, j in tracing.loop_at { are_joined(joined, i, j) == on_one_loop(board, a, b) }
  }
}

// So a mirror whose loops are still apart stands as it did at the start.
spec fn flipped_only_where_joined(
  joined: UnionFind,
  tracing: Tracing,
  start: Board,
  board: Board,
) -> Bool {
  every meeting: Meeting {
    if tracing.has_meeting(start, meeting)
        and not are_joined(joined, meeting.first, meeting.second) {
      board.mirrors.get(meeting.mirror.gap) == meeting.mirror
    }
  }
}

// The round's flips have led to this board within the rules, and its union-find has kept up.
spec fn Round.has_reached(self, board: Board) -> Bool {
  is_partly_joined(@start, @flips, board)
    and @tracing.labels(@start)
    and tracks_loops(@joined, @tracing, board)
    and flipped_only_where_joined(@joined, @tracing, @start, board)
}

// These are all of the meetings at unpinned mirrors, in any order.
spec fn are_candidates(board: Board, tracing: Tracing, meetings: [Meeting]) -> Bool {
  (every meeting in meetings {
    tracing.has_meeting(board, meeting) and not meeting.mirror.is_pinned
  })
    and every _, mirror in board.mirrors {
      mirror.is_pinned
        or tracing.meets_itself(mirror)
        or any meeting in meetings { meeting.mirror == mirror }
    }
}

proof fn flip_matches_union(
  start: Board,
  tracing: Tracing,
  meeting: Meeting,
  before: Board,
  joined_before: UnionFind,
  board: Board,
  joined: UnionFind,
) {
  require tracing.labels(start),
    tracing.has_meeting(start, meeting),
    identical(before.dots, start.dots)
  require tracks_loops(joined_before, tracing, before)
  require flipped_only_where_joined(joined_before, tracing, start, before)
  require not are_joined(joined_before, meeting.first, meeting.second)
  require board.differs_only_at(before, meeting.mirror.gap)
  require board.mirrors.get(meeting.mirror.gap)?.setting == meeting.mirror.setting.flipped()
  require every i: Int {
    every j: Int {
      are_joined(joined, i, j)
        == (are_joined(joined_before, i, j)
          or (are_joined(joined_before, meeting.first, i)
            and are_joined(joined_before, meeting.second, j))
          or (are_joined(joined_before, meeting.second, i)
            and are_joined(joined_before, meeting.first, j)))
    }
  }

  claim joins_two_loops(before, board, meeting.mirror.gap)
  claim tracks_loops(joined, tracing, board)
  claim flipped_only_where_joined(joined, tracing, start, board)

  flip_joins_two_loops(before, board, meeting.mirror)
}

proof fn loops_meet_only_at_unflipped_mirrors(
  start: Board,
  tracing: Tracing,
  board: Board,
  joined: UnionFind,
) {
  require tracing.labels(start), identical(board.dots, start.dots)
  require tracks_loops(joined, tracing, board)
  require flipped_only_where_joined(joined, tracing, start, board)
  claim every gap: Gap {
    if loops_meet_at(board, gap) { board.mirrors.get(gap) == start.mirrors.get(gap) }
  } by {
    if start.mirrors.get(gap) is some(mirror) and board.mirrors.get(gap) is some(now) {
      (one, two) = mirror.strands()
      (first, second) = (tracing.loop_at[one.corner()], tracing.loop_at[two.corner()])
      prove tracing.has_meeting(start, Meeting { mirror, first, second })
      strands_cover_their_gap(start, mirror, now.strands().1)
      prove is_end(start, one, two, now.strands().1)
      partners_share_a_loop(start, one)
      partners_share_a_loop(start, two)
      prove tracing.loop_at.get(now.strands().1.corner()) is some(index)
        and (index == first or index == second)
    }
  }
}

// Any other setting of the unpinned mirrors only links strokes that are on one loop already.
proof fn other_links_nothing_new(
  start: Board,
  tracing: Tracing,
  meetings: [Meeting],
  board: Board,
  joined: UnionFind,
  other: Board,
  stroke: Stroke,
) {
  require tracing.labels(start), are_candidates(start, tracing, meetings)
  require tracks_loops(joined, tracing, board)
  require every meeting in meetings { are_joined(joined, meeting.first, meeting.second) }
  require other.keeps_pins_of(start), start.dots.has(stroke.dot)
  claim on_one_loop(board, stroke.corner(), other.partner(stroke).corner())

  setting_relinks_only_its_gap(start, other, stroke)
  if stroke.dot.gap(stroke.from) is some(gap)
      and start.mirrors.get(gap) is some(mirror)
      and not mirror.is_pinned {
    // If two loops met at this mirror, it was a candidate.
    (one, two) = mirror.strands()
    prove are_joined(joined, tracing.loop_at[one.corner()], tracing.loop_at[two.corner()])
  }
}

proof fn nothing_is_left_to_join(
  start: Board,
  tracing: Tracing,
  meetings: [Meeting],
  board: Board,
  joined: UnionFind,
) {
  require tracing.labels(start), are_candidates(start, tracing, meetings)
  require tracks_loops(joined, tracing, board)
  require every meeting in meetings { are_joined(joined, meeting.first, meeting.second) }
  claim is_fully_joined(start, board)

  prove every other: Board {
    every a: Corner {
      every b: Corner {
        if other.keeps_pins_of(start) and start.dots.has(a.dot) and on_one_loop(other, a, b) {
          on_one_loop(board, a, b)
        }
      }
    }
  } by {
    whole = corners_of(start).filter(corner => on_one_loop(board, a, corner))
    prove every s: Stroke {
      whole.has(s.corner()) == whole.has(other.partner(s).corner())
    } by {
      if start.dots.has(s.dot) {
        other_links_nothing_new(start, tracing, meetings, board, joined, other, s)
      }
    }

    // So a's loop on `other` stays within its loop on `board`.
    prove is_closed(other, whole) and whole.has(a)
  }
}

pub proof fn drawn_loops_are_apart(
  board: Board,
  loops: [Loop],
  i: Int,
  j: Int,
  a: Stroke,
  b: Stroke,
) {
  require is_drawing(board, loops), 0 <= j < i < loops.size, loops[i].has(a), loops[j].has(b)
  claim board.dots.has(a.dot) and not on_one_loop(board, a.corner(), b.corner())

  prove passes(loops[i], loops[i][0].corner())
    and passes(loops[i], a.corner())
    and passes(loops[j], b.corner())

  loop_is_whole(board, loops[i], a.corner())
  loop_is_whole(board, loops[i], b.corner())
}

pub proof fn remaining_loops_cannot_be_joined(start: Board, board: Board, loops: [Loop]) {
  require is_fully_joined(start, board), identical(board.dots, start.dots), is_drawing(board, loops)
  claim cannot_be_joined(start, loops)

  prove every i in 0..loops.size {
    every j in 0..i {
      every a in loops[i] {
        every b in loops[j] {
          board.dots.has(a.dot) and not on_one_loop(board, a.corner(), b.corner())
        }
      }
    }
  } by {
    drawn_loops_are_apart(board, loops, i, j, a, b)
  }
}
