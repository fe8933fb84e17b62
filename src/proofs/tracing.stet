// Why tracing finds each loop once.

part of tracing

spec fn is_traced_so_far(board: Board, loops: [Loop], loop_at: Map<Corner, LoopIndex>) -> Bool {
  is_index(loop_at, loops)
    and (every strokes in loops {
      is_loop(board, strokes) and strokes.all_distinct(s => s.corner())
    })
    and every corner, _ in loop_at { board.dots.has(corner.dot) }
}

// A path can't run into itself, in either direction, before it's back at its start.
proof fn path_goes_somewhere_new(board: Board, strokes: [Stroke]) {
  require strokes.size > 0, is_path(board, strokes), strokes.all_distinct(s => s.corner())
  require board.next(strokes[strokes.size - 1]) != strokes[0]
  claim every stroke in strokes {
    stroke.corner() != board.next(strokes[strokes.size - 1]).corner()
  }

  last = strokes[strokes.size - 1]
  next = board.next(last)
  partners_pair_up(board, last.reversed())
  prove every at in 0..strokes.size { strokes[at].corner() != next.corner() } by {
    if at > 0 { partners_pair_up(board, strokes[at - 1].reversed()) }

    // Only one stroke leads to each, and that one has been drawn already.
    prove next != strokes[at]

    // The path would have had to turn back on itself.
    prove next != strokes[at].reversed()
  }
}

// Whichever way a loop's stroke is drawn, its partner is on the loop too.
proof fn loop_has_partner(board: Board, strokes: [Stroke], stroke: Stroke) {
  require is_loop(board, strokes)
  claim if passes(strokes, stroke.corner()) { passes(strokes, board.partner(stroke).corner()) }

  if strokes.find_where(s => s.corner() == stroke.corner()) is some(at) {
    before = strokes[if at == 0 { strokes.size - 1 } else { at - 1 }]
    after = strokes[if at == strokes.size - 1 { 0 } else { at + 1 }]
    partners_pair_up(board, before.reversed())
    prove board.next(before) == strokes[at] and board.next(strokes[at]) == after
  }
}

// A path stays on the loop that it starts on, and on the board.
proof fn path_stays_on_its_loop(board: Board, strokes: [Stroke], at: Int) {
  require is_path(board, strokes), 0 <= at < strokes.size
  claim on_one_loop(board, strokes[0].corner(), strokes[at].corner())
  claim board.dots.has(strokes[at].dot) == board.dots.has(strokes[0].dot)

  if at > 0 {
    path_stays_on_its_loop(board, strokes, at - 1)
    partners_pair_up(board, strokes[at - 1].reversed())
  }
}

proof fn path_fits_the_board(board: Board, strokes: [Stroke]) {
  require strokes.size > 0, is_path(board, strokes), strokes.all_distinct(s => s.corner())
  require board.dots.has(strokes[0].dot)
  claim strokes.size <= corners_of(board).size()

  prove every at in 0..strokes.size { corners_of(board).has(strokes[at].corner()) } by {
    path_stays_on_its_loop(board, strokes, at)
  }

  pigeonhole(strokes, s => s.corner(), corners_of(board).keys())
}

// A loop passes exactly the corners that are on one loop with its start.
pub proof fn loop_is_whole(board: Board, strokes: [Stroke], corner: Corner) {
  require is_loop(board, strokes), board.dots.has(strokes[0].dot)
  claim passes(strokes, corner) == on_one_loop(board, strokes[0].corner(), corner)
  claim if passes(strokes, corner) { board.dots.has(corner.dot) }

  if strokes.find_where(s => s.corner() == corner) is some(at) {
    path_stays_on_its_loop(board, strokes, at)
  } else {
    passed = corners_of(board).filter(c => passes(strokes, c))
    prove every s: Stroke {
      passed.has(s.corner()) == passed.has(board.partner(s).corner())
    } by {
      partners_pair_up(board, s)
      loop_has_partner(board, strokes, s)
    }

    // This closed set separates the loop from the corner.
    prove is_closed(board, passed) and passed.has(strokes[0].corner()) and not passed.has(corner)
  }
}

proof fn indexed_loop_is_whole(
  board: Board,
  loops: [Loop],
  loop_at: Map<Corner, LoopIndex>,
  a: Corner,
  b: Corner,
) {
  require is_traced_so_far(board, loops, loop_at), loop_at.has(a)
  claim on_one_loop(board, a, b) == (loop_at.get(b) == loop_at.get(a))

  strokes = loops[loop_at[a]]
  prove passes(strokes, strokes[0].corner())
  loop_is_whole(board, strokes, a)
  loop_is_whole(board, strokes, b)
}

proof fn one_more_loop(
  board: Board,
  loops: [Loop],
  before: Map<Corner, LoopIndex>,
  strokes: Loop,
  after: Map<Corner, LoopIndex>,
) {
  require is_traced_so_far(board, loops, before)
  require is_loop(board, strokes), strokes.all_distinct(s => s.corner())
  require board.dots.has(strokes[0].dot), not before.has(strokes[0].corner())
  require every corner: Corner {
    if passes(strokes, corner) {
      after.get(corner) == loops.size
    } else {
      after.get(corner) == before.get(corner)
    }
  }

  claim is_traced_so_far(board, loops + [strokes], after)

  prove every corner: Corner {
    if passes(strokes, corner) { board.dots.has(corner.dot) and not before.has(corner) }
  } by {
    loop_is_whole(board, strokes, corner)
    if before.has(corner) {
      indexed_loop_is_whole(board, loops, before, corner, strokes[0].corner())
    }
  }
}

proof fn finished_tracing_is_a_drawing(
  board: Board,
  loops: [Loop],
  loop_at: Map<Corner, LoopIndex>,
) {
  require is_traced_so_far(board, loops, loop_at)
  require every corner: Corner {
    if board.dots.has(corner.dot) { loop_at.has(corner) }
  }

  claim is_drawing(board, loops)

  prove every corner, index in loop_at { passes(loops[index], corner) }
}

proof fn finished_tracing_labels_loops(
  board: Board,
  loops: [Loop],
  loop_at: Map<Corner, LoopIndex>,
) {
  require is_traced_so_far(board, loops, loop_at)
  claim every a, i in loop_at {
    every b, j in loop_at { (i == j) == on_one_loop(board, a, b) }
  }

  prove every a, i in loop_at {
    every b, j in loop_at { (i == j) == on_one_loop(board, a, b) }
  } by {
    indexed_loop_is_whole(board, loops, loop_at, a, b)
  }
}
