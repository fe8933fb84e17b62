// Joins a board's loops by flipping mirrors.
//
// Where two different loops meet at a mirror, any other setting splices them into one, and leaves
// the rest alone. So the loops are the nodes of a graph, the unpinned mirrors at which they meet
// are its edges, and the mirrors to flip are a spanning forest, which Kruskal's algorithm finds.
//
// That's done in two rounds. `flip_named` takes the gaps that she named, and refuses any that can't
// be flipped. `join_loops` then starts afresh from the board that those leave, and chooses the
// rest. Both make each flip with `Round.try_flip`, which keeps the rules in `is_partly_joined`.

import graph { UnionFind }
import ./board { Board, Problem, Setting }
import ./grid { Corner, Gap, Stroke }
import ./proofs/connection {
  corners_of, is_closed, loops_meet_at, on_one_loop, partners_share_a_loop,
}
import ./proofs/forest {
  connecting_as_much_takes_as_many_joins, connects, each_meeting_is_connected,
  each_meeting_joins_at_most_once, join_count, root,
}
import ./proofs/splicing {
  flip_joins_two_loops, is_end, joins_two_loops, setting_relinks_only_its_gap,
  strands_cover_their_gap,
}
import ./symmetry { preferred_gaps }
import ./tracing { Loop, Meeting, Tracing, is_drawing, loop_is_whole, passes }

part proofs/fewest, proofs/joining, proofs/named

must only panic explicitly

// A change to one mirror. To undo it, set the mirror back to `from`.
pub data Flip { gap: Gap, from: Setting, to: Setting }

// The board as it stands once these flips have been made.
pub spec fn after(board: Board, flips: [Flip]) -> Board {
  last = flips.last() else return board
  after(board, flips[..flips.size - 1]).with_setting(last.gap, last.to)
}

// Each flip joins two loops of the board that the earlier ones left.
pub spec fn each_joins_two_loops(board: Board, flips: [Flip]) -> Bool {
  last = flips.last() else return true
  earlier = flips[..flips.size - 1]
  each_joins_two_loops(board, earlier)
    and joins_two_loops(after(board, earlier), after(board, flips), last.gap)
}

// The flip is of an unpinned mirror, and says how the board had it. It gives a standing mirror a
// quarter turn, or stands a flat one up like a wall. This doesn't call `flipped`, which it checks.
pub spec fn is_allowed(board: Board, flip: Flip) -> Bool {
  mirror = board.mirrors.get(flip.gap) else return false
  not mirror.is_pinned
    and flip.from == mirror.setting
    and (flip.from, flip.to) is (:across, :along) | (:along, :across) | (:flat, :across)
}

// The flips lead from `start` to `board` within the rules. Each is where two loops met, and
// wherever two still meet, the mirror is as it was. So one round's flips can't undo another's.
pub spec fn is_partly_joined(start: Board, flips: [Flip], board: Board) -> Bool {
  identical(board, after(start, flips))
    and board.keeps_pins_of(start)
    and start.keeps_pins_of(board)
    and each_joins_two_loops(start, flips)
    and (every flip in flips { is_allowed(start, flip) and loops_meet_at(start, flip.gap) })
    and every gap: Gap {
      if loops_meet_at(board, gap) { board.mirrors.get(gap) == start.mirrors.get(gap) }
    }
}

// Whatever could be joined by setting `start`'s unpinned mirrors is joined on `board`.
pub spec fn is_fully_joined(start: Board, board: Board) -> Bool {
  every other: Board {
    every a: Corner {
      every b: Corner {
        if other.keeps_pins_of(start) and start.dots.has(a.dot) and on_one_loop(other, a, b) {
          on_one_loop(board, a, b)
        }
      }
    }
  }
}

// However `start`'s unpinned mirrors are set, no loop has a stroke from two of these.
pub spec fn cannot_be_joined(start: Board, loops: [Loop]) -> Bool {
  every other: Board {
    every i in 0..loops.size {
      every j in 0..i {
        every a in loops[i] {
          every b in loops[j] {
            not (other.keeps_pins_of(start) and on_one_loop(other, a.corner(), b.corner()))
          }
        }
      }
    }
  }
}

// The gaps whose mirrors are flat on `start`, and standing on `other`.
spec fn stood_up(start: Board, other: Board) -> [Gap] {
  start.mirrors.keys().filter(gap => {
    start.mirrors.get(gap)?.setting == :flat and other.mirrors.get(gap)?.setting != :flat
  })
}

// No setting of `start`'s unpinned mirrors joins all that can be joined with fewer stood up.
pub spec fn needs_standing_up(start: Board, count: Int) -> Bool {
  every other: Board {
    if other.keeps_pins_of(start) and is_fully_joined(start, other) {
      count <= stood_up(start, other).size
    }
  }
}

// The flips that she asks for by naming these gaps, each at its first place.
pub spec fn flips_at(board: Board, named: [Gap]) -> [Flip] {
  gap = named.last() else return []
  earlier = named[..named.size - 1]
  if earlier.has(gap) { return flips_at(board, earlier) }
  from = board.mirrors.get(gap)?.setting else Setting.flat
  flips_at(board, earlier) + [Flip { gap, from, to: from.flipped() }]
}

// Each gap is between two dots and isn't pinned, and in her order, each flip joins two loops.
pub spec fn can_be_flipped(board: Board, named: [Gap]) -> Bool {
  (every gap in named { board.mirrors.get(gap)?.is_pinned == false })
    and each_joins_two_loops(board, flips_at(board, named))
}

// The problem names her first gap that isn't between two dots. If there's none, it names the first
// that can't be flipped, and says why.
pub spec fn is_first_fault_of_list(board: Board, named: [Gap], problem: Problem) -> Bool {
  if named.first_where(gap => not board.mirrors.has(gap)) is some(gap) {
    return problem == :stray_flip(gap)
  }

  any at, gap in named {
    can_be_flipped(board, named[..at])
      and not can_be_flipped(board, named[..at + 1])
      and if board.mirrors.get(gap)?.is_pinned == true {
        problem == :pinned_flip(gap)
      } else {
        problem == :flip_joins_nothing(gap)
      }
  }
}

// Flips the mirrors in the gaps that she named, in her order, and returns the flips. She's held to
// the same rules as `join_loops`: a pinned mirror stays, and each flip has to join two loops.
pub fn flip_named(edit board: Board, named: [Gap]) -> List<Flip> fails Problem {
  spec start = old board
  claim succeeds == can_be_flipped(start, named)
  claim if fails Problem(problem) { is_first_fault_of_list(start, named, problem) }
  claim if succeeds {
    result == flips_at(start, named) and is_partly_joined(start, result, board)
  }

  if named.is_empty() { return [] }  // This saves a tracing.
  if named.first_where(gap => not board.mirrors.has(gap)) is some(gap) { fail :stray_flip(gap) }

  var round = Round.new(board), seen = Set<Gap>()
  for at, gap in named {
    invariant identical(round.start, start) and round.has_reached(board)
    invariant round.flips == flips_at(start, named[..at]) and can_be_flipped(start, named[..at])
    invariant every other: Gap { seen.has(other) == named[..at].has(other) }
    invariant every other: Gap {
      seen.has(other) or board.mirrors.get(other) == start.mirrors.get(other)
    }

    proof first_gaps_can_be_flipped(start, named, at + 1)
    if not seen.add(gap) { continue }
    mirror = board.mirrors[gap]
    if mirror.is_pinned { fail :pinned_flip(gap) }

    (one, other) = mirror.strands()
    (first, second) = (round.tracing.loop_of(one), round.tracing.loop_of(other))
    meeting = Meeting { mirror, first, second }
    if not round.try_flip(edit board, meeting) { fail :flip_joins_nothing(gap) }
  }

  round.flips
}

// Flips mirrors until no two loops meet at an unpinned one, and returns the flips in order.
pub fn join_loops(edit board: Board) -> List<Flip> {
  spec start = old board
  claim is_partly_joined(start, result, board)
  claim is_fully_joined(start, board)
  claim needs_standing_up(start, result.count(flip => flip.from == :flat))

  var round = Round.new(board)
  meetings = candidates(board, round.tracing)
  for at, meeting in meetings {
    // The flips so far keep the rules, and the loops at each meeting that's done are one.
    invariant identical(round.start, start) and round.has_reached(board)
    invariant every done in meetings[..at] { are_joined(round.joined, done.first, done.second) }
    invariant every index: Int {
      round.joined.smallest_in_set(index) == root(meetings[..at], index)
    }

    invariant round.flips.count(flip => flip.from == :flat) == flat_joins(meetings, at)

    _ = round.try_flip(edit board, meeting)
  }

  proof nothing_is_left_to_join(start, round.tracing, meetings, board, round.joined)
  proof fewest_are_stood_up(start, round.tracing, meetings, board, round.joined)
  round.flips
}

// A round of flips that's under way.
type Round {
  // The board as the round found it, and its loops.
  start: ProofOnly<Board>,
  tracing: Tracing,

  // Which of those loops are now one, and the flips that made them so.
  joined: UnionFind,
  flips: List<Flip>,
}

fn Round.new(board: Board) -> Round {
  Round { start: proof_only(board), tracing: Tracing.of(board), joined: UnionFind.new(), flips: [] }
}

// Flips the meeting's mirror and records that, unless its loops are one already. Returns whether it
// did.
fn Round.try_flip(edit self, edit board: Board, meeting: Meeting) -> Bool {
  proved require @has_reached(board), @tracing.has_meeting(@start, meeting)
  proved require not meeting.mirror.is_pinned

  spec gap = meeting.mirror.gap
  spec made = Flip { gap, from: meeting.mirror.setting, to: meeting.mirror.setting.flipped() }
  claim @has_reached(board)
  claim identical(@start, old @start) and identical(@tracing, old @tracing)
  claim result == not are_joined(old @joined, meeting.first, meeting.second)
  claim @flips == if result { old @flips + [made] } else { old @flips }
  claim board.differs_only_at(old board, gap)

  if not @joined.union(meeting.first, meeting.second) { return false }
  from = meeting.mirror.setting
  flip = Flip { gap: meeting.mirror.gap, from, to: from.flipped() }
  board.set(flip.gap, flip.to)
  proof flip_matches_union(@start, @tracing, meeting, old board, old @joined, board, @joined)
  proof loops_meet_only_at_unflipped_mirrors(@start, @tracing, board, @joined)
  @flips.push(flip)
  true
}

// The meetings at unpinned mirrors, best first. Flat mirrors come last, so that as few as possible
// are added to the ones that she placed.
fn candidates(board: Board, tracing: Tracing) -> List<Meeting> {
  proved require tracing.labels(board)
  claim are_candidates(board, tracing, result)
  claim are_in_order(result)

  unpinned = tracing.meetings(board).filter(meeting => not meeting.mirror.is_pinned)
  preferred = preferred_gaps(board, unpinned)
  unpinned.sorted_by(meeting => {
    (meeting.mirror.setting == :flat, not preferred.has(meeting.mirror.gap))
  })
}
