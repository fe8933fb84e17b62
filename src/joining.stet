// Joins a board's loops by flipping mirrors.
//
// Where two different loops meet at a mirror, any other setting splices them into one, and leaves
// the rest alone. So the loops are the nodes of a graph, the unpinned mirrors at which they meet
// are its edges, and the mirrors to flip are a spanning forest, which Kruskal's algorithm finds.

import graph { UnionFind }
import ./board { Board, Setting }
import ./grid { Gap }
import ./symmetry { preferred_gaps }
import ./tracing { Meeting, Tracing }

must only panic explicitly

// A change to one mirror. To undo it, set the mirror back to `from`.
pub data Flip { gap: Gap, from: Setting, to: Setting }

// Flips mirrors until no two loops meet at an unpinned one, and returns the flips in order.
pub fn join_loops(edit board: Board) -> List<Flip> {
  var flips = List<Flip>(), joined = UnionFind.new()
  for meeting in candidates(board, Tracing.of(board)) {
    if not joined.union(meeting.first, meeting.second) { continue }
    from = meeting.mirror.setting
    flip = Flip { gap: meeting.mirror.gap, from, to: from.flipped() }
    board.set(flip.gap, flip.to)
    flips.push(flip)
  }

  flips
}

// The meetings at unpinned mirrors, best first. Flat mirrors come last, so that as few as possible
// are added to the ones that she placed.
fn candidates(board: Board, tracing: Tracing) -> List<Meeting> {
  unpinned = tracing.meetings(board).filter(meeting => not meeting.mirror.is_pinned)
  preferred = preferred_gaps(board, unpinned)
  unpinned.sorted_by(meeting => {
    (meeting.mirror.setting == :flat, not preferred.has(meeting.mirror.gap))
  })
}
