// Why no answer that joins as much stands up fewer flat mirrors.
//
// The standing mirrors are tried first, and make all the joins that they can. Any other answer has
// to make the rest too, and each flat mirror that it stands up makes at most one.

part of joining

// How many meetings come before the first at a flat mirror.
spec fn standing_count(meetings: [Meeting]) -> Int {
  meetings.find_where(meeting => meeting.mirror.setting == :flat) else meetings.size
}

// No mirror is listed twice, and the flat ones are all at the end.
spec fn are_in_order(meetings: [Meeting]) -> Bool {
  meetings.all_distinct(meeting => meeting.mirror.gap)
    and every at in standing_count(meetings)..meetings.size { meetings[at].mirror.setting == :flat }
}

// The joins that are made at flat mirrors, among the first few meetings.
spec fn flat_joins(meetings: [Meeting], count: Int) -> Int {
  require 0 <= count <= meetings.size

  join_count(meetings[..count]) - join_count(meetings[..min(count, standing_count(meetings))])
}

// The meetings include each at which `other` has changed the mirror.
spec fn covers_changes(start: Board, tracing: Tracing, other: Board, meetings: [Meeting]) -> Bool {
  every gap, mirror in start.mirrors {
    other.mirrors.get(gap)?.setting == mirror.setting
      or tracing.meets_itself(mirror)
      or any meeting in meetings {
        meeting.mirror == mirror and tracing.has_meeting(start, meeting)
      }
  }
}

proof fn changes_link_what_they_connect(
  start: Board,
  tracing: Tracing,
  other: Board,
  changes: [Meeting],
  stroke: Stroke,
) {
  require tracing.labels(start), identical(other.dots, start.dots), start.dots.has(stroke.dot)
  require covers_changes(start, tracing, other, changes)
  claim tracing.loop_at.get(other.partner(stroke).corner()) is some(index)
    and root(changes, index) == root(changes, tracing.loop_at[stroke.corner()])

  setting_relinks_only_its_gap(start, other, stroke)
  each_meeting_is_connected(changes)
}

// Loops can only be joined through the mirrors that are changed.
proof fn changes_connect_what_is_joined(
  start: Board,
  tracing: Tracing,
  other: Board,
  changes: [Meeting],
  meeting: Meeting,
) {
  require tracing.labels(start), identical(other.dots, start.dots)
  require covers_changes(start, tracing, other, changes), tracing.has_meeting(start, meeting)
  require on_one_loop(
    other,
    meeting.mirror.strands().0.corner(),
    meeting.mirror.strands().1.corner(),
  )
  claim connects(changes, meeting)

  whole = corners_of(start).filter(corner => {
    tracing.loop_at.get(corner) is some(index)
      and root(changes, index) == root(changes, meeting.first)
  })

  prove every s: Stroke {
    whole.has(s.corner()) == whole.has(other.partner(s).corner())
  } by {
    if start.dots.has(s.dot) {
      changes_link_what_they_connect(start, tracing, other, changes, s)
    }
  }

  // So the meeting's loop on `other` stays within these corners.
  prove is_closed(other, whole) and whole.has(meeting.mirror.strands().0.corner())
}

proof fn other_stands_up_as_many(
  start: Board,
  tracing: Tracing,
  meetings: [Meeting],
  board: Board,
  joined: UnionFind,
  other: Board,
) {
  require tracing.labels(start), are_candidates(start, tracing, meetings), are_in_order(meetings)
  require tracks_loops(joined, tracing, board), board.keeps_pins_of(start)
  require every meeting in meetings { are_joined(joined, meeting.first, meeting.second) }
  require other.keeps_pins_of(start), is_fully_joined(start, other)
  claim flat_joins(meetings, meetings.size) <= stood_up(start, other).size

  standing = meetings[..standing_count(meetings)]
  flat = meetings[standing_count(meetings)..]
  added = flat.filter(meeting => other.mirrors.get(meeting.mirror.gap)?.setting != :flat)
  prove every meeting in meetings {
    if other.mirrors.get(meeting.mirror.gap)?.setting != meeting.mirror.setting {
      (standing + added).has(meeting)
    }
  }

  // `other` only changes these mirrors, so they have to connect all that ours do.
  prove covers_changes(start, tracing, other, standing + added)
  prove every meeting in meetings { connects(standing + added, meeting) } by {
    (one, two) = meeting.mirror.strands()
    prove on_one_loop(board, one.corner(), two.corner()) and start.dots.has(one.corner().dot)
    changes_connect_what_is_joined(start, tracing, other, standing + added, meeting)
  }

  connecting_as_much_takes_as_many_joins(meetings, standing + added)
  each_meeting_joins_at_most_once(standing, added)
  prove flat.all_distinct(meeting => meeting.mirror.gap)
  pigeonhole(added, meeting => meeting.mirror.gap, stood_up(start, other))
}

proof fn fewest_are_stood_up(
  start: Board,
  tracing: Tracing,
  meetings: [Meeting],
  board: Board,
  joined: UnionFind,
) {
  require tracing.labels(start), are_candidates(start, tracing, meetings), are_in_order(meetings)
  require tracks_loops(joined, tracing, board), board.keeps_pins_of(start)
  require every meeting in meetings { are_joined(joined, meeting.first, meeting.second) }
  claim needs_standing_up(start, flat_joins(meetings, meetings.size))

  prove every other: Board {
    if other.keeps_pins_of(start) and is_fully_joined(start, other) {
      flat_joins(meetings, meetings.size) <= stood_up(start, other).size
    }
  } by {
    other_stands_up_as_many(start, tracing, meetings, board, joined, other)
  }
}
