// Counts the joins that a list of meetings makes between numbered loops. Nothing here runs.

import ../tracing { Meeting }

// The smallest loop that this one is part of, once the loops at each meeting have been joined.
pub spec fn root(meetings: [Meeting], index: Int) -> Int {
  claim min(0, index) <= result <= index

  last = meetings.last() else return index
  earlier = meetings[..meetings.size - 1]
  (own, first, second) =
    (root(earlier, index), root(earlier, last.first), root(earlier, last.second))
  if own == first or own == second { min(first, second) } else { own }
}

pub spec fn connects(meetings: [Meeting], meeting: Meeting) -> Bool {
  root(meetings, meeting.first) == root(meetings, meeting.second)
}

// How many of the meetings are between loops that the earlier ones left apart.
pub spec fn join_count(meetings: [Meeting]) -> Int {
  last = meetings.last() else return 0
  earlier = meetings[..meetings.size - 1]
  join_count(earlier) + Int(not connects(earlier, last))
}

pub proof fn each_meeting_is_connected(meetings: [Meeting]) {
  claim every meeting in meetings { connects(meetings, meeting) }

  if meetings.size > 0 { each_meeting_is_connected(meetings[..meetings.size - 1]) }
}

pub proof fn each_meeting_joins_at_most_once(meetings: [Meeting], more: [Meeting]) {
  claim join_count(meetings + more) <= join_count(meetings) + more.size

  if more.size > 0 {
    each_meeting_joins_at_most_once(meetings, more[..more.size - 1])
  }
}

// Each join uses up one root, and a list that connects all that another does has no other roots.
pub proof fn connecting_as_much_takes_as_many_joins(ours: [Meeting], theirs: [Meeting]) {
  require every meeting in ours { connects(theirs, meeting) }
  claim join_count(ours) <= join_count(theirs)

  each_join_uses_up_a_root(ours)
  each_join_uses_up_a_root(theirs)  // So it's enough to compare their numbers of roots.
  prove every index in all_loops() {
    if root(theirs, index) == index { root(ours, index) == index }
  } by {
    root_is_connected(ours, theirs, index)
  }
}

// Every number that a loop could have.
spec fn all_loops() -> [Int] { range_list(0, 1 << 32) }

spec fn root_count(meetings: [Meeting]) -> Int {
  all_loops().count(index => root(meetings, index) == index)
}

proof fn root_is_connected(ours: [Meeting], theirs: [Meeting], index: Int) {
  require every meeting in ours { connects(theirs, meeting) }
  claim root(theirs, root(ours, index)) == root(theirs, index)

  if ours.last() is some(last) {
    earlier = ours[..ours.size - 1]
    root_is_connected(earlier, theirs, index)
    root_is_connected(earlier, theirs, last.first)
    root_is_connected(earlier, theirs, last.second)
  }
}

proof fn root_is_its_own_root(meetings: [Meeting], index: Int) {
  claim root(meetings, root(meetings, index)) == root(meetings, index)
}

proof fn each_join_uses_up_a_root(meetings: [Meeting]) {
  claim root_count(meetings) + join_count(meetings) == all_loops().size

  if meetings.last() is some(last) {
    earlier = meetings[..meetings.size - 1]
    each_join_uses_up_a_root(earlier)
    root_is_its_own_root(earlier, last.first)
    root_is_its_own_root(earlier, last.second)  // If the two differ, the larger stops being a root.
    count_differs_at(
      all_loops(),
      max(root(earlier, last.first), root(earlier, last.second)),
      index => root(earlier, index) == index,
      index => root(meetings, index) == index,
    )
  }
}
