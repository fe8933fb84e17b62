// Chooses among equally good flips, so that a symmetric design tends to stay symmetric.
//
// This only states a preference. Whatever it answers, joining.stet keeps to its rules.

import graph { UnionFind }
import ./board { Board, Setting }
import ./grid { Dot, Gap }
import ./tracing { Meeting }

must only panic explicitly

// A place relative to the middle of the design, in halves of the distance between two dots.
type Offset = Int where -(1 << 35) <= it <= 1 << 35
type Point = (Offset, Offset)

// The ways to turn or reflect a square onto itself.
type Motion =
  | stay
  | quarter_turn
  | half_turn
  | three_quarter_turn
  | left_right
  | top_bottom
  | diagonal
  | other_diagonal

// Each kind of symmetry that a square grid allows, richest first.
const symmetries: List<List<Motion>> = [
  Motion.all.map(motion => motion),
  [:stay, :quarter_turn, :half_turn, :three_quarter_turn],
  [:stay, :left_right, :top_bottom, :half_turn],
  [:stay, :diagonal, :other_diagonal, :half_turn],
  [:stay, :half_turn],
  [:stay, :left_right],
  [:stay, :top_bottom],
  [:stay, :diagonal],
  [:stay, :other_diagonal],
]

// Mirrors that join all the loops that can be joined. `strays` counts those that break the
// symmetry.
type Plan { gaps: Set<Gap> = Set(), strays: Size = 0 }

// Returns the mirrors to try first. It makes a plan for each symmetry that the board has, and keeps
// the one with the fewest strays. The plans are greedy, so they can miss a symmetric answer.
pub fn preferred_gaps(board: Board, meetings: [Meeting]) -> Set<Gap> {
  frame = Frame.of(board)
  motions = frame.motions_that_keep(board)
  inside_out = meetings.sorted_by(meeting => distance(frame.gap_point(meeting.mirror.gap)))
  tiers = [frame.tier(inside_out, is_flat: false), frame.tier(inside_out, is_flat: true)]

  var best: Plan? = none
  for symmetry in symmetries {
    if not symmetry.all(motion => motions.has(motion)) { continue }
    plan = Plan.of(tiers, symmetry)
    if plan.strays == 0 { return plan.gaps }
    if best is not some(earlier) or plan.strays < earlier.strays { best = plan }
  }

  (best else Plan.of(tiers, [:stay])).gaps
}

// Meetings that are equally good to flip, by where they are.
type Tier = Map<Point, Meeting>

// Uses up each tier before the next: first by whole sets of matching mirrors, and then by strays.
fn Plan.of(tiers: [Tier], symmetry: [Motion]) -> Plan {
  var plan = Plan {}, joined = UnionFind.new()
  for tier in tiers {
    for matching in matching_sets(tier, symmetry) {
      if not each_would_join(matching, edit joined) { continue }
      for meeting in matching { _ = plan.try_flip(meeting, edit joined) }
    }

    for _, meeting in tier { plan.strays += Int(plan.try_flip(meeting, edit joined)) }
  }

  plan
}

fn Plan.try_flip(edit self, meeting: Meeting, edit joined: UnionFind) -> Bool {
  joined.union(meeting.first, meeting.second) and @gaps.add(meeting.mirror.gap)
}

// The sets of meetings that a symmetry moves onto each other, leaving out any with a member that's
// pinned. The largest come first, since they're the hardest to fit in.
fn matching_sets(tier: Tier, symmetry: [Motion]) -> List<List<Meeting>> {
  var sets = List<List<Meeting>>()
  for point, _ in tier {
    if symmetry.any(motion => motion.moved(point) < point) { continue }  // List each set once.
    var points = List<Point>()
    for motion in symmetry { points.push_unique(motion.moved(point)) }
    if points.all(image => tier.has(image)) { sets.push(points.map(image => tier[image])) }
  }

  sets.sort_by(set => -set.size)
  sets
}

// Whether each of these would still join two loops after the others had been flipped.
fn each_would_join(meetings: [Meeting], edit joined: UnionFind) -> Bool {
  // There are at most eight, so the trial joins are just a list of renamings, applied in order.
  var renamings = List<(Size, Size)>()
  for meeting in meetings {
    var first = joined.find(meeting.first), second = joined.find(meeting.second)
    for (from, to) in renamings {
      if first == from { first = to }
      if second == from { second = to }
    }

    if first == second { return false }
    renamings.push((first, second))
  }

  true
}

fn Motion.moved(self, point: Point) -> Point {
  (x, y) = point
  match self {
    :stay => (x, y)
    :quarter_turn => (-y, x)
    :half_turn => (-x, -y)
    :three_quarter_turn => (y, -x)
    :left_right => (-x, y)
    :top_bottom => (x, -y)
    :diagonal => (y, x)
    :other_diagonal => (-y, -x)
  }
}

fn distance(point: Point) -> Int { point.0.abs() + point.1.abs() }

// The corners of the smallest rectangle that holds the dots.
type Frame { north_west: Dot, south_east: Dot }

fn Frame.of(board: Board) -> Frame {
  var low = Dot { column: i32.max_value(), row: i32.max_value() }
  var high = Dot { column: i32.min_value(), row: i32.min_value() }
  for dot in board.dots {
    low = Dot { column: min(low.column, dot.column), row: min(low.row, dot.row) }
    high = Dot { column: max(high.column, dot.column), row: max(high.row, dot.row) }
  }

  Frame { north_west: low, south_east: high }
}

fn Frame.point(self, dot: Dot, east: u8 = 0, south: u8 = 0) -> Point {
  x = 2 * Int(dot.column) + east - @north_west.column - @south_east.column
  y = 2 * Int(dot.row) + south - @north_west.row - @south_east.row
  (x, y)
}

fn Frame.gap_point(self, gap: Gap) -> Point {
  match gap {
    :east_of(dot) => @point(dot, east: 1)
    :south_of(dot) => @point(dot, south: 1)
  }
}

// The motions after which the board looks the same. Pins don't show, so they don't count.
fn Frame.motions_that_keep(self, board: Board) -> List<Motion> {
  var marks = Map<Point, Setting?>()
  for dot in board.dots { marks[@point(dot)] = none }
  for gap, mirror in board.mirrors { marks[@gap_point(gap)] = mirror.setting }

  Motion.all.filter(motion => marks.all((point, mark) => {
    marks.get(motion.moved(point)) is some(image) and image == mark
  }))
}

fn Frame.tier(self, meetings: [Meeting], is_flat: Bool) -> Tier {
  in_tier = meetings.filter(meeting => (meeting.mirror.setting == :flat) == is_flat)
  Map.of(in_tier, meeting => (@gap_point(meeting.mirror.gap), meeting))
}
