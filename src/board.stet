// An artist's design, and the checked form of it that a line can be bounced through.

import ./grid { Dot, Gap, Side, Stroke }

must only panic explicitly

// How a mirror is set in the gap between two dots.
pub type Setting =
  // It lies flat, and the line crosses itself over it.
  | flat
  // It stands between the dots like a wall, and the line turns back around each of them.
  | across
  // It points from one dot to the other, and the line passes on both sides of the pair.
  | along

// A mirror in a gap. If it's pinned, it's never flipped.
pub data Mirror { gap: Gap, setting: Setting, is_pinned: Bool }

// An arrangement of dots and mirrors, in any order. A gap that isn't listed has a flat mirror that
// isn't pinned.
pub data Design { dots: List<Dot>, mirrors: List<Mirror> }

// Why a design, a gap that she named or the start of a lesson was refused.
pub type Problem =
  | no_dots
  // This mirror doesn't have a dot on each side.
  | stray_mirror(Gap)
  // This gap is listed twice, with different settings or pins.
  | conflicting_mirrors(Gap)
  // She chose to start a lesson here, where the design has no dot.
  | no_dot_at_start(Dot)
  // She asked for a flip in this gap, which doesn't have a dot on each side.
  | stray_flip(Gap)
  // She asked for a flip in this gap, whose mirror is pinned.
  | pinned_flip(Gap)
  // She asked for a flip in this gap, but once her earlier flips are made, only one loop passes it.
  | flip_joins_nothing(Gap)

pub Problem is Shown {
  fn text(self) -> Text {
    match self {
      :no_dots => "the design has no dots"
      :stray_mirror(gap) => "the mirror {describe(gap)} isn't between two dots"
      :conflicting_mirrors(gap) => "there are two different mirrors {describe(gap)}"
      :no_dot_at_start(dot) => "there's no dot to start from at column {dot.column}, row {dot.row}"
      :stray_flip(gap) => "the gap {describe(gap)} isn't between two dots"
      :pinned_flip(gap) => "the mirror {describe(gap)} is pinned, so it can't be flipped"
      :flip_joins_nothing(gap) => "flipping the mirror {describe(gap)} wouldn't join two loops"
    }
  }
}

fn describe(gap: Gap) -> Text {
  "{gap.side().name} of column {gap.dot().column}, row {gap.dot().row}"
}

// A design with a mirror in every gap between two dots. Both are in reading order, so that nothing
// depends on the order in which the artist placed them.
pub type Board { pub readonly dots: Set<Dot>, pub readonly mirrors: Map<Gap, Mirror> }
  claim every gap: Gap { @mirrors.has(gap) == gap.is_between(@dots) }
  claim every gap, mirror in @mirrors { mirror.gap == gap }

// A design has a dot, and each of its mirrors has a gap between two dots to itself.
pub spec fn Design.is_valid(self) -> Bool {
  @dots.size > 0 and every mirror in @mirrors {
    (@dots.has(mirror.gap.dot()) and mirror.gap.far_dot() is some(dot) and @dots.has(dot))
      and every other in @mirrors { other.gap != mirror.gap or other == mirror }
  }
}

// The problem is true of the design, and no gap that comes before the one it names is at fault.
pub spec fn is_first_fault_of_design(design: Design, problem: Problem) -> Bool {
  match problem {
    :no_dots => design.dots.is_empty()
    :stray_mirror(gap) => design.has_stray_at(gap) and design.is_sound_before(gap)
    :conflicting_mirrors(gap) =>
      design.has_conflict_at(gap) and not design.has_stray_at(gap) and design.is_sound_before(gap)
    :no_dot_at_start(_) | :stray_flip(_) | :pinned_flip(_) | :flip_joins_nothing(_) => false
  }
}

spec fn Design.is_sound_before(self, gap: Gap) -> Bool {
  @dots.size > 0 and every other: Gap {
    if other.reading_order() < gap.reading_order() {
      not @has_stray_at(other) and not @has_conflict_at(other)
    }
  }
}

spec fn Design.has_stray_at(self, gap: Gap) -> Bool {
  (any mirror in @mirrors { mirror.gap == gap })
    and not (@dots.has(gap.dot()) and gap.far_dot() is some(dot) and @dots.has(dot))
}

spec fn Design.has_conflict_at(self, gap: Gap) -> Bool {
  any one in @mirrors {
    any other in @mirrors { one.gap == gap and other.gap == gap and one != other }
  }
}

// The board has the design's dots and mirrors, and its other mirrors are flat and unpinned.
pub spec fn Board.shows(self, design: Design) -> Bool {
  (every dot: Dot { @dots.has(dot) == design.dots.has(dot) })
    and (every mirror in design.mirrors { @mirrors.get(mirror.gap) == mirror })
    and every _, mirror in @mirrors {
      design.mirrors.has(mirror) or (mirror.setting == :flat and not mirror.is_pinned)
    }
}

pub fn Board.of(design: Design) -> Board fails Problem {
  claim terminates
  claim never panics
  claim succeeds == design.is_valid()
  claim if fails Problem(problem) { is_first_fault_of_design(design, problem) }
  claim if succeeds { result.shows(design) }

  if design.dots.is_empty() { fail :no_dots }
  dots = Set.of(design.dots.sorted_by(dot => (dot.row, dot.column)))
  placed = placed_mirrors(design, dots)

  var mirrors = Map<Gap, Mirror>()
  for dot in dots {
    invariant every gap: Gap {
      mirrors.has(gap) == (gap.is_between(dots) and not _rest.has(gap.dot()))
    }

    invariant every gap, mirror in mirrors {
      mirror == (placed.get(gap) else Mirror { gap, setting: :flat, is_pinned: false })
    }

    for gap in [Gap.east_of(dot), Gap.south_of(dot)] {
      if gap.is_between(dots) {
        mirrors[gap] = placed.get(gap) else Mirror { gap, setting: :flat, is_pinned: false }
      }
    }
  }

  Board { dots, mirrors }
}

// The mirrors that she listed, by their gaps.
fn placed_mirrors(design: Design, dots: Set<Dot>) -> Map<Gap, Mirror> fails Problem {
  proved require design.dots.size > 0, every dot: Dot { dots.has(dot) == design.dots.has(dot) }
  claim succeeds == design.is_valid()
  claim if fails Problem(problem) { is_first_fault_of_design(design, problem) }
  claim if succeeds {
    (every mirror in design.mirrors { result.get(mirror.gap) == mirror })
      and every gap, mirror in result {
        mirror.gap == gap and gap.is_between(dots) and design.mirrors.has(mirror)
      }
  }

  var placed = Map<Gap, Mirror>(), faults = List<Gap>()
  for at, mirror in design.mirrors {
    invariant every earlier in design.mirrors[..at] {
      placed.get(earlier.gap) == earlier or faults.has(earlier.gap)
    }

    invariant every gap, earlier in placed {
      earlier.gap == gap and gap.is_between(dots) and design.mirrors.has(earlier)
    }

    invariant every gap in faults { design.has_stray_at(gap) or design.has_conflict_at(gap) }

    if mirror.gap.is_between(dots) and (placed.get(mirror.gap) else mirror) == mirror {
      placed[mirror.gap] = mirror
    } else {
      faults.push(mirror.gap)
    }
  }

  prove every gap: Gap {
    if design.has_stray_at(gap) or design.has_conflict_at(gap) { faults.has(gap) }
  }

  // Stopping at the first fault that's listed would make the refusal depend on the list's order.
  first = faults.min_by(gap => gap.reading_order()) else return placed
  prove every gap in faults { not (gap.reading_order() < first.reading_order()) }
  prove design.is_sound_before(first)
  fail if first.is_between(dots) { :conflicting_mirrors(first) } else { :stray_mirror(first) }
}

// Four strokes start at a gap, and its mirror links them in two pairs. This returns the one that's
// linked to `stroke`. Where there's no dot on the other side, the line turns back around its own.
pub fn Board.partner(self, stroke: Stroke) -> Stroke {
  Stroke { dot, from, to } = stroke
  turned_back = Stroke { dot, from, to: to.opposite() }
  neighbor = dot.neighbor(from) else return turned_back
  gap = dot.gap(from) else return turned_back
  mirror = @mirrors.get(gap) else return turned_back

  match mirror.setting {
    :across => turned_back
    :along => Stroke { dot: neighbor, from: from.opposite(), to }
    :flat => Stroke { dot: neighbor, from: from.opposite(), to: to.opposite() }
  }
}

// Mirrors link strokes in pairs, and never lead off the board.
pub proof fn partners_pair_up(board: Board, stroke: Stroke) {
  claim board.partner(board.partner(stroke)) == stroke
  claim board.partner(stroke) != stroke
  claim board.dots.has(board.partner(stroke).dot) == board.dots.has(stroke.dot)
}

// The stroke that's drawn after this one.
pub fn Board.next(self, stroke: Stroke) -> Stroke { @partner(stroke.reversed()) }

// The hand never lifts. It goes straight on over a flat mirror, and is reflected by a standing one
// or by the edge of the design. This is said in plain coordinates, as a check on `partner`.
pub proof fn line_bounces_like_a_ball(board: Board, stroke: Stroke) {
  spec next = board.next(stroke)
  spec setting = if stroke.dot.gap(stroke.to) is some(gap)
      and board.mirrors.get(gap) is some(mirror) {
    mirror.setting
  } else {
    Setting.across
  }

  spec x = stroke.heading().0
  spec y = stroke.heading().1

  claim next.dot.middle_of(next.from) == stroke.dot.middle_of(stroke.to)
  claim if setting == :flat {
    next.heading() == (x, y)
  } else if (setting == :across) == stroke.to.is_level() {
    next.heading() == (x, -y)
  } else {
    next.heading() == (-x, y)
  }
}

// A stroke from each of the two pieces of line that pass a mirror.
pub fn Mirror.strands(self) -> (Stroke, Stroke) {
  require @gap.far_dot() is not none

  (dot, from) = (@gap.dot(), @gap.side())
  to: Side = if from.is_level() { :east } else { :south }
  first = Stroke { dot, from, to }
  if @setting != :across { return (first, Stroke { dot, from, to: to.opposite() }) }

  neighbor = @gap.far_dot() else never
  (first, Stroke { dot: neighbor, from: from.opposite(), to })
}

// A standing mirror makes a quarter turn, and a flat one stands up. None is ever laid flat, since
// that would take it out of her design.
pub table Setting.flipped(self) -> Setting {
  :flat   => :across
  :across => :along
  :along  => :across
}

pub fn Board.set(edit self, gap: Gap, setting: Setting) {
  require @mirrors.has(gap)
  claim @differs_only_at(old self, gap) and @mirrors[gap].setting == setting

  @mirrors[gap].setting = setting
}

// A copy with one mirror set. Claims use this, since they can't edit.
pub fn Board.with_setting(self, gap: Gap, setting: Setting) -> Board {
  var board = self
  if board.mirrors.has(gap) { board.set(gap, setting) }
  board
}

// This board could be made from `start` by setting its unpinned mirrors, in any way at all.
pub spec fn Board.keeps_pins_of(self, start: Board) -> Bool {
  identical(@dots, start.dots) and every gap, mirror in start.mirrors {
    if mirror.is_pinned { @mirrors.get(gap) == mirror }
  }
}

// The boards are the same, except perhaps for how one mirror is set.
pub spec fn Board.differs_only_at(self, before: Board, gap: Gap) -> Bool {
  identical(@dots, before.dots)
    and @mirrors.get(gap)?.is_pinned == before.mirrors.get(gap)?.is_pinned
    and every other: Gap {
      other == gap or @mirrors.get(other) == before.mirrors.get(other)
    }
}
