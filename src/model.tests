// A plain model of a kolam, which shares no code with the library. A ball rolls diagonally over the
// floor and bounces off whatever it meets. Lengths are doubled, so that dots are on even points.

import ./board { Design, Mirror, Setting }
import ./grid { Dot, Gap, Side, Stroke }

pub type Point = (Int, Int)

// One stroke, as a diagonal step from a point to the next.
pub type Step = (Point, Point)

fn center(dot: Dot) -> Point { (2 * Int(dot.column), 2 * Int(dot.row)) }

fn beside(dot: Dot, side: Side) -> Point {
  (x, y) = center(dot)
  match side {
    :north => (x, y - 1)
    :east => (x + 1, y)
    :south => (x, y + 1)
    :west => (x - 1, y)
  }
}

pub fn place_of(gap: Gap) -> Point {
  match gap {
    :east_of(dot) => beside(dot, :east)
    :south_of(dot) => beside(dot, :south)
  }
}

pub fn step_of(stroke: Stroke) -> Step {
  (beside(stroke.dot, stroke.from), beside(stroke.dot, stroke.to))
}

fn undirected(step: Step) -> Step {
  if step.0 < step.1 { step } else { (step.1, step.0) }
}

pub type Floor { dots: Set<Point>, settings: Map<Point, Setting> }

pub fn Floor.of(design: Design) -> Floor {
  Floor {
    dots: Set.of(design.dots.map(center)),
    settings: Map.of(design.mirrors, mirror => (place_of(mirror.gap), mirror.setting)),
  }
}

fn Floor.after(self, step: Step) -> Step {
  ((from_x, from_y), (x, y)) = step
  (dx, dy) = (x - from_x, y - from_y)
  is_in_a_row = x % 2 != 0
  pair = if is_in_a_row { [(x - 1, y), (x + 1, y)] } else { [(x, y - 1), (x, y + 1)] }
  is_inside = pair.all(dot => @dots.has(dot))
  setting = if is_inside { @settings.get((x, y)) else :flat } else { Setting.across }

  if setting == :flat { return ((x, y), (x + dx, y + dy)) }
  is_upright = (setting == :across) == is_in_a_row
  ((x, y), if is_upright { (x - dx, y + dy) } else { (x + dx, y - dy) })
}

fn Floor.all_steps(self) -> List<Step> {
  var steps = List<Step>()
  for (x, y) in @dots {
    for (dx, dy) in [(-1, -1), (-1, 1), (1, -1), (1, 1)] {
      steps.push(undirected(((x + dx, y), (x, y + dy))))
    }
  }

  steps
}

pub fn Floor.loop_count(self) -> Int {
  var seen = Set<Step>(), count = 0
  for first in @all_steps() {
    if seen.has(first) { continue }
    count += 1
    var step = first
    while seen.add(undirected(step)) { step = @after(step) }
  }

  count
}

// The number of groups of dots that aren't side by side with any other.
pub fn Floor.island_count(self) -> Int {
  var seen = Set<Point>(), count = 0
  for first in @dots {
    count += Int(not seen.has(first))
    var waiting: List<Point> = [first]
    while waiting.pop() is some((x, y)) {
      if @dots.has((x, y)) and seen.add((x, y)) {
        waiting.extend([(x - 2, y), (x + 2, y), (x, y - 2), (x, y + 2)])
      }
    }
  }

  count
}

// Whether these are closed paths of the ball, which together make each step exactly once.
pub fn Floor.is_drawn_by(self, loops: [List<Stroke>]) -> Bool {
  var drawn = List<Step>()
  for strokes in loops {
    if strokes.is_empty() { return false }
    for at, stroke in strokes {
      if @after(step_of(stroke)) != step_of(strokes[(at + 1) % strokes.size]) { return false }
      drawn.push(undirected(step_of(stroke)))
    }
  }

  drawn.sorted() == @all_steps().sorted()
}

// Whether the dot is inside the line: a ray from it to the east crosses an odd number of times.
// The ray runs just below the dot's row, so that it never meets the end of a step.
pub fn encloses(line: [Stroke], dot: Dot) -> Bool {
  (x, y) = center(dot)
  crossings =
    line.map(step_of).count(((from, to)) => { min(from.1, to.1) == y and from.0 + to.0 > 2 * x })

  crossings % 2 == 1
}

// The floor with one mirror set differently.
pub fn Floor.with_setting(self, gap: Gap, setting: Setting) -> Floor {
  var floor = self
  floor.settings[place_of(gap)] = setting
  floor
}

pub fn Floor.setting(self, gap: Gap) -> Setting { @settings.get(place_of(gap)) else :flat }

// The loop count and the number of mirrors added, for every way to set the unpinned gaps.
pub fn every_outcome(design: Design) -> List<(Int, Int)> {
  start = Floor.of(design)
  var floors: List<(Floor, Int)> = [(start, 0)]
  for gap in gaps_of(design) {
    if is_pinned(design, gap) { continue }
    floors = floors.flat_map(((floor, added)) => Setting.all.map(setting => {
      is_added = start.setting(gap) == :flat and setting != :flat
      (floor.with_setting(gap, setting), added + Int(is_added))
    }))
  }

  floors.map(((floor, added)) => (floor.loop_count(), added))
}

// Where a point is, measured from the middle of the smallest rectangle that holds the dots.
pub fn Floor.offset(self, point: Point) -> Point {
  (xs, ys) = (@dots.map(dot => dot.0).sorted(), @dots.map(dot => dot.1).sorted())
  (point.0 - (xs[0] + xs[xs.size - 1]) / 2, point.1 - (ys[0] + ys[ys.size - 1]) / 2)
}

// Every gap that has a dot on each side.
pub fn gaps_of(design: Design) -> List<Gap> {
  dots = Set.of(design.dots.map(center))
  design.dots.flat_map(dot => {
    (x, y) = center(dot)
    sides = [(Gap.east_of(dot), (x + 2, y)), (Gap.south_of(dot), (x, y + 2))]
    sides.filter(side => dots.has(side.1)).map(side => side.0)
  })
}

// Reflects a point from left to right if `is_reflected`, and then turns it clockwise.
pub data Turn { is_reflected: Bool, quarters: Int }

pub fn Turn.of(self, point: Point) -> Point {
  var x = if @is_reflected { -point.0 } else { point.0 }, y = point.1
  for _ in 0..@quarters { (x, y) = (-y, x) }
  (x, y)
}

// The turns after which the dots and mirrors look the same, including the one that does nothing.
pub fn turns_that_keep(design: Design) -> List<Turn> {
  floor = Floor.of(design)
  dots = Set.of(design.dots.map(dot => floor.offset(center(dot))))
  standing = design.mirrors.filter(mirror => mirror.setting != :flat)
  mirrors = Set.of(standing.map(mirror => (floor.offset(place_of(mirror.gap)), mirror.setting)))
  List.filled_by(8, at => Turn { is_reflected: at >= 4, quarters: at % 4 }).filter(turn => {
    dots.all(dot => dots.has(turn.of(dot)))
      and mirrors.all(((place, setting)) => mirrors.has((turn.of(place), setting)))
  })
}

pub fn is_pinned(design: Design, gap: Gap) -> Bool {
  design.mirrors.any(mirror => mirror.gap == gap and mirror.is_pinned)
}
