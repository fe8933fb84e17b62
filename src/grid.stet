// The geometry of a kolam. Each dot sits in the middle of a square cell, and the line goes around
// it in four strokes, each from the middle of one side of the cell to the middle of the next.

must only panic explicitly

// A place on the grid. Columns grow to the east, and rows to the south.
pub data Dot { column: i32, row: i32 }

// A side of a dot's cell.
pub type Side = north | east | south | west

// The place between two neighboring dots, named for the one that's further west or north.
pub type Gap = east_of(Dot) | south_of(Dot)

// A quarter of the way around a dot, from the middle of one side of its cell to the middle of the
// next.
pub data Stroke { dot: Dot, from: Side, to: Side } where from.is_level() != to.is_level()

// A corner of a dot's cell. A stroke cuts across one, in either direction.
pub data Corner { dot: Dot, is_east: Bool, is_south: Bool }

pub table Side.opposite(self) -> Side {
  :north => :south
  :east  => :west
  :south => :north
  :west  => :east
}

// Whether this side runs along a row.
pub fn Side.is_level(self) -> Bool { self is :north | :south }

// Returns none at the edge of the grid, where the numbers run out.
pub fn Dot.neighbor(self, side: Side) -> Dot? {
  match side {
    :north => Dot { ..self, row: try @row.checked_sub(1) }
    :east => Dot { ..self, column: try @column.checked_add(1) }
    :south => Dot { ..self, row: try @row.checked_add(1) }
    :west => Dot { ..self, column: try @column.checked_sub(1) }
  }
}

// The gap on one side of this dot.
pub fn Dot.gap(self, side: Side) -> Gap? {
  match side {
    :north => :south_of(try @neighbor(:north))
    :east => :east_of(self)
    :south => :south_of(self)
    :west => :east_of(try @neighbor(:west))
  }
}

// The dot that this gap is named for.
pub fn Gap.dot(self) -> Dot {
  match self {
    :east_of(dot) | :south_of(dot) => dot
  }
}

// The side of its dot that this gap is on.
pub fn Gap.side(self) -> Side {
  match self {
    :east_of(_) => :east
    :south_of(_) => :south
  }
}

// The dot on the other side of this gap.
pub fn Gap.far_dot(self) -> Dot? { @dot().neighbor(@side()) }

// A key that sorts gaps by their dots, row by row, with a dot's east before its south.
pub fn Gap.reading_order(self) -> (i32, i32, Bool) {
  (@dot().row, @dot().column, self is :south_of(_))
}

pub fn Gap.is_between(self, dots: Set<Dot>) -> Bool {
  dots.has(@dot()) and @far_dot() is some(other) and dots.has(other)
}

// The same stroke, drawn the other way.
pub fn Stroke.reversed(self) -> Stroke { Stroke { dot: @dot, from: @to, to: @from } }

// Whether this stroke goes clockwise around its dot.
pub fn Stroke.is_clockwise(self) -> Bool {
  (@from, @to) is (:west, :north) | (:north, :east) | (:east, :south) | (:south, :west)
}

pub fn Stroke.corner(self) -> Corner {
  Corner {
    dot: @dot,
    is_east: @from == :east or @to == :east,
    is_south: @from == :south or @to == :south,
  }
}

// Each corner is cut by one stroke and its reverse.
pub proof fn corner_has_two_strokes(a: Stroke, b: Stroke) {
  claim (a.corner() == b.corner()) == (a == b or a == b.reversed())
}

// The four strokes that go clockwise around this dot, starting at its west.
pub fn Dot.strokes(self) -> [Stroke; 4] {
  [
    Stroke { dot: self, from: :west, to: :north },
    Stroke { dot: self, from: :north, to: :east },
    Stroke { dot: self, from: :east, to: :south },
    Stroke { dot: self, from: :south, to: :west },
  ]
}

// The middle of one side of this dot's cell, in halves of a cell.
pub spec fn Dot.middle_of(self, side: Side) -> (Int, Int) {
  x = 2 * @column + Int(side == :east) - Int(side == :west)
  y = 2 * @row + Int(side == :south) - Int(side == :north)
  (x, y)
}

// How far east and south this stroke goes, in halves of a cell.
pub spec fn Stroke.heading(self) -> (Int, Int) {
  (start, end) = (@dot.middle_of(@from), @dot.middle_of(@to))
  (end.0 - start.0, end.1 - start.1)
}

// The middle of this gap, in halves of a cell.
pub spec fn Gap.middle(self) -> (Int, Int) {
  match self {
    :east_of(dot) => (2 * dot.column + 1, 2 * dot.row)
    :south_of(dot) => (2 * dot.column, 2 * dot.row + 1)
  }
}

// The code and the claims find neighbors and gaps with the same helpers, so a slip in one would
// change both. This lemma and the next two check those helpers against plain coordinates.
pub proof fn gap_is_at_its_side(dot: Dot, side: Side, gap: Gap) {
  claim (dot.gap(side) == gap) == (dot.middle_of(side) == gap.middle())
}

// A gap's two dots are side by side, and it's halfway between them.
pub proof fn gap_is_between_its_dots(gap: Gap, a: Dot, b: Dot) {
  spec step = (b.column - a.column, b.row - a.row)
  claim (gap.dot() == a and gap.far_dot() == b)
    == (step is (1, 0) | (0, 1) and gap.middle() == (a.column + b.column, a.row + b.row))
}

// The middle of a stroke is a quarter of a cell from its dot each way, toward the corner it cuts.
pub proof fn stroke_cuts_its_corner(stroke: Stroke) {
  spec start = stroke.dot.middle_of(stroke.from)
  spec end = stroke.dot.middle_of(stroke.to)
  spec corner = stroke.corner()
  claim start.0 + end.0 == 4 * corner.dot.column + if corner.is_east { 1 } else { -1 }
  claim start.1 + end.1 == 4 * corner.dot.row + if corner.is_south { 1 } else { -1 }
}
