import ./board { Design }
import ./joining { join_loops }
import ./model { place_of }
import ./sketch { dot_at, rectangle, sketch, walled_square }

// Where the flips are, measured from the middle of a square that has this many dots on a side.
fn flipped_places(design: Design, side: Int) -> Set<(Int, Int)> {
  var board = Board.of(design)
  places = join_loops(edit board).map(flip => place_of(flip.gap))
  Set.of(places.map(((x, y)) => (x - (side - 1), y - (side - 1))))
}

test "a bare square stays the same on its left and right" {
  side = each(2..10)
  places = flipped_places(rectangle(side, side), side)
  expect places.size == side - 1
  expect places.all(((x, y)) => places.has((-x, y)))
}

test "a walled square with a middle dot looks the same after a quarter turn" {
  side = each(3, 5, 7)
  places = flipped_places(walled_square(side), side)
  expect places.size == side * side - 1
  expect places.all(((x, y)) => places.has((-y, x)))
}

test "a cross keeps every symmetry" {
  cross = sketch(["  o", "  -", "o|o|o", "  -", "  o"])
  expect flipped_places(cross, 3) == Set.of([(0, -1), (-1, 0), (1, 0), (0, 1)])
}

test "a pin rules out its mirror image too" {
  design = sketch(["o!o|o", "x x x", "o|o|o", "x x x", "o|o|o"])
  places = flipped_places(design, 3)
  expect places.size == 2 and places.all(((x, y)) => places.has((-x, -y)))
}

test "where a design is on the grid makes no difference" {
  shift: Int = each(i32.min_value(), -3, i32.max_value() - 4)
  square = rectangle(5, 5)
  moved = square.dots.map(dot => dot_at(shift + dot.column, shift + dot.row))
  expect flipped_places(Design { dots: moved, mirrors: [] }, 5 + 2 * shift)
    == flipped_places(square, 5)
}
