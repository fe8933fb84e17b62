import ./board { Design }
import ./joining { join_loops }
import ./model { Floor, gaps_of, is_pinned, place_of, turns_that_keep }
import ./sketch { dot_at, random_design, rectangle, sketch, walled_square }

// Where the flips are, measured from the middle of the design.
fn flipped_places(design: Design) -> Set<(Int, Int)> {
  var board = Board.of(design)
  floor = Floor.of(design)
  Set.of(join_loops(edit board).map(flip => floor.offset(place_of(flip.gap))))
}

test "a bare square stays the same on its left and right" {
  side = each(2..10)
  places = flipped_places(rectangle(side, side))
  expect places.size == side - 1
  expect places.all(((x, y)) => places.has((-x, y)))
}

test "a walled square with a middle dot looks the same after a quarter turn" {
  side = each(3, 5, 7)
  places = flipped_places(walled_square(side))
  expect places.size == side * side - 1
  expect places.all(((x, y)) => places.has((-y, x)))
}

test "a cross keeps every symmetry" {
  cross = sketch(["  o", "  -", "o|o|o", "  -", "  o"])
  expect flipped_places(cross) == Set.of([(0, -1), (-1, 0), (1, 0), (0, 1)])
}

test "a pin rules out its mirror image too" {
  design = sketch(["o!o|o", "x x x", "o|o|o", "x x x", "o|o|o"])
  places = flipped_places(design)
  expect places.size == 2 and places.all(((x, y)) => places.has((-x, -y)))
}

test "where a design is on the grid makes no difference" {
  shift: Int = each(i32.min_value(), -3, i32.max_value() - 4)
  square = rectangle(5, 5)
  moved = square.dots.map(dot => dot_at(shift + dot.column, shift + dot.row))
  expect flipped_places(Design { dots: moved, mirrors: [] }) == flipped_places(square)
}

test "a long strip is joined at its middle" {
  length = each(4, 6, 10)
  strip = each(rectangle(length, 2), rectangle(2, length))
  expect flipped_places(strip).map(place => place.0.abs() + place.1.abs()) == [1]
}

test "her own mirror is turned however far it is from the middle" {
  expect flipped_places(sketch(["o|o o o o o", "", "o|o o o o o"])).map(place => place.0) == [-4]
}

// With no symmetry to keep, nearness to the middle is all that's left to go by.
test "no flip of a lopsided design could be swapped for one nearer the middle" (seed: u64) {
  set_time_limit(120s)
  design = random_design(seed, 5, 5)
  if turns_that_keep(design).size > 1 { return }

  start = Floor.of(design)
  var board = Board.of(design), joined = start
  flips = join_loops(edit board)
  for flip in flips { joined = joined.with_setting(flip.gap, flip.to) }

  unused =
    gaps_of(design).filter(gap => not is_pinned(design, gap) and flips.all(flip => flip.gap != gap))
  for flip in flips {
    undone = joined.with_setting(flip.gap, flip.from)
    for gap in unused {
      is_as_good = (start.setting(gap) == :flat) == (flip.from == :flat)
      if is_as_good and steps_from_middle(start, gap) < steps_from_middle(start, flip.gap) {
        swapped =
          undone.with_setting(gap, if start.setting(gap) == :across { :along } else { :across })
        expect swapped.loop_count() > joined.loop_count()
      }
    }
  }
}

fn steps_from_middle(floor: Floor, gap: Gap) -> Int {
  (x, y) = floor.offset(place_of(gap))
  x.abs() + y.abs()
}
