import ./board { Design, Mirror }
import ./joining { join_loops }
import ./model { Floor, Turn, gaps_of, is_pinned, place_of, turns_that_keep }
import ./sketch { dot_at, random_design, rectangle, sketch, walled_square }

// Where the flips are, measured from the middle of the design.
fn flipped_places(design: Design) -> Set<(Int, Int)> {
  var board = Board.of(design)
  floor = Floor.of(design)
  Set.of(join_loops(edit board).map(flip => floor.offset(place_of(flip.gap))))
}

test "a bare square stays the same on its left and right" {
  side = each(2..10)
  places = flipped_places(rectangle(side, side))
  expect places.size == side - 1
  expect places.all(((x, y)) => places.has((-x, y)))
}

test "a walled square with a middle dot looks the same after a quarter turn" {
  side = each(3, 5, 7)
  places = flipped_places(walled_square(side))
  expect places.size == side * side - 1
  expect places.all(((x, y)) => places.has((-y, x)))
}

test "a cross keeps every symmetry" {
  cross = sketch(["  o", "  -", "o|o|o", "  -", "  o"])
  expect flipped_places(cross) == Set.of([(0, -1), (-1, 0), (1, 0), (0, 1)])
}

test "a pin rules out its mirror image too" {
  design = sketch(["o!o|o", "x x x", "o|o|o", "x x x", "o|o|o"])
  places = flipped_places(design)
  expect places.size == 2 and places.all(((x, y)) => places.has((-x, -y)))
}

test "where a design is on the grid makes no difference" {
  shift: Int = each(i32.min_value(), -3, i32.max_value() - 4)
  square = rectangle(5, 5)
  moved = square.dots.map(dot => dot_at(shift + dot.column, shift + dot.row))
  expect flipped_places(Design { dots: moved, mirrors: [] }) == flipped_places(square)
}

test "a long strip is joined at its middle" {
  length = each(4, 6, 10)
  strip = each(rectangle(length, 2), rectangle(2, length))
  expect flipped_places(strip).map(place => place.0.abs() + place.1.abs()) == [1]
}

test "her own mirror is turned however far it is from the middle" {
  expect flipped_places(sketch(["o|o o o o o", "", "o|o o o o o"])).map(place => place.0) == [-4]
}

// With no symmetry to keep, nearness to the middle is all that's left to go by.
test "no flip of a lopsided design could be swapped for one nearer the middle" (seed: u64) {
  set_time_limit(120s)
  design = random_design(seed, 5, 5)
  if turns_that_keep(design).size > 1 { return }

  start = Floor.of(design)
  var board = Board.of(design), joined = start
  flips = join_loops(edit board)
  for flip in flips { joined = joined.with_setting(flip.gap, flip.to) }

  unused =
    gaps_of(design).filter(gap => not is_pinned(design, gap) and flips.all(flip => flip.gap != gap))
  for flip in flips {
    undone = joined.with_setting(flip.gap, flip.from)
    for gap in unused {
      is_as_good = (start.setting(gap) == :flat) == (flip.from == :flat)
      if is_as_good and steps_from_middle(start, gap) < steps_from_middle(start, flip.gap) {
        swapped =
          undone.with_setting(gap, if start.setting(gap) == :across { :along } else { :across })
        expect swapped.loop_count() > joined.loop_count()
      }
    }
  }
}

fn steps_from_middle(floor: Floor, gap: Gap) -> Int {
  (x, y) = floor.offset(place_of(gap))
  x.abs() + y.abs()
}

// What each motion is in the model's terms.
table Motion.turn(self) -> Turn {
  :stay               => Turn { is_reflected: false, quarters: 0 }
  :quarter_turn       => Turn { is_reflected: false, quarters: 1 }
  :half_turn          => Turn { is_reflected: false, quarters: 2 }
  :three_quarter_turn => Turn { is_reflected: false, quarters: 3 }
  :left_right         => Turn { is_reflected: true, quarters: 0 }
  :other_diagonal     => Turn { is_reflected: true, quarters: 1 }
  :top_bottom         => Turn { is_reflected: true, quarters: 2 }
  :diagonal           => Turn { is_reflected: true, quarters: 3 }
}

test "each motion moves a point as its name says" (point: Point) {
  for motion in Motion.all { expect motion.moved(point) == motion.turn().of(point) }
}

// Whether making any two of these motions in a row is the same as making one of them.
fn is_closed(motions: [Motion]) -> Bool {
  // Each motion takes this point to a different place.
  images = motions.map(motion => motion.turn().of((2, 1)))
  motions.all(motion => images.all(image => images.has(motion.turn().of(image))))
}

test "every kind of symmetry is listed once, richest first" {
  subsets = List.filled_by(256, bits => Motion.all.filter(motion => (bits >> Int(motion)) % 2 == 1))
  kinds = subsets.filter(motions => motions.size > 1 and is_closed(motions))
  expect symmetries.size == kinds.size
  for kind in kinds {
    expect symmetries.any(listed => listed.sorted_by(motion => Int(motion)) == kind)
  }

  expect symmetries.map(listed => -listed.size).is_sorted()
}

// A random design, overlaid with its images under these motions. Its pins aren't copied.
fn symmetric_design(seed: u64, motions: [Motion]) -> Design {
  part = random_design(seed, 4, 4)
  middle = 1 + Int(seed % 3)  // It's on a dot if this is even, and between four if it's odd.
  var dots = List<Dot>(), mirrors = Map<Gap, Mirror>()
  for dot in part.dots {
    for (x, y) in images_of((2 * Int(dot.column), 2 * Int(dot.row)), motions, middle) {
      dots.push(dot_at(x / 2, y / 2))
    }
  }

  for mirror in part.mirrors {
    for (x, y) in images_of(place_of(mirror.gap), motions, middle) {
      dot = dot_at(x.floor_div(2), y.floor_div(2))
      gap: Gap = if x % 2 != 0 { :east_of(dot) } else { :south_of(dot) }
      mirrors[gap] = Mirror { ..mirror, gap, is_pinned: mirror.is_pinned and gap == mirror.gap }
    }
  }

  Design { dots, mirrors: mirrors.values() }
}

fn images_of(place: (Int, Int), motions: [Motion], middle: Int) -> List<(Int, Int)> {
  motions.map(motion => {
    (x, y) = motion.turn().of((place.0 - middle, place.1 - middle))
    (x + middle, y + middle)
  })
}

fn motions_of(design: Design) -> List<Motion> {
  board = Board.of(design)
  Frame.of(board).motions_that_keep(board)
}

test "the motions that are found are those that keep her dots and mirrors" (seed: u64) {
  for design in [random_design(seed)] + symmetries.map(kind => symmetric_design(seed, kind)) {
    expect Set.of(motions_of(design).map(motion => motion.turn()))
      == Set.of(turns_that_keep(design))
  }
}

test "a mirror can break the symmetry of her dots, and a pin can't" {
  expect motions_of(sketch(["o o", "", "o o"])).size == 8
  expect motions_of(sketch(["oxo", "", "o o"])).size == 8
  expect motions_of(sketch(["o|o", "", "o o"])) == [:stay, :left_right]
  expect motions_of(sketch(["o|o", "", "o-o"])) == [:stay, :left_right]
  expect motions_of(sketch(["o|o", "-", "o o"])) == [:stay, :diagonal]
  expect motions_of(sketch(["o|o", "|", "o o"])) == [:stay]
}

// The motions under which both the design and the places of its flips look the same.
fn motions_kept(picture: Str) -> List<Motion> {
  design = sketch(picture.lines())
  (turns, places) = (turns_that_keep(design), flipped_places(design))
  Motion.all.filter(motion => {
    turns.has(motion.turn()) and places.all(place => places.has(motion.turn().of(place)))
  })
}

// Each of the next nine designs loses some of its symmetry if its own kind isn't tried.
test "left and right stay alike" {
  picture = """
    o|o
    - -
    o o
    """
  expect motions_kept(picture) == [:stay, :left_right]
}

test "top and bottom stay alike" {
  picture = """
    o|o
    -
    o|o
    """
  expect motions_kept(picture) == [:stay, :top_bottom]
}

test "a half turn is kept" {
  picture = """
    o o-o
      |
    o-o o
    """
  expect motions_kept(picture) == [:stay, :half_turn]
}

test "the diagonal is kept" {
  picture = """
    o|o   o
    -
    o   o o
          -
      o o|o
        -
    o o|o
    """
  expect motions_kept(picture) == [:stay, :diagonal]
}

test "the other diagonal is kept" {
  picture = """
    o o-o
        |
      o o-o
          |
    o   o o

    o o   o
    """
  expect motions_kept(picture) == [:stay, :other_diagonal]
}

test "both axes are kept at once" {
  picture = """
    o|o|o
    -   -
    o|o|o
    """
  expect motions_kept(picture) == [:stay, :half_turn, :left_right, :top_bottom]
}

test "both diagonals are kept at once" {
  picture = """
      o|o   o
      - |
    o|o o
    -
    o-o   o-o
            -
        o o|o
        | -
    o   o|o
    """
  expect motions_kept(picture) == [:stay, :half_turn, :diagonal, :other_diagonal]
}

test "a quarter turn is kept" {
  picture = """
    o o-o o
      |
    o o=o-o
    | ! ! |
    o-o=o o
        |
    o o-o o
    """
  expect motions_kept(picture) == [:stay, :quarter_turn, :half_turn, :three_quarter_turn]
}

test "all eight motions are kept at once" {
  picture = """
    o|o!o|o!o|o
    -   - -   -
    o   o|o   o
    =         =
    o|o     o|o
    - -     - -
    o|o     o|o
    =         =
    o   o|o   o
    -   - -   -
    o|o!o|o!o|o
    """
  expect motions_kept(picture) == Motion.all.map(motion => motion)
}

test "a pair of matching mirrors is tried before a lone one that's nearer the middle" {
  expect flipped_places(sketch(["o o o", "| | |", "o o o"])) == Set.of([(-2, 0), (2, 0)])
}

test "of the matching pairs that would do, one that's nearest the middle is flipped" {
  // The same two of its three loops meet in all four gaps of the middle dot, so no pair there will
  // do.
  expect flipped_places(rectangle(9, 3)).map(((x, y)) => x.abs() + y.abs()) == [3, 3]
}

test "a plainer symmetry is kept whole before a richer one is broken" {
  expect motions_kept("o-o-o\n|   |\no-o-o") == [:stay, :top_bottom]
}

// No answer is symmetric here. These have the fewest flips without a match, under any one symmetry.
test "if symmetry can't be kept, as few flips as possible break it" {
  ring = flipped_places(sketch(["o|o o", "    -", "o   o", "-", "o o|o"]))
  expect ring.size == 3 and ring.count(((x, y)) => not ring.has((-x, -y))) == 1
  band = flipped_places(sketch(["o|o o|o", "  | |", "o|o o|o"]))
  expect band == Set.of([(-2, -1), (-1, 0), (2, 1)])
}

type FewLoops = Int where 0 <= it < 6

test "a trial of several flips agrees with making them" (
  made: List<(FewLoops, FewLoops)>,
  tried: List<(FewLoops, FewLoops)>,
) {
  mirror = sketch(["o|o"]).mirrors[0]
  var joined = UnionFind.new()
  for (first, second) in made.first_items(2) { _ = joined.union(first, second) }
  meetings = tried.first_items(4).map(((first, second)) => Meeting { mirror, first, second })
  is_promised = each_would_join(meetings, edit joined)

  var joins = 0
  for meeting in meetings { joins += Int(joined.union(meeting.first, meeting.second)) }
  expect is_promised == (joins == meetings.size)
}
