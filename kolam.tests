import random
import ./src/model { Floor, encloses, every_outcome, is_pinned }
import ./src/sketch { dot_at, random_design, rectangle, sketch }
import ./tests/answer { drawn }

test "a lone dot is circled clockwise, from its west" {
  expect loops(sketch(["o"])).map(line => line.map(stroke => stroke.to))
    == [[:north, :east, :south, :west]]
}

test "the first loop sets off clockwise from the west of the first dot in reading order" (
  seed: u64,
) {
  // Without its corner, a design's top dot often isn't its leftmost.
  var design = random_design(seed)
  corner = dot_at(0, 0)
  design.dots.retain(dot => dot != corner)
  design.dots.push(dot_at(-2, 3))
  design.mirrors.retain(mirror => mirror.gap.dot() != corner)

  first = loops(design)[0][0]
  expect design.dots.all(dot => (first.dot.row, first.dot.column) <= (dot.row, dot.column))
  expect first.from == :west and first.to == :north
  expect drawn(join(design))[0][0] == first
}

test "a bare rectangle has as many loops as the greatest common divisor of its sides" {
  (columns, rows) = (each(1..9), each(1..9))
  expect loops(rectangle(columns, rows)).size == columns.gcd(rows)
}

test "a ring of mirrors makes an inner loop that has no dot in it" {
  expect loops(sketch(["o-o", "| |", "o-o"])).map(line => line.size) == [12, 4]
}

test "dots in the far corners of the grid are circled" {
  (low, high) = (i32.min_value(), i32.max_value())
  dots = [dot_at(low, low), dot_at(high, low), dot_at(high, high), dot_at(high - 1, high)]
  expect loops(Design { dots, mirrors: [] }).map(line => line.size) == [4, 4, 8]
}

test "the loops are the paths of a bouncing ball" (seed: u64) {
  design = random_design(seed)
  expect Floor.of(design).is_drawn_by(loops(design))
}

test "the model rejects a line that's open, incomplete, repeated or through a mirror" {
  floor = Floor.of(sketch(["o o"]))
  line = loops(sketch(["o o"]))[0]
  expect floor.is_drawn_by([line])
  expect not floor.is_drawn_by([copy line[..4], copy line[4..]])
  expect not floor.is_drawn_by([])
  expect not floor.is_drawn_by([line, line])
  expect not Floor.of(sketch(["o-o"])).is_drawn_by([line])
}

test "a design that's already one line is left alone" {
  design = rectangle(3, 2)
  expect join(design) == Kolam { flips: [], line: :one(loops(design)[0]) }
}

test "a wall between two dots is turned" {
  kolam = join(sketch(["o|o"]))
  expect kolam.flips == [Flip { gap: :east_of(dot_at(0, 0)), from: :across, to: :along }]
  expect kolam.line == :one(loops(sketch(["o-o"]))[0])
}

test "a crossing is stood up like a wall" {
  expect join(sketch(["oxo", "x x", "o o"])).flips
    == [Flip { gap: :east_of(dot_at(0, 1)), from: :flat, to: :across }]
}

test "a mirror that points from dot to dot is turned into a wall" {
  expect join(sketch(["o=o", "! !", "o-o"])).flips
    == [Flip { gap: :east_of(dot_at(0, 1)), from: :along, to: :across }]
}

test "her own mirror is turned before a new one is added" {
  expect join(sketch(["o o", "- -", "o o"])).flips.map(flip => flip.from) == [:across]
  expect join(sketch(["o o", "= =", "o|o"])).flips.map(flip => flip.from) == [:across]
  expect join(sketch(["o o", "", "o o"])).flips.map(flip => flip.from) == [:flat]
}

test "pins can keep loops apart, and the rest are still joined" {
  kolam = join(sketch(["o!o|o"]))
  expect kolam.flips.size == 1
  expect kolam.line
    == :apart(loops: loops(sketch(["o!o-o"])), blocking_pins: [:east_of(dot_at(0, 0))])
}

test "pinned crossings stay crossings" {
  kolam = join(sketch(["oxo", "x x", "oxo"]))
  expect kolam.flips.is_empty() and drawn(kolam).size == 2
}

test "dots that only touch at a corner stay apart" {
  kolam = join(sketch(["o", "", "  o"]))
  expect kolam.flips.is_empty() and drawn(kolam).size == 2
  expect kolam.line is :apart(loops: _, blocking_pins: [])
}

test "each flip joins two loops at an unpinned mirror, and the line obeys them" (seed: u64) {
  design = random_design(seed)
  kolam = join(design)
  var floor = Floor.of(design)
  for flip in kolam.flips {
    expect not is_pinned(design, flip.gap)
    expect flip.from == floor.setting(flip.gap) and flip.to != :flat
    flipped = floor.with_setting(flip.gap, flip.to)
    expect flipped.loop_count() == floor.loop_count() - 1
    floor = flipped
  }

  expect floor.is_drawn_by(drawn(kolam))
  expect (kolam.line is :one(_)) == (floor.loop_count() == 1)
}

test "a single line has every dot inside it" (seed: u64) {
  design = random_design(seed)
  :one(line) = join(design).line else return
  expect design.dots.all(dot => encloses(line, dot))
  expect not encloses(line, dot_at(-1, 0))
}

test "each dot is inside one of the loops that remain" (seed: u64) {
  design = random_design(seed)
  left = drawn(join(design))
  expect design.dots.all(dot => left.any(line => encloses(line, dot)))
}

test "the line around a ring of dots leaves out the hole" {
  kolam = join(sketch(["o o o", "", "o   o", "", "o o o"]))
  expect kolam.line is :one(line)
    and encloses(line, dot_at(0, 1))
    and not encloses(line, dot_at(1, 1))
}

test "no setting makes fewer loops, or as few with fewer mirrors added" (seed: u64) {
  set_time_limit(120s)
  design = random_design(seed, 3, 2)
  kolam = join(design)
  added = kolam.flips.count(flip => flip.from == :flat)
  expect every_outcome(design).min() == (drawn(kolam).size, added)
}

test "the order in which she placed things doesn't matter, nor listing them twice" (seed: u64) {
  design = random_design(seed)
  var shuffled = copy design, rng = random.new(seed)
  shuffled.dots.append(design.dots.filter(_ => rng.below(4) == 0))
  shuffled.mirrors.append(design.mirrors.filter(_ => rng.below(4) == 0))
  rng.shuffle(edit shuffled.dots)
  rng.shuffle(edit shuffled.mirrors)
  expect join(shuffled) == join(design) and loops(shuffled) == loops(design)
}

test "the blocking pins are just those whose removal would leave fewer loops" (seed: u64) {
  design = random_design(seed)
  :apart(loops: left, blocking_pins: pins) = join(design).line else return
  expect pins.all(gap => is_pinned(design, gap))
  for at, mirror in design.mirrors {
    var freed = copy design
    freed.mirrors[at].is_pinned = false
    expect drawn(join(freed)).size == left.size - Int(pins.has(mirror.gap))
  }
}

test "with no blocking pins, there's one loop for each island of dots" (seed: u64) {
  design = random_design(seed)
  kolam = join(design)
  is_blocked = kolam.line is :apart(loops: _, blocking_pins: [_, ..])
  expect is_blocked == (drawn(kolam).size > Floor.of(design).island_count())
}
