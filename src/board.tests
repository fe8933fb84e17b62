import ./sketch { dot_at, sketch }

const left = Dot { column: 0, row: 0 }
const right = Dot { column: 1, row: 0 }

fn after_arriving_from_above(picture: Str) -> Stroke {
  Board.of(sketch([picture])).next(Stroke { dot: left, from: :north, to: :east })
}

test "the line crosses a flat mirror, and bounces off a standing one" {
  expect after_arriving_from_above("o o") == Stroke { dot: right, from: :west, to: :south }
  expect after_arriving_from_above("o|o") == Stroke { dot: left, from: :east, to: :south }
  expect after_arriving_from_above("o-o") == Stroke { dot: right, from: :west, to: :north }
}

test "the line turns back where there's no neighbor" {
  expect after_arriving_from_above("o") == Stroke { dot: left, from: :east, to: :south }
}

test "the two ends of the number range aren't neighbors" {
  dots = [dot_at(i32.max_value(), 0), dot_at(i32.min_value(), 0)]
  expect Board.of(Design { dots, mirrors: [] }).mirrors.is_empty()
}

test "a design with no dots is refused" { expect Board.of(sketch([""])) fails :no_dots }

test "a mirror needs a dot on each side" {
  expect Board.of(sketch(["o|"])) fails :stray_mirror(:east_of(left))
  expect Board.of(sketch([" |o"])) fails :stray_mirror(:east_of(left))
  expect Board.of(sketch(["o", "="])) fails :stray_mirror(:south_of(left))
}

test "a repeated dot or mirror counts once, but two different mirrors can't share a gap" {
  var design = sketch(["o|o"])
  design.dots.push(left)
  design.mirrors.push(design.mirrors[0])
  board = Board.of(design)
  expect board.dots.size == 2 and board.mirrors.size == 1

  design.mirrors.append(sketch([each("o!o", "o-o")]).mirrors)
  expect Board.of(design) fails :conflicting_mirrors(:east_of(left))
}

test "of several faults, the first in reading order is named, however they're listed" {
  var design = sketch(["o|o|", "-"])
  design.mirrors.push(sketch(["o-o"]).mirrors[0])
  design.mirrors.swap(0, each(0..4))
  design.mirrors.swap(1, each(1..4))
  design.mirrors.swap(2, each(2..4))
  expect Board.of(design) fails :conflicting_mirrors(:east_of(left))

  design.mirrors.retain(mirror => mirror.gap != :east_of(left))
  expect Board.of(design) fails :stray_mirror(:south_of(left))
}

test "a fault in a higher row comes before one that's further west" {
  expect Board.of(sketch(["o o|", "", "o|"])) fails :stray_mirror(:east_of(right))
}

expect "{Problem.stray_mirror(:south_of(right))}"
  == "the mirror south of column 1, row 0 isn't between two dots"
