import random
import ../kolam { lesson, loops }
import ../src/board { Design, Problem }
import ../src/grid { Dot, Stroke }
import ../src/model { Floor, step_of }
import ../src/moves { Move }
import ../src/pupil { follow, moves_in, repeated, step_named_by }
import ../src/sketch { dot_at, random_design, rectangle, sketch }
import ../src/teaching { Direction, LoopLesson, Quadrant, Start }

fn start(corner: Quadrant, column: Int, row: Int, direction: Direction) -> Start {
  Start { dot: dot_at(column, row), corner, direction }
}

// All that she's told of each loop.
fn told(lessons: [LoopLesson]) -> List<(Start, List<Move>, Int)> {
  lessons.map(taught => (taught.start, taught.moves, Int(taught.times)))
}

fn plus() -> Design { sketch(["  o", "", "o o o", "", "  o"]) }

test "a lone dot is one move, which isn't split into four" {
  expect told(lesson(sketch(["o"]), none))
    == [(start(:north_west, 0, 0, :clockwise), moves_in("round right 4"), 1)]
}

test "a figure of eight has no repeat, since its sides differ" {
  moves = moves_in("round right 3, straight 1, round left 3, straight 1")
  expect told(lesson(sketch(["o o"]), none)) == [(start(:south_east, 0, 0, :clockwise), moves, 1)]
}

test "a pair with a mirror along it is two moves, twice" {
  expect told(lesson(sketch(["o-o"]), none))
    == [(start(:south_east, 0, 0, :clockwise), moves_in("round right 3, swerve left 1"), 2)]
}

test "a plus is two moves, four times" {
  lessons = lesson(plus(), none)
  expect told(lessons)
    == [(start(:south_west, 1, 0, :clockwise), moves_in("round right 3, straight 2"), 4)]
  expect lessons[0].strokes.size == 20
  expect lessons[0].strokes[0] == Stroke { dot: dot_at(1, 0), from: :south, to: :west }
}

test "a bare 2 by 2 is taught as two loops, with nothing flipped" {
  expect told(lesson(rectangle(2, 2), none)) == [
    (start(:south_west, 0, 0, :clockwise), moves_in("round right 2, straight 2"), 2),
    (start(:north_west, 1, 0, :anticlockwise), moves_in("straight 2, round left 2"), 2),
  ]
}

test "a loop that's a single move starts at the very stroke that she chose" {
  chosen = start(:south_east, 0, 0, :anticlockwise)
  expect told(lesson(sketch(["o"]), chosen)) == [(chosen, moves_in("round left 4"), 1)]
}

test "a stroke in the middle of a move is taught from that move's beginning" {
  expect told(lesson(plus(), start(:north_east, 1, 1, :clockwise)))
    == [(start(:south_west, 1, 0, :anticlockwise), moves_in("straight 2, round left 3"), 4)]
}

test "the loop that she chose is taught first" {
  chosen = start(:north_west, 1, 1, :anticlockwise)
  expect told(lesson(sketch(["o=o", "! !", "o=o"]), chosen)) == [
    (chosen, moves_in("swerve right 4"), 1),
    (start(:south_west, 0, 0, :clockwise), moves_in("round right 2, swerve left 1"), 4),
  ]
}

test "a start where there's no dot is refused, naming the place" {
  expect lesson(sketch(["o"]), start(:north_west, 5, 5, :clockwise)) fails :no_dot_at_start(Dot {
    column: 5,
    row: 5,
  })

  expect lesson(plus(), start(:south_east, 0, 0, :clockwise)) fails :no_dot_at_start(Dot {
    column: 0,
    row: 0,
  })

  expect "{Problem.no_dot_at_start(dot_at(5, -6))}"
    == "there's no dot to start from at column 5, row -6"
}

test "a faulty design is refused for its fault, whatever the start" {
  starts: List<Start?> = [
    none,
    start(:north_west, 0, 0, :clockwise),
    start(:north_west, 5, 5, :clockwise),
  ]
  chosen = starts[each(0..3)]
  expect lesson(sketch([""]), chosen) fails :no_dots
  expect lesson(sketch(["o|"]), chosen) fails :stray_mirror(:east_of(Dot { column: 0, row: 0 }))

  torn = Design { ..sketch(["o|o"]), mirrors: sketch(["o|o"]).mirrors + sketch(["o-o"]).mirrors }
  expect lesson(torn, chosen) fails :conflicting_mirrors(:east_of(Dot { column: 0, row: 0 }))
}

test "dots in the far corners of the grid are taught like any others" {
  (low, high) = (i32.min_value(), i32.max_value())
  design = Design { dots: [dot_at(low, low), dot_at(high, high)], mirrors: [] }
  chosen = start(each(Quadrant.all), high, high, :anticlockwise)
  expect told(lesson(design, chosen)) == [
    (chosen, moves_in("round left 4"), 1),
    (start(:north_west, low, low, :clockwise), moves_in("round right 4"), 1),
  ]
}

fn random_start(design: Design, seed: u64) -> Start {
  var rng = random.new(~seed)
  Start {
    dot: design.dots[rng.below(design.dots.size)],
    corner: Quadrant.all[rng.below(4)],
    direction: Direction.all[rng.below(2)],
  }
}

test "someone who follows only the start, moves and times draws the design" (seed: u64) {
  design = random_design(seed)
  lessons = lesson(design, if each(false, true) { random_start(design, seed) } else { none })
  expect Floor.of(design).is_drawn_by(lessons.map(taught => taught.strokes))
  for taught in lessons {
    expect follow(taught.start, taught.moves, taught.times) == taught.strokes.map(step_of)
  }
}

test "each move is whole, and no shorter list would do as the repeat" (seed: u64) {
  design = random_design(seed)
  for taught in lesson(design, if each(false, true) { random_start(design, seed) } else { none }) {
    all = repeated(taught.moves, taught.times)
    for at, move in all {
      expect move.count > 0 and (all.size == 1 or move.kind != all[(at + 1) % all.size].kind)
    }

    for size in 1..taught.moves.size { expect repeated(all[..size], all.size / size) != all }
  }
}

// The lesson has this loop's strokes, in its direction, from where its first stroke's move begins.
fn is_taught_as(strokes: [Stroke], taught: LoopLesson) -> Bool {
  at = taught.strokes.find(strokes[0]) else return false
  taught.strokes[at..] + taught.strokes[..at] == strokes
    and at < taught.moves[0].count
    and (at == 0 or taught.moves.size > 1)
}

test "the loops keep the preview's order and direction" (seed: u64) {
  design = random_design(seed)
  (preview, lessons) = (loops(design), lesson(design, none))
  expect lessons.size == preview.size
  for at, strokes in preview { expect is_taught_as(strokes, lessons[at]) }
}

test "her loop goes her way, and the others keep the preview's order and direction" (seed: u64) {
  design = random_design(seed)
  chosen = random_start(design, seed)
  lessons = lesson(design, chosen)
  unchosen = lesson(design, none)
  var others = List<LoopLesson>()
  for at, strokes in loops(design) {
    backward = strokes.reversed().map(stroke => stroke.reversed())
    hers = if strokes.map(step_of).has(step_named_by(chosen)) { strokes } else { backward }
    if hers.map(step_of).find(step_named_by(chosen)) is some(first) {
      expect is_taught_as(hers[first..] + hers[..first], lessons[0])
    } else {
      others.push(unchosen[at])
    }
  }

  expect lessons[1..] == others
}

test "the order in which she placed things doesn't change the lesson" (seed: u64) {
  design = random_design(seed)
  chosen = random_start(design, seed)
  other = Design { dots: design.dots.reversed() + design.dots, mirrors: design.mirrors.reversed() }
  expect lesson(other, chosen) == lesson(design, chosen)
}
