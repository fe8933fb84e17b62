import ../kolam { lesson, loops }
import ../src/board { Design }
import ../src/grid { Stroke }
import ../src/model { Floor, move_of }
import ../src/moves { Move }
import ../src/pupil { follow, moves_in, repeated }
import ../src/sketch { dot_at, random_design, rectangle, sketch }
import ../src/teaching { Direction, LoopLesson, Quadrant, Start }

fn start(corner: Quadrant, column: Int, row: Int, direction: Direction) -> Start {
  Start { dot: dot_at(column, row), corner, direction }
}

// All that she's told of each loop.
fn told(lessons: [LoopLesson]) -> List<(Start, List<Move>, Int)> {
  lessons.map(taught => (taught.start, taught.moves, Int(taught.times)))
}

fn plus() -> Design { sketch(["  o", "", "o o o", "", "  o"]) }

test "a lone dot is one move, which isn't split into four" {
  expect told(lesson(sketch(["o"])))
    == [(start(:north_west, 0, 0, :clockwise), moves_in("round right 4"), 1)]
}

test "a figure of eight has no repeat, since its sides differ" {
  moves = moves_in("round right 3, straight 1, round left 3, straight 1")
  expect told(lesson(sketch(["o o"]))) == [(start(:south_east, 0, 0, :clockwise), moves, 1)]
}

test "a pair with a mirror along it is two moves, twice" {
  expect told(lesson(sketch(["o-o"])))
    == [(start(:south_east, 0, 0, :clockwise), moves_in("round right 3, swerve left 1"), 2)]
}

test "a plus is two moves, four times" {
  lessons = lesson(plus())
  expect told(lessons)
    == [(start(:south_west, 1, 0, :clockwise), moves_in("round right 3, straight 2"), 4)]
  expect lessons[0].strokes.size == 20
  expect lessons[0].strokes[0] == Stroke { dot: dot_at(1, 0), from: :south, to: :west }
}

test "a bare 2 by 2 is taught as two loops, with nothing flipped" {
  expect told(lesson(rectangle(2, 2))) == [
    (start(:south_west, 0, 0, :clockwise), moves_in("round right 2, straight 2"), 2),
    (start(:north_west, 1, 0, :anticlockwise), moves_in("straight 2, round left 2"), 2),
  ]
}

test "someone who follows only the start, moves and times draws the design" (seed: u64) {
  design = random_design(seed)
  lessons = lesson(design)
  expect Floor.of(design).is_drawn_by(lessons.map(taught => taught.strokes))
  for taught in lessons {
    expect follow(taught.start, taught.moves, taught.times) == taught.strokes.map(move_of)
  }
}

test "each move is whole, and no shorter list would do as the repeat" (seed: u64) {
  for taught in lesson(random_design(seed)) {
    all = repeated(taught.moves, taught.times)
    for at, move in all {
      expect move.count > 0 and (all.size == 1 or move.kind != all[(at + 1) % all.size].kind)
    }

    for size in 1..taught.moves.size { expect repeated(all[..size], all.size / size) != all }
  }
}

// The lesson has this loop's strokes, in its direction, from where its first stroke's move begins.
fn is_taught_as(strokes: [Stroke], taught: LoopLesson) -> Bool {
  at = taught.strokes.find(strokes[0]) else return false
  taught.strokes[at..] + taught.strokes[..at] == strokes
    and at < taught.moves[0].count
    and (at == 0 or taught.moves.size > 1)
}

test "the loops keep the preview's order and direction" (seed: u64) {
  design = random_design(seed)
  (preview, lessons) = (loops(design), lesson(design))
  expect lessons.size == preview.size
  for at, strokes in preview { expect is_taught_as(strokes, lessons[at]) }
}
