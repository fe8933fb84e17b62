// Reads a line as the moves that a hand makes.

import ./grid { Stroke }

must only panic explicitly

// The side that a bend turns to, for someone walking along the line.
pub type Hand = left | right

// What the line does at the end of a stroke.
pub type Kind =
  // It crosses, and goes straight on.
  | straight
  // It bends, and stays with the same dot.
  | round(Hand)
  // It bends, and passes to the next dot.
  | swerve(Hand)

// A whole unbroken run of `count` strokes of one kind.
pub data Move { kind: Kind, count: Size }

// The kind of a stroke, given the one that's drawn after it.
fn kind_of(stroke: Stroke, next: Stroke) -> Kind {
  is_clockwise = stroke.is_clockwise()
  if next.is_clockwise() != is_clockwise { return :straight }

  // Going clockwise, her dot is on her right. A round bends toward it, and a swerve bends away.
  if next.dot == stroke.dot {
    :round(if is_clockwise { :right } else { :left })
  } else {
    :swerve(if is_clockwise { :left } else { :right })
  }
}

// The kind of each stroke of a closed line.
pub fn kinds_of(strokes: [Stroke]) -> List<Kind> {
  List.filled_by(strokes.size, at => {
    kind_of(strokes[at], strokes[if at + 1 == strokes.size { 0 } else { at + 1 }])
  })
}

// Gathers each run of one kind into a move.
pub fn moves_of(kinds: [Kind]) -> List<Move> {
  var moves = List<Move>()
  for kind in kinds {
    if moves.last()?.kind == kind {
      moves[moves.size - 1].count += 1
    } else {
      moves.push(Move { kind, count: 1 })
    }
  }

  moves
}

// The size of the shortest list that gives all these moves when it's made over and over.
pub fn repeat_size(moves: [Move]) -> Size {
  var shortest = moves.size, failed = List<Size>()
  for size in reverse 1..moves.size {
    // If a size won't do, nor will one that divides it. Without this, a long line that nearly
    // repeats would be read once for each of hundreds of sizes.
    if moves.size % size != 0 or failed.any(longer => longer % size == 0) { continue }
    if moves[size..] == moves[..moves.size - size] { shortest = size } else { failed.push(size) }
  }

  shortest
}
