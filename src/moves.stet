// Reads a line as the moves that a hand makes.

import ./board { Board }
import ./grid { Stroke }
import ./tracing { is_loop }

part proofs/moves

must only panic explicitly

// The side that a bend turns to, for someone walking along the line.
pub type Hand = left | right

// What the line does at the end of a stroke.
pub type Kind =
  // It crosses, and goes straight on.
  | straight
  // It bends, and stays with the same dot.
  | round(Hand)
  // It bends, and passes to the next dot.
  | swerve(Hand)

// A whole unbroken run of `count` strokes of one kind.
pub data Move { kind: Kind, count: Size }

// What the words mean, in plain coordinates and without the design: if `stroke` is of this kind,
// she draws `next` after it.
pub spec fn leads_to(stroke: Stroke, kind: Kind, next: Stroke) -> Bool {
  (x, y) = stroke.heading()
  heading = match kind {
    :straight => (x, y)
    :round(:right) | :swerve(:right) => (-y, x)
    :round(:left) | :swerve(:left) => (y, -x)
  }

  next.dot.middle_of(next.from) == stroke.dot.middle_of(stroke.to)
    and next.heading() == heading
    and (next.dot == stroke.dot) == (kind is :round(_))
}

// The words leave her no choice.
pub proof fn kind_leads_one_way(stroke: Stroke, kind: Kind, a: Stroke, b: Stroke) {
  claim if leads_to(stroke, kind, a) and leads_to(stroke, kind, b) { a == b }
}

// There's a kind for each stroke, which leads to the next. The last leads back to the first.
pub spec fn lead_around(kinds: [Kind], strokes: [Stroke]) -> Bool {
  kinds.size == strokes.size and every at in 0..strokes.size {
    leads_to(strokes[at], kinds[at], strokes[if at + 1 == strokes.size { 0 } else { at + 1 }])
  }
}

// The kind of each stroke that these moves make.
pub spec fn spelled_out(moves: [Move]) -> [Kind] {
  last = moves.last() else return []
  spelled_out(moves[..moves.size - 1]) + repeated([last.kind], last.count)
}

pub spec fn repeated<T: Exact>(items: [T], times: Int) -> [T] {
  if times <= 0 { [] } else { repeated(items, times - 1) + items }
}

// No move is empty, or of the same kind as the one before it.
pub spec fn are_runs(moves: [Move]) -> Bool {
  (every move in moves { move.count > 0 })
    and every at in 1..moves.size { moves[at].kind != moves[at - 1].kind }
}

// No list that's shorter than `size` gives these moves, however many times it's made.
pub spec fn has_no_repeat_under(moves: [Move], size: Int) -> Bool {
  every other: List<Move> {
    every times: Int { other.size >= size or repeated(other, times) != moves }
  }
}

// The kind of a stroke, given the one that's drawn after it.
fn kind_of(stroke: Stroke, next: Stroke) -> Kind {
  is_clockwise = stroke.is_clockwise()
  if next.is_clockwise() != is_clockwise { return :straight }

  // Going clockwise, her dot is on her right. A round bends toward it, and a swerve bends away.
  if next.dot == stroke.dot {
    :round(if is_clockwise { :right } else { :left })
  } else {
    :swerve(if is_clockwise { :left } else { :right })
  }
}

// The kind of each stroke of a closed line.
pub fn kinds_of(strokes: [Stroke]) -> List<Kind> {
  List.filled_by(strokes.size, at => {
    kind_of(strokes[at], strokes[if at + 1 == strokes.size { 0 } else { at + 1 }])
  })
}

// Gathers each run of one kind into a move.
pub fn moves_of(kinds: [Kind]) -> List<Move> {
  claim spelled_out(result) == kinds and are_runs(result)

  var moves = List<Move>()
  for at, kind in kinds {
    invariant spelled_out(moves) == kinds[..at] and are_runs(moves)
    invariant every move in moves { move.count <= at }

    if moves.last()?.kind == kind {
      moves[moves.size - 1].count += 1
    } else {
      moves.push(Move { kind, count: 1 })
    }
  }

  moves
}

// The size of the shortest list that gives all these moves when it's made over and over.
pub fn repeat_size(moves: [Move]) -> Size {
  proved require moves.size > 0
  claim 0 < result <= moves.size
  claim repeated(moves[..result], moves.size / result) == moves
  claim has_no_repeat_under(moves, result)

  var shortest = moves.size, failed = List<Size>()
  for size in reverse 1..moves.size {
    invariant every longer in failed { 0 < longer < moves.size and not has_period(moves, longer) }

    // Of the sizes that have been tried or skipped, none that's shorter would do.
    invariant every other in max(size, 1)..shortest {
      moves.size % other != 0 or not has_period(moves, other)
    }

    proof multiples_are_periods(moves, size)

    // If a size won't do, nor will one that divides it. Without this, a long line that nearly
    // repeats would be read once for each of hundreds of sizes.
    if moves.size % size != 0 or failed.any(longer => longer % size == 0) { continue }
    if moves[size..] == moves[..moves.size - size] { shortest = size } else { failed.push(size) }
  }

  proof period_is_a_repeat(moves, shortest, moves.size / shortest)
  proof shortest_period_is_shortest_repeat(moves, shortest)
  shortest
}
