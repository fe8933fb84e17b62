// A plain model of someone who's given a lesson. She knows its words and not the design, and shares
// no code with the library. Her floor has the model's doubled lengths.

import ./model { Point, Step }
import ./moves { Hand, Kind, Move }
import ./teaching { Start }

// The step that a start names.
pub fn step_named_by(start: Start) -> Step {
  (x, y) = (2 * Int(start.dot.column), 2 * Int(start.dot.row))
  north = (x, y - 1)
  east = (x + 1, y)
  south = (x, y + 1)
  west = (x - 1, y)
  (from, to) = match start.corner {
    :north_east => (north, east)
    :south_east => (east, south)
    :south_west => (south, west)
    :north_west => (west, north)
  }

  if start.direction == :clockwise { (from, to) } else { (to, from) }
}

// The dot that a step goes around.
fn dot_of(step: Step) -> Point {
  (from, to) = step
  if from.0 % 2 == 0 { (from.0, to.1) } else { (to.0, from.1) }
}

// Returns none if a bend to that side isn't of that kind.
fn after(step: Step, kind: Kind) -> Step? {
  (from, (x, y)) = step
  (dx, dy) = (x - from.0, y - from.1)
  to = match kind {
    :straight => (x + dx, y + dy)
    :round(:right) | :swerve(:right) => (x - dy, y + dx)
    :round(:left) | :swerve(:left) => (x + dy, y - dx)
  }

  next = ((x, y), to)
  if (dot_of(next) == dot_of(step)) == (kind is :round(_)) { next } else { none }
}

// What she draws. Returns none if she can't make a move, or doesn't end where she began.
pub fn follow(start: Start, moves: [Move], times: Int) -> List<Step>? {
  var steps = List<Step>(), step = step_named_by(start)
  for move in repeated(moves, times) {
    for _ in 0..move.count {
      steps.push(step)
      step = try after(step, move.kind)
    }
  }

  if step == step_named_by(start) { steps } else { none }
}

pub fn repeated(moves: [Move], times: Int) -> List<Move> {
  List.filled_by(moves.size * times, at => moves[at % moves.size])
}

// Reads moves by their kinds and counts, as in "round right 3, straight 1".
pub fn moves_in(words: Str) -> List<Move> {
  words.split(',').map(phrase => {
    parts = phrase.words().list()
    count = parts[parts.size - 1].to_int() else panic("a move ends with its count")
    kind: Kind = match parts {
      ["straight", _] => :straight
      ["round", side, _] => :round(Hand.from_name(side) else panic("not a side"))
      ["swerve", side, _] => :swerve(Hand.from_name(side) else panic("not a side"))
      else => panic("not a move")
    }

    Move { kind, count }
  })
}
