import ./board { Board }
import ./sketch { sketch }
import ./tracing { Tracing }

fn first_loop(lines: [Str]) -> List<Stroke> { Tracing.of(Board.of(sketch(lines))).loops[0] }

test "a stroke's kind is what the line does at its end" {
  (right, left) = (Kind.round(:right), Kind.round(:left))
  expect kinds_of(first_loop(["o"])) == [right, right, right, right]
  expect kinds_of(first_loop(["o o"]))
    == [right, :straight, left, left, left, :straight, right, right]
  expect kinds_of(first_loop(["o-o"]))
    == [right, :swerve(:left), right, right, right, :swerve(:left), right, right]
}

test "drawn backward, each bend goes to the other side" {
  left = Kind.round(:left)
  backward = first_loop(["o-o"]).reversed().map(stroke => stroke.reversed())
  expect kinds_of(backward)
    == [left, :swerve(:right), left, left, left, :swerve(:right), left, left]
}

test "a move is a whole run of one kind" {
  expect moves_of([:straight, :straight, :round(:left), :straight]) == [
    Move { kind: :straight, count: 2 },
    Move { kind: :round(:left), count: 1 },
    Move { kind: :straight, count: 1 },
  ]
}

test "moves repeat only if their kinds, sides and counts all match" {
  (line, bend) = (Move { kind: :straight, count: 1 }, Move { kind: :round(:left), count: 3 })
  expect repeat_size([line, bend, line, bend]) == 2
  expect repeat_size([line, bend, line, Move { ..bend, kind: :swerve(:left) }]) == 4
  expect repeat_size([line, bend, line, Move { ..bend, kind: :round(:right) }]) == 4
  expect repeat_size([line, bend, line, Move { ..bend, count: 2 }]) == 4
}

test "the repeat is the shortest, and is made a whole number of times" {
  (line, bend) = (Move { kind: :straight, count: 1 }, Move { kind: :round(:left), count: 3 })
  expect repeat_size([line, bend, line, bend, line, bend, line, bend]) == 2
  expect repeat_size([line, bend, line, bend, line]) == 5
  expect repeat_size([bend]) == 1
}
