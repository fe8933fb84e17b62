import ./src/grid { Stroke }
import ./src/model { Floor }
import ./src/sketch { dot_at, random_design, rectangle, sketch }

test "a lone dot is circled clockwise, from its west" {
  expect loops(sketch(["o"])).map(line => line.map(stroke => stroke.to))
    == [[:north, :east, :south, :west]]
}

test "a bare rectangle has as many loops as the greatest common divisor of its sides" {
  (columns, rows) = (each(1..9), each(1..9))
  expect loops(rectangle(columns, rows)).size == columns.gcd(rows)
}

test "a ring of mirrors makes an inner loop that has no dot in it" {
  expect loops(sketch(["o-o", "| |", "o-o"])).map(line => line.size) == [12, 4]
}

test "dots in the far corners of the grid are circled" {
  (low, high) = (i32.min_value(), i32.max_value())
  dots = [dot_at(low, low), dot_at(high, low), dot_at(high, high), dot_at(high - 1, high)]
  expect loops(Design { dots, mirrors: [] }).map(line => line.size) == [4, 4, 8]
}

test "the loops are the paths of a bouncing ball" (seed: u64) {
  design = random_design(seed)
  expect Floor.of(design).is_drawn_by(loops(design))
}

test "the model rejects a line that's open, incomplete, repeated or through a mirror" {
  floor = Floor.of(sketch(["o o"]))
  line = loops(sketch(["o o"]))[0]
  expect floor.is_drawn_by([line])
  expect not floor.is_drawn_by([copy line[..4], copy line[4..]])
  expect not floor.is_drawn_by([])
  expect not floor.is_drawn_by([line, line])
  expect not Floor.of(sketch(["o-o"])).is_drawn_by([line])
}
