// Lets tests draw their designs.

import random
import ./board { Design, Mirror, Setting }
import ./grid { Dot, Gap }

// Reads a picture with an `o` for each dot, on even lines and columns. Between them, `|` and `-`
// are mirrors, `!` and `=` are the same ones pinned, and `x` is a pinned crossing.
pub fn sketch(lines: [Str]) -> Design {
  var design = Design { dots: [], mirrors: [] }
  for y, line in lines {
    for x, mark in line.bytes {
      dot = Dot { column: i32(x / 2), row: i32(y / 2) }
      if mark == 'o' { design.dots.push(dot) }
      if mark is 'o' | ' ' { continue }

      is_east = x % 2 == 1
      is_upright = mark is '|' | '!'
      setting: Setting = if mark == 'x' {
        :flat
      } else if is_upright == is_east {
        :across
      } else {
        :along
      }

      gap: Gap = if is_east { :east_of(dot) } else { :south_of(dot) }
      design.mirrors.push(Mirror { gap, setting, is_pinned: mark is '!' | '=' | 'x' })
    }
  }

  design
}

// A full rectangle of dots, with no mirrors.
pub fn rectangle(columns: Int, rows: Int) -> Design {
  dots = List.filled_by(columns * rows, at => dot_at(at % columns, at / columns))
  Design { dots, mirrors: [] }
}

pub fn dot_at(column: Int, row: Int) -> Dot { Dot { column: i32(column), row: i32(row) } }

// A small design, with holes, mirrors and pins. The seed also sets how common each
// of those is, so that some designs are bare and some are crowded.
pub fn random_design(seed: u64, max_columns: Int = 6, max_rows: Int = 6) -> Design {
  var rng = random.new(seed)
  (holes, mirrors, pins) = (rng.below(3), rng.below(11), rng.below(8))
  var design = rectangle(1 + rng.below(max_columns), 1 + rng.below(max_rows))
  first = design.dots[0]
  design.dots.retain(dot => dot == first or rng.below(10) >= holes)

  for dot in design.dots {
    (column, row) = (Int(dot.column), Int(dot.row))
    east = (Gap.east_of(dot), dot_at(column + 1, row))
    south = (Gap.south_of(dot), dot_at(column, row + 1))
    for (gap, other) in [east, south] {
      if not design.dots.has(other) or rng.below(10) >= mirrors { continue }
      setting = Setting.all[rng.below(3)]
      design.mirrors.push(Mirror { gap, setting, is_pinned: rng.below(10) < pins })
    }
  }

  design
}

// A square of dots, with a wall in every gap.
pub fn walled_square(side: Int) -> Design {
  var design = rectangle(side, side)
  for dot in design.dots {
    wall = Mirror { gap: :east_of(dot), setting: :across, is_pinned: false }
    if dot.column < side - 1 { design.mirrors.push(wall) }
    if dot.row < side - 1 { design.mirrors.push(Mirror { ..wall, gap: :south_of(dot) }) }
  }

  design
}
