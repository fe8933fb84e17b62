// Lets tests draw their designs.

import ./board { Design, Mirror, Setting }
import ./grid { Dot, Gap }

// Reads a picture with an `o` for each dot, on even lines and columns. Between them, `|` and `-`
// are mirrors, `!` and `=` are the same ones pinned, and `x` is a pinned crossing.
pub fn sketch(lines: [Str]) -> Design {
  var design = Design { dots: [], mirrors: [] }
  for y, line in lines {
    for x, mark in line.bytes {
      dot = Dot { column: i32(x / 2), row: i32(y / 2) }
      if mark == 'o' { design.dots.push(dot) }
      if mark is 'o' | ' ' { continue }

      is_east = x % 2 == 1
      is_upright = mark is '|' | '!'
      setting: Setting = if mark == 'x' {
        :flat
      } else if is_upright == is_east {
        :across
      } else {
        :along
      }

      gap: Gap = if is_east { :east_of(dot) } else { :south_of(dot) }
      design.mirrors.push(Mirror { gap, setting, is_pinned: mark is '!' | '=' | 'x' })
    }
  }

  design
}

// A full rectangle of dots, with no mirrors.
pub fn rectangle(columns: Int, rows: Int) -> Design {
  dots = List.filled_by(columns * rows, at => dot_at(at % columns, at / columns))
  Design { dots, mirrors: [] }
}

pub fn dot_at(column: Int, row: Int) -> Dot { Dot { column: i32(column), row: i32(row) } }
