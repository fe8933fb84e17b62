//! Puts an answer into words: the flips, what they leave, and then any lesson.

use crate::practice;
use std::io::{self, Write};
use stet_kolam::{Flip, Gap, Kolam, Line, LoopLesson};

pub fn print(kolam: &Kolam, lessons: &[LoopLesson], mut out: impl Write) -> io::Result<()> {
    for Flip { gap, from, to } in &kolam.flips {
        writeln!(out, "Flip the mirror {}: {from:?} to {to:?}.", describe(gap))?;
    }
    match &kolam.line {
        Line::One(strokes) => writeln!(out, "One line, of {} strokes.", strokes.len())?,
        Line::Apart { loops, blocking_pins } => {
            writeln!(out, "{} loops remain apart.", loops.len())?;
            for gap in blocking_pins {
                writeln!(out, "Unpinning the mirror {} would join two.", describe(gap))?;
            }
        }
    }
    practice::print(lessons, &mut out)?;
    out.flush()
}

fn describe(gap: &Gap) -> String {
    match gap {
        Gap::EastOf(dot) => format!("east of column {}, row {}", dot.column, dot.row),
        Gap::SouthOf(dot) => format!("south of column {}, row {}", dot.column, dot.row),
    }
}
