//! Numbers a lesson's moves, and puts it into words. The numbers go from 1, through every repeat
//! and on into the next loop.

use std::io::{self, Write};
use stet_kolam::{Direction, Hand, Kind, LoopLesson, Move, Quadrant, Start};

/// How many strokes of each loop she has drawn after the first `upto` moves.
pub fn strokes_drawn(lessons: &[LoopLesson], upto: usize) -> impl Iterator<Item = usize> + '_ {
    let mut left = upto;
    lessons.iter().map(move |LoopLesson { moves, times, .. }| {
        let made = left.min(moves.len() * times);
        left -= made;
        moves.iter().cycle().take(made).map(|each| each.count).sum()
    })
}

/// Prints only the first time through each loop's moves.
pub fn print(lessons: &[LoopLesson], mut out: impl Write) -> io::Result<()> {
    let mut first = 1;
    for (loop_number, LoopLesson { start, moves, times, .. }) in (1..).zip(lessons) {
        writeln!(out, "\nLoop {loop_number}: start {}.", describe_start(start))?;
        for (number, Move { kind, count }) in (first..).zip(moves) {
            let noun = if *count == 1 { "stroke" } else { "strokes" };
            writeln!(out, "{number}. {}, {count} {noun}.", describe_kind(kind))?;
        }

        let last = first + moves.len() * times - 1;
        match times {
            1 => writeln!(out, "Do that once.")?,
            2 => writeln!(out, "Do that twice, for moves {first} to {last}.")?,
            _ => writeln!(out, "Do that {times} times, for moves {first} to {last}.")?,
        }
        first = last + 1;
    }
    Ok(())
}

fn describe_start(Start { dot, corner, direction }: &Start) -> String {
    let corner = match corner {
        Quadrant::NorthEast => "north-east",
        Quadrant::SouthEast => "south-east",
        Quadrant::SouthWest => "south-west",
        Quadrant::NorthWest => "north-west",
    };
    let direction = match direction {
        Direction::Clockwise => "clockwise",
        Direction::Anticlockwise => "anticlockwise",
    };
    format!("{corner} of column {}, row {}, going {direction}", dot.column, dot.row)
}

fn describe_kind(kind: &Kind) -> &'static str {
    match kind {
        Kind::Straight => "Straight",
        Kind::Round(Hand::Left) => "Round left",
        Kind::Round(Hand::Right) => "Round right",
        Kind::Swerve(Hand::Left) => "Swerve left",
        Kind::Swerve(Hand::Right) => "Swerve right",
    }
}
