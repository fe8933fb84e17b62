//! Reads the options that follow the command's two files.

use std::ffi::OsString;
use stet_kolam::{Direction, Dot, Gap, Quadrant, Start};

/// What she asked for.
pub struct Options {
    /// The gaps to flip first, in her order.
    pub named: Vec<Gap>,
    /// Any option but `--flip` asks for a lesson.
    pub practice: Option<Practice>,
}

/// What she asked of her lesson.
#[derive(Default)]
pub struct Practice {
    pub start: Option<Start>,
    /// How many moves to draw bright.
    pub upto: Option<usize>,
}

pub fn parse(args: &[OsString]) -> Result<Options, String> {
    let (mut named, mut practice, mut seen) = (vec![], Practice::default(), vec![]);
    let mut words = args.iter().map(|arg| arg.to_string_lossy());
    while let Some(name) = words.next() {
        if name == "--flip" {
            let gap = words.next().and_then(|value| parse_gap(&value));
            named.push(gap.ok_or("--flip needs a gap such as 2,1,east or 2,1,south")?);
            continue;
        }
        if seen.contains(&name) {
            return Err(format!("{name} is given twice"));
        }
        match &*name {
            "--practice" => {}
            "--start" => {
                let start = words.next().and_then(|value| parse_start(&value));
                practice.start =
                    Some(start.ok_or("--start needs a start such as 2,1,ne,clockwise")?);
            }
            "--upto" => {
                let upto = words.next().and_then(|value| parse_count(&value));
                practice.upto = Some(upto.ok_or("--upto needs a number of moves, from 0")?);
            }
            _ => return Err(format!("{name:?} isn't an option")),
        }
        seen.push(name);
    }
    Ok(Options { named, practice: (!seen.is_empty()).then_some(practice) })
}

fn parse_gap(text: &str) -> Option<Gap> {
    match text.split(',').collect::<Vec<_>>()[..] {
        [column, row, "east"] => parse_dot(column, row).map(Gap::EastOf),
        [column, row, "south"] => parse_dot(column, row).map(Gap::SouthOf),
        _ => None,
    }
}

fn parse_dot(column: &str, row: &str) -> Option<Dot> {
    Some(Dot { column: column.parse().ok()?, row: row.parse().ok()? })
}

fn parse_count(text: &str) -> Option<usize> {
    let is_number = !text.is_empty() && text.bytes().all(|byte| byte.is_ascii_digit());

    // A number that's too large to hold is past the last move, like any other large one.
    is_number.then(|| text.parse().unwrap_or(usize::MAX))
}

fn parse_start(text: &str) -> Option<Start> {
    let [column, row, corner, direction] = text.split(',').collect::<Vec<_>>()[..] else {
        return None;
    };
    let corner = match corner {
        "ne" => Quadrant::NorthEast,
        "se" => Quadrant::SouthEast,
        "sw" => Quadrant::SouthWest,
        "nw" => Quadrant::NorthWest,
        _ => return None,
    };
    let direction = match direction {
        "clockwise" => Direction::Clockwise,
        "anticlockwise" => Direction::Anticlockwise,
        _ => return None,
    };
    Some(Start { dot: parse_dot(column, row)?, corner, direction })
}
