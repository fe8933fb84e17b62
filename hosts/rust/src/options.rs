//! Reads the options that follow the command's two files.

use std::ffi::OsString;
use stet_kolam::{Direction, Dot, Quadrant, Start};

pub const NAMES: [&str; 3] = ["--practice", "--start", "--upto"];

/// What she asked of her lesson.
#[derive(Default)]
pub struct Practice {
    pub start: Option<Start>,
    /// How many moves to draw bright.
    pub upto: Option<usize>,
}

/// Any option asks for a lesson, so this returns `None` only if there are no options.
pub fn parse(args: &[OsString]) -> Result<Option<Practice>, String> {
    let (mut practice, mut seen) = (Practice::default(), vec![]);
    let mut words = args.iter().map(|arg| arg.to_string_lossy());
    while let Some(name) = words.next() {
        if seen.contains(&name) {
            return Err(format!("{name} is given twice"));
        }
        match &*name {
            "--practice" => {}
            "--start" => {
                let start = words.next().and_then(|value| parse_start(&value));
                practice.start =
                    Some(start.ok_or("--start needs a start such as 2,1,ne,clockwise")?);
            }
            "--upto" => {
                let upto = words.next().and_then(|value| parse_count(&value));
                practice.upto = Some(upto.ok_or("--upto needs a number of moves, from 0")?);
            }
            _ => return Err(format!("{name:?} isn't an option")),
        }
        seen.push(name);
    }
    Ok((!args.is_empty()).then_some(practice))
}

fn parse_count(text: &str) -> Option<usize> {
    let is_number = !text.is_empty() && text.bytes().all(|byte| byte.is_ascii_digit());

    // A number that's too large to hold is past the last move, like any other large one.
    is_number.then(|| text.parse().unwrap_or(usize::MAX))
}

fn parse_start(text: &str) -> Option<Start> {
    let [column, row, corner, direction] = text.split(',').collect::<Vec<_>>()[..] else {
        return None;
    };
    let corner = match corner {
        "ne" => Quadrant::NorthEast,
        "se" => Quadrant::SouthEast,
        "sw" => Quadrant::SouthWest,
        "nw" => Quadrant::NorthWest,
        _ => return None,
    };
    let direction = match direction {
        "clockwise" => Direction::Clockwise,
        "anticlockwise" => Direction::Anticlockwise,
        _ => return None,
    };
    let dot = Dot { column: column.parse().ok()?, row: row.parse().ok()? };
    Some(Start { dot, corner, direction })
}
