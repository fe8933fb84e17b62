//! Reads the command line: two files, and then the options.

use std::{ffi::OsString, path::PathBuf};
use stet_kolam::{Direction, Dot, Gap, Quadrant, Start};

pub const USAGE: &str = "usage: threshold SKETCH.txt PICTURE.svg [--practice] [--upto N] \
                         [--start COLUMN,ROW,ne|se|sw|nw,clockwise|anticlockwise] \
                         [--flip COLUMN,ROW,east|south]...";

/// What she asked for.
pub struct Request {
    pub sketch_file: PathBuf,
    pub picture_file: PathBuf,
    pub options: Options,
}

#[derive(Default)]
pub struct Options {
    /// The gaps to flip first, in her order.
    pub named: Vec<Gap>,
    has_practice: bool,
    pub start: Option<Start>,
    /// How many moves to draw bright.
    pub upto: Option<usize>,
}

impl Options {
    /// Any option but `--flip` asks for a lesson.
    pub fn wants_lesson(&self) -> bool {
        self.has_practice || self.start.is_some() || self.upto.is_some()
    }
}

/// Returns her request, or says what her first mistake was.
pub fn parse(args: &[OsString]) -> Result<Request, String> {
    // If she forgets the picture's name, an option mustn't take its place, however it's spelled.
    let is_file = |arg: &OsString| !arg.as_encoded_bytes().starts_with(b"-");
    match args {
        [sketch, picture, rest @ ..] if is_file(sketch) && is_file(picture) => Ok(Request {
            sketch_file: sketch.into(),
            picture_file: picture.into(),
            options: parse_options(rest)?,
        }),
        _ => Err("name the sketch and the picture first".into()),
    }
}

fn parse_options(args: &[OsString]) -> Result<Options, String> {
    let mut options = Options::default();
    let mut words = args.iter().map(|arg| arg.to_string_lossy());
    while let Some(name) = words.next() {
        match &*name {
            "--flip" => {
                let gap = words.next().and_then(|value| parse_gap(&value));
                options.named.push(gap.ok_or("--flip needs a gap such as 2,1,east or 2,1,south")?);
            }
            "--practice" if !options.has_practice => options.has_practice = true,
            "--start" if options.start.is_none() => {
                let start = words.next().and_then(|value| parse_start(&value));
                options.start =
                    Some(start.ok_or("--start needs a start such as 2,1,ne,clockwise")?);
            }
            "--upto" if options.upto.is_none() => {
                let upto = words.next().and_then(|value| parse_count(&value));
                options.upto = Some(upto.ok_or("--upto needs a number of moves, from 0")?);
            }
            "--practice" | "--start" | "--upto" => return Err(format!("{name} is given twice")),
            _ => return Err(format!("{name:?} isn't an option")),
        }
    }
    Ok(options)
}

fn parse_gap(text: &str) -> Option<Gap> {
    match text.split(',').collect::<Vec<_>>()[..] {
        [column, row, "east"] => parse_dot(column, row).map(Gap::EastOf),
        [column, row, "south"] => parse_dot(column, row).map(Gap::SouthOf),
        _ => None,
    }
}

fn parse_dot(column: &str, row: &str) -> Option<Dot> {
    Some(Dot { column: column.parse().ok()?, row: row.parse().ok()? })
}

fn parse_count(text: &str) -> Option<usize> {
    let is_number = !text.is_empty() && text.bytes().all(|byte| byte.is_ascii_digit());

    // A number that's too large to hold is past the last move, like any other large one.
    is_number.then(|| text.parse().unwrap_or(usize::MAX))
}

fn parse_start(text: &str) -> Option<Start> {
    let [column, row, corner, direction] = text.split(',').collect::<Vec<_>>()[..] else {
        return None;
    };
    let corner = match corner {
        "ne" => Quadrant::NorthEast,
        "se" => Quadrant::SouthEast,
        "sw" => Quadrant::SouthWest,
        "nw" => Quadrant::NorthWest,
        _ => return None,
    };
    let direction = match direction {
        "clockwise" => Direction::Clockwise,
        "anticlockwise" => Direction::Anticlockwise,
        _ => return None,
    };
    Some(Start { dot: parse_dot(column, row)?, corner, direction })
}
