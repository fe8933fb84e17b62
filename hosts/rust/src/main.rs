//! Joins the design in a sketch, draws the result, and says what was flipped. With any option but
//! `--flip`, it also teaches her the line.

#[cfg(unix)]
mod limits;

use std::{
    env,
    error::Error,
    fmt::Display,
    fs,
    io::{self, BufWriter, Write},
    process::ExitCode,
};
use stet_kolam::{lesson, Flip, Gap, Kolam, Line, LoopLesson};
use threshold::{
    command_line::{self, Request, USAGE},
    editor::Editor,
    picture, practice, sketch, svg,
};

fn main() -> ExitCode {
    #[cfg(unix)]
    limits::ignore_file_size_signal();

    let args: Vec<_> = env::args_os().skip(1).collect();
    let request = match command_line::parse(&args) {
        Ok(request) => request,
        Err(mistake) => {
            complain(format_args!("{mistake}\n{USAGE}"));
            return ExitCode::from(2);
        }
    };
    match draw(&request) {
        Ok(()) => ExitCode::SUCCESS,
        Err(error) => {
            complain(error);
            ExitCode::FAILURE
        }
    }
}

/// Unlike `eprintln!`, this doesn't panic if she can't be told, so the exit code still tells her.
fn complain(reason: impl Display) {
    _ = writeln!(io::stderr(), "threshold: {reason}");
}

fn draw(Request { sketch_file, picture_file, options }: &Request) -> Result<(), Box<dyn Error>> {
    let text = fs::read_to_string(sketch_file)
        .map_err(|error| format!("can't read {}: {error}", sketch_file.display()))?;
    let mut editor = Editor::new(sketch::parse(&text)?);
    let kolam = editor.join_at(&options.named)?;
    let design = editor.design();
    let (picture, lessons) = match (options.wants_lesson(), &kolam.line) {
        (true, _) => {
            let lessons = lesson(design, options.start.as_ref())?;
            (svg::render_lesson(design, &lessons, options.upto), lessons)
        }
        (false, Line::One(strokes)) => (svg::render(design, std::slice::from_ref(strokes)), vec![]),
        (false, Line::Apart { loops, .. }) => (svg::render(design, loops), vec![]),
    };
    picture::save(picture_file, &picture)
        .map_err(|error| format!("can't write {}: {error}", picture_file.display()))?;

    match report(&kolam, &lessons, BufWriter::new(io::stdout().lock())) {
        // A reader such as `head` may stop when it has seen enough.
        Err(error) if error.kind() == io::ErrorKind::BrokenPipe => Ok(()),
        other => other.map_err(|error| format!("can't print the report: {error}").into()),
    }
}

fn report(kolam: &Kolam, lessons: &[LoopLesson], mut out: impl Write) -> io::Result<()> {
    for Flip { gap, from, to } in &kolam.flips {
        writeln!(out, "Flip the mirror {}: {from:?} to {to:?}.", describe(gap))?;
    }
    match &kolam.line {
        Line::One(strokes) => writeln!(out, "One line, of {} strokes.", strokes.len())?,
        Line::Apart { loops, blocking_pins } => {
            writeln!(out, "{} loops remain apart.", loops.len())?;
            for gap in blocking_pins {
                writeln!(out, "Unpinning the mirror {} would join two.", describe(gap))?;
            }
        }
    }
    practice::print(lessons, &mut out)?;
    out.flush()
}

fn describe(gap: &Gap) -> String {
    match gap {
        Gap::EastOf(dot) => format!("east of column {}, row {}", dot.column, dot.row),
        Gap::SouthOf(dot) => format!("south of column {}, row {}", dot.column, dot.row),
    }
}
