//! Joins the design in a sketch, draws the result, and says what was flipped. With any option but
//! `--flip`, it also teaches her the line.

#[cfg(unix)]
mod limits;

use std::{
    env,
    error::Error,
    fmt::Display,
    fs,
    io::{self, BufWriter, Write},
    path::Path,
    process::ExitCode,
};
use stet_kolam::{lesson, Design, Kolam, Line, LoopLesson, Stroke};
use threshold::{
    command_line::{self, Request, USAGE},
    editor::Editor,
    report, saving, sketch, svg,
};

fn main() -> ExitCode {
    #[cfg(unix)]
    limits::ignore_file_size_signal();

    let args: Vec<_> = env::args_os().skip(1).collect();
    let request = match command_line::parse(&args) {
        Ok(request) => request,
        Err(mistake) => {
            complain(format_args!("{mistake}\n{USAGE}"));
            return ExitCode::from(2);
        }
    };
    match run(&request) {
        Ok(()) => ExitCode::SUCCESS,
        Err(error) => {
            complain(error);
            ExitCode::FAILURE
        }
    }
}

/// Unlike `eprintln!`, this doesn't panic if she can't be told, so the exit code still tells her.
fn complain(reason: impl Display) {
    _ = writeln!(io::stderr(), "threshold: {reason}");
}

/// Any refusal comes before the picture is touched, and a report is printed only once it's saved.
fn run(Request { sketch_file, picture_file, options }: &Request) -> Result<(), Box<dyn Error>> {
    let mut editor = Editor::new(read_sketch(sketch_file)?);
    let kolam = editor.join_at(&options.named)?;
    let design = editor.design();
    let (picture, lessons) = if options.wants_lesson() {
        let lessons = lesson(design, options.start.as_ref())?;
        (svg::render_lesson(design, &lessons, options.upto), lessons)
    } else {
        (svg::render(design, loops_of(&kolam.line)), vec![])
    };
    save_picture(picture_file, &picture)?;
    print_report(&kolam, &lessons)?;
    Ok(())
}

fn loops_of(line: &Line) -> &[Vec<Stroke>] {
    match line {
        Line::One(strokes) => std::slice::from_ref(strokes),
        Line::Apart { loops, .. } => loops,
    }
}

fn read_sketch(file: &Path) -> Result<Design, String> {
    let text = fs::read_to_string(file)
        .map_err(|error| format!("can't read {}: {error}", file.display()))?;
    sketch::parse(&text)
}

fn save_picture(file: &Path, picture: &str) -> Result<(), String> {
    saving::save(file, picture).map_err(|error| format!("can't write {}: {error}", file.display()))
}

fn print_report(kolam: &Kolam, lessons: &[LoopLesson]) -> Result<(), String> {
    match report::print(kolam, lessons, BufWriter::new(io::stdout().lock())) {
        // A reader such as `head` may stop when it has seen enough.
        Err(error) if error.kind() == io::ErrorKind::BrokenPipe => Ok(()),
        other => other.map_err(|error| format!("can't print the report: {error}")),
    }
}
