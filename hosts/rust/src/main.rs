//! Joins the design in a sketch, draws the result, and says what was flipped.

use std::{
    env,
    error::Error,
    fs,
    io::{self, Write},
    path::{Path, PathBuf},
    process::ExitCode,
};
use stet_kolam::{Flip, Gap, Kolam, Line};
use threshold::{editor::Editor, sketch, svg};

fn main() -> ExitCode {
    let args: Vec<_> = env::args_os().skip(1).map(PathBuf::from).collect();
    let [sketch_file, picture_file] = &args[..] else {
        eprintln!("usage: threshold SKETCH.txt PICTURE.svg");
        return ExitCode::from(2);
    };
    match draw(sketch_file, picture_file) {
        Ok(()) => ExitCode::SUCCESS,
        Err(error) => {
            eprintln!("threshold: {error}");
            ExitCode::FAILURE
        }
    }
}

fn draw(sketch_file: &Path, picture_file: &Path) -> Result<(), Box<dyn Error>> {
    let text = fs::read_to_string(sketch_file)
        .map_err(|error| format!("can't read {}: {error}", sketch_file.display()))?;
    let mut editor = Editor::new(sketch::parse(&text)?);
    let kolam = editor.join()?;
    let loops = match &kolam.line {
        Line::One(strokes) => std::slice::from_ref(strokes),
        Line::Apart { loops, .. } => loops,
    };
    save_picture(picture_file, &svg::render(editor.design(), loops))
        .map_err(|error| format!("can't write {}: {error}", picture_file.display()))?;

    match report(&kolam, io::stdout().lock()) {
        // A reader such as `head` may stop when it has seen enough.
        Err(error) if error.kind() == io::ErrorKind::BrokenPipe => Ok(()),
        other => other.map_err(|error| format!("can't print the report: {error}").into()),
    }
}

fn report(kolam: &Kolam, mut out: impl Write) -> io::Result<()> {
    for Flip { gap, from, to } in &kolam.flips {
        writeln!(out, "Flip the mirror {}: {from:?} to {to:?}.", describe(gap))?;
    }
    match &kolam.line {
        Line::One(strokes) => writeln!(out, "One line, of {} strokes.", strokes.len())?,
        Line::Apart { loops, blocking_pins } => {
            writeln!(out, "{} loops remain apart.", loops.len())?;
            for gap in blocking_pins {
                writeln!(out, "Unpinning the mirror {} would join two.", describe(gap))?;
            }
        }
    }
    out.flush()
}

/// Replaces only an earlier picture, so that a slip on the command line can't cost her a sketch.
fn save_picture(file: &Path, picture: &str) -> io::Result<()> {
    if file.is_file() {
        let earlier = fs::read(file)?;
        if !earlier.is_empty() && !String::from_utf8_lossy(&earlier).contains("<svg") {
            return Err(io::Error::other("it isn't an SVG picture"));
        }
    }
    fs::write(file, picture)
}

fn describe(gap: &Gap) -> String {
    match gap {
        Gap::EastOf(dot) => format!("east of column {}, row {}", dot.column, dot.row),
        Gap::SouthOf(dot) => format!("south of column {}, row {}", dot.column, dot.row),
    }
}
