use std::{
    fs,
    path::{Path, PathBuf},
    process::{Command, Stdio},
};

/// An empty folder for one test.
fn folder(name: &str) -> PathBuf {
    let folder = Path::new(env!("CARGO_TARGET_TMPDIR")).join(name);
    if folder.exists() {
        fs::remove_dir_all(&folder).unwrap();
    }
    fs::create_dir(&folder).unwrap();
    folder
}

/// Saves a sketch as sketch.txt, and returns a command that draws it in that folder.
fn command(folder: &Path, sketch: &str, picture_file: &str) -> Command {
    fs::write(folder.join("sketch.txt"), sketch).unwrap();
    let mut command = Command::new(env!("CARGO_BIN_EXE_threshold"));
    command.current_dir(folder).args(["sketch.txt", picture_file]);
    command
}

fn read(folder: &Path, name: &str) -> String {
    fs::read_to_string(folder.join(name)).unwrap()
}

/// Runs the program on a sketch, and returns what it printed and what it drew.
fn draw(name: &str, sketch: &str) -> (String, String) {
    let folder = folder(name);
    let output = command(&folder, sketch, "picture.svg").output().unwrap();
    assert!(output.status.success(), "{output:?}");
    (String::from_utf8(output.stdout).unwrap(), read(&folder, "picture.svg"))
}

#[test]
fn it_reports_the_flips_and_the_loops_that_remain() {
    let (report, picture) = draw("apart", "o!o|o");
    assert_eq!(
        report,
        "Flip the mirror east of column 1, row 0: Across to Along.\n\
         2 loops remain apart.\n\
         Unpinning the mirror east of column 0, row 0 would join two.\n"
    );
    assert_eq!(picture.matches("<path").count(), 2);
}

#[test]
fn ten_thousand_walled_in_dots_become_one_line() {
    let dots = ["o"; 100].join("|");
    let walls = format!("\n{}\n", ["-"; 100].join(" "));
    let (report, picture) = draw("walled", &vec![dots; 100].join(&walls));
    assert_eq!(report.matches("Flip").count(), 9_999);
    assert!(report.ends_with("One line, of 40000 strokes.\n"));
    assert_eq!(picture.matches("<path").count(), 1);
}

#[test]
fn a_sketch_is_not_replaced_by_its_own_picture() {
    let folder = folder("itself");
    let output = command(&folder, "o|o", "sketch.txt").output().unwrap();
    assert_eq!(read(&folder, "sketch.txt"), "o|o");
    assert_eq!(output.status.code(), Some(1));
    assert_eq!(output.stderr, b"threshold: can't write sketch.txt: it isn't an SVG picture\n");
}

/// What the program says of picture.svg when it has something else in it.
const NOT_A_PICTURE: &[u8] = b"threshold: can't write picture.svg: it isn't an SVG picture\n";

#[cfg(unix)]
#[test]
fn a_file_is_replaced_just_when_it_is_empty_or_a_picture_however_it_is_reached() {
    type Link = fn(PathBuf, PathBuf) -> std::io::Result<()>;
    let links: [(&str, Link); 3] =
        [("name", fs::rename), ("hard link", fs::hard_link), ("link", std::os::unix::fs::symlink)];
    let (_, older) = draw("older", "o");
    let (_, newer) = draw("newer", "o|o");
    let contents: [(&[u8], bool); 9] = [
        (b"", true),
        (older.as_bytes(), true),
        (&older.as_bytes()[..40], true),
        (b"<?xml version='1.0'?>\n<!-- Saved by another program -->\n<svg/>", true),
        (b"o|o", false),
        (include_bytes!("../sketches/lamp.txt"), false),
        (b"oo, a sketch with a slip in it", false),
        (b"Remember to send lamp.svg", false),
        (b"\x89PNG\r\n", false),
    ];

    let mut wrong = vec![];
    for (way, link) in links {
        for (at, (before, is_replaced)) in contents.into_iter().enumerate() {
            let folder = folder("replacing");
            fs::write(folder.join("hers"), before).unwrap();
            link(folder.join("hers"), folder.join("picture.svg")).unwrap();
            let output = command(&folder, "o|o", "picture.svg").output().unwrap();

            let after = fs::read(folder.join("picture.svg")).unwrap();
            let expected: (_, &[u8], _) = if is_replaced {
                (Some(0), b"", newer.as_bytes())
            } else {
                (Some(1), NOT_A_PICTURE, before)
            };
            if (output.status.code(), &output.stderr[..], &after[..]) != expected {
                wrong.push((way, at));
            }
        }
    }
    assert_eq!(wrong, []);
}

#[test]
fn the_picture_is_drawn_when_the_report_is_not_read_to_its_end() {
    // This report is too long to fit in a pipe.
    let sketch = ["o"; 5_000].join("|");
    let (_, picture) = draw("read", &sketch);

    let folder = folder("unread");
    let mut command = command(&folder, &sketch, "picture.svg");
    let mut child = command.stdout(Stdio::piped()).stderr(Stdio::piped()).spawn().unwrap();
    drop(child.stdout.take());
    let output = child.wait_with_output().unwrap();
    assert!(output.status.success() && output.stderr.is_empty(), "{output:?}");
    assert!(read(&folder, "picture.svg") == picture);
}

#[cfg(target_os = "linux")]
#[test]
fn the_picture_comes_first_and_a_failure_of_either_output_is_explained() {
    let full = "No space left on device (os error 28)";
    let mut wrong = vec![];
    for sketch in ["o", "o|o", "o!o", "o!o|o", "o   o"] {
        let (report, picture) = draw("working", sketch);
        for (is_picture_full, is_report_full) in
            [(false, false), (false, true), (true, false), (true, true)]
        {
            let folder = folder("failing");
            let place = |is_full, name| if is_full { "/dev/full" } else { name };
            fs::write(folder.join("picture.svg"), "").unwrap();
            fs::write(folder.join("report.txt"), "").unwrap();
            let stdout =
                fs::File::create(folder.join(place(is_report_full, "report.txt"))).unwrap();
            let mut command = command(&folder, sketch, place(is_picture_full, "picture.svg"));
            let output = command.stdout(stdout).output().unwrap();

            let expected = match (is_picture_full, is_report_full) {
                (true, _) => (1, format!("threshold: can't write /dev/full: {full}\n"), "", ""),
                (_, true) => {
                    (1, format!("threshold: can't print the report: {full}\n"), &picture[..], "")
                }
                _ => (0, String::new(), &picture[..], &report[..]),
            };
            let (drawn, printed) = (read(&folder, "picture.svg"), read(&folder, "report.txt"));
            let complaint = String::from_utf8(output.stderr).unwrap();
            if (output.status.code().unwrap(), complaint, &drawn[..], &printed[..]) != expected {
                wrong.push((sketch, is_picture_full, is_report_full));
            }
        }
    }
    assert_eq!(wrong, []);
}
