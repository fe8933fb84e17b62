use std::{fs, path::Path, process::Command};

/// Runs the program on a sketch, and returns what it printed and what it drew.
fn draw(name: &str, sketch: &str) -> (String, String) {
    let sketch_file = Path::new(env!("CARGO_TARGET_TMPDIR")).join(name);
    let picture_file = sketch_file.with_extension("svg");
    fs::write(&sketch_file, sketch).unwrap();
    let mut command = Command::new(env!("CARGO_BIN_EXE_threshold"));
    let output = command.args([&sketch_file, &picture_file]).output().unwrap();
    assert!(output.status.success(), "{output:?}");
    (String::from_utf8(output.stdout).unwrap(), fs::read_to_string(picture_file).unwrap())
}

#[test]
fn it_reports_the_flips_and_the_loops_that_remain() {
    let (report, picture) = draw("apart.txt", "o!o|o");
    assert_eq!(
        report,
        "Flip the mirror east of column 1, row 0: Across to Along.\n\
         2 loops remain apart.\n\
         Unpinning the mirror east of column 0, row 0 would join two.\n"
    );
    assert_eq!(picture.matches("<path").count(), 2);
}

#[test]
fn ten_thousand_walled_in_dots_become_one_line() {
    let dots = ["o"; 100].join("|");
    let walls = format!("\n{}\n", ["-"; 100].join(" "));
    let (report, picture) = draw("walled.txt", &vec![dots; 100].join(&walls));
    assert_eq!(report.matches("Flip").count(), 9_999);
    assert!(report.ends_with("One line, of 40000 strokes.\n"));
    assert_eq!(picture.matches("<path").count(), 1);
}
