//! Tests that run the built command.

#[path = "../common/mod.rs"]
mod common;
mod run;

#[cfg(unix)]
mod saving;

use common::{square, PINWHEEL, RING};
use run::{command, draw, draw_with, folder, read, shell, PROGRAM};
use std::{
    fs,
    process::{Command, Stdio},
};

#[test]
fn it_reports_the_flips_and_the_loops_that_remain() {
    let (report, picture) = draw("apart", "o!o|o");
    assert_eq!(
        report,
        "Flip the mirror east of column 1, row 0: Across to Along.\n\
         2 loops remain apart.\n\
         Unpinning the mirror east of column 0, row 0 would join two.\n"
    );
    assert_eq!(picture.matches("<path").count(), 2);
}

#[test]
fn ten_thousand_walled_in_dots_become_one_line() {
    let (report, picture) = draw("walled", &square(100, "|", "-"));
    assert_eq!(report.matches("Flip").count(), 9_999);
    assert!(report.ends_with("One line, of 40000 strokes.\n"));
    assert_eq!(picture.matches("<path").count(), 1);
}

#[test]
fn the_picture_is_drawn_when_the_report_is_not_read_to_its_end() {
    // This report is too long to fit in a pipe.
    let sketch = ["o"; 5_000].join("|");
    let (_, picture) = draw("read", &sketch);

    let folder = folder("unread");
    let mut command = command(&folder, &sketch, "picture.svg");
    let mut child = command.stdout(Stdio::piped()).stderr(Stdio::piped()).spawn().unwrap();
    drop(child.stdout.take());
    let output = child.wait_with_output().unwrap();
    assert!(output.status.success() && output.stderr.is_empty(), "{output:?}");
    assert!(read(&folder, "picture.svg") == picture);
}

#[cfg(target_os = "linux")]
#[test]
fn the_picture_comes_first_and_a_failure_of_either_output_is_explained() {
    let full = "No space left on device (os error 28)";
    let mut wrong = vec![];
    for sketch in ["o", "o|o", "o!o", "o!o|o", "o   o"] {
        let (report, picture) = draw("working", sketch);
        for (is_picture_full, is_report_full) in
            [(false, false), (false, true), (true, false), (true, true)]
        {
            let folder = folder("failing");
            let place = |is_full, name| if is_full { "/dev/full" } else { name };
            fs::write(folder.join("picture.svg"), "").unwrap();
            fs::write(folder.join("report.txt"), "").unwrap();
            let stdout =
                fs::File::create(folder.join(place(is_report_full, "report.txt"))).unwrap();
            let mut command = command(&folder, sketch, place(is_picture_full, "picture.svg"));
            let output = command.stdout(stdout).output().unwrap();

            let expected = match (is_picture_full, is_report_full) {
                (true, _) => (1, format!("threshold: can't write /dev/full: {full}\n"), "", ""),
                (_, true) => {
                    (1, format!("threshold: can't print the report: {full}\n"), &picture[..], "")
                }
                _ => (0, String::new(), &picture[..], &report[..]),
            };
            let (drawn, printed) = (read(&folder, "picture.svg"), read(&folder, "report.txt"));
            let complaint = String::from_utf8(output.stderr).unwrap();
            if (output.status.code().unwrap(), complaint, &drawn[..], &printed[..]) != expected {
                wrong.push((sketch, is_picture_full, is_report_full));
            }
        }
    }
    assert_eq!(wrong, []);
}

#[cfg(target_os = "linux")]
fn full_disk() -> Stdio {
    fs::File::create("/dev/full").unwrap().into()
}

#[cfg(target_os = "linux")]
#[test]
fn it_exits_as_usual_when_its_complaint_goes_to_a_full_disk() {
    let (earlier, pinwheel) = ("<svg>earlier</svg>", &draw("unheard", PINWHEEL).1[..]);
    let cases: [(&[&str], _, _, _); 4] = [
        (&["--flip", "6,3,east"], Stdio::null(), 1, earlier),
        (&["--bad"], Stdio::null(), 2, earlier),
        (&[], Stdio::null(), 0, pinwheel),
        (&[], full_disk(), 1, pinwheel),
    ];
    for (options, report, code, picture) in cases {
        let folder = folder("unheard");
        fs::write(folder.join("picture.svg"), earlier).unwrap();
        let mut command = command(&folder, PINWHEEL, "picture.svg");
        let status = command.args(options).stdout(report).stderr(full_disk()).status().unwrap();
        assert_eq!(status.code(), Some(code), "{options:?}");
        assert!(read(&folder, "picture.svg") == picture, "{options:?}");
    }
}

#[cfg(target_os = "linux")]
#[test]
fn every_kind_of_failure_has_its_exit_code_wherever_the_complaint_goes() {
    let endings = [
        ("", 2),
        ("--practise sketch.txt", 2),
        ("sketch.txt /dev/null --bad", 2),
        ("sketch.txt /dev/null --flip 0,0", 2),
        ("sketch.txt /dev/null --practice --practice", 2),
        ("missing.txt /dev/null", 1),
        ("slip.txt /dev/null", 1),
        ("/dev/null /dev/null", 1),
        ("sketch.txt /dev/null --flip 6,3,east", 1),
        ("sketch.txt /dev/null --start 9,9,ne,clockwise", 1),
        ("sketch.txt sketch.txt", 1),
        ("sketch.txt missing/picture.svg", 1),
        ("sketch.txt /dev/full", 1),
        ("sketch.txt /dev/null >/dev/full", 1),
        ("sketch.txt /dev/null >report.txt", 1),
        ("sketch.txt /dev/null", 0),
    ];
    let folder = folder("endings");
    fs::write(folder.join("sketch.txt"), PINWHEEL).unwrap();
    fs::write(folder.join("slip.txt"), "oo").unwrap();
    for (args, code) in endings {
        // No file may grow, and a complaint that isn't sent elsewhere goes to a closed pipe.
        for log in ["2>/dev/null", "2>/dev/full", "2>log.txt", "2>&-", ""] {
            let line = format!("ulimit -f 0; exec \"$0\" {args} {log}");
            let (_, closed_pipe) = std::io::pipe().unwrap();
            let output = shell(&folder, &line).stderr(closed_pipe).output().unwrap();
            assert_eq!(output.status.code(), Some(code), "{line}");
        }
    }
}

/// What the program prints after the report that it gives without options.
fn printed_lesson(name: &str, sketch: &str, options: &[&str]) -> String {
    let (report, _) = draw(name, sketch);
    draw_with(name, sketch, options).0.strip_prefix(&report).unwrap().into()
}

#[test]
fn moves_are_numbered_through_every_repeat_and_on_into_the_next_loop() {
    assert_eq!(
        printed_lesson("numbered", RING, &["--practice"]),
        "\nLoop 1: start south-west of column 0, row 0, going clockwise.\n\
         1. Round right, 2 strokes.\n\
         2. Swerve left, 1 stroke.\n\
         Do that 4 times, for moves 1 to 8.\n\
         \nLoop 2: start south-east of column 0, row 0, going clockwise.\n\
         9. Swerve left, 4 strokes.\n\
         Do that once.\n"
    );
}

#[test]
fn the_lesson_is_for_the_joined_design_and_a_start_alone_asks_for_it() {
    let expected = "\nLoop 1: start north-east of column 0, row 0, going anticlockwise.\n\
                    1. Round left, 3 strokes.\n\
                    2. Swerve right, 1 stroke.\n\
                    Do that twice, for moves 1 to 4.\n";
    let start = "0,0,nw,anticlockwise";
    assert_eq!(printed_lesson("joined", "o|o", &["--start", start]), expected);
    assert_eq!(printed_lesson("joined", "o|o", &["--start", start, "--practice"]), expected);
}

#[test]
fn each_corner_and_direction_can_be_chosen_by_column_and_row() {
    let corners =
        [("ne", "north-east"), ("se", "south-east"), ("sw", "south-west"), ("nw", "north-west")];
    for (corner, words) in corners {
        for direction in ["clockwise", "anticlockwise"] {
            let start = format!("2,1,{corner},{direction}");
            let lesson = printed_lesson("chosen", "\n\n    o", &["--start", &start]);
            let heading = format!("Loop 1: start {words} of column 2, row 1, going {direction}.");
            assert_eq!(lesson.lines().nth(1), Some(&heading[..]));
        }
    }
}

/// Runs the program where there's an earlier picture, which it mustn't touch, and returns its exit
/// code and the first line of its complaint.
fn refusal(name: &str, sketch: &str, picture_file: &str, options: &[&str]) -> (i32, String) {
    let folder = folder(name);
    fs::write(folder.join("picture.svg"), "<svg>earlier</svg>").unwrap();
    let output = command(&folder, sketch, picture_file).args(options).output().unwrap();
    assert_eq!(read(&folder, "picture.svg"), "<svg>earlier</svg>", "{options:?}");
    assert_eq!(fs::read_dir(&folder).unwrap().count(), 2, "{options:?}");
    assert_eq!(output.stdout, b"", "{options:?}");
    let complaint = String::from_utf8(output.stderr).unwrap();
    (output.status.code().unwrap(), complaint.lines().next().unwrap().into())
}

#[test]
fn a_refused_start_exits_with_1_after_any_fault_of_the_design() {
    let no_dot = "there's no dot to start from at";
    for (sketch, start, reason) in [
        ("o|o", "5,6,ne,clockwise", &format!("{no_dot} column 5, row 6")[..]),
        ("o|o", "-1,0,ne,clockwise", &format!("{no_dot} column -1, row 0")),
        ("", "5,5,ne,clockwise", "the design has no dots"),
        ("o|", "5,5,ne,clockwise", "the mirror east of column 0, row 0 isn't between two dots"),
    ] {
        let expected = (1, format!("threshold: {reason}"));
        assert_eq!(refusal("refused", sketch, "picture.svg", &["--start", start]), expected);
    }
}

#[test]
fn an_unknown_malformed_or_repeated_option_exits_with_2() {
    let start = "0,0,ne,clockwise";
    let bad_start = "--start needs a start such as 2,1,ne,clockwise";
    let bad_count = "--upto needs a number of moves, from 0";
    let mistakes: &[(&[&str], &str)] = &[
        (&["--practise"], "\"--practise\" isn't an option"),
        (&["--practice", "third.txt"], "\"third.txt\" isn't an option"),
        (&["--practice", "--practice"], "--practice is given twice"),
        (&["--start", start, "--practice", "--start", start], "--start is given twice"),
        (&["--upto", "1", "--upto", "1"], "--upto is given twice"),
        (&["--upto"], bad_count),
        (&["--upto", ""], bad_count),
        (&["--upto", "-1"], bad_count),
        (&["--upto", "1.5"], bad_count),
        (&["--upto", "99999999999999999999999x"], bad_count),
        (&["--start", "9,9,ne,clockwise", "--upto", "x"], bad_count),
        (&["--start"], bad_start),
        (&["--start", "--practice"], bad_start),
        (&["--start", "0,0,ne"], bad_start),
        (&["--start", "0,0,ne,clockwise,"], bad_start),
        (&["--start", "0,0,n,clockwise"], bad_start),
        (&["--start", "0,0,ne,left"], bad_start),
        (&["--start", "0,,ne,clockwise"], bad_start),
        (&["--start", "0.5,0,ne,clockwise"], bad_start),
        (&["--start", "4294967296,0,ne,clockwise"], bad_start),
    ];
    for (options, reason) in mistakes {
        // The options are read before the sketch is.
        for sketch in [RING, "o|"] {
            let expected = (2, format!("threshold: {reason}"));
            assert_eq!(refusal("mistaken", sketch, "picture.svg", options), expected);
        }
    }
}

#[test]
fn an_option_is_not_taken_for_the_name_of_the_picture() {
    let expected = (2, "threshold: name the sketch and the picture first".into());
    assert_eq!(refusal("forgotten", RING, "--practice", &[]), expected);
    assert_eq!(refusal("forgotten", RING, "--flip", &[]), expected);
    assert_eq!(refusal("forgotten", RING, "--flip", &["0,0,east"]), expected);
    for mistyped in ["--flip=2,2,east", "--practise", "--help", "-h", "-"] {
        assert_eq!(refusal("forgotten", PINWHEEL, mistyped, &[]), expected);
    }
}

#[test]
fn either_file_is_a_mistake_just_when_its_name_begins_with_a_dash() {
    let starts = [("-", true), ("--", true), ("./-", false), ("a-", false), (" -", false)];
    let rests = ["", "h", "help", "practice", "practise", "flip=2,2,east", "1", "é.svg"];
    for (start, is_mistake) in starts {
        for name in rests.map(|rest| format!("{start}{rest}")) {
            for (sketch_file, picture_file) in [("sketch.txt", &name[..]), (&name, "sketch.txt")] {
                let folder = folder("dashes");
                fs::write(folder.join(sketch_file), PINWHEEL).unwrap();
                let mut command = Command::new(PROGRAM);
                command.current_dir(&folder).args([sketch_file, picture_file]);
                let output = command.output().unwrap();

                let has_usage = String::from_utf8(output.stderr).unwrap().contains("\nusage: ");
                let files = fs::read_dir(&folder).unwrap().count();
                let expected = if is_mistake { (Some(2), true, 1) } else { (Some(0), false, 2) };
                assert_eq!((output.status.code(), has_usage, files), expected, "{command:?}");
                assert_eq!(output.stdout.is_empty(), is_mistake, "{command:?}");
                assert_eq!(read(&folder, sketch_file), PINWHEEL);
            }
        }
    }
}

#[test]
fn a_picture_whose_name_begins_with_a_dash_is_saved_by_its_path() {
    let (report, picture) = draw("odd", PINWHEEL);
    assert_eq!(report.matches("Flip").count(), 4);
    assert!(report.ends_with("One line, of 100 strokes.\n"));

    let folder = folder("odd");
    let output = command(&folder, PINWHEEL, "./-odd.svg").output().unwrap();
    assert_eq!((output.status.code(), output.stdout), (Some(0), report.into_bytes()));
    assert_eq!(read(&folder, "-odd.svg"), picture);
}

#[test]
fn any_lesson_option_marks_each_start_with_an_arrowhead() {
    let arrowheads = |options| draw_with("marked", RING, options).1.matches("<polygon").count();
    assert_eq!(arrowheads(&[]), 0);
    assert_eq!(arrowheads(&["--practice"]), 2);
    assert_eq!(arrowheads(&["--start", "1,1,nw,anticlockwise"]), 2);
}

/// How many strokes each path has that's bright, and each that's faint. A path goes through the
/// middle of each of its strokes, and has two points more if it's open, or one if it's closed.
fn bright_and_faint(picture: &str) -> (Vec<usize>, Vec<usize>) {
    let strokes = |is_faint| {
        let paths = picture.lines().filter(|element| element.starts_with("<path"));
        paths
            .filter(|path| path.contains("stroke-opacity") == is_faint)
            .map(|path| path.matches(['L', 'A']).count() - usize::from(!path.contains('Z')))
            .collect()
    };
    (strokes(false), strokes(true))
}

#[test]
fn upto_alone_asks_for_the_lesson_and_counts_on_into_the_next_loop() {
    let (report, picture) = draw_with("ring", RING, &["--upto", "8"]);
    assert_eq!(report, draw_with("ring", RING, &["--practice"]).0);
    assert_eq!(picture.matches("<polygon").count(), 2);
    assert_eq!(bright_and_faint(&picture), (vec![12], vec![4]));

    let shown = |options| bright_and_faint(&draw_with("ring", RING, options).1);
    assert_eq!(shown(&["--practice"]), (vec![12, 4], vec![]));
    assert_eq!(shown(&["--upto", "0"]), (vec![], vec![12, 4]));
    assert_eq!(shown(&["--upto", "9"]), (vec![12, 4], vec![]));
    assert_eq!(shown(&["--upto", "2", "--start", "1,1,nw,anticlockwise"]), (vec![4, 2], vec![10]));
}

#[test]
fn the_pinwheel_is_seventeen_moves_made_four_times() {
    let (report, picture) = draw_with("pinwheel", PINWHEEL, &["--upto", "20"]);
    let (joining, lesson) = report.split_once("\n\n").unwrap();
    assert_eq!(joining.matches("Flip").count(), 4);
    assert!(joining.ends_with("One line, of 100 strokes."));
    assert!(lesson.starts_with(
        "Loop 1: start south-west of column 3, row 0, going clockwise.\n\
         1. Round right, 3 strokes.\n\
         2. Straight, 1 stroke.\n\
         3. Round left, 1 stroke.\n\
         4. Straight, 1 stroke.\n\
         5. Swerve left, 1 stroke.\n"
    ));
    assert_eq!(lesson.lines().count(), 1 + 17 + 1);
    assert!(lesson.ends_with("Do that 4 times, for moves 1 to 68.\n"));
    assert_eq!(bright_and_faint(&picture), (vec![30], vec![70]));

    for upto in ["68", "500", "99999999999999999999999"] {
        let (_, picture) = draw_with("pinwheel", PINWHEEL, &["--upto", upto]);
        assert_eq!(bright_and_faint(&picture), (vec![100], vec![]));
    }
}

/// The flips that make the pinwheel spin the other way.
const OTHER_WAY: &str = "--flip 2,2,east --flip 4,2,south --flip 3,4,east --flip 2,3,south";

fn words(options: &str) -> Vec<&str> {
    options.split(' ').collect()
}

#[test]
fn her_flips_spin_the_pinwheel_the_other_way_and_ask_for_no_lesson() {
    let (report, picture) = draw_with("spun", PINWHEEL, &words(OTHER_WAY));
    assert_eq!(
        report,
        "Flip the mirror east of column 2, row 2: Across to Along.\n\
         Flip the mirror south of column 4, row 2: Across to Along.\n\
         Flip the mirror east of column 3, row 4: Across to Along.\n\
         Flip the mirror south of column 2, row 3: Across to Along.\n\
         One line, of 100 strokes.\n"
    );
    assert!(!picture.contains("<polygon"));
    assert!(picture != draw("spun", PINWHEEL).1);

    let options = format!("{OTHER_WAY} --practice");
    let (taught, _) = draw_with("spun", PINWHEEL, &words(&options));
    let lesson = taught.strip_prefix(&report).unwrap();
    assert!(lesson.starts_with("\nLoop 1: "));
    assert!(lesson.ends_with("Do that 4 times, for moves 1 to 68.\n"));
}

#[test]
fn flips_mix_with_the_other_options_and_the_lesson_is_on_the_joined_design() {
    let others = ["--practice", "--start 1,1,nw,anticlockwise", "--upto 2"];
    let (joined, picture) = draw_with("mixed", "o-o\n- |\no-o", &words(&others.join(" ")));
    let report = "Flip the mirror east of column 0, row 1: Across to Along.\n\
                  Flip the mirror south of column 1, row 0: Across to Along.\n\
                  Flip the mirror east of column 0, row 0: Across to Along.\n"
        .to_string()
        + &joined;

    for at in 0..=others.len() {
        let mut options = others.to_vec();
        options.insert(at, "--flip 1,0,south --flip 0,1,east");
        options.insert(0, "--flip 0,1,east");
        let answer = draw_with("mixed", "o|o\n- -\no|o", &words(&options.join(" ")));
        assert_eq!(answer, (report.clone(), picture.clone()), "{options:?}");
    }
}

#[test]
fn a_malformed_flip_exits_with_2() {
    let expected = (2, "threshold: --flip needs a gap such as 2,1,east or 2,1,south".into());
    for options in [
        "--flip",
        "--flip ",
        "--flip --practice",
        "--flip 2,2,west",
        "--flip 2,2,north",
        "--flip 2,2",
        "--flip 2,2,east,",
        "--flip 2,,east",
        "--flip 2.5,2,east",
        "--flip 2,2147483648,south",
        "--flip 6,3,east --flip 2,2,west",
    ] {
        assert_eq!(refusal("malformed", PINWHEEL, "picture.svg", &words(options)), expected);
    }

    // A flip between them doesn't hide that another option is repeated.
    let options = words("--practice --flip 2,2,east --practice");
    let expected = (2, "threshold: --practice is given twice".into());
    assert_eq!(refusal("malformed", PINWHEEL, "picture.svg", &options), expected);
}

#[test]
fn a_refused_gap_exits_with_1_after_a_fault_of_the_design_and_ahead_of_a_refused_start() {
    for (sketch, gap, reason) in [
        (PINWHEEL, "6,3,east", "the gap east of column 6, row 3 isn't between two dots"),
        ("o|o", "-1,0,east", "the gap east of column -1, row 0 isn't between two dots"),
        ("o!o", "0,0,east", "the mirror east of column 0, row 0 is pinned, so it can't be flipped"),
        ("o-o", "0,0,east", "flipping the mirror east of column 0, row 0 wouldn't join two loops"),
        ("o|", "5,5,south", "the mirror east of column 0, row 0 isn't between two dots"),
    ] {
        for start in ["0,0,ne,clockwise", "9,9,ne,clockwise"] {
            let refused =
                refusal("no flip", sketch, "picture.svg", &["--start", start, "--flip", gap]);
            assert_eq!(refused, (1, format!("threshold: {reason}")));
        }
    }
}

#[test]
fn she_can_name_every_flip_among_ten_thousand_dots() {
    // A comb: the first column is its back, and each row is a tooth.
    let back = (0..99).map(|row| (0, row, "south"));
    let teeth = (0..100).flat_map(|row| (0..99).map(move |column| (column, row, "east")));
    let (mut options, mut expected) = (vec![], String::new());
    for (column, row, side) in back.chain(teeth) {
        options.push(format!("--flip {column},{row},{side}"));
        expected +=
            &format!("Flip the mirror {side} of column {column}, row {row}: Across to Along.\n");
    }
    let (report, _) = draw_with("comb", &square(100, "|", "-"), &words(&options.join(" ")));
    assert!(report == expected + "One line, of 40000 strokes.\n");
}
