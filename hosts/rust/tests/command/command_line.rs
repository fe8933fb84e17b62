//! Which command lines are mistakes.

use crate::common::{PINWHEEL, RING};
use crate::run::{command, draw, folder, read, refusal, words, PROGRAM};
use std::{fs, process::Command};

#[test]
fn an_unknown_malformed_or_repeated_option_exits_with_2() {
    let start = "0,0,ne,clockwise";
    let bad_start = "--start needs a start such as 2,1,ne,clockwise";
    let bad_count = "--upto needs a number of moves, from 0";
    let mistakes: &[(&[&str], &str)] = &[
        (&["--practise"], "\"--practise\" isn't an option"),
        (&["--practice", "third.txt"], "\"third.txt\" isn't an option"),
        (&["--practice", "--practice"], "--practice is given twice"),
        (&["--start", start, "--practice", "--start", start], "--start is given twice"),
        (&["--upto", "1", "--upto", "1"], "--upto is given twice"),
        (&["--upto"], bad_count),
        (&["--upto", ""], bad_count),
        (&["--upto", "-1"], bad_count),
        (&["--upto", "1.5"], bad_count),
        (&["--upto", "99999999999999999999999x"], bad_count),
        (&["--start", "9,9,ne,clockwise", "--upto", "x"], bad_count),
        (&["--start"], bad_start),
        (&["--start", "--practice"], bad_start),
        (&["--start", "0,0,ne"], bad_start),
        (&["--start", "0,0,ne,clockwise,"], bad_start),
        (&["--start", "0,0,n,clockwise"], bad_start),
        (&["--start", "0,0,ne,left"], bad_start),
        (&["--start", "0,,ne,clockwise"], bad_start),
        (&["--start", "0.5,0,ne,clockwise"], bad_start),
        (&["--start", "4294967296,0,ne,clockwise"], bad_start),
    ];
    for (options, reason) in mistakes {
        // The options are read before the sketch is.
        for sketch in [RING, "o|"] {
            let expected = (2, format!("threshold: {reason}"));
            assert_eq!(refusal("mistaken", sketch, "picture.svg", options), expected);
        }
    }
}

#[test]
fn a_malformed_flip_exits_with_2() {
    let expected = (2, "threshold: --flip needs a gap such as 2,1,east or 2,1,south".into());
    for options in [
        "--flip",
        "--flip ",
        "--flip --practice",
        "--flip 2,2,west",
        "--flip 2,2,north",
        "--flip 2,2",
        "--flip 2,2,east,",
        "--flip 2,,east",
        "--flip 2.5,2,east",
        "--flip 2,2147483648,south",
        "--flip 6,3,east --flip 2,2,west",
    ] {
        assert_eq!(refusal("malformed", PINWHEEL, "picture.svg", &words(options)), expected);
    }

    // A flip between them doesn't hide that another option is repeated.
    let options = words("--practice --flip 2,2,east --practice");
    let expected = (2, "threshold: --practice is given twice".into());
    assert_eq!(refusal("malformed", PINWHEEL, "picture.svg", &options), expected);
}

#[test]
fn an_option_is_not_taken_for_the_name_of_the_picture() {
    let expected = (2, "threshold: name the sketch and the picture first".into());
    assert_eq!(refusal("forgotten", RING, "--practice", &[]), expected);
    assert_eq!(refusal("forgotten", RING, "--flip", &[]), expected);
    assert_eq!(refusal("forgotten", RING, "--flip", &["0,0,east"]), expected);
    for mistyped in ["--flip=2,2,east", "--practise", "--help", "-h", "-"] {
        assert_eq!(refusal("forgotten", PINWHEEL, mistyped, &[]), expected);
    }
}

#[test]
fn either_file_is_a_mistake_just_when_its_name_begins_with_a_dash() {
    let starts = [("-", true), ("--", true), ("./-", false), ("a-", false), (" -", false)];
    let rests = ["", "h", "help", "practice", "practise", "flip=2,2,east", "1", "é.svg"];
    for (start, is_mistake) in starts {
        for name in rests.map(|rest| format!("{start}{rest}")) {
            for (sketch_file, picture_file) in [("sketch.txt", &name[..]), (&name, "sketch.txt")] {
                let folder = folder("dashes");
                fs::write(folder.join(sketch_file), PINWHEEL).unwrap();
                let mut command = Command::new(PROGRAM);
                command.current_dir(&folder).args([sketch_file, picture_file]);
                let output = command.output().unwrap();

                let has_usage = String::from_utf8(output.stderr).unwrap().contains("\nusage: ");
                let files = fs::read_dir(&folder).unwrap().count();
                let expected = if is_mistake { (Some(2), true, 1) } else { (Some(0), false, 2) };
                assert_eq!((output.status.code(), has_usage, files), expected, "{command:?}");
                assert_eq!(output.stdout.is_empty(), is_mistake, "{command:?}");
                assert_eq!(read(&folder, sketch_file), PINWHEEL);
            }
        }
    }
}

#[test]
fn a_picture_whose_name_begins_with_a_dash_is_saved_by_its_path() {
    let (report, picture) = draw("odd", PINWHEEL);
    assert_eq!(report.matches("Flip").count(), 4);
    assert!(report.ends_with("One line, of 100 strokes.\n"));

    let folder = folder("odd");
    let output = command(&folder, PINWHEEL, "./-odd.svg").output().unwrap();
    assert_eq!((output.status.code(), output.stdout), (Some(0), report.into_bytes()));
    assert_eq!(read(&folder, "-odd.svg"), picture);
}
