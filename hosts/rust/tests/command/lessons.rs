//! The lesson that `--practice`, `--start` and `--upto` ask for.

use crate::common::{attribute, elements, PINWHEEL, RING};
use crate::run::{draw, draw_with, refusal};

/// What the program prints after the report that it gives without options.
fn printed_lesson(name: &str, sketch: &str, options: &[&str]) -> String {
    let (report, _) = draw(name, sketch);
    draw_with(name, sketch, options).0.strip_prefix(&report).unwrap().into()
}

/// How many strokes each path has that's bright, and each that's faint. A path goes through the
/// middle of each of its strokes, and has two points more if it's open, or one if it's closed.
fn bright_and_faint(picture: &str) -> (Vec<usize>, Vec<usize>) {
    let strokes = |is_faint| {
        let paths = elements(picture, "path");
        paths
            .filter(|path| path.contains("stroke-opacity") == is_faint)
            .map(|path| path.matches(['L', 'A']).count() - usize::from(!path.contains('Z')))
            .collect()
    };
    (strokes(false), strokes(true))
}

#[test]
fn moves_are_numbered_through_every_repeat_and_on_into_the_next_loop() {
    assert_eq!(
        printed_lesson("numbered", RING, &["--practice"]),
        "\nLoop 1: start south-west of column 0, row 0, going clockwise.\n\
         1. Round right, 2 strokes.\n\
         2. Swerve left, 1 stroke.\n\
         Do that 4 times, for moves 1 to 8.\n\
         \nLoop 2: start south-east of column 0, row 0, going clockwise.\n\
         9. Swerve left, 4 strokes.\n\
         Do that once.\n"
    );
}

#[test]
fn the_lesson_is_for_the_joined_design_and_a_start_alone_asks_for_it() {
    let expected = "\nLoop 1: start north-east of column 0, row 0, going anticlockwise.\n\
                    1. Round left, 3 strokes.\n\
                    2. Swerve right, 1 stroke.\n\
                    Do that twice, for moves 1 to 4.\n";
    let start = "0,0,nw,anticlockwise";
    assert_eq!(printed_lesson("joined", "o|o", &["--start", start]), expected);
    assert_eq!(printed_lesson("joined", "o|o", &["--start", start, "--practice"]), expected);
}

#[test]
fn each_corner_and_direction_can_be_chosen_by_column_and_row() {
    let corners =
        [("ne", "north-east"), ("se", "south-east"), ("sw", "south-west"), ("nw", "north-west")];
    for (corner, words) in corners {
        for direction in ["clockwise", "anticlockwise"] {
            let start = format!("2,1,{corner},{direction}");
            let lesson = printed_lesson("chosen", "\n\n    o", &["--start", &start]);
            let heading = format!("Loop 1: start {words} of column 2, row 1, going {direction}.");
            assert_eq!(lesson.lines().nth(1), Some(&heading[..]));
        }
    }
}

#[test]
fn a_refused_start_exits_with_1_after_any_fault_of_the_design() {
    let no_dot = "there's no dot to start from at";
    for (sketch, start, reason) in [
        ("o|o", "5,6,ne,clockwise", &format!("{no_dot} column 5, row 6")[..]),
        ("o|o", "-1,0,ne,clockwise", &format!("{no_dot} column -1, row 0")),
        ("", "5,5,ne,clockwise", "the design has no dots"),
        ("o|", "5,5,ne,clockwise", "the mirror east of column 0, row 0 isn't between two dots"),
    ] {
        let expected = (1, format!("threshold: {reason}"));
        assert_eq!(refusal("refused", sketch, "picture.svg", &["--start", start]), expected);
    }
}

#[test]
fn any_lesson_option_marks_each_start_with_an_arrowhead() {
    let arrowheads = |options| draw_with("marked", RING, options).1.matches("<polygon").count();
    assert_eq!(arrowheads(&[]), 0);
    assert_eq!(arrowheads(&["--practice"]), 2);
    assert_eq!(arrowheads(&["--start", "1,1,nw,anticlockwise"]), 2);
}

#[test]
fn the_loops_and_their_arrowheads_take_their_colors_in_the_order_taught() {
    let colors = |picture, tag, paint| -> Vec<_> {
        elements(picture, tag).map(|element| attribute(element, paint)).collect()
    };
    let (_, plain) = draw("colored", RING);
    assert_eq!(bright_and_faint(&plain), (vec![12, 4], vec![]));
    assert_eq!(colors(&plain, "path", "stroke"), ["#fffaf0", "#ffc93c"]);

    let (_, taught) = draw_with("colored", RING, &["--start", "1,1,nw,anticlockwise"]);
    assert_eq!(bright_and_faint(&taught), (vec![4, 12], vec![]));
    assert_eq!(colors(&taught, "path", "stroke"), ["#fffaf0", "#ffc93c"]);
    assert_eq!(colors(&taught, "polygon", "fill"), ["#fffaf0", "#ffc93c"]);
}

#[test]
fn upto_alone_asks_for_the_lesson_and_counts_on_into_the_next_loop() {
    let (report, picture) = draw_with("ring", RING, &["--upto", "8"]);
    assert_eq!(report, draw_with("ring", RING, &["--practice"]).0);
    assert_eq!(picture.matches("<polygon").count(), 2);
    assert_eq!(bright_and_faint(&picture), (vec![12], vec![4]));

    let shown = |options| bright_and_faint(&draw_with("ring", RING, options).1);
    assert_eq!(shown(&["--practice"]), (vec![12, 4], vec![]));
    assert_eq!(shown(&["--upto", "0"]), (vec![], vec![12, 4]));
    assert_eq!(shown(&["--upto", "9"]), (vec![12, 4], vec![]));
    assert_eq!(shown(&["--upto", "2", "--start", "1,1,nw,anticlockwise"]), (vec![4, 2], vec![10]));
}

#[test]
fn the_pinwheel_is_seventeen_moves_made_four_times() {
    let (report, picture) = draw_with("pinwheel", PINWHEEL, &["--upto", "20"]);
    let (joining, lesson) = report.split_once("\n\n").unwrap();
    assert_eq!(joining.matches("Flip").count(), 4);
    assert!(joining.ends_with("One line, of 100 strokes."));
    assert!(lesson.starts_with(
        "Loop 1: start south-west of column 3, row 0, going clockwise.\n\
         1. Round right, 3 strokes.\n\
         2. Straight, 1 stroke.\n\
         3. Round left, 1 stroke.\n\
         4. Straight, 1 stroke.\n\
         5. Swerve left, 1 stroke.\n"
    ));
    assert_eq!(lesson.lines().count(), 1 + 17 + 1);
    assert!(lesson.ends_with("Do that 4 times, for moves 1 to 68.\n"));
    assert_eq!(bright_and_faint(&picture), (vec![30], vec![70]));

    for upto in ["68", "500", "99999999999999999999999"] {
        let (_, picture) = draw_with("pinwheel", PINWHEEL, &["--upto", upto]);
        assert_eq!(bright_and_faint(&picture), (vec![100], vec![]));
    }
}
