//! What the command prints and draws for a sketch, with no options.

use crate::common::{attribute, elements, square, PINWHEEL};
use crate::run::{draw, refusal};
use std::collections::BTreeSet;

#[test]
fn it_reports_the_flips_and_the_loops_that_remain() {
    let (report, picture) = draw("apart", "o!o|o");
    assert_eq!(
        report,
        "Flip the mirror east of column 1, row 0: Across to Along.\n\
         2 loops remain apart.\n\
         Unpinning the mirror east of column 0, row 0 would join two.\n"
    );
    assert_eq!(picture.matches("<path").count(), 2);
}

#[test]
fn the_readme_shows_the_pinwheel_and_its_report() {
    let readme = include_str!("../../../../README.md");
    for shown in [PINWHEEL, &draw("readme", PINWHEEL).0] {
        assert!(readme.contains(&format!("```text\n{shown}```")), "{shown}");
    }
}

#[test]
fn ten_thousand_walled_in_dots_become_one_line() {
    let (report, picture) = draw("walled", &square(100, "|", "-"));
    assert_eq!(report.matches("Flip").count(), 9_999);
    assert!(report.ends_with("One line, of 40000 strokes.\n"));
    assert_eq!(picture.matches("<path").count(), 1);
}

#[test]
fn the_blocking_pins_are_listed_in_order_and_a_seventh_loop_has_the_first_color() {
    let (report, picture) = draw("seven", "o!o!o!o!o!o!o");
    let pins = [0, 1, 2, 3, 4, 5]
        .map(|at| format!("Unpinning the mirror east of column {at}, row 0 would join two.\n"));
    assert_eq!(report, format!("7 loops remain apart.\n{}", pins.concat()));

    let colors: Vec<_> = elements(&picture, "path").map(|path| attribute(path, "stroke")).collect();
    assert_eq!(BTreeSet::from_iter(&colors[..6]).len(), 6);
    assert_eq!(colors[6..], [colors[0]]);
}

#[test]
fn an_island_stays_apart_with_no_mirror_to_unpin() {
    assert_eq!(
        draw("island", "o|o   o").0,
        "Flip the mirror east of column 0, row 0: Across to Along.\n\
         2 loops remain apart.\n"
    );
}

#[test]
fn the_picture_has_a_margin_of_one_unit_wherever_the_dots_are() {
    let (report, picture) = draw("margin", "\n\n    o o");
    assert_eq!(report, "One line, of 8 strokes.\n");
    let svg = elements(&picture, "svg").next().unwrap();
    let frame = ["viewBox", "width", "height"].map(|name| attribute(svg, name));
    assert_eq!(frame, ["1 0 3 2", "192", "128"]);
}

#[test]
fn a_carriage_return_before_each_line_feed_changes_nothing() {
    assert_eq!(draw("returns", &PINWHEEL.replace('\n', "\r\n")), draw("returns", PINWHEEL));
}

#[test]
fn a_mark_between_four_dots_gets_no_report_and_no_picture() {
    let expected = (1, "threshold: 'x' can't go on line 2, at character 2".into());
    assert_eq!(refusal("misplaced", "o o\n x\no o", "new.svg", &[]), expected);
}
