//! The gaps that she names with `--flip`.

use crate::common::{square, PINWHEEL};
use crate::run::{draw, draw_with, refusal, words};

/// The flips that make the pinwheel spin the other way.
const OTHER_WAY: &str = "--flip 2,2,east --flip 4,2,south --flip 3,4,east --flip 2,3,south";

#[test]
fn her_flips_spin_the_pinwheel_the_other_way_and_ask_for_no_lesson() {
    let (report, picture) = draw_with("spun", PINWHEEL, &words(OTHER_WAY));
    assert_eq!(
        report,
        "Flip the mirror east of column 2, row 2: Across to Along.\n\
         Flip the mirror south of column 4, row 2: Across to Along.\n\
         Flip the mirror east of column 3, row 4: Across to Along.\n\
         Flip the mirror south of column 2, row 3: Across to Along.\n\
         One line, of 100 strokes.\n"
    );
    assert!(!picture.contains("<polygon"));
    assert!(picture != draw("spun", PINWHEEL).1);

    let options = format!("{OTHER_WAY} --practice");
    let (taught, _) = draw_with("spun", PINWHEEL, &words(&options));
    let lesson = taught.strip_prefix(&report).unwrap();
    assert!(lesson.starts_with("\nLoop 1: "));
    assert!(lesson.ends_with("Do that 4 times, for moves 1 to 68.\n"));
}

#[test]
fn flips_mix_with_the_other_options_and_the_lesson_is_on_the_joined_design() {
    let others = ["--practice", "--start 1,1,nw,anticlockwise", "--upto 2"];
    let (joined, picture) = draw_with("mixed", "o-o\n- |\no-o", &words(&others.join(" ")));
    let report = "Flip the mirror east of column 0, row 1: Across to Along.\n\
                  Flip the mirror south of column 1, row 0: Across to Along.\n\
                  Flip the mirror east of column 0, row 0: Across to Along.\n"
        .to_string()
        + &joined;

    for at in 0..=others.len() {
        let mut options = others.to_vec();
        options.insert(at, "--flip 1,0,south --flip 0,1,east");
        options.insert(0, "--flip 0,1,east");
        let answer = draw_with("mixed", "o|o\n- -\no|o", &words(&options.join(" ")));
        assert_eq!(answer, (report.clone(), picture.clone()), "{options:?}");
    }
}

#[test]
fn a_refused_gap_exits_with_1_after_a_fault_of_the_design_and_ahead_of_a_refused_start() {
    for (sketch, gap, reason) in [
        (PINWHEEL, "6,3,east", "the gap east of column 6, row 3 isn't between two dots"),
        ("o|o", "-1,0,east", "the gap east of column -1, row 0 isn't between two dots"),
        ("o!o", "0,0,east", "the mirror east of column 0, row 0 is pinned, so it can't be flipped"),
        ("o-o", "0,0,east", "flipping the mirror east of column 0, row 0 wouldn't join two loops"),
        ("o|", "5,5,south", "the mirror east of column 0, row 0 isn't between two dots"),
    ] {
        for start in ["0,0,ne,clockwise", "9,9,ne,clockwise"] {
            let refused =
                refusal("no flip", sketch, "picture.svg", &["--start", start, "--flip", gap]);
            assert_eq!(refused, (1, format!("threshold: {reason}")));
        }
    }
}

#[test]
fn of_two_gaps_that_cannot_be_flipped_the_first_in_her_list_is_refused() {
    let joins_nothing = "flipping the mirror east of column 1, row 0 wouldn't join two loops";
    let pinned = "the mirror east of column 0, row 0 is pinned, so it can't be flipped";
    for (options, reason) in [
        ("--flip 1,0,east --flip 0,0,east", joins_nothing),
        ("--flip 0,0,east --flip 1,0,east", pinned),
    ] {
        let refused = refusal("first fault", "o!o-o", "picture.svg", &words(options));
        assert_eq!(refused, (1, format!("threshold: {reason}")));
    }
}

#[test]
fn she_can_name_every_flip_among_ten_thousand_dots() {
    // A comb: the first column is its back, and each row is a tooth.
    let back = (0..99).map(|row| (0, row, "south"));
    let teeth = (0..100).flat_map(|row| (0..99).map(move |column| (column, row, "east")));
    let (mut options, mut expected) = (vec![], String::new());
    for (column, row, side) in back.chain(teeth) {
        options.push(format!("--flip {column},{row},{side}"));
        expected +=
            &format!("Flip the mirror {side} of column {column}, row {row}: Across to Along.\n");
    }
    let (report, _) = draw_with("comb", &square(100, "|", "-"), &words(&options.join(" ")));
    assert!(report == expected + "One line, of 40000 strokes.\n");
}
