//! What the command prints and draws for a sketch, with no options.

use crate::common::square;
use crate::run::draw;

#[test]
fn it_reports_the_flips_and_the_loops_that_remain() {
    let (report, picture) = draw("apart", "o!o|o");
    assert_eq!(
        report,
        "Flip the mirror east of column 1, row 0: Across to Along.\n\
         2 loops remain apart.\n\
         Unpinning the mirror east of column 0, row 0 would join two.\n"
    );
    assert_eq!(picture.matches("<path").count(), 2);
}

#[test]
fn ten_thousand_walled_in_dots_become_one_line() {
    let (report, picture) = draw("walled", &square(100, "|", "-"));
    assert_eq!(report.matches("Flip").count(), 9_999);
    assert!(report.ends_with("One line, of 40000 strokes.\n"));
    assert_eq!(picture.matches("<path").count(), 1);
}
